// A store's folder, and how commands take turns at changing it.
//
//     catalog   the stored disks
//     disks/N   the references that make up the disk of import N
//     packs/N   the sectors that import N was the first to bring
//     ledger.N  what the store knows of its own imports (see ledgers.stet)
//     tally.N   an empty file that counts the numbers used (see tallies.stet)
//     pending.N a catalog that isn't committed yet
//     *.lock    empty files, which are only ever locked
//
// A file is never changed in place. It's replaced whole, by a durable rename.
import bytes { Bytes }
import file_changes
import file_details
import file_trees
import io
import ./catalog { Catalog, Disk, ImportId, numbers_after, parse_id }
import ./ledgers { Ledger }
import ./packs { Pack }
import ./sealed
import ./sectors { Reference }
import ./tallies { Tally }

pub type StoreError = not_a_store(Text) | folder_in_use(Text)

StoreError is Shown {
  fn text(self) -> LogLine {
    match self {
      :not_a_store(folder) => "{folder} has no catalog, so it isn't a store (init makes one)"
      :folder_in_use(folder) => "{folder} isn't empty, and has no catalog"
    }
  }
}

// A file of the store is missing, or doesn't hold what was written to it.
pub data Damaged { file: Text }

Damaged is Shown {
  fn text(self) -> LogLine { "{@file} is damaged or missing" }
}

// `file` is from an import that the catalog can't account for, as when only the catalog has been
// restored from a backup.
pub data OutdatedCatalog { file: Text, next_id: ImportId }

OutdatedCatalog is Shown {
  fn text(self) -> LogLine {
    "the catalog is older than {@file}: restore a newer one, or move the files numbered {@next_id} and up out of disks/ and packs/"
  }
}

// The catalog is sound, but this store never committed it.
pub data WrongCatalog {}

WrongCatalog is Shown {
  fn text(self) -> LogLine {
    "the catalog is another store's, or newer than this one: restore this store's own, or give up the disks that it lacks by moving ledger.* and tally.* out of the store"
  }
}

// What a file in disks/ holds. `sha256` tells whose references these are even if the sectors are
// gone. Earlier versions didn't record it.
pub data Recipe { references: List<Reference>, sha256: [u8; 32]? = none }

pub Recipe is Bytes { is_saved = true }

// Whether it says that it was saved for another dump than the disk's.
pub fn Recipe.is_foreign_to(self, disk: Disk) -> Bool {
  @sha256 is some(digest) and digest != disk.sha256
}

pub type Store { root: Path }

// Makes an empty store. One that's already there is left as it is.
pub fn create(root: Path) {
  claim never uses files except [files.read, io.make_folders, io.save_new, io.sync]

  store = Store { root }

  // `open` looks again, so it finds a catalog that another `create` saved while we listed the
  // folder.
  if store.has_catalog() or store.holds_data() {
    // With an empty catalog, reclaiming would erase a store that has only lost its own.
    _ = open(root) catch StoreError(_) { fail StoreError.folder_in_use(root.display()) }
  }

  io.make_folders(root)
  store.make_folders()
  io.save_new(
    store.catalog_path(),
    sealed.seal(bytes.encode(Catalog.new())),
  ) catch io.Error { reason: :exists, .. } {
    io.sync(root)
  }
}

pub fn Store.make_folders(self) {
  claim never uses files except [io.make_folders]

  io.make_folders(@recipe_folder())
  io.make_folders(@pack_folder())
}

// Makes disks/ again if it's been lost, with every disk's references. Otherwise it syncs nothing.
pub fn Store.restore_recipe_folder(self) {
  claim never uses files except [files.read, io.make_folders]

  if not io.exists(@recipe_folder()) { io.make_folders(@recipe_folder()) }
}

fn Store.has_catalog(self) -> Bool { io.exists(@catalog_path()) }

// Whether the folder has more in it than an interrupted `create` leaves.
fn Store.holds_data(self) -> Bool {
  if not io.exists(@root) { return false }
  entries = io.walk(@root, enter: below => below is "disks" | "packs")
  entries.any(entry => {
    is_own_folder = entry.name is "disks" | "packs" and entry.stat.kind == :folder
    not is_own_folder and not file_trees.is_unfinished(entry.name)
  })
}

pub fn open(root: Path) -> Store {
  store = Store { root }
  if not store.has_catalog() { fail StoreError.not_a_store(root.display()) }
  _ = store.read_catalog()  // Anyone's folder might have a file of that name.
  store
}

fn Store.catalog_path(self) -> Path { "{@root}/catalog" }
fn Store.turn_lock_path(self) -> Path { "{@root}/turn.lock" }
fn Store.recipe_folder(self) -> Path { "{@root}/disks" }
fn Store.pack_folder(self) -> Path { "{@root}/packs" }
fn Store.recipe_path(self, id: ImportId) -> Path { "{@root}/disks/{id}" }
fn Store.pack_path(self, id: ImportId) -> Path { "{@root}/packs/{id}" }
fn Store.ledger_path(self, number: Int) -> Path { "{@root}/ledger.{number}" }
fn Store.tally_path(self, number: ImportId) -> Path { "{@root}/tally.{number}" }
fn Store.pending_path(self, number: ImportId) -> Path { "{@root}/pending.{number}" }

// Whether saving to `path` would write in the store.
pub fn Store.contains(self, path: Path) -> Bool {
  match io.stat(path)?.kind {
    // A save follows a link to a file that isn't there yet, which `is_within` alone doesn't.
    none => io.is_within(file_details.resolve_link(path), @root)
    // A pipe stores nothing, and one from a shell has no path that `is_within` could compare.
    some(:pipe) => false
    some(_) => io.is_within(path, @root)
  }
}

pub fn Store.read_catalog(self) -> Catalog {
  // It gives back what `Turn.commit` saved.
  claim if succeeds {
    last io.read(from, _) returned file and from == @catalog_path() and every saved: Catalog {
      if sealed.is_record_of(file, saved) { result == saved }
    }
  }

  path = @catalog_path()
  bytes.try_decode<Catalog>(read_record(path)) else fail Damaged { file: path.display() }
}

fn Store.read_tally(self) -> Tally { Tally.from_names(io.list_names(@root)) }

fn Store.list_ledgers(self) -> List<ImportId> { numbers_after("ledger.", io.list_names(@root)) }

// Earlier versions kept no ledger, and one that's damaged is started afresh like theirs.
pub fn Store.read_ledger(self) -> Ledger {
  claim never uses files except [files.read]

  loop {
    number = @list_ledgers().max() else return Ledger.new()
    ledger = bytes.try_decode<Ledger>(read_record(@ledger_path(number))) catch Damaged(_) { none }
    if ledger is some(intact) { return intact }

    // Another command may just have replaced it.
    if @list_ledgers().max() == number { return Ledger.new() }
  }
}

pub fn Store.read_recipe(self, id: ImportId) -> Recipe {
  // It gives back what `Turn.save_recipe` saved.
  claim if succeeds {
    last io.read(from, _) returned file and from == @recipe_path(id) and every saved: Recipe {
      if sealed.is_record_of(file, saved) { result == saved }
    }
  }

  record = read_record(@recipe_path(id))
  bytes.try_decode<Recipe>(record) else fail @damaged_recipe(id)
}

fn read_record(path: Path) -> List<u8> {
  record = io.read(path) catch io.Error { reason: :missing, .. } {
    fail Damaged { file: path.display() }
  }

  copy sealed.open(record) else fail Damaged { file: path.display() }
}

// Lists the packs of the imports that `catalog` has committed. A later pack may not be durable.
pub fn Store.list_packs(self, catalog: Catalog) -> List<ImportId> {
  claim if succeeds {
    last list_ids(folder) returned ids
      and folder == @pack_folder()
      and every id: ImportId { result.has(id) == (ids.has(id) and id < catalog.next_id) }
  }

  list_ids(@pack_folder()).filter(id => id < catalog.next_id)
}

// Lists the imports that `catalog` no longer lists, but whose references haven't been reclaimed.
pub fn Store.list_unlisted_recipes(self, catalog: Catalog) -> List<ImportId> {
  claim if succeeds {
    every id in result {
      id < catalog.next_id and every _, disk in catalog.disks { disk.id != id }
    }
  }

  stored = Set.of(catalog.disks.values().map(disk => disk.id))
  list_ids(@recipe_folder()).filter(id => id < catalog.next_id and not stored.has(id))
}

// Other names, such as those of unfinished saves, are passed over.
fn list_ids(folder: Path) -> List<ImportId> {
  claim if succeeds {
    last io.list_names(listed) returned names and listed == folder and every id: ImportId {
      result.has(id) == any name in names { name == "{id}" }
    }
  }

  io.list_names(folder).filter_map(name => parse_id(name)).sorted()
}

pub spec fn Store.pack_name(self, id: ImportId) -> Text { @pack_path(id).display() }

// Whether all that's been read of pack `id` agrees with `file`, an undamaged pack of `contents`.
pub spec fn Store.pack_holds(self, id: ImportId, file: [u8], contents: packs.Contents) -> Bool {
  io.holds(@pack_name(id), file) and packs.is_pack_of(file, contents)
}

pub fn Store.open_pack(self, id: ImportId) -> Pack {
  claim never uses files except [files.read]
  claim if succeeds { result.name() == @pack_name(id) }
  claim every file: List<u8>, contents: packs.Contents {
    if @pack_holds(id, file, contents) and io.open never failed {
      fails io.Error or (succeeds and result.is_open_on(file, contents))
    }
  }

  claim every file: List<u8>, contents: packs.Contents {
    if succeeds and @pack_holds(id, file, contents) { result.is_open_on(file, contents) }
  }

  file = io.open(@pack_path(id)) catch io.Error { reason: :missing, .. } { fail @damaged_pack(id) }
  packs.open(file) else fail @damaged_pack(id)
}

pub fn Store.damaged_recipe(self, id: ImportId) -> Damaged {
  Damaged { file: @recipe_path(id).display() }
}

pub fn Store.damaged_pack(self, id: ImportId) -> Damaged {
  Damaged { file: @pack_path(id).display() }
}

// A killed repair may have replaced a pack, and not yet made that durable.
pub fn Store.sync_packs(self) {
  claim never uses files except [io.sync]

  io.sync(@pack_folder())
}

// Keeps other reclaims and repairs out. Only they remove or replace a committed import's files, so
// the holder can read them without a turn. Take this before any turn.
pub fn Store.lock_reclaiming(self) -> io.Lock {
  claim never uses files except [io.lock]

  io.lock("{@root}/reclaim.lock")
}

// The sole right to change the store, which lasts until it's dropped or the process dies.
// `catalog` and `tally` are the current ones, and are durable.
pub type Turn { store: Store, lock: io.Lock, pub readonly catalog: Catalog, tally: Tally }

pub fn Store.take_turn(self) -> Turn {
  // The turn's catalog is read once the lock is held and the last turn's commit is durable.
  claim before io.sync(_) {
    any io.lock(path, _, is_shared) returned _ { path == @turn_lock_path() and not is_shared }
  }

  claim before Store.read_catalog(store) { store.root == @root and io.sync(@root) returned _ }
  claim before Store.read_tally(store) { store.root == @root and io.sync(@root) returned _ }
  claim if succeeds {
    last Store.read_tally returned tally and result.tally == tally
  }

  claim if succeeds {
    result.store.root == @root
      and last Store.read_catalog returned current
      and identical(result.catalog, current)
  }

  claim never uses files except [files.read, io.lock, io.sync]

  // Locks aren't granted in order. Whoever is next holds the queue's lock while it waits, so a
  // command that takes many turns can't jump ahead of it.
  _place_in_queue = io.lock("{@root}/queue.lock")
  lock = io.lock(@turn_lock_path())

  // The last turn may have been killed between renaming the catalog and syncing it. If we built on
  // that, a power cut could bring back a deleted disk whose sectors had been swept.
  io.sync(@root)
  Turn { store: self, lock, catalog: @read_catalog(), tally: @read_tally() }
}

// The first number that's neither committed nor retired, which an interrupted import may have left
// files under. A committed number isn't used again even if its files are gone, since an earlier
// catalog would take the new files for those of a deleted disk.
pub fn Turn.free_id(self) -> ImportId {
  claim result >= @catalog.next_id and result >= @tally.next_id()

  max(@catalog.next_id, @tally.next_id())
}

fn Store.has_files_of(self, id: ImportId) -> Bool {
  io.exists(@recipe_path(id)) or io.exists(@pack_path(id))
}

// Lists the numbered files in `folder`. Each has to be from an import that the catalog knows, or
// from an interrupted one. Any other shows that the catalog is outdated.
fn Turn.list_known_ids(self, folder: Path) -> List<ImportId> {
  claim if succeeds {
    last list_ids(listed) returned ids
      and listed == folder
      and result == ids
      and every id in result { id < @catalog.next_id or id == @free_id() }
  }

  ids = list_ids(folder)
  if ids.last_where(id => id >= @catalog.next_id and id != @free_id()) is some(id) {
    file: Path = "{folder}/{id}"
    fail OutdatedCatalog { file: file.display(), next_id: @catalog.next_id }
  }

  ids
}

// Whether the catalog counts imports that this store never began.
fn Turn.is_catalog_ahead_of_tally(self) -> Bool { 0 < @tally.number < @catalog.next_id }

fn Turn.check_catalog_is_own(self) {
  claim if succeeds {
    not @is_catalog_ahead_of_tally()
      and last Store.read_ledger returned ledger
      and ledger.accepts(@catalog)
  }

  if @is_catalog_ahead_of_tally() or not @store.read_ledger().accepts(@catalog) {
    fail WrongCatalog {}
  }
}

// Fails if the catalog lacks a disk that wasn't deleted, whose files would pass for leftovers.
pub fn Turn.check_catalog_is_current(self) {
  claim if succeeds { Turn.check_catalog_is_own returned _ }

  @check_catalog_is_own()
  _ = @list_known_ids(@store.recipe_folder())
  _ = @list_known_ids(@store.pack_folder())
}

// Notices a catalog that's been put in place since that check. A command may take a turn for each
// pack, so this only lists the folders if the tally shows an import that the catalog lacks.
pub fn Turn.recheck_catalog(self) {
  claim if succeeds {
    Turn.check_catalog_is_current returned _ or every id in @catalog.next_id..@tally.next_id() {
      Store.has_files_of(id: id) returned false
    }
  }

  claim if succeeds { Turn.check_catalog_is_own returned _ }

  @check_catalog_is_own()
  for id in @catalog.next_id..@tally.next_id() {
    if @store.has_files_of(id) { return @check_catalog_is_current() }
  }
}

// A tally of 0 has no file. This leaves `tally` as it was read.
fn Turn.set_tally(self, number: ImportId) {
  // A backup may hold files of any number that the tally has passed, so none is free again.
  proved require number >= @tally.number
  claim before io.save(path, _, is_durable) { path == @store.tally_path(number) and is_durable }
  claim before io.rename(from, to, is_durable) {
    from == @store.tally_path(@tally.number) and to == @store.tally_path(number) and is_durable
  }

  claim if succeeds and number != @tally.number { io.save returned _ or io.rename returned _ }

  claim never uses files except [io.save, io.rename]

  if number == @tally.number { return }
  (current, wanted) = (@store.tally_path(@tally.number), @store.tally_path(number))
  if @tally.number == 0 { io.save(wanted, "") } else { io.rename(current, wanted) }
}

// Replaces a pack. One with no sectors has no file.
pub fn Turn.save_pack(self, id: ImportId, contents: packs.Contents) {
  claim before io.save(path, file, is_durable) {
    path == @store.pack_path(id) and packs.is_pack_of(file, contents) and is_durable
  }

  claim before io.remove(path, is_durable) {
    path == @store.pack_path(id) and contents.is_empty() and is_durable
  }

  claim if succeeds { io.save returned _ or io.remove returned _ }
  claim never uses files except [io.save, io.remove]

  path = @store.pack_path(id)
  if contents.is_empty() { io.remove(path) } else { io.save(path, packs.encode(contents)) }
}

// Puts sectors back in a pack, which may be gone, or have lost its table.
pub fn Turn.restore_sectors(self, id: ImportId, restored: packs.Contents) {
  claim before io.save(path, _, is_durable) { path == @store.pack_path(id) and is_durable }
  claim if succeeds { io.save returned _ }
  claim never uses files except [files.read, io.save]

  var entries = @store.open_pack(id).read_entries() catch Damaged(_) { packs.Entries() }
  packs.restore(edit entries, restored)
  io.save(@store.pack_path(id), packs.encode_entries(entries))
}

pub fn Turn.save_recipe(self, id: ImportId, recipe: Recipe) {
  claim before io.save(path, file, is_durable) {
    path == @store.recipe_path(id) and sealed.is_record_of(file, recipe) and is_durable
  }

  claim if succeeds { io.save returned _ }
  claim never uses files except [io.save]

  io.save(@store.recipe_path(id), sealed.seal(bytes.encode(recipe)))
}

// It's only saved if it changes.
pub fn Turn.update_ledger(self, change: fn(edit Ledger)) {
  claim never uses files except [files.read, Turn.save_ledger, Turn.remove_old_ledgers]

  ledger = @store.read_ledger()
  var changed = copy ledger
  change(edit changed)
  if changed != ledger { @save_ledger(changed) }
  @remove_old_ledgers()
}

fn Turn.save_ledger(self, ledger: Ledger) {
  claim before io.save(path, file, is_durable) {
    is_durable
      and sealed.is_record_of(file, ledger)
      and any number: Int { path == @store.ledger_path(number) }
  }

  claim if succeeds { io.save returned _ }
  claim never uses files except [files.read, io.save]

  number = (@store.list_ledgers().max() else 0) + 1
  io.save(@store.ledger_path(number), sealed.seal(bytes.encode(ledger)))
}

fn Turn.remove_old_ledgers(self) {
  claim before io.remove(path, _) {
    any number: Int { path == @store.ledger_path(number) }
  }

  claim never uses files except [files.read, io.remove]

  numbers = @store.list_ledgers()
  newest = numbers.max()
  for number in numbers {
    if number != newest { io.remove(@store.ledger_path(number)) }
  }
}

// Removes the recipes of deleted disks, and unfinished saves. Fails unless the catalog is
// current.
pub fn Turn.remove_leftovers(self) {
  // It never removes a pack, a stored disk's references, or those of an import that the catalog
  // doesn't know.
  claim before io.remove(path, _) {
    any id: ImportId {
      path == @store.recipe_path(id)
        and id < @catalog.next_id
        and every _, disk in @catalog.disks { disk.id != id }
    }
  }

  claim before io.remove(_, _) { Turn.check_catalog_is_current returned _ }
  claim if succeeds { Turn.check_catalog_is_current returned _ }
  claim never uses files except [files.read, io.remove, io.sync, file_changes.remove_temps]

  @check_catalog_is_current()
  for id in @store.list_unlisted_recipes(@catalog) {
    io.remove(@store.recipe_path(id), durable: false)
  }

  for folder in [@store.root, @store.recipe_folder(), @store.pack_folder()] {
    _ = file_changes.remove_temps(folder)
    io.sync(folder)
  }
}

// Removes what an interrupted import left, if there was one, and uses its number up. A backup may
// have those files, which would otherwise overwrite a later import's, or make it look interrupted.
pub fn Turn.retire_interrupted_import(edit self) {
  // Of the imports that the catalog doesn't know, only the one that would come next is cleared.
  claim before io.remove(path, _) {
    (archive, id) = (old @store, (old self).free_id())
    path == archive.recipe_path(id)
      or path == archive.pack_path(id)
      or (path == archive.pending_path(id + 1) and Turn.set_tally(number: id + 1) returned _)
  }

  claim if succeeds { @free_id() >= @tally.number }
  claim never uses files except [files.read, io.remove, Turn.set_tally]

  id = @free_id()
  if not @tally.pending.has(id + 1) and not @store.has_files_of(id) { return }

  // The files go first, or a crash would leave them to pass for a committed import's.
  io.remove(@store.recipe_path(id))
  io.remove(@store.pack_path(id))
  @set_tally(id + 1)
  io.remove(@store.pending_path(id + 1))
  @tally = Tally { number: id + 1, pending: @tally.pending.filter(number => number != id + 1) }
}

// Clears up after interrupted commits, gives an earlier version's store its tally, and ends the
// turn.
pub fn Turn.settle_tally(take self) {
  claim before Turn.set_tally(turn, number) { turn.free_id() <= number <= turn.free_id() + 1 }
  claim before io.remove(path, _) {
    (archive, id) = (old @store, (old self).free_id())
    path == archive.recipe_path(id)
      or path == archive.pack_path(id)
      or any number: ImportId { path == archive.pending_path(number) }
  }

  claim never uses files except [Turn.retire_interrupted_import, Turn.set_tally, io.remove]

  // A first tally needs room, which mustn't keep a reclaim from making some.
  {
    @retire_interrupted_import()
    @set_tally(@free_id())
  } catch io.Error { reason: :full, .. } {
    return
  }

  for number in @tally.pending { io.remove(@store.pending_path(number)) }
}

// Saves the catalog, and ends the turn.
pub fn Turn.commit(take self, catalog: Catalog) {
  // A catalog with an import that the tally lacks only gets in by the steps in tallies.stet.
  claim before Turn.save_catalog(turn, saved) {
    turn.store.root == @store.root
      and identical(saved, catalog)
      and (catalog.next_id <= @tally.next_id() or catalog.next_id == @catalog.next_id)
  }

  claim before Turn.save_pending(turn, saved) {
    turn.store.root == @store.root and identical(saved, catalog)
  }

  claim before Turn.set_tally(_, number) {
    Turn.save_pending returned _ and number == catalog.next_id and number > @tally.next_id()
  }

  claim before Turn.commit_pending(turn, number) {
    turn.store.root == @store.root and Turn.set_tally(number: number) returned _
  }

  claim if succeeds {
    Turn.save_catalog returned _ or Turn.commit_pending returned _
  }

  claim never uses files except [
    Turn.save_catalog,
    Turn.save_pending,
    Turn.set_tally,
    Turn.commit_pending,
  ]

  // A deletion mustn't raise the tally to fit a wrong catalog, which would then pass for right.
  keeps_wrong_catalog = @is_catalog_ahead_of_tally() and catalog.next_id == @catalog.next_id
  if catalog.next_id <= @tally.next_id() or keeps_wrong_catalog {
    @save_catalog(catalog)
  } else {
    @save_pending(catalog)
    @set_tally(catalog.next_id)
    @commit_pending(catalog.next_id)
  }
}

fn Turn.save_catalog(self, catalog: Catalog) {
  claim before io.save(path, file, is_durable) {
    path == @store.catalog_path() and sealed.is_record_of(file, catalog) and is_durable
  }

  claim if succeeds { io.save returned _ }
  claim never uses files except [io.save]

  io.save(@store.catalog_path(), sealed.seal(bytes.encode(catalog)))
}

// Like saving the catalog itself, this keeps its permissions, and is denied if they forbid writing.
fn Turn.save_pending(self, catalog: Catalog) {
  claim before io.save(path, file, is_durable) {
    path == @store.pending_path(catalog.next_id)
      and sealed.is_record_of(file, catalog)
      and is_durable
  }

  claim before io.create_new(path, _) { path == @store.pending_path(catalog.next_id) }
  claim if succeeds { io.save returned _ }
  claim never uses files except [io.open_to_write, io.create_new, io.save]

  (current, pending) = (@store.catalog_path(), @store.pending_path(catalog.next_id))
  _ = io.open_to_write(current, create: false)

  // One that an interrupted import left has to keep its name, or that import would look committed.
  { _ = io.create_new(pending, replacing: current) } catch io.Error { reason: :exists, .. } {}
  io.save(pending, sealed.seal(bytes.encode(catalog)))
}

fn Turn.commit_pending(self, number: ImportId) {
  claim before io.rename(from, to, is_durable) {
    from == @store.pending_path(number) and to == @store.catalog_path() and is_durable
  }

  claim if succeeds { io.rename returned _ }
  claim never uses files except [io.rename]

  io.rename(@store.pending_path(number), @store.catalog_path())
}
