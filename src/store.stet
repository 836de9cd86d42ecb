// A store's folder, and how to make, open and read one. The parts in store/ change it.
//
//     catalog   the stored disks
//     disks/N   the references that make up the disk of import N
//     packs/N   the sectors that import N was the first to bring
//     ledger.N  what the store knows of its own imports (see ledgers.stet)
//     tally.N   an empty file that counts the numbers used (see tallies.stet)
//     pending.N a catalog that isn't committed yet
//     *.lock    empty files, which are only ever locked
//
// A file is never changed in place. It's replaced whole, by a durable rename.
import bytes { Bytes }
import file_changes
import file_details
import file_trees
import io
import ./catalog { Catalog, Disk, ImportId, numbers_after, parse_id }
import ./ledgers { Ledger }
import ./packs { Pack }
import ./sealed
import ./sectors { Reference }
import ./tallies { Tally }

part store/turns, store/catalog_checks, store/committing, store/ledger_files, store/clearing

pub type StoreError = not_a_store(Text) | folder_in_use(Text)

StoreError is Shown {
  fn text(self) -> LogLine {
    match self {
      :not_a_store(folder) => "{folder} has no catalog, so it isn't a store (init makes one)"
      :folder_in_use(folder) => "{folder} isn't empty, and has no catalog"
    }
  }
}

// A file of the store is missing, or doesn't hold what was written to it.
pub data Damaged { file: Text }

Damaged is Shown {
  fn text(self) -> LogLine { "{@file} is damaged or missing" }
}

// What a file in disks/ holds. `sha256` tells whose references these are even if the sectors are
// gone. Earlier versions didn't record it.
pub data ReferenceFile { references: List<Reference>, sha256: [u8; 32]? = none }

pub ReferenceFile is Bytes { is_saved = true }

pub type Store { root: Path }

// Makes an empty store. One that's already there is left as it is.
pub fn create(root: Path) {
  claim never uses files except [files.read, io.make_folders, io.save_new, io.sync]

  store = Store { root }

  // `open` looks again, so it finds a catalog that another `create` saved while we listed the
  // folder.
  if store.has_catalog() or store.holds_data() {
    // With an empty catalog, reclaiming would erase a store that has only lost its own.
    _ = open(root) catch StoreError(_) { fail StoreError.folder_in_use(root.display()) }
  }

  io.make_folders(root)
  store.make_folders()
  io.save_new(
    store.catalog_path(),
    sealed.seal(bytes.encode(Catalog.new())),
  ) catch io.Error { reason: :exists, .. } {
    io.sync(root)
  }
}

pub fn Store.make_folders(self) {
  claim never uses files except [io.make_folders]

  io.make_folders(@references_folder())
  io.make_folders(@pack_folder())
}

// Makes disks/ again if it's been lost, with every disk's references. Otherwise it syncs nothing.
pub fn Store.restore_references_folder(self) {
  claim never uses files except [files.read, io.make_folders]

  if not io.exists(@references_folder()) { io.make_folders(@references_folder()) }
}

fn Store.has_catalog(self) -> Bool { io.exists(@catalog_path()) }

// Whether the folder has more in it than an interrupted `create` leaves.
fn Store.holds_data(self) -> Bool {
  if not io.exists(@root) { return false }
  entries = io.walk(@root, enter: below => below is "disks" | "packs")
  entries.any(entry => {
    is_own_folder = entry.name is "disks" | "packs" and entry.stat.kind == :folder
    not is_own_folder and not file_trees.is_unfinished(entry.name)
  })
}

pub fn open(root: Path) -> Store {
  store = Store { root }
  if not store.has_catalog() { fail StoreError.not_a_store(root.display()) }
  _ = store.read_catalog()  // Anyone's folder might have a file of that name.
  store
}

fn Store.catalog_path(self) -> Path { "{@root}/catalog" }
fn Store.turn_lock_path(self) -> Path { "{@root}/turn.lock" }
fn Store.references_folder(self) -> Path { "{@root}/disks" }
fn Store.pack_folder(self) -> Path { "{@root}/packs" }
fn Store.references_path(self, id: ImportId) -> Path { "{@root}/disks/{id}" }
fn Store.pack_path(self, id: ImportId) -> Path { "{@root}/packs/{id}" }
fn Store.ledger_path(self, number: Int) -> Path { "{@root}/ledger.{number}" }
fn Store.tally_path(self, number: ImportId) -> Path { "{@root}/tally.{number}" }
fn Store.pending_path(self, number: ImportId) -> Path { "{@root}/pending.{number}" }

// Whether saving to `path` would write in the store.
pub fn Store.contains(self, path: Path) -> Bool {
  match io.stat(path)?.kind {
    // A save follows a link to a file that isn't there yet, which `is_within` alone doesn't.
    none => io.is_within(file_details.resolve_link(path), @root)
    // A pipe stores nothing, and one from a shell has no path that `is_within` could compare.
    some(:pipe) => false
    some(_) => io.is_within(path, @root)
  }
}

pub fn Store.read_catalog(self) -> Catalog {
  // It gives back what `Turn.commit` saved.
  claim if succeeds {
    last io.read(from, _) returned file and from == @catalog_path() and every saved: Catalog {
      if sealed.is_record_of(file, saved) { result == saved }
    }
  }

  path = @catalog_path()
  bytes.try_decode<Catalog>(read_record(path)) else fail Damaged { file: path.display() }
}

fn Store.read_tally(self) -> Tally { Tally.from_names(io.list_names(@root)) }

pub fn Store.read_reference_file(self, id: ImportId) -> ReferenceFile {
  // It gives back what `Turn.save_reference_file` saved.
  claim if succeeds {
    last io.read(from, _) returned file
      and from == @references_path(id)
      and every saved: ReferenceFile {
        if sealed.is_record_of(file, saved) { result == saved }
      }
  }

  record = read_record(@references_path(id))
  bytes.try_decode<ReferenceFile>(record) else fail @damaged_references(id)
}

fn read_record(path: Path) -> List<u8> {
  record = io.read(path) catch io.Error { reason: :missing, .. } {
    fail Damaged { file: path.display() }
  }

  copy sealed.open(record) else fail Damaged { file: path.display() }
}

// Lists the packs of the imports that `catalog` has committed. A later pack may not be durable.
pub fn Store.list_packs(self, catalog: Catalog) -> List<ImportId> {
  claim if succeeds {
    last list_ids(folder) returned ids
      and folder == @pack_folder()
      and every id: ImportId { result.has(id) == (ids.has(id) and id < catalog.next_id) }
  }

  list_ids(@pack_folder()).filter(id => id < catalog.next_id)
}

// Lists the imports that `catalog` no longer lists, but whose references haven't been reclaimed.
pub fn Store.list_unlisted_imports(self, catalog: Catalog) -> List<ImportId> {
  claim if succeeds {
    every id in result {
      id < catalog.next_id and every _, disk in catalog.disks { disk.id != id }
    }
  }

  stored = Set.of(catalog.disks.values().map(disk => disk.id))
  list_ids(@references_folder()).filter(id => id < catalog.next_id and not stored.has(id))
}

fn Store.has_files_of(self, id: ImportId) -> Bool {
  io.exists(@references_path(id)) or io.exists(@pack_path(id))
}

// Other names, such as those of unfinished saves, are passed over.
fn list_ids(folder: Path) -> List<ImportId> {
  claim if succeeds {
    last io.list_names(listed) returned names and listed == folder and every id: ImportId {
      result.has(id) == any name in names { name == "{id}" }
    }
  }

  io.list_names(folder).filter_map(name => parse_id(name)).sorted()
}

pub spec fn Store.pack_name(self, id: ImportId) -> Text { @pack_path(id).display() }

// Whether all that's been read of pack `id` agrees with `file`, an undamaged pack of `contents`.
pub spec fn Store.pack_holds(self, id: ImportId, file: [u8], contents: packs.Contents) -> Bool {
  io.holds(@pack_name(id), file) and packs.is_pack_of(file, contents)
}

pub fn Store.open_pack(self, id: ImportId) -> Pack {
  claim never uses files except [files.read]
  claim if succeeds { result.name() == @pack_name(id) }
  claim every file: List<u8>, contents: packs.Contents {
    if @pack_holds(id, file, contents) and io.open never failed {
      fails io.Error or (succeeds and result.is_open_on(file, contents))
    }
  }

  claim every file: List<u8>, contents: packs.Contents {
    if succeeds and @pack_holds(id, file, contents) { result.is_open_on(file, contents) }
  }

  file = io.open(@pack_path(id)) catch io.Error { reason: :missing, .. } { fail @damaged_pack(id) }
  packs.open(file) else fail @damaged_pack(id)
}

pub fn Store.damaged_references(self, id: ImportId) -> Damaged {
  Damaged { file: @references_path(id).display() }
}

pub fn Store.damaged_pack(self, id: ImportId) -> Damaged {
  Damaged { file: @pack_path(id).display() }
}
