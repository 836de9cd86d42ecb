// What a store knows of its own imports. A sound file may have been restored from another store or
// another time, and only a record that's kept apart from it can show that.
//
// Each change is saved as `ledger.N` with a higher N, so copying in a backup can't undo it.
import bytes { Bytes }
import crc
import ./catalog { Catalog, Disk, ImportId }
import ./sectors { Reference, SectorSize }

// Tells one list of references from another.
pub type Fingerprint = u32

pub fn fingerprint(references: [Reference]) -> Fingerprint {
  var encoded = List<u8>()
  encoded.reserve(references.size * 16)
  for reference in references {
    encoded.put_le64(u64(reference.pack))
    encoded.put_le64(u64(reference.slot))
  }

  crc.crc32c(0, encoded)
}

// Ledgers outlive the program that saved them, so this value mustn't change.
expect fingerprint([Reference { pack: 1, slot: 2 }]) == 570_715_482

// The start of a dump's SHA-256, which is enough to notice a mistake.
pub fn short_hash(sha256: [u8; 32]) -> u64 { sha256.le64(0) else panic("a SHA-256 has 32 bytes") }

pub data Entry {
  dump: u64,
  sector_size: SectorSize?,
  // Whether every catalog that this store has committed since the import lists it.
  is_stored: Bool,
  // These are unknown for an earlier version's import, until a reclaim has marked it.
  references: Fingerprint? = none,
  // While a reclaim changes the references, a crash may leave these instead.
  replacement: Fingerprint? = none,
}

pub type Ledger {
  pub readonly entries: Map<ImportId, Entry> = Map(),
  // This is above every import that has ever been entered.
  next_id: ImportId = 0,
  // A reclaim has removed the references of the deleted and replaced imports below this.
  pub readonly cleared_below: ImportId = 0,
}

pub Ledger is Bytes { is_saved = true }
pub Ledger is Equal

pub fn Ledger.new() -> Ledger { Ledger {} }

// Whether `catalog` lists each stored disk that it's new enough to know, as all the store's own do.
// A reclaim would take any other for a deleted one.
pub fn Ledger.accepts(self, catalog: Catalog) -> Bool {
  claim result == every id, entry in @entries {
    if entry.is_stored and id < catalog.next_id { lists(catalog, id, entry.dump) }
  }

  listed = listed_imports(catalog)
  @entries.all((id, entry) => {
    not entry.is_stored or id >= catalog.next_id or listed.has((id, entry.dump))
  })
}

spec fn lists(catalog: Catalog, id: ImportId, dump: u64) -> Bool {
  any _, disk in catalog.disks { disk.id == id and short_hash(disk.sha256) == dump }
}

fn listed_imports(catalog: Catalog) -> Set<(ImportId, u64)> {
  claim every id: ImportId, dump: u64 { result.has((id, dump)) == lists(catalog, id, dump) }

  Set.of(catalog.disks.map((_, disk) => (disk.id, short_hash(disk.sha256))))
}

// Whether import `id` is known to have other references.
pub fn Ledger.disowns(self, id: ImportId, references: Fingerprint) -> Bool {
  @entries.get(id) is some(entry)
    and entry.references is some(own)
    and own != references
    and entry.replacement != references
}

// Gives an entry to each of `disks` that has none, such as one that an earlier version imported.
//
// A disk only counts as stored if it's later than every import that was entered before. An earlier
// one has probably been deleted, and then brought back by restoring an older catalog. If that
// counted as stored, the ledger would refuse the newer catalog, which rightly lacks it.
fn Ledger.enter(edit self, disks: [Disk]) {
  first_new = @next_id
  for disk in disks {
    if @entries.has(disk.id) { continue }
    @entries[disk.id] = Entry {
      dump: short_hash(disk.sha256),
      sector_size: disk.sector_size,
      is_stored: disk.id >= first_new,
    }

    @next_id = max(@next_id, disk.id + 1)
  }
}

fn Ledger.set_references(
  edit self,
  id: ImportId,
  references: Fingerprint,
  replacement: Fingerprint?,
) {
  edit entry = @entries.get(id) else return
  entry.references = references
  entry.replacement = replacement
}

spec fn adds_only(added: Disk, current: Catalog, updated: Catalog) -> Bool {
  every name, disk in updated.disks { disk == added or current.disks.get(name) == disk }
}

// This is saved before `updated` replaces `current`.
pub fn Ledger.note_import(
  edit self,
  current: Catalog,
  updated: Catalog,
  added: Disk,
  references: Fingerprint,
) {
  // Whichever of them a crash leaves, it isn't refused.
  claim @accepts(updated)
  claim if added.id >= current.next_id and adds_only(added, current, updated) { @accepts(current) }

  @enter(current.disks.values())
  @entries[added.id] = Entry {
    dump: short_hash(added.sha256),
    sector_size: added.sector_size,
    is_stored: true,
    references,
  }

  @next_id = max(@next_id, added.id + 1)

  listed = listed_imports(updated)
  for id, edit entry in @entries {
    if not listed.has((id, entry.dump)) { entry.is_stored = false }
  }
}

pub fn Ledger.note_deletion(edit self, disk: Disk) {
  if edit @entries.get(disk.id) is some(entry) and entry.dump == short_hash(disk.sha256) {
    entry.is_stored = false
  }
}

// Lets import `id` have either list of references, if `current` is its own.
pub fn Ledger.allow_change(edit self, id: ImportId, current: Fingerprint, next: Fingerprint) {
  claim (old self).disowns(id, current) or not (@disowns(id, current) or @disowns(id, next))

  if not @disowns(id, current) { @set_references(id, current, next) }
}

// Forgets the imports that `catalog` doesn't list. Each one in `marked` is left with just the
// references that it was marked by, since a sweep keeps the sectors of no others.
pub fn Ledger.settle(edit self, catalog: Catalog, marked: Map<ImportId, Fingerprint>) {
  @enter(catalog.disks.values().filter(disk => marked.has(disk.id)))
  for id, references in marked { @set_references(id, references, none) }

  listed = listed_imports(catalog)
  @entries.retain((id, entry) => listed.has((id, entry.dump)))
  @cleared_below = max(@cleared_below, catalog.next_id)
}
