// What a store knows of its own imports. A sound file may have been restored from another store or
// another time, and only a record that's kept apart from it can show that.
//
// Each change is saved as `ledger.N` with a higher N, so copying in a backup can't undo it.
import bytes { Bytes }
import crc
import ./catalog { Catalog, ImportId }
import ./sectors { Reference }

// Tells one list of references from another.
pub type Fingerprint = u32

pub fn fingerprint(references: [Reference]) -> Fingerprint {
  var encoded = List<u8>()
  encoded.reserve(references.size * 16)
  for reference in references {
    encoded.put_le64(u64(reference.pack))
    encoded.put_le64(u64(reference.slot))
  }

  crc.crc32c(0, encoded)
}

// Ledgers outlive the program that saved them, so this value mustn't change.
expect fingerprint([Reference { pack: 1, slot: 2 }]) == 570_715_482

// While a reclaim changes a disk's references, a crash may leave either those or `replacement`.
data Entry { references: Fingerprint, replacement: Fingerprint? = none }

pub type Ledger { entries: Map<ImportId, Entry> = Map() }

pub Ledger is Bytes { is_saved = true }
pub Ledger is Equal

pub fn Ledger.new() -> Ledger { Ledger {} }

// Whether import `id` is known to have other references. An earlier version's may have any.
pub fn Ledger.disowns(self, id: ImportId, references: Fingerprint) -> Bool {
  @entries.get(id) is some(entry)
    and entry.references != references
    and entry.replacement != references
}

pub fn Ledger.note_import(edit self, id: ImportId, references: Fingerprint) {
  claim not @disowns(id, references)

  @entries[id] = Entry { references }
}

// Lets import `id` have either list of references, if `current` is its own.
pub fn Ledger.allow_change(edit self, id: ImportId, current: Fingerprint, next: Fingerprint) {
  claim (old self).disowns(id, current) or not (@disowns(id, current) or @disowns(id, next))

  if @disowns(id, current) { return }
  @entries[id] = Entry { references: current, replacement: next }
}

// Forgets the imports that `catalog` doesn't list. Each one in `marked` is left with just the
// references that it was marked by, since a sweep keeps the sectors of no others.
pub fn Ledger.settle(edit self, catalog: Catalog, marked: Map<ImportId, Fingerprint>) {
  for id, references in marked { @entries[id] = Entry { references } }

  listed = Set.of(catalog.disks.map((_, disk) => disk.id))
  @entries.retain((id, _) => listed.has(id))
}
