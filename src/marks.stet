// The two halves of mark and sweep, as decisions about plain values.
import ./catalog { Catalog, ImportId }
import ./sectors { Reference }

// The sectors that some disks refer to. A mark is never taken back.
pub type Marks {
  disks: Set<ImportId> = Set(),
  // A flag for each slot of a pack takes far less memory than a set of references.
  flags: Map<ImportId, List<Bool>> = Map(),
}

pub fn Marks.new() -> Marks { Marks {} }

pub fn Marks.has(self, pack: ImportId, slot: Size) -> Bool {
  @flags.get(pack) is some(flags) and slot < flags.size and flags[slot]
}

pub fn Marks.has_any_in(self, pack: ImportId) -> Bool { @flags.has(pack) }

// The disks in `catalog` that haven't been marked yet.
pub fn Marks.unmarked_disks(self, catalog: Catalog) -> List<ImportId> {
  catalog.disks.values().map(disk => disk.id).filter(id => not @disks.has(id))
}

pub fn Marks.mark_disk(edit self, id: ImportId, references: [Reference]) {
  for reference in references { @mark(reference) }
  @disks.add(id)
}

fn Marks.mark(edit self, reference: Reference) {
  edit flags = @flags.get_or_insert(reference.pack, [])
  flags.grow_to(reference.slot + 1, false)
  flags[reference.slot] = true
}

// Which of a pack's slots a sweep has to keep.
pub fn Marks.slots_to_keep(self, pack: ImportId, slots: [Size]) -> List<Size> {
  slots.filter(slot => @has(pack, slot))
}
