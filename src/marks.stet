// The two halves of mark and sweep, as decisions about plain values.
import ./catalog { Catalog, ImportId }
import ./sectors { Reference }

// The sectors that some disks refer to. A mark is never taken back.
pub type Marks {
  disks: Set<ImportId> = Set(),
  // A flag for each slot of a pack takes far less memory than a set of references.
  flags: Map<ImportId, List<Bool>> = Map(),
}
  claim every method {
    every pack: ImportId, slot: Size {
      if (old self).has(pack, slot) { @has(pack, slot) }
    }
  }

pub fn Marks.new() -> Marks { Marks {} }

pub fn Marks.has(self, pack: ImportId, slot: Size) -> Bool {
  @flags.get(pack) is some(flags) and slot < flags.size and flags[slot]
}

pub fn Marks.has_any_in(self, pack: ImportId) -> Bool {
  claim result or every slot: Size { not @has(pack, slot) }

  @flags.has(pack)
}

pub spec fn Marks.has_disk(self, id: ImportId) -> Bool { @disks.has(id) }

pub spec fn Marks.covers(self, catalog: Catalog) -> Bool {
  every _, disk in catalog.disks { @has_disk(disk.id) }
}

// The disks in `catalog` that haven't been marked yet.
pub fn Marks.unmarked_disks(self, catalog: Catalog) -> List<ImportId> {
  claim every _, disk in catalog.disks { @has_disk(disk.id) or result.has(disk.id) }
  claim every id in result {
    any _, disk in catalog.disks { disk.id == id }
  }

  catalog.disks.values().map(disk => disk.id).filter(id => not @disks.has(id))
}

pub fn Marks.mark_disk(edit self, id: ImportId, references: [Reference]) {
  claim every pack: ImportId, slot: Size {
    @has(pack, slot) == ((old self).has(pack, slot) or references.has(Reference { pack, slot }))
  }

  claim every disk: ImportId { @has_disk(disk) == (disk == id or (old self).has_disk(disk)) }

  for reference in references { @mark(reference) }

  @disks.add(id)
}

fn Marks.mark(edit self, reference: Reference) {
  claim every pack: ImportId, slot: Size {
    @has(pack, slot) == ((old self).has(pack, slot) or reference == Reference { pack, slot })
  }

  edit flags = @flags.get_or_insert(reference.pack, [])
  flags.grow_to(reference.slot + 1, false)
  flags[reference.slot] = true
}

// Which of a pack's slots a sweep has to keep.
pub fn Marks.slots_to_keep(self, pack: ImportId, slots: [Size]) -> List<Size> {
  claim every slot: Size { result.has(slot) == (slots.has(slot) and @has(pack, slot)) }

  slots.filter(slot => @has(pack, slot))
}
