// The two halves of mark and sweep, as decisions about plain values.
import ./catalog { Catalog, Disk, DiskName, ImportId }
import ./sectors { Reference }

// The sectors that some disks refer to, or may. A mark is never taken back.
pub type Marks {
  disks: Set<ImportId> = Set(),
  // A flag for each slot of a pack takes far less memory than a set of references.
  flags: Map<ImportId, List<Bool>> = Map(),
  // Every slot of the packs before this one is marked.
  pub readonly first_sweepable: ImportId = 0,
  // The disks whose references were damaged.
  pub readonly damaged_disks: Set<DiskName> = Set(),
}
  claim every method {
    every pack: ImportId, slot: Size {
      if (old self).has(pack, slot) { @has(pack, slot) }
    }
  }
  claim every method {
    every name in old @damaged_disks { @damaged_disks.has(name) }
  }
  claim every method { @first_sweepable >= old @first_sweepable }

pub fn Marks.new() -> Marks { Marks {} }

pub fn Marks.has(self, pack: ImportId, slot: Size) -> Bool {
  pack < @first_sweepable or (@flags.get(pack) is some(flags) and slot < flags.size and flags[slot])
}

pub fn Marks.has_any_in(self, pack: ImportId) -> Bool {
  claim result or every slot: Size { not @has(pack, slot) }
  claim result or pack >= @first_sweepable

  pack < @first_sweepable or @flags.has(pack)
}

pub spec fn Marks.has_disk(self, id: ImportId) -> Bool { @disks.has(id) }

pub spec fn Marks.covers(self, catalog: Catalog) -> Bool {
  every _, disk in catalog.disks { @has_disk(disk.id) }
}

// The disks in `catalog` that haven't been marked yet.
pub fn Marks.unmarked_disks(self, catalog: Catalog) -> Map<DiskName, Disk> {
  claim every name, disk in catalog.disks { @has_disk(disk.id) or result.get(name) == disk }
  claim every name, disk in result { catalog.disks.get(name) == disk }

  catalog.disks.filter((_, disk) => not @disks.has(disk.id))
}

pub fn Marks.mark_disk(edit self, id: ImportId, references: [Reference]) {
  claim every pack: ImportId, slot: Size {
    @has(pack, slot) == ((old self).has(pack, slot) or references.has(Reference { pack, slot }))
  }

  claim every disk: ImportId { @has_disk(disk) == (disk == id or (old self).has_disk(disk)) }

  for reference in references { @mark(reference) }

  @disks.add(id)
}

// Marks all that the disk of import `id` may use, which is any sector of its own pack or an earlier
// one. It can't use a later pack's, since references only ever change to earlier copies.
pub fn Marks.mark_packs_up_to(edit self, id: ImportId) {
  claim every pack: ImportId, slot: Size {
    @has(pack, slot) == ((old self).has(pack, slot) or pack <= id)
  }

  @first_sweepable = max(@first_sweepable, id + 1)
}

pub fn Marks.mark_damaged_disk(edit self, name: DiskName, id: ImportId) {
  claim every pack: ImportId, slot: Size {
    @has(pack, slot) == ((old self).has(pack, slot) or pack <= id)
  }

  claim every disk: ImportId { @has_disk(disk) == (disk == id or (old self).has_disk(disk)) }

  @mark_packs_up_to(id)
  @damaged_disks.add(name)
  @disks.add(id)
}

fn Marks.mark(edit self, reference: Reference) {
  claim every pack: ImportId, slot: Size {
    @has(pack, slot) == ((old self).has(pack, slot) or reference == Reference { pack, slot })
  }

  edit flags = @flags.get_or_insert(reference.pack, [])
  flags.grow_to(reference.slot + 1, false)
  flags[reference.slot] = true
}

// Which of a pack's slots a sweep has to keep.
pub fn Marks.slots_to_keep(self, pack: ImportId, slots: [Size]) -> List<Size> {
  claim every slot: Size { result.has(slot) == (slots.has(slot) and @has(pack, slot)) }

  slots.filter(slot => @has(pack, slot))
}
