// What's left of a disk, and what can be made of that.
import sha256
import ./catalog { Disk }
import ./ownership
import ./packs { Label }
import ./sectors { Reference, Sector, SectorSize }
import ./store { ReferenceFile }

// `good` has those of the disk's sectors that pass their checksums, and `damaged` has the labels
// that survive of the others.
pub data Remains {
  disk: Disk,
  saved: ReferenceFile,
  good: Map<Reference, Sector>,
  damaged: Map<Reference, Label>,
}

pub fn Remains.label(self, place: Reference) -> Label? {
  if @good.get(place) is some(sector) { packs.label_of(sector) } else { @damaged.get(place) }
}

pub type Condition = whole(List<u8>) | partial(Salvage) | extent_unknown

// Both ends are included.
pub data Range { first: Int, last: Int }

// A dump with zeros in its damaged ranges.
pub type Salvage { pub readonly dump: List<u8> = [], pub readonly damaged: List<Range> = [] }
  claim every range in @damaged { 0 <= range.first <= range.last < @dump.size }
  // Ranges ascend, and none touches the next.
  claim every index in 1..@damaged.size { @damaged[index - 1].last + 1 < @damaged[index].first }
  claim every range in @damaged {
    every at in range.first..=range.last { @dump[at] == 0 }
  }

fn Salvage.add_sector(edit self, sector: [u8]) { @dump.extend(sector) }

fn Salvage.add_gap(edit self, size: SectorSize) {
  gap = Range { first: @dump.size, last: @dump.size + size - 1 }
  @dump.grow_by(size, 0)
  if @damaged.last()?.last == gap.first - 1 {
    @damaged[@damaged.size - 1].last = gap.last
  } else {
    @damaged.push(gap)
  }
}

// `partial` is only right if `ownership.judge` calls the references the disk's own.
pub fn Remains.condition(self) -> Condition {
  // A disk is whole exactly when its sectors make up a dump with its hash, as for an export.
  claim (result is :whole(_))
    == (sectors.assemble(@saved.references, @good) is some(dump)
      and sha256.sha256(dump) == @disk.sha256)
  claim if result is :whole(dump) { sha256.sha256(dump) == @disk.sha256 }
  claim if result is :partial(salvage) { salvage.dump.size == @disk.size }

  if sectors.assemble(@saved.references, @good) is some(dump) {
    return if sha256.sha256(dump) == @disk.sha256 { :whole(dump) } else { :extent_unknown }
  }

  if ownership.is_for_another_dump(@saved, @disk) { return :extent_unknown }

  // If nothing shows the sector size, no sector is good, and any size that fits gives the same gap.
  sector_size = @sector_size() else @smallest_sector_size()
  :partial(@salvage(sector_size) else return :extent_unknown)
}

// If it wasn't recorded, any good sector shows it.
pub fn Remains.sector_size(self) -> SectorSize? {
  if @disk.sector_size is some(recorded) { return recorded }
  for index, reference in @saved.references {
    sector = @good.get(reference) else continue
    may_be_short = index > 0 and index == @saved.references.size - 1
    return SectorSize.of(
      if may_be_short { (@disk.size - sector.size) / index } else { sector.size }
    )
  }

  none
}

fn Remains.smallest_sector_size(self) -> SectorSize {
  if @saved.references.is_empty() or @disk.size == 0 { return 1 }
  @disk.size.ceil_div(@saved.references.size)
}

pub fn Remains.possible_sector_sizes(self) -> List<SectorSize> {
  if @sector_size() is some(known) { return [known] }
  var sizes: List<SectorSize> = [@smallest_sector_size()]
  full_count = @saved.references.size - 1
  if full_count > 0 {
    for size in sizes[0] + 1..=(@disk.size - 1) / full_count { sizes.push(size) }
  }

  sizes
}

// How long each of the disk's sectors would be.
pub fn Remains.lengths(self, sector_size: SectorSize) -> Map<Reference, Int> {
  var lengths = Map<Reference, Int>()
  for index, place in @saved.references {
    lengths[place] = min(sector_size, @disk.size - index * sector_size)
  }

  lengths
}

// What would be left if these sectors were in their places.
pub fn Remains.with_sectors(self, placed: Map<Reference, Sector>) -> Remains {
  var changed = copy self
  for place in @saved.references { changed.good[place] = placed.get(place) else continue }

  changed
}

// Returns none if the sectors don't fit a disk of this size.
fn Remains.salvage(self, sector_size: SectorSize) -> Salvage? {
  // Every good sector is in its place.
  claim if result is some(salvage) {
    every index, reference in @saved.references {
      if @good.get(reference) is some(sector) {
        appears_at(salvage.dump, sector, index * sector_size)
      }
    }
  }

  var salvage = Salvage {}
  for done, reference in @saved.references {
    invariant salvage.dump.size == min(done * sector_size, @disk.size)

    size = try SectorSize.of(min(sector_size, @disk.size - salvage.dump.size))
    match @good.get(reference) {
      some(sector) if sector.size == size => salvage.add_sector(sector)
      some(_) => return none
      none => salvage.add_gap(size)
    }
  }

  if salvage.dump.size == @disk.size { salvage } else { none }
}

// The sector of `dump` that each reference stands for. Returns none if they don't fit the dump.
pub fn Remains.cut(self, dump: [u8], sector_size: SectorSize) -> Map<Reference, Sector>? {
  parts = sectors.split(dump, sector_size)
  if parts.size != @saved.references.size { return none }
  var placed = Map<Reference, Sector>()
  for index, reference in @saved.references {
    if placed.get(reference) is some(earlier) and earlier != parts[index] { return none }
    placed[reference] = parts[index]
  }

  placed
}
