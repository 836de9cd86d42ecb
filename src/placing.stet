// Working out which slots a dump's sectors belong in.
//
// Earlier versions recorded neither a disk's sector size nor whose references a file holds. Cutting
// such a dump wrongly would put wrong bytes in the disks that share its slots, so they're
// consulted.
import ./catalog { ImportId }
import ./importing
import ./inspecting
import ./ledgers { Ledger }
import ./ownership
import ./packs
import ./remains { Remains }
import ./sectors { Reference, Sector, SectorSize }
import ./store { Damaged, Store }
import ./surveying { DamagedDisk }

// Returns none unless the disk's references are its own, and show how the dump was cut.
pub fn place(
  archive: Store,
  ledger: Ledger,
  left: Remains,
  dump: [u8],
  damaged: [DamagedDisk],
) -> Map<Reference, Sector>? {
  if ownership.judge(left.saved, left.disk, ledger) != :own { return none }
  var sizes = left.possible_sector_sizes()
  if left.saved.sha256 is none or left.disk.sector_size is none {
    lost = Set.of(left.saved.references.filter(place => left.label(place) is none))
    for other in surveying.find_users(archive, damaged, lost) {
      if other.disk == left.disk { continue }
      sharer = inspecting.read_remains(archive, other.disk) else continue
      if ownership.judge(sharer.saved, sharer.disk, ledger) != :own { continue }
      if sharer.condition() is :extent_unknown { continue }
      sizes = sizes_that_suit(sharer, left, dump, sizes)
    }

    sizes.retain(size => fits_labels(left, dump, size))
  }

  left.cut(dump, try choose_size(sizes, dump.size))
}

// Leaves out the sizes that would give `sharer` sectors that don't fit it, or the wrong SHA-256.
fn sizes_that_suit(
  sharer: Remains,
  left: Remains,
  dump: [u8],
  sizes: [SectorSize],
) -> List<SectorSize> {
  // Large sectors allow many sizes, and comparing lengths rules most out without cutting the dump.
  lengths = sharer.sector_size().map(size => sharer.lengths(size)) else Map()
  sizes.filter(size => {
    left.lengths(size).all((place, length) => not lengths.has(place) or lengths[place] == length)
      and left.cut(dump, size) is some(placed)
      and sharer.with_sectors(placed).condition() is not :extent_unknown
  })
}

fn fits_labels(left: Remains, dump: [u8], size: SectorSize) -> Bool {
  references = left.saved.references
  parts = dump.chunks(size).list()
  if parts.size != references.size { return false }

  // There may be many sizes to try, so this looks at as few bytes as it can.
  var first_uses = Map<Reference, Size>()
  for index, place in references {
    (part, first) = (parts[index], first_uses.get_or_insert(place, index))
    if first != index and parts[first] != part { return false }
    label = left.label(place) else continue
    if label.size != part.size or label.checksum != packs.checksum(part) { return false }
  }

  true
}

// Of several sizes, only one that's like a floppy's is safe to assume.
fn choose_size(sizes: [SectorSize], dump_size: Size) -> SectorSize? {
  if sizes is [only] { return only }
  sizes.first_where(size => (size & (size - 1)) == 0 and dump_size % size == 0)
}

expect choose_size([512, 513], 163_840) == 512
expect choose_size([3, 4, 5], 6) is none

// For a disk whose size wasn't recorded, this is the one at which the store holds most of its dump.
pub fn likeliest_sector_size(archive: Store, dump: [u8]) -> SectorSize {
  catalog = archive.read_catalog()
  in_use = Set.of(archive.list_packs(catalog).filter_map(id => largest_sector_size(archive, id)))
  best = in_use.keys()
    .map(size => {
      parts = sectors.split(dump, size)
      stored = importing.find_stored(archive, catalog, parts)
      (parts.sum(part => if stored.has(part) { part.size } else { 0 }), size)
    })
    .max()

  if best is some((shared_bytes, size)) and shared_bytes > 0 { size } else { sectors.usual_size }
}

fn largest_sector_size(archive: Store, id: ImportId) -> SectorSize? {
  pack = archive.open_pack(id) catch Damaged(_) { return none }
  SectorSize.of(try pack.sizes().max())
}
