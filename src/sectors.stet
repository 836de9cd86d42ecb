// How a dump becomes an ordered list of references to shared sectors, and back again.
import ./catalog { ImportId }

pub type SectorSize = Int where it >= 1, "has to be at least 1"
pub type Sector = List<u8>

// Where a sector is kept. It stays there for as long as it's in the store.
pub data Reference { pack: ImportId, slot: Size }

// The last sector is short if the dump ends partway through it.
pub fn split(dump: [u8], sector_size: SectorSize) -> List<Sector> {
  var sectors = List<Sector>(), at = 0
  while at < dump.size {
    end = at + min(sector_size, dump.size - at)
    sectors.push(copy dump[at..end])
    at = end
  }

  sectors
}

// What an import has to write. `new_sectors` are by slot.
pub data Plan { references: List<Reference>, new_sectors: Map<Size, Sector> }

// `stored` says where the store already has some of `sectors`. The rest go in the pack `new_pack`.
// Two sectors are the same only if all their bytes are, so no hash has to be trusted.
pub fn plan(sectors: [Sector], stored: Map<Sector, Reference>, new_pack: ImportId) -> Plan {
  var new_slots = Map<Sector, Size>(), references = List<Reference>()
  for sector in sectors {
    references.push(stored.get(sector) else {
      Reference { pack: new_pack, slot: new_slots.get_or_insert(sector, new_slots.size) }
    })
  }

  Plan { references, new_sectors: Map.of_pairs(new_slots.map((sector, slot) => (slot, sector))) }
}

// Returns the dump, or none if `found` lacks one of its sectors.
pub fn assemble(references: [Reference], found: Map<Reference, Sector>) -> List<u8>? {
  var dump = List<u8>()
  for reference in references { dump.extend(try found.get(reference)) }
  dump
}
