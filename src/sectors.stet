// How a dump becomes an ordered list of references to shared sectors, and back again.
import ./catalog { ImportId }

pub type SectorSize = Int where it >= 1, "has to be at least 1"
pub type Sector = List<u8>

pub const usual_size = 512

// Where a sector is kept. A sweep never moves one. But if a sector is stored twice, a reclaim
// changes the references to the later copy into references to the earlier, and removes the later.
pub data Reference { pack: ImportId, slot: Size }

pub spec fn joined(sectors: [Sector]) -> [u8] {
  last = sectors.last() else return []
  joined(sectors[..sectors.size - 1]) + last
}

// The last sector is short if the dump ends partway through it.
pub fn split(dump: [u8], sector_size: SectorSize) -> List<Sector> {
  claim joined(result) == dump
  claim every index in 0..result.size - 1 { result[index].size == sector_size }

  var sectors = List<Sector>(), at = 0
  while at < dump.size {
    end = at + min(sector_size, dump.size - at)
    sectors.push(copy dump[at..end])
    at = end
  }

  sectors
}

// What an import has to write. `new_sectors` are by slot.
pub data Plan { references: List<Reference>, new_sectors: Map<Size, Sector> }

// Whether following `reference` gives `sector`, once the new sectors are in the pack `new_pack`.
spec fn leads_to(
  reference: Reference,
  sector: Sector,
  stored: Map<Sector, Reference>,
  new_pack: ImportId,
  new_sectors: Map<Size, Sector>,
) -> Bool {
  stored.get(sector) == reference
    or (reference.pack == new_pack and new_sectors.get(reference.slot) == sector)
}

pub spec fn all_lead_to(
  references: [Reference],
  sectors: [Sector],
  stored: Map<Sector, Reference>,
  new_pack: ImportId,
  new_sectors: Map<Size, Sector>,
) -> Bool {
  references.size == sectors.size and every index, sector in sectors {
    leads_to(references[index], sector, stored, new_pack, new_sectors)
  }
}

pub spec fn are_all_new(new_sectors: Map<Size, Sector>, stored: Map<Sector, Reference>) -> Bool {
  every slot, sector in new_sectors {
    not stored.has(sector)
      and every other_slot, other in new_sectors { slot == other_slot or sector != other }
  }
}

// `stored` says where the store already has some of `sectors`. The rest go in the pack `new_pack`.
// Two sectors are the same only if all their bytes are, so no hash has to be trusted.
pub fn plan(sectors: [Sector], stored: Map<Sector, Reference>, new_pack: ImportId) -> Plan {
  claim all_lead_to(result.references, sectors, stored, new_pack, result.new_sectors)

  // Nothing is stored twice.
  claim are_all_new(result.new_sectors, stored)
  claim every _, sector in result.new_sectors { sectors.has(sector) }

  var references = List<Reference>(), new_sectors = Map<Size, Sector>()
  var new_slots = Map<Sector, Size>()
  for done, sector in sectors {
    invariant references.size == done
    invariant every index in 0..done {
      leads_to(references[index], sectors[index], stored, new_pack, new_sectors)
    }

    invariant every slot, added in new_sectors {
      slot < new_sectors.size and new_slots.get(added) == slot and not stored.has(added)
    }

    invariant every added, slot in new_slots { new_sectors.get(slot) == added }

    if stored.get(sector) is some(reference) {
      references.push(reference)
    } else if new_slots.get(sector) is some(slot) {
      references.push(Reference { pack: new_pack, slot })
    } else {
      slot = new_sectors.size
      new_slots[sector] = slot
      new_sectors[slot] = sector
      references.push(Reference { pack: new_pack, slot })
    }
  }

  Plan { references, new_sectors }
}

// Returns the dump, or none if `found` lacks one of its sectors.
pub fn assemble(references: [Reference], found: Map<Reference, Sector>) -> List<u8>? {
  claim every sectors: List<Sector> {
    if names(references, sectors, found) { result == joined(sectors) }
  }

  var dump = List<u8>()
  for reference in references { dump.extend(try found.get(reference)) }

  dump
}

spec fn names(references: [Reference], sectors: [Sector], found: Map<Reference, Sector>) -> Bool {
  references.size == sectors.size
    and every index, reference in references { found.get(reference) == sectors[index] }
}

// Any dump comes back byte for byte, as long as the packs still have the sectors that it refers to.
// The first two conditions are what `import_disk` claims of the files that it saves.
pub proof fn a_dump_comes_back(
  dump: [u8],
  sectors: List<Sector>,
  planned: Plan,
  stored: Map<Sector, Reference>,
  new_pack: ImportId,
  found: Map<Reference, Sector>,
) {
  require joined(sectors) == dump
  require all_lead_to(planned.references, sectors, stored, new_pack, planned.new_sectors)

  require every sector, reference in stored {
    if planned.references.has(reference) { found.get(reference) == sector }
  }

  require every slot, sector in planned.new_sectors {
    found.get(Reference { pack: new_pack, slot }) == sector
  }

  claim assemble(planned.references, found) == dump
}
