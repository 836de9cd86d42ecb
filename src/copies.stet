// Finding the sectors that may be copies of each other. An import stores a good copy of a damaged
// sector. That copy can mend the first, and is then a spare.
import ./catalog { Catalog, ImportId }
import ./sectors { Reference, Sector }
import ./store { Damaged, Store }

// The checksums that the packs' tables list more than once, and the packs that list them.
pub type Repeats { packs: Map<u32, List<ImportId>> }

pub fn find_repeats(archive: Store, catalog: Catalog) -> Repeats {
  claim never uses files except [files.read]

  // Sorting the checksums takes far less memory than a map of them all.
  ids = archive.list_packs(catalog)
  var all = List<u32>()
  for id in ids { all.extend(read_checksums(archive, id)) }
  all.sort_by_int(checksum => checksum)

  var packs = Map<u32, List<ImportId>>()
  for index in 1..all.size {
    if all[index - 1] == all[index] { packs[all[index]] = [] }
  }

  if packs.is_empty() { return Repeats { packs } }
  for id in ids {
    for checksum in read_checksums(archive, id) {
      if edit packs.get(checksum) is some(holders) { holders.push(id) }
    }
  }

  Repeats { packs }
}

fn read_checksums(archive: Store, id: ImportId) -> List<u32> {
  pack = archive.open_pack(id) catch Damaged(_) { return [] }
  copy pack.checksums()
}

pub fn Repeats.checksums(self) -> List<u32> { @packs.keys() }

spec fn is_in_pack_order(places: [Reference]) -> Bool {
  every later in 0..places.size {
    every earlier in 0..later { places[earlier].pack <= places[later].pack }
  }
}

// Reads the good sectors that have those of `checksums` that are repeated, earliest pack first.
pub fn Repeats.read(self, archive: Store, checksums: [u32]) -> Map<Reference, Sector> {
  claim never uses files except [files.read]
  claim if succeeds { is_in_pack_order(result.keys()) }

  wanted = Set.of(checksums)
  var ids = Set<ImportId>(), found = Map<Reference, Sector>()
  for checksum in wanted { ids.extend(@packs.get(checksum) else continue) }
  ordered = ids.keys().sorted()
  for done, id in ordered {
    invariant is_in_pack_order(found.keys())
    invariant every place, _ in found {
      every later in ordered[done..] { place.pack <= later }
    }

    for slot, sector in archive.open_pack(id).read_intact((_, checksum) => wanted.has(checksum)) {
      invariant is_in_pack_order(found.keys())
      invariant every place, _ in found { place.pack <= id }

      found[Reference { pack: id, slot }] = sector
    }
  }

  found
}

// Gives the first place that has the same bytes, for each later one.
pub fn find_spares(found: Map<Reference, Sector>) -> Map<Reference, Reference> {
  claim every spare, first in result { found.has(spare) and found.get(first) == found.get(spare) }
  claim if is_in_pack_order(found.keys()) {
    every spare, first in result { first.pack <= spare.pack }
  }

  var first_places = Map<Sector, Reference>(), spares = Map<Reference, Reference>()
  for place, sector in found {
    invariant every seen, first in first_places { found.get(first) == seen }
    invariant if is_in_pack_order(found.keys()) {
      every _, first in first_places {
        every later, _ in _rest { first.pack <= later.pack }
      }
    }

    match first_places.get(sector) {
      some(first) => spares[place] = first
      none => first_places[sector] = place
    }
  }

  spares
}
