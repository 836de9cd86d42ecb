fn texts(sectors: [Sector]) -> List<Text> { sectors.map(sector => sector.utf8_lossy()) }

expect texts(split("aabbc", 2)) == ["aa", "bb", "c"]
expect texts(split("ab", Int.max_value())) == ["ab"]
expect split("", 512).is_empty()

test "a plan reuses stored sectors, and adds a repeated one once" {
  old_place = Reference { pack: 3, slot: 9 }
  planned = plan(split("aabbccaa", 2), Map.of_pairs([(copy "bb".bytes, old_place)]), 7)
  first = Reference { pack: 7, slot: 0 }
  expect planned.references == [first, old_place, Reference { pack: 7, slot: 1 }, first]
  expect planned.new_sectors.keys() == [0, 1]
  expect texts(planned.new_sectors.values()) == ["aa", "cc"]
}

test "a dump with a missing sector isn't assembled" {
  expect assemble([Reference { pack: 0, slot: 0 }], Map()) is none
}

// With two byte values and tiny sectors, most dumps share some.
test "dumps that share sectors assemble as they arrived" (dumps: List<List<Bool>>) {
  var stored = Map<Sector, Reference>(), found = Map<Reference, Sector>()
  for id, bits in dumps {
    dump = bits.map(bit => if bit { u8(1) } else { u8(0) })
    planned = plan(split(dump, 1 + id % 3), stored, id)
    for slot, sector in planned.new_sectors {
      expect not stored.has(sector)
      stored[sector] = Reference { pack: id, slot }
      found[Reference { pack: id, slot }] = sector
    }

    expect assemble(planned.references, found) == dump
  }
}
