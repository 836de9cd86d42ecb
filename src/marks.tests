import ./catalog { Disk }

type Small = Int where 0 <= it <= 3

test "exactly the referenced sectors are kept" (disks: List<List<(Small, Small)>>) {
  var marks = Marks.new()
  for id, places in disks {
    marks.mark_disk(id, places.map(((pack, slot)) => Reference { pack, slot }))
  }

  slots: List<Size> = [0, 1, 2, 3, 4]
  for pack in 0..=4 {
    used =
      slots.filter(slot => disks.any(places => places.any(at => at.0 == pack and at.1 == slot)))
    expect marks.slots_to_keep(pack, slots) == used
    expect marks.has_any_in(pack) == not used.is_empty()
  }
}

test "a disk that takes over a marked disk's name still has to be marked" {
  var disks = Catalog.new(), marks = Marks.new()
  disks.add("dos", Disk { id: disks.next_id, size: 0, sha256: [0; 32] })
  expect marks.unmarked_disks(disks).map((_, disk) => disk.id) == [0]
  marks.mark_disk(0, [])
  expect marks.unmarked_disks(disks).is_empty()

  disks.remove("dos")
  disks.add("dos", Disk { id: disks.next_id, size: 0, sha256: [1; 32] })
  expect marks.unmarked_disks(disks).map((_, disk) => disk.id) == [1]
}
