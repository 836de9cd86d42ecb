import server/scenarios { CommandResult, remove_file, run_command, write_file }
import ./helpers {
  copy_file, damage_file, delete_disk, forget_sector_sizes, make_unreadable, printed, report,
  store_disk, with_store,
}

with scenarios

test "whole disks are only counted, and damage that no disk uses isn't reported" {
  with_store(() => {
    expect run_command("s verify") == printed("0 disks: 0 whole, 0 damaged, 0 unreadable")
    store_disk("nil", "")
    store_disk("dos", "aa")
    delete_disk("dos")
    damage_file("s/packs/1", -1)
    expect run_command("s verify") == printed("1 disk: 1 whole, 0 damaged, 0 unreadable")
  })
}

test "damaged ranges are given in order, and joined where they touch" {
  with_store(() => {
    store_disk("game", "aabbc")
    store_disk("dos", "aaddbbaaeec")
    store_disk("tools", "ddee")
    store_disk("tail", "aaf")
    if each(false, true) { forget_sector_sizes() }
    if each(false, true) { remove_file("s/packs/0") } else { write_file("s/packs/0", "rot") }
    expect run_command("s verify") == report(3, [
      "damaged dos: bytes 0-1, 4-7, 10-10",
      "damaged game: bytes 0-4",
      "damaged tail: bytes 0-1",
      "4 disks: 1 whole, 3 damaged, 0 unreadable",
    ])
  })
}

test "the extent is unknown if the references are damaged, or good sectors make the wrong disk" {
  with_store(() => {
    store_disk("dos", "aabb")
    store_disk("game", "ccdd")
    store_disk("tail", "e")
    for name in ["game", "tail"] { delete_disk(name) }
    match each(0..6) {
      0 => remove_file("s/disks/0")
      1 => damage_file("s/disks/0", -1)
      2 => copy_file("s/disks/1", "s/disks/0")
      3 => copy_file("s/packs/1", "s/packs/0")
      4 => copy_file("s/packs/2", "s/packs/0")
      else => {
        copy_file("s/disks/1", "s/disks/0")
        damage_file("s/packs/1", -1)
      }
    }

    expect run_command("s verify")
      == report(3, ["damaged dos: extent unknown", "1 disk: 0 whole, 1 damaged, 0 unreadable"])
  })
}

test "checking goes on after a read error, and damage decides the exit code" {
  with_store(() => {
    store_disk("dos", "aa")
    store_disk("game", "bb")
    file = each("s/packs/0", "s/disks/0")
    make_unreadable(file)
    stderr = "sectors: \"{file}\": access is denied\n"
    expect run_command("s verify") == CommandResult {
      ..report(1, ["unreadable dos", "2 disks: 1 whole, 0 damaged, 1 unreadable"]),
      stderr,
    }

    damage_file("s/packs/1", -1)
    lines: List<Text> = [
      "unreadable dos",
      "damaged game: bytes 0-1",
      "2 disks: 0 whole, 1 damaged, 1 unreadable",
    ]
    expect run_command("s verify") == CommandResult { ..report(3, lines), stderr }
  })
}
