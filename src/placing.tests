// Repairs of disks that earlier versions imported.
import server/scenarios { remove_file, run_command }
import ./helpers {
  all_mended, copy_file, damage_file, forget_sector_sizes, repair_command, report, store_disk,
  store_piped, stored_sectors, with_store,
}

with scenarios

// Stores dos and game, and loses the packs of the first `lost_count`.
fn lose_old_packs(dos: Str, game: Str, sector_size: Int, lost_count: Int) {
  for (name, dump) in [("dos", dos), ("game", game)] { store_piped(name, dump, sector_size) }

  forget_sector_sizes()
  for id in 0..lost_count { remove_file("s/packs/{id}") }
}

fn only_dos_mended(range: Str) -> scenarios.CommandResult {
  report(3, [
    "mended dos",
    "damaged game: bytes {range}",
    "2 disks: 1 whole, 1 damaged, 0 unreadable",
  ])
}

test "a disk that shares a lost sector shows how the dump was cut" {
  with_store(() => {
    lose_old_packs("aaaaabbb", each("aaaaaccc", "cccccbbb"), 5, 1)
    expect run_command(repair_command(["aaaaabbb"])) == all_mended(["dos", "game"], 2)
  })
}

test "if nothing shows how the dump was cut, a floppy's sector size is assumed" {
  with_store(() => {
    lose_old_packs("aaaabbbb", "aaaacccc", 4, 2)
    expect run_command(repair_command(["aaaabbbb"])) == only_dos_mended("4-7")
  })
}

test "no other sector size is assumed" {
  with_store(() => {
    lose_old_packs("aaaabb", "aaaacc", 4, 2)
    expect run_command(repair_command(["aaaabb"])) == only_dos_mended("0-5")
  })
}

test "another disk's references aren't followed, though they don't say whose they are" {
  with_store(() => {
    lose_old_packs("aabb", "aacc", 2, 0)
    copy_file("s/disks/1", "s/disks/0")
    remove_file("s/packs/1")
    expect run_command(repair_command(["aabb"])) == only_dos_mended("2-3")
  })
}

test "a disk that has lost its references shares the sectors that it did before" {
  with_store(() => {
    expect run_command("s import other -", input: "xyz").exit_code == 0
    store_disk("dos", "aabb")
    store_disk("game", "bbaac")
    forget_sector_sizes()
    remove_file("s/disks/2")
    expect run_command(repair_command(["bbaac"])) == all_mended(["game"], 3)
    expect stored_sectors() == ["aa", "bb", "c", "xyz"]
  })
}

test "the lengths that survive in a table show how the dump was cut" {
  with_store(() => {
    lose_old_packs("aaaaabbb", "aaaaaccc", 5, 0)
    for position in [-1, -4] { damage_file("s/packs/0", position) }
    remove_file("s/packs/1")
    expect run_command(repair_command(["aaaaabbb"])) == only_dos_mended("5-7")
  })
}
