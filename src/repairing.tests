// Worked examples of what a repair mends and prints. repair_safety.tests has the rules that it must
// keep in any history, crash or race.
import io
import server/scenarios { CommandResult, main_host, remove_file, run_command, write_file }
import ./helpers {
  all_mended, copy_file, copy_store, damage_file, delete_disk, expect_disk, forget_ledger,
  forget_sector_sizes, import_piped, make_unreadable, printed, refusal, repair_command, report,
  saved_catalog, store_disk, store_piped, stored_contents, stored_sectors, with_store,
}

with scenarios

test "damage is found, salvaged and mended, and the mended sectors are shared again" {
  with_store(() => {
    for (name, dump) in [("dos", "AAAABBBBCC"), ("game", "AAAADDDDBBBBAAAAEE")] {
      store_piped(name, dump, sector_size: 4)
    }

    write_file("s/packs/0", "rot")
    expect run_command("s verify") == report(3, [
      "damaged dos: bytes 0-9",
      "damaged game: bytes 0-3, 8-15",
      "2 disks: 0 whole, 2 damaged, 0 unreadable",
    ])

    expect run_command("s export game --salvage") == CommandResult {
      exit_code: 3,
      stdout: "\0\0\0\0DDDD\0\0\0\0\0\0\0\0EE",
      stderr: "damaged game: bytes 0-3, 8-15\n",
    }

    expect run_command(repair_command(["AAAABBBBCC"])) == all_mended(["dos", "game"], 2)
    expect_disk("game", "AAAADDDDBBBBAAAAEE")
    expect import_piped("mix", "BBBBDDDDAAAACC", sector_size: 4)
      == printed("imported mix: 4 sectors, 0 new")
  })
}

test "repairs add up, even if all the packs are gone" {
  with_store(() => {
    store_disk("dos", "aabb")
    store_disk("game", "ccdd")
    store_disk("mix", "bbcc")
    main_host().run_function(() => io.remove_tree("s/packs"))
    expect run_command(repair_command(["aabb"])) == report(3, [
      "mended dos",
      "damaged game: bytes 0-3",
      "damaged mix: bytes 2-3",
      "3 disks: 1 whole, 2 damaged, 0 unreadable",
    ])

    expect run_command("s repair --dump -", input: "ccdd") == all_mended(["game", "mix"], 3)
    expect_disk("mix", "bbcc")
  })
}

test "a dump mends every disk with its hash, even if the references are damaged" {
  with_store(() => {
    for name in ["dos", "copy"] { store_disk(name, "aabb") }
    store_disk("nil", "")
    listing = run_command("s list")
    damage_file("s/disks/0", -1)
    for id in 1..=2 { remove_file("s/disks/{id}") }
    if each(false, true) { damage_file("s/packs/0", -1) }

    expect run_command(repair_command(["aabb", ""])) == all_mended(["copy", "dos", "nil"], 3)
    expect run_command("s list") == listing
    expect run_command("s reclaim").exit_code == 0
    expect stored_sectors() == ["aa", "bb"]
  })
}

test "a dump's sectors don't go where another disk's references lead" {
  with_store(() => {
    store_disk("dos", "aabb")
    store_disk("game", "aacc")
    copy_file("s/disks/1", "s/disks/0")
    remove_file("s/packs/1")
    expect run_command(repair_command(["aabb"])) == report(3, [
      "mended dos",
      "damaged game: bytes 2-3",
      "2 disks: 1 whole, 1 damaged, 0 unreadable",
    ])
  })
}

test "a wrong dump or a read error stops a repair before anything changes" {
  with_store(() => {
    store_disk("dos", "aabb")
    store_disk("game", "cc")
    damage_file("s/packs/0", -1)
    files = stored_contents()
    expect run_command(repair_command(["aabb", "aabc"]))
      == refusal(`"dump-aabc" doesn't have the SHA-256 of any stored disk`)
    expect run_command("{repair_command(["aabb"])} --dump nowhere")
      == refusal(`"nowhere": no such file or folder`)

    make_unreadable("s/packs/1")
    expect run_command(repair_command(["aabb"])) == refusal(`"s/packs/1": access is denied`)
    main_host().edit_disk(disk => disk.denied.clear())
    expect stored_contents() == files
  })
}

test "an outdated catalog stops a repair, even with the dump of a disk that it lacks" {
  with_store(() => {
    store_disk("dos", "aabb")
    backup = saved_catalog()
    store_disk("game", "cc")
    damage_file("s/packs/0", -1)
    write_file("s/catalog", backup)

    files = stored_contents()
    repaired = run_command(repair_command([each("aabb", "cc")]))
    expect repaired == run_command("s import new -") and repaired.exit_code == 3
    expect stored_contents() == files
  })
}

test "another store's disks serve as dumps, and those that don't export are passed over" {
  with_store(() => {
    for (name, dump) in [("dos", "aabb"), ("game", "ccdd"), ("mix", "bbcc")] {
      store_disk(name, dump)
    }

    for id in 0..=1 { remove_file("s/packs/{id}") }

    expect run_command("b init").exit_code == 0
    for size in [1, 2, 4] {
      store_piped("{size}", "aabb", sector_size: size, folder: "b")
    }

    damage_file("b/packs/0", -1)
    make_unreadable("b/packs/1")
    expect run_command("{repair_command(["ccdd"])} --from b")
      == all_mended(["dos", "game", "mix"], 3)
  })
}

test "another store that won't open fails as it does for list, before anything changes" {
  with_store(() => {
    store_disk("dos", "aabb")
    damage_file("s/packs/0", -1)
    if each(false, true) { write_file("b/catalog", "rot") }
    files = stored_contents()
    expect run_command("{repair_command(["aabb"])} --from b") == run_command("b list")
    expect stored_contents() == files
  })
}

test "a dump mends the disks that share a pack which another has overwritten" {
  with_store(() => {
    store_disk("dos", "aabb")
    store_disk("game", "bbccdd")
    copy_file("s/packs/1", "s/packs/0")
    store_disk("tools", "cc")  // This uses the wrong pack, and needs it to stay as it is.
    expect run_command(repair_command(["aabb"])) == all_mended(["dos", "game"], 3)
  })
}

test "a dump still mends the others after its disk has been imported again" {
  with_store(() => {
    (dos, game) = ("AAAABBBBCC", "AAAADDDDBBBB")
    for (name, dump) in [("dos", dos), ("game", game)] { store_piped(name, dump, sector_size: 4) }

    copy_store("s", "t")
    expect run_command("t delete game").exit_code == 0
    if each(false, true) { remove_file("s/packs/0") } else { write_file("s/packs/0", "junk") }
    (size, counts) = each((4, "3 sectors, 3 new"), (5, "2 sectors, 2 new"))
    expect import_piped("dos", dos, sector_size: size).stdout == "imported dos: {counts}\n"
    expect run_command("s verify")
      == report(3, ["damaged game: bytes 0-3, 8-11", "2 disks: 1 whole, 1 damaged, 0 unreadable"])

    expect run_command("s repair {each("--dump -", "--from t")}", input: dos)
      == all_mended(["game"], 2)
    expect_disk("game", game)
    expect_disk("dos", dos)
  })
}

test "a dump mends the others after a second import, whichever version made either" {
  with_store(() => {
    store_disk("dos", "aabb")
    store_disk("game", "bbccdd")
    version = each(0..3)
    if version == 0 { forget_sector_sizes() } else { forget_ledger() }
    if each(false, true) { remove_file("s/packs/0") } else { copy_file("s/packs/1", "s/packs/0") }
    store_disk("dos", "aabb")
    if version == 2 { forget_ledger() }
    expect run_command(repair_command(["aabb"])) == all_mended(["game"], 2)
  })
}

test "the references that a second import replaced aren't followed unless they're the disk's own" {
  with_store(() => {
    store_disk("dos", "aabb")
    store_disk("game", "ccdd")
    store_disk("mix", "aaee")
    expect run_command("t init").exit_code == 0
    for (name, dump) in [("x", "ddcc"), ("game", "ccdd")] { store_piped(name, dump, folder: "t") }
    store_disk("game", "ccdd")
    if each(false, true) { expect run_command("s reclaim").exit_code == 0 }
    delete_disk("dos")
    copy_file("t/disks/1", "s/disks/1")
    for id in [0, 2] { remove_file("s/packs/{id}") }

    expect run_command(repair_command(["ccdd"]))
      == report(3, ["damaged mix: bytes 0-3", "2 disks: 1 whole, 1 damaged, 0 unreadable"])
  })
}
