import io
import server/scenarios {
  CommandResult, main_host, read_file_bytes, remove_file, run_command, write_file,
}
import ./helpers {
  all_mended, copy_file, damage_file, damage_message, delete_disk, expect_disk, import_dump,
  import_piped, make_spare_sector, make_unreadable, printed, reclaimed_past, refusal, store_disk,
  stored_files, stored_layout, stored_sectors, with_store,
}

with scenarios

test "only the sectors that no disk uses are reclaimed" {
  with_store(() => {
    store_disk("dos", "aabbcc")
    store_disk("game", "ccdd")
    expect run_command("s reclaim") == printed("reclaimed 0 sectors")

    delete_disk("dos")
    expect run_command("s reclaim") == printed("reclaimed 2 sectors")
    expect stored_sectors() == ["cc", "dd"]
    expect_disk("game", "ccdd")

    delete_disk("game")
    expect run_command("s reclaim") == printed("reclaimed 2 sectors")
    expect stored_layout() == ["s/catalog", "s/ledger.N", "s/tally.2"]
  })
}

test "an unused sector is reused until it's reclaimed, and stored again after that" {
  with_store(() => {
    store_disk("dos", "aabb")
    delete_disk("dos")
    expect import_dump("game", "bb") == printed("imported game: 1 sector, 0 new")
    expect run_command("s reclaim") == printed("reclaimed 1 sector")
    expect import_dump("dos", "aabb") == printed("imported dos: 2 sectors, 1 new")
    expect_disk("dos", "aabb")
  })
}

test "nothing is reclaimed while the catalog can't be read" {
  with_store(() => {
    store_disk("dos", "aabb")
    store_disk("game", "cc")
    delete_disk("game")
    is_lost = each(true, false)
    if is_lost { remove_file("s/catalog") } else { damage_file("s/catalog", -1) }

    files = stored_files()
    expect run_command("s reclaim").exit_code == if is_lost { 1 } else { 3 }
    expect stored_files() == files
    expect stored_sectors() == ["aa", "bb", "cc"]
  })
}

test "a damaged pack is left alone while a disk uses it, and the others are still swept" {
  with_store(() => {
    store_disk("dos", "aabb")
    store_disk("tools", "ccdd")
    store_disk("game", "bbdd")
    delete_disk("dos")
    delete_disk("tools")
    damage_file("s/packs/0", each(20, -1))  // This is in its table, or in the sector bb.
    damaged = read_file_bytes("s/packs/0")

    expect run_command("s reclaim") == CommandResult {
      exit_code: 3,
      stdout: "reclaimed 1 sector\n",
      stderr: damage_message("s/packs/0"),
    }

    expect read_file_bytes("s/packs/0") == damaged

    delete_disk("game")
    expect run_command("s reclaim").exit_code == 0
    expect stored_layout() == ["s/catalog", "s/ledger.N", "s/tally.3"]
  })
}

test "files that aren't the store's are left alone" {
  with_store(() => {
    for file in ["s/README", "s/packs/0.bak", "s/packs/007", "s/disks/+1"] { write_file(file, "x") }
    files = stored_files()
    expect run_command("s reclaim") == printed("reclaimed 0 sectors")
    expect stored_files() == files
  })
}

test "of a sector that's stored twice, a reclaim keeps the earlier copy" {
  with_store(() => {
    make_spare_sector()
    earlier = read_file_bytes("s/packs/0")
    expect run_command("s reclaim") == printed("reclaimed 1 sector")
    expect stored_sectors() == ["aa", "bb", "cc"]
    expect read_file_bytes("s/packs/0") == earlier
    expect_disk("dos", "aabb")
    expect_disk("game", "ccaa")
  })
}

test "a reclaim carries on past damaged references, and exits with 0 once they're repaired" {
  with_store(() => {
    for (name, dump, counts) in [
      ("boot", "AAAABBBB", "2 sectors, 2 new"),
      ("flipside", "BBBBAAAA", "2 sectors, 0 new"),
      ("trial", "AAAACCCCDDDDEE", "4 sectors, 3 new"),
    ] {
      expect import_piped(name, dump, sector_size: 4) == printed("imported {name}: {counts}")
    }

    delete_disk("trial")
    write_file("s/disks/1", "junk")
    expect run_command("s reclaim") == reclaimed_past(["flipside"], 3)
    expect run_command("s repair --dump -", input: "BBBBAAAA") == all_mended(["flipside"], 2)
    expect run_command("s reclaim") == printed("reclaimed 0 sectors")
  })
}

test "a disk with damaged references keeps each sector that it may use, and the rest is cleared" {
  with_store(() => {
    for (name, dump) in [("old", "aabb"), ("dos", "bbcc"), ("trial", "ccdd")] {
      store_disk(name, dump)
    }

    for name in ["old", "trial"] { delete_disk(name) }
    for leftover in ["s/disks/3", "s/packs/3", "s/pending.4"] { write_file(leftover, "x") }
    copy_file("s/disks/1", "backup")
    if each(true, false) { remove_file("s/disks/1") } else { damage_file("s/disks/1", -1) }
    (listing, damaged) = (run_command("s list"), read_file_bytes("s/disks/1"))

    for count in [1, 0] {
      expect run_command("s reclaim") == reclaimed_past(["dos"], count)
    }

    expect run_command("s list") == listing
    expect read_file_bytes("s/disks/1") == damaged

    copy_file("backup", "s/disks/1")
    expect stored_layout()
      == ["s/catalog", "s/disks/1", "s/ledger.N", "s/packs/0", "s/packs/1", "s/tally.4"]
    expect run_command("s reclaim") == printed("reclaimed 1 sector")
    expect_disk("dos", "bbcc")
  })
}

test "disks with damaged references are named as list names them, before any damaged pack" {
  with_store(() => {
    names: List<Text> = ["Z", "a\u{a0}b\u{200f}", "b=c", "x".repeat(1100)]
    for id, name in names.reversed() {
      store_disk(name, "aa")
      remove_file("s/disks/{id}")
    }

    write_file("s/packs/0", "rot")
    expect run_command("s list").stdout.lines().map(line => "{line[67..]}") == names
    named = reclaimed_past(names, 0)
    expect run_command("s reclaim")
      == CommandResult { ..named, stderr: named.stderr + damage_message("s/packs/0") }

    expect read_file_bytes("s/packs/0") is not none
  })
}

test "references that can't be read stop a reclaim, even after damaged ones" {
  with_store(() => {
    for (name, dump) in [("dos", "aa"), ("game", "bb"), ("trial", "cc")] { store_disk(name, dump) }
    delete_disk("trial")
    remove_file("s/disks/0")
    make_unreadable("s/disks/1")
    expect run_command("s reclaim") == refusal(`"s/disks/1": access is denied`)
    expect stored_sectors() == ["aa", "bb", "cc"]
  })
}

test "a spare copy stays only if a disk with damaged references may use it" {
  with_store(() => {
    make_spare_sector()
    (name, path, count) = each(("dos", "s/disks/0", 1), ("game", "s/disks/1", 0))
    copy_file(path, "backup")
    damage_file(path, -1)
    expect run_command("s reclaim") == reclaimed_past([name], count)

    copy_file("backup", path)
    expect_disk("dos", "aabb")
    expect_disk("game", "ccaa")
  })
}

test "another dump's references count as damaged, so the disk's own sectors stay" {
  with_store(() => {
    for (name, dump) in [("dos", "aa"), ("game", "bb"), ("trial", "cc")] { store_disk(name, dump) }
    delete_disk("trial")
    copy_file(each("s/disks/0", "s/disks/2"), "s/disks/1")
    expect run_command("s reclaim") == reclaimed_past(["game"], 1)
    expect stored_sectors() == ["aa", "bb"]
  })
}

test "another store's references aren't damage if they make the disk whole" {
  with_store(() => {
    store_disk("dos", "aa")
    expect run_command("b init").exit_code == 0
    expect run_command("b import game -", input: "bb").exit_code == 0
    copy_file("b/disks/0", "s/disks/0")
    expect run_command("s reclaim") == printed("reclaimed 0 sectors")
    expect_disk("dos", "aa")
  })
}

test "a reclaim carries on if the whole folder of references is missing" {
  with_store(() => {
    for (name, dump) in [("dos", "aa"), ("game", "bb"), ("trial", "cc")] { store_disk(name, dump) }
    delete_disk("trial")
    main_host().run_function(() => io.remove_tree("s/disks"))
    expect run_command("s reclaim") == reclaimed_past(["dos", "game"], 1)
    expect stored_sectors() == ["aa", "bb"]
  })
}
