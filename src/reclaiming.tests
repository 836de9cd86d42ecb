import server/scenarios { CommandResult, read_file_bytes, remove_file, run_command, write_file }
import ./helpers {
  damage_file, delete_disk, expect_disk, import_dump, make_spare_sector, printed, store_disk,
  stored_files, stored_sectors, with_store,
}

with scenarios

test "only the sectors that no disk uses are reclaimed" {
  with_store(() => {
    store_disk("dos", "aabbcc")
    store_disk("game", "ccdd")
    expect run_command("s reclaim") == printed("reclaimed 0 sectors")

    delete_disk("dos")
    expect run_command("s reclaim") == printed("reclaimed 2 sectors")
    expect stored_sectors() == ["cc", "dd"]
    expect_disk("game", "ccdd")

    delete_disk("game")
    expect run_command("s reclaim") == printed("reclaimed 2 sectors")
    expect stored_files() == ["s/catalog", "s/tally.2"]
  })
}

test "an unused sector is reused until it's reclaimed, and stored again after that" {
  with_store(() => {
    store_disk("dos", "aabb")
    delete_disk("dos")
    expect import_dump("game", "bb") == printed("imported game: 1 sector, 0 new")
    expect run_command("s reclaim") == printed("reclaimed 1 sector")
    expect import_dump("dos", "aabb") == printed("imported dos: 2 sectors, 1 new")
    expect_disk("dos", "aabb")
  })
}

test "nothing is reclaimed while a disk's references or the catalog can't be read" {
  with_store(() => {
    store_disk("dos", "aabb")
    store_disk("game", "cc")
    delete_disk("game")
    file = each("s/disks/0", "s/catalog")
    is_lost = each(true, false)
    if is_lost { remove_file(file) } else { damage_file(file, -1) }

    files = stored_files()
    expect run_command("s reclaim").exit_code == if is_lost and file == "s/catalog" { 1 } else { 3 }
    expect stored_files() == files
    expect stored_sectors() == ["aa", "bb", "cc"]
  })
}

test "a damaged pack is left alone while a disk uses it, and the others are still swept" {
  with_store(() => {
    store_disk("dos", "aabb")
    store_disk("tools", "ccdd")
    store_disk("game", "bbdd")
    delete_disk("dos")
    delete_disk("tools")
    damage_file("s/packs/0", each(20, -1))  // This is in its table, or in the sector bb.
    damaged = read_file_bytes("s/packs/0")

    expect run_command("s reclaim") == CommandResult {
      exit_code: 3,
      stdout: "reclaimed 1 sector\n",
      stderr: "sectors: \"s/packs/0\" is damaged or missing\n",
    }

    expect read_file_bytes("s/packs/0") == damaged

    delete_disk("game")
    expect run_command("s reclaim").exit_code == 0
    expect stored_files() == ["s/catalog", "s/tally.3"]
  })
}

test "files that aren't the store's are left alone" {
  with_store(() => {
    for file in ["s/README", "s/packs/0.bak", "s/packs/007", "s/disks/+1"] { write_file(file, "x") }
    files = stored_files()
    expect run_command("s reclaim") == printed("reclaimed 0 sectors")
    expect stored_files() == files
  })
}

test "of a sector that's stored twice, a reclaim keeps the earlier copy" {
  with_store(() => {
    make_spare_sector()
    earlier = read_file_bytes("s/packs/0")
    expect run_command("s reclaim") == printed("reclaimed 1 sector")
    expect stored_sectors() == ["aa", "bb", "cc"]
    expect read_file_bytes("s/packs/0") == earlier
    expect_disk("dos", "aabb")
    expect_disk("game", "ccaa")
  })
}
