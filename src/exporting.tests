import file_details
import server/scenarios {
  main_host, CommandResult, check_all_or_nothing, read_file, read_file_bytes, remove_file,
  run_command, write_file,
}
import ./helpers {
  damage_file, damage_report, expect_disk, import_command, refusal, store_disk, store_piped,
  stored_files, with_store,
}
import ./packs

with scenarios

test "any bytes export as they arrived" (dump: List<u8>, sector_size: u8) {
  with_store(() => {
    store_piped("disk", dump, sector_size: Int(sector_size) + 1)
    expect run_command("s export disk -o out") == CommandResult {}
    expect read_file_bytes("out") == dump
  })
}

test "disks that share sectors, and an empty one, export as they arrived" {
  with_store(() => {
    disks: [(Str, Str)] = [("dos", "aabbaac"), ("game", "ddbbc"), ("../mix", "ddaa"), ("nil", "")]
    for (name, dump) in disks { store_disk(name, dump) }
    for (name, dump) in disks { expect_disk(name, dump) }
    expect run_command("s export other") == refusal("there's no disk named other")
  })
}

test "sectors with the same checksum aren't confused" {
  (first, second) = ("edknxurb", "vrsvxkqp")
  expect packs.checksum(first) == packs.checksum(second)
  with_store(() => {
    expect run_command("s import first -", input: first).exit_code == 0
    expect run_command("s import second -", input: second).exit_code == 0
    expect run_command("s reclaim").stdout == "reclaimed 0 sectors\n"
    expect_disk("first", first)
    expect_disk("second", second)
  })
}

test "an import leaves the whole disk or none, whatever fails" {
  with_store(() => {
    store_disk("dos", "aabb")
    reads: List<Text> = ["s list", "s export dos", "s export game"]
    command = import_command("game", each("aacc", "bbaa"))

    // The ledger has the import's number, which is higher on a second attempt.
    check_all_or_nothing(command, reads: reads, ignored_files: ["s/ledger.2"])
  })
}

test "an export replaces its file whole or not at all" {
  with_store(() => {
    store_disk("dos", "aabb")
    write_file("out", "older")
    check_all_or_nothing("s export dos -o out")
  })
}

test "an export can't overwrite the store" {
  with_store(() => {
    store_disk("dos", "aabb")
    expect run_command("s export dos -o s/../s/catalog")
      == refusal("--out is inside the store, where it could overwrite a disk")
    expect_disk("dos", "aabb")
  })
}

test "an export can't write in the store through a link, even to a file that isn't there yet" {
  with_store(() => {
    store_disk("dos", "aabb")
    main_host().run_function(() => {
      file_details.make_symlink("s/packs/0", "to-pack")
      file_details.make_symlink("s/packs/1", "to-next-pack")
      file_details.make_symlink("to-next-pack", "to-link")
    })

    files = stored_files()
    exported = run_command("s export dos -o {each("to-pack", "to-next-pack", "to-link")}")
    expect exported == refusal("--out is inside the store, where it could overwrite a disk")
    expect stored_files() == files
  })
}

test "an export follows a link to a new file outside the store" {
  with_store(() => {
    store_disk("dos", "aabb")
    main_host().run_function(() => file_details.make_symlink("copy", "link"))
    expect run_command("s export dos -o link") == CommandResult {}
    expect read_file("copy") == "aabb"
  })
}

test "damage is reported, and nothing is written" {
  with_store(() => {
    store_disk("dos", "aabb")
    write_file("out", "older")
    file = each("s/packs/0", "s/disks/0")
    if each(true, false) { remove_file(file) } else { damage_file(file, each(0, 9, 20, -1)) }
    expect run_command("s export dos") == damage_report(file)
    expect run_command("s export dos -o out") == damage_report(file)
    expect read_file("out") == "older"
  })
}

test "intact files that make up the wrong disk are reported too" {
  with_store(() => {
    store_disk("dos", "aabb")
    store_disk("game", "bbaa")
    write_file("s/disks/0", read_file_bytes("s/disks/1") else panic("game is stored"))
    expect run_command("s export dos") == damage_report("s/disks/0")
  })
}

test "a damaged sector only harms the disks that use it, and importing one again mends it" {
  with_store(() => {
    store_disk("dos", "aabb")
    store_disk("game", "aacc")
    damage_file("s/packs/0", -1)
    expect run_command("s export dos") == damage_report("s/packs/0")
    expect_disk("game", "aacc")

    store_disk("dos", "aabb")
    expect_disk("dos", "aabb")
  })
}
