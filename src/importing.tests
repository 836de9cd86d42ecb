import server/scenarios { check_concurrent, main_host, read_file, run_command, write_file }
import ./helpers {
  import_command, import_dump, import_piped, printed, refusal, store_disk, with_store,
}

with scenarios

test "only sectors that the store lacks are added" {
  with_store(() => {
    expect import_dump("dos", "aabbaac") == printed("imported dos: 4 sectors, 3 new")
    expect import_dump("game", "ddbbc") == printed("imported game: 3 sectors, 1 new")
    expect import_dump("copy", "aabbaac") == printed("imported copy: 4 sectors, 0 new")
    expect read_file("s/packs/2") is none
  })
}

test "sectors have 512 bytes by default, and a dump can come from standard input" {
  with_store(() => {
    expect run_command("s import blank -", input: List.filled(1025, u8(0xf6)))
      == printed("imported blank: 3 sectors, 2 new")
  })
}

test "disks are listed by name, with their hashes and sizes" {
  with_store(() => {
    store_disk("b", "abc")
    store_disk("a", "")
    expect run_command("s list").stdout.lines() == [
      "e3b0c44298fc1c149afbf4c8996fb92427ae41e4649b934ca495991b7852b855 0 a",
      "ba7816bf8f01cfea414140de5dae2223b00361a396177a9cb410ff61f20015ad 3 b",
    ]
  })
}

test "a name can be imported again, but only with the same contents" {
  with_store(() => {
    store_disk("dos", "aabb")
    listing = run_command("s list")
    expect import_dump("dos", "aabb") == printed("imported dos: 2 sectors, 0 new")
    expect import_dump("dos", "aacc")
      == refusal("a disk named dos is already stored, with other contents")
    expect run_command("s list") == listing
  })
}

test "a bad name, sector size or file is refused" {
  with_store(() => {
    expect run_command("s import '' -").exit_code == 2
    expect run_command("s import 'a\tb' -").exit_code == 2
    expect import_piped("a", "", sector_size: 0).exit_code == 2
    expect run_command("s import a nowhere") == refusal(`"nowhere": no such file or folder`)
    expect run_command("s list").stdout == ""
  })
}

test "a damaged pack doesn't stop an import, and isn't reused" {
  with_store(() => {
    store_disk("dos", "aabb")
    write_file("s/packs/0", "junk")
    imported = import_dump("game", "aacc")
    expect imported.stdout == "imported game: 2 sectors, 2 new\n"
    expect imported.stderr.contains(`"s/packs/0" is damaged`)
  })
}

// The counts of new sectors have to be those of one order or the other.
test "two imports at once add each sector once, and only one gets a name" {
  with_store(() => {
    second = import_command(each("dos", "game"), "aacc")
    check_concurrent(import_command("dos", "aabb"), second, reads: ["s list"])
  })
}

test "a name can't have a control character from outside ASCII" {
  with_store(() => {
    expect import_dump("a\u{9b}b", "aa").exit_code == 2
    expect run_command("s list").stdout == ""

    store_disk("Spiele-für-DOS", "aa")
  })
}

test "an import records how its dump was cut, and whose references it saves" {
  with_store(() => {
    store_disk("dos", "aabbc")
    main_host().run_function(() => {
      archive = store.open("s")
      disk = archive.read_catalog().find("dos")
      expect disk.sector_size == 2
      expect archive.read_reference_file(disk.id).sha256 == sha256.sha256("aabbc")
    })
  })
}
