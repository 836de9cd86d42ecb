// A store outlives the program that wrote it. A round trip can't notice a change to a checksum, a
// file's name or its layout, since the writer changes with the reader. So never regenerate these.
import codec
import server/scenarios { read_file_bytes, run_command, set_disk_fault, write_file }
import ./helpers {
  all_mended, delete_disk, expect_disk, import_dump, printed, saved_catalog, store_disk,
  stored_sectors, with_store,
}

with scenarios

// The first version wrote these, in hex. Pack 0 has been swept, and pack 3 is unused.
const files: [(Str, Str)] = [
  (
    "catalog",
    """
      6600000000000000040435ce82f31f0b3c6443646f7383d85d2ea9fcfa015820c2604188586fe8a95e45db08
      e8550ed4b3382b35473f0620271e485b0df626d4074461c29b6283d85d2ea9fcfa0258209b7ecc6eeb83abf9
      ade10fe38865df4499be3568dcc507ae2ec3b44989cb00930204
      """,
  ),
  ("disks/1", "1100000000000000fbbb0648815994a402e437b35e0200000101000101"),
  ("disks/2", "0b00000000000000ce7322f1815994a102e437b35e0001"),
  ("disks/3", "0b0000000000000039031910815994a102e437b35e0003"),
  (
    "packs/0",
    """
      17000000000000005649a1f583c8a17cd0d8f4420202ea02af8145d6db9a8c3742010262626363
      """,
  ),
  ("packs/1", "1700000000000000f10440aa83c8a17cd0d8f4420201ea0275372b992fd44a06420001646465"),
  ("packs/3", "1100000000000000809372ca83c8a17cd0d8f44102ea016c77555f41006666"),
]

// That version accepted this name, though it has a control character.
const odd_name = "a\u{9b}b"

fn with_old_store(scene: fn()) {
  with_store(() => {
    for (path, hex) in files {
      write_file("s/{path}", codec.from_hex(hex.replace("\n", "")) else panic("it's hex"))
    }

    scene()
  })
}

test "the disks in a store from the first version export as they arrived" {
  with_old_store(() => {
    expect run_command("s list").stdout.lines().size == 2
    expect_disk("dos", "ccddbbe")
    expect_disk(odd_name, "dd")
  })
}

test "the sectors in a store from the first version are shared and reclaimed" {
  with_old_store(() => {
    expect import_dump("game", "bbgg") == printed("imported game: 2 sectors, 1 new")
    delete_disk(odd_name)
    delete_disk("dos")
    expect run_command("s reclaim") == printed("reclaimed 4 sectors")
    expect stored_sectors() == ["bb", "gg"]
    expect_disk("game", "bbgg")
  })
}

test "what a killed import left in a store from the first version is cleared or replaced" {
  with_old_store(() => {
    for folder in ["disks", "packs"] {
      write_file("s/{folder}/4", read_file_bytes("s/{folder}/3") else panic("it's in `files`"))
    }

    if each(false, true) { store_disk("game", "bb") }
    expect run_command("s reclaim") == printed("reclaimed 1 sector")
    expect stored_sectors() == ["bb", "cc", "dd", "e"]
  })
}

test "a store from the first version notices a catalog that lacks a new import" {
  with_old_store(() => {
    backup = saved_catalog()
    store_disk("game", "bb")
    write_file("s/catalog", backup)
    expect run_command("s reclaim").stderr.contains("the catalog is older than s/disks/4")
  })
}

test "a store from the first version gets its tally from a reclaim or a deletion" {
  with_old_store(() => {
    expect run_command(each("s reclaim", "s delete dos")).exit_code == 0
    expect read_file_bytes("s/tally.4") is not none
  })
}

test "a store from the first version is reclaimed on a full disk" {
  with_old_store(() => {
    set_disk_fault(:full, optional: true)  // Nothing should need room, not even the new tally.
    expect run_command("s reclaim") == printed("reclaimed 1 sector")
  })
}

test "a store from the first version is verified and repaired" {
  with_old_store(() => {
    write_file("s/packs/1", "rot")
    expect run_command("s verify").stdout.lines()[1] == "damaged dos: bytes 2-3, 6-6"
    expect run_command("s repair --dump -", input: "ccddbbe") == all_mended([odd_name, "dos"], 2)
  })
}
