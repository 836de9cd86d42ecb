// References that were saved for the right dump, but by another store or at another time.
import server/scenarios { CommandResult, remove_file, run_command }
import ./helpers {
  all_mended, copy_file, damage_file, delete_disk, expect_disk, printed, reclaimed_past, report,
  store_disk, store_disk_in, with_store,
}

with scenarios

// Gives b the references that the store t has for the same dump, and keeps its own in `good`.
fn restore_from_other_store() {
  for (name, dump) in [("a", "aabb"), ("b", "ccdd")] { store_disk(name, dump) }
  expect run_command("t init").exit_code == 0
  for (name, dump) in [("x", "ddcc"), ("b", "ccdd")] { store_disk_in("t", name, dump) }
  copy_file("s/disks/1", "good")
  copy_file("t/disks/1", "s/disks/1")
}

test "another store's references for the same dump don't get the disk's sectors swept" {
  with_store(() => {
    restore_from_other_store()
    expect run_command("s reclaim") == reclaimed_past(["b"], 0)
    copy_file("good", "s/disks/1")
    expect run_command("s reclaim") == printed("reclaimed 0 sectors")
    expect_disk("b", "ccdd")
  })
}

test "neither a salvage nor a repair follows another store's references for the same dump" {
  with_store(() => {
    restore_from_other_store()
    store_disk("c", "aaee")
    remove_file("s/packs/0")
    expect run_command("s export b --salvage")
      == CommandResult { exit_code: 3, stderr: "damaged b: extent unknown\n" }
    expect run_command("s repair --from t") == report(3, [
      "mended b",
      "damaged a: bytes 0-3",
      "damaged c: bytes 0-1",
      "3 disks: 1 whole, 2 damaged, 0 unreadable",
    ])
  })
}

test "references from before a reclaim merged two copies don't get the remaining one swept" {
  with_store(() => {
    store_disk("a", "aa")
    damage_file("s/packs/0", -1)
    dump = each("aabb", "aa")  // The second loses its whole pack to the merge.
    store_disk("b", dump)
    copy_file("s/disks/1", "backup")
    expect run_command("s repair") == all_mended(["a"], 2)
    expect run_command("s reclaim") == printed("reclaimed 1 sector")
    delete_disk("a")

    copy_file("s/disks/1", "good")
    copy_file("backup", "s/disks/1")
    expect run_command("s reclaim") == reclaimed_past(["b"], 0)
    expect run_command("s verify").stdout.starts_with("damaged b: extent unknown\n")
    copy_file("good", "s/disks/1")
    expect_disk("b", dump)
  })
}
