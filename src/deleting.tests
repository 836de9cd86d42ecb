import server/scenarios { check_all_or_nothing, check_concurrent, run_command }
import ./helpers { expect_disk, import_command, refusal, store_disk, with_store }

with scenarios

test "deleting a disk frees its name, and leaves the disks that share its sectors" {
  with_store(() => {
    store_disk("dos", "aabb")
    store_disk("game", "aacc")
    helpers.delete_disk("dos")
    expect run_command("s export dos") == refusal("there's no disk named dos")
    expect run_command("s delete dos") == refusal("there's no disk named dos")

    store_disk("dos", "dd")
    expect_disk("dos", "dd")
    expect_disk("game", "aacc")
  })
}

test "a deletion happens completely or not at all" {
  with_store(() => {
    store_disk("dos", "aabb")
    store_disk("game", "aacc")
    check_all_or_nothing("s delete dos", reads: ["s export dos", "s export game"])
  })
}

test "a deletion and another command act as if one ran after the other" {
  with_store(() => {
    store_disk("dos", "aabb")
    other: Text = each(import_command("game", "aacc"), "s delete dos", "s export dos")
    (first, second) = each((other[..], "s delete dos"), ("s delete dos", other[..]))
    check_concurrent(first, second, reads: ["s export dos", "s export game"])
  })
}
