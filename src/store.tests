import server/scenarios { check_all_or_nothing, check_concurrent, main_host, run_command }
import ./helpers { delete_disk, expect_disk, import_command, refusal, store_disk, with_store }

with scenarios

test "deleting a disk frees its name, and leaves the disks that share its sectors" {
  with_store(() => {
    store_disk("dos", "aabb")
    store_disk("game", "aacc")
    delete_disk("dos")
    expect run_command("s export dos") == refusal("there's no disk named dos")
    expect run_command("s delete dos") == refusal("there's no disk named dos")

    store_disk("dos", "dd")
    expect_disk("dos", "dd")
    expect_disk("game", "aacc")
  })
}

test "a deletion happens completely or not at all" {
  with_store(() => {
    store_disk("dos", "aabb")
    store_disk("game", "aacc")
    check_all_or_nothing("s delete dos", reads: ["s export dos", "s export game"])
  })
}

test "a deletion and another command act as if one ran after the other" {
  with_store(() => {
    store_disk("dos", "aabb")
    other: Text = each(import_command("game", "aacc"), "s delete dos", "s export dos")
    (first, second) = each((other[..], "s delete dos"), ("s delete dos", other[..]))
    check_concurrent(first, second, reads: ["s export dos", "s export game"])
  })
}

test "an import keeps the catalog's permissions, and obeys them" {
  with_store(() => {
    main_host().run_function(() => file_details.chmod("s/catalog", 0o400))
    expect run_command(import_command("dos", "aa")).exit_code == 1

    main_host().run_function(() => file_details.chmod("s/catalog", 0o600))
    store_disk("dos", "aa")
    details = main_host().run_function(() => file_details.metadata("s/catalog", follow: true))
    expect details?.mode is some(mode) and (mode & 0o777) == 0o600
  })
}
