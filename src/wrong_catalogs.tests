// A catalog that comes from another store, or from a copy of this one that has moved on.
import server/scenarios { run_command, write_file }
import ./helpers {
  copy_file, copy_store, delete_disk, expect_disk, expect_refused, printed, saved_catalog,
  store_disk, store_disk_in, with_store,
}

with scenarios

const wrong_catalog = "the catalog is another store's, or newer than this one"

test "another store's catalog is refused until the right one is back" {
  with_store(() => {
    for (name, dump) in [("a", "aa"), ("b", "bb")] { store_disk(name, dump) }
    delete_disk("a")
    expect run_command("s reclaim") == printed("reclaimed 1 sector")
    expect run_command("t init").exit_code == 0
    for (name, dump) in [("x", "xx"), ("y", "yy")] { store_disk_in("t", name, dump) }
    expect run_command("t delete y").exit_code == 0

    right = saved_catalog()
    copy_file("t/catalog", "s/catalog")
    expect_refused(wrong_catalog)
    delete_disk("x")
    expect_refused(wrong_catalog)

    write_file("s/catalog", right)
    expect run_command("s reclaim") == printed("reclaimed 0 sectors")
    expect_disk("b", "bb")
  })
}

test "a newer catalog is refused in an older copy of the store" {
  with_store(() => {
    store_disk("a", "aa")
    copy_store("s", "t")
    expect run_command(each("t import a dump-aa --sector-size 2", "t delete a")).exit_code == 0

    right = saved_catalog()
    copy_file("t/catalog", "s/catalog")
    expect_refused(wrong_catalog)
    write_file("s/catalog", right)
    expect run_command("s reclaim") == printed("reclaimed 0 sectors")
    expect_disk("a", "aa")
  })
}
