// A catalog that comes from a backup, and so is older than the store's other files.
import server/scenarios { read_file_bytes, run_command, write_file }
import ./helpers { expect_disk, import_command, store_disk, with_store }

with scenarios

fn saved_catalog() -> List<u8> {
  read_file_bytes("s/catalog") else panic("a store has a catalog")
}

test "restoring an old catalog doesn't get the disks that were imported since erased" {
  with_store(() => {
    store_disk("dos", "aa")
    backup = saved_catalog()
    store_disk("game", "bb")
    store_disk("tools", "cc")
    current = saved_catalog()

    write_file("s/catalog", backup)
    command: Text = each("s reclaim", import_command("new", "dd"))
    outcome = run_command(command)
    write_file("s/catalog", current)
    expect_disk("game", "bb")
    expect_disk("tools", "cc")
    expect outcome.exit_code == 3
  })
}
