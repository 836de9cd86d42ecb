// A catalog that comes from another store, or from a copy of this one that has moved on.
import server/scenarios { run_command, write_file }
import ./helpers {
  copy_file, copy_store, delete_disk, expect_disk, expect_refused, import_command, printed,
  saved_catalog, store_disk, store_disk_in, stored_contents, with_store,
}

with scenarios

const wrong_catalog = "the catalog is another store's, or newer than this one"

test "another store's catalog is refused until the right one is back" {
  with_store(() => {
    for (name, dump) in [("a", "aa"), ("b", "bb")] { store_disk(name, dump) }
    delete_disk("a")
    expect run_command("s reclaim") == printed("reclaimed 1 sector")
    expect run_command("t init").exit_code == 0
    for (name, dump) in [("x", "xx"), ("y", "yy")] { store_disk_in("t", name, dump) }
    expect run_command("t delete y").exit_code == 0

    right = saved_catalog()
    copy_file("t/catalog", "s/catalog")
    expect_refused(wrong_catalog)
    delete_disk("x")
    expect_refused(wrong_catalog)

    write_file("s/catalog", right)
    expect run_command("s reclaim") == printed("reclaimed 0 sectors")
    expect_disk("b", "bb")
  })
}

test "a newer catalog is refused in an older copy of the store" {
  with_store(() => {
    store_disk("a", "aa")
    copy_store("s", "t")
    expect run_command(each("t import a dump-aa --sector-size 2", "t delete a")).exit_code == 0

    right = saved_catalog()
    copy_file("t/catalog", "s/catalog")
    expect_refused(wrong_catalog)
    write_file("s/catalog", right)
    expect run_command("s reclaim") == printed("reclaimed 0 sectors")
    expect_disk("a", "aa")
  })
}

type Name = dos | game
type Dump = aa | aabb
type Step = import_disk(Name, Dump) | delete(Name) | reclaim
type Steps = List<Step> where it.size <= 4
type Disks = Map<Name, Dump>

fn run_steps(folder: Str, steps: [Step], edit disks: Disks) {
  for step in steps {
    match step {
      :import_disk(name, dump) => {
        store_disk_in(folder, name.name, disks.get_or_insert(name, dump).name)
      }
      :delete(name) => if disks.swap_remove(name) is not none {
        expect run_command("{folder} delete {name.name}").exit_code == 0
      }
      :reclaim => expect run_command("{folder} reclaim").exit_code == 0
    }
  }
}

test "whatever two stores have in common, one's catalog never costs the other a disk" (
  in_common: Steps,
  here: Steps,
  elsewhere: Steps,
) {
  with_store(() => {
    var disks = Disks()
    run_steps("s", in_common, edit disks)
    copy_store("s", "t")
    var their_disks = copy disks
    run_steps("t", elsewhere, edit their_disks)
    run_steps("s", here, edit disks)

    right = saved_catalog()
    copy_file("t/catalog", "s/catalog")
    commands: List<Text> = [
      "s reclaim",
      "s repair --from t",
      import_command("new", "ff"),
      "s reclaim",
    ]
    for command in commands[..each(1, 4)] {
      files = stored_contents()
      if run_command(command).stderr.contains("the catalog is") {
        expect stored_contents() == files
      }
    }

    write_file("s/catalog", right)
    for name, dump in disks { expect_disk(name.name, dump.name) }
  })
}
