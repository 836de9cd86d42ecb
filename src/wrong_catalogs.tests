// A catalog that comes from another store, or from a copy of this one that has moved on.
import server/scenarios { remove_file, run_command, write_file }
import ./helpers {
  copy_file, copy_store, delete_disk, expect_disk, expect_refused, forget_ledger, import_command,
  interrupt_each_operation, kill_at_each_operation, make_unused_sectors, printed, saved_catalog,
  store_disk, store_piped, stored_contents, stored_files, with_store,
}
import ./max_operations

with scenarios

const wrong_catalog = "the catalog is another store's, or newer than this one"

test "another store's catalog is refused until the right one is back" {
  with_store(() => {
    for (name, dump) in [("a", "aa"), ("b", "bb")] { store_disk(name, dump) }
    delete_disk("a")
    expect run_command("s reclaim") == printed("reclaimed 1 sector")
    expect run_command("t init").exit_code == 0
    for (name, dump) in [("x", "xx"), ("y", "yy")] { store_piped(name, dump, folder: "t") }
    expect run_command("t delete y").exit_code == 0

    right = saved_catalog()
    copy_file("t/catalog", "s/catalog")
    expect_refused(wrong_catalog)
    delete_disk("x")
    expect_refused(wrong_catalog)

    write_file("s/catalog", right)
    expect run_command("s reclaim") == printed("reclaimed 0 sectors")
    expect_disk("b", "bb")
  })
}

test "a newer catalog is refused in an older copy of the store" {
  with_store(() => {
    store_disk("a", "aa")
    copy_store("s", "t")
    command: Text = each(import_command("a", "aa", folder: "t"), "t delete a")
    expect run_command(command).exit_code == 0

    right = saved_catalog()
    copy_file("t/catalog", "s/catalog")
    expect_refused(wrong_catalog)
    write_file("s/catalog", right)
    expect run_command("s reclaim") == printed("reclaimed 0 sectors")
    expect_disk("a", "aa")
  })
}

test "an earlier version's store refuses a newer catalog at once, and another's after a reclaim" {
  with_store(() => {
    store_disk("a", "aa")
    forget_ledger()
    copy_store("s", "t")
    is_newer = each(true, false)
    expect run_command(if is_newer { "t import a dump-aa" } else { "t delete a" }).exit_code == 0
    if not is_newer {
      expect run_command("s reclaim") == printed("reclaimed 0 sectors")
    }

    copy_file("t/catalog", "s/catalog")
    expect_refused(wrong_catalog)
    if is_newer { delete_disk("a") }
    expect_refused(wrong_catalog)
  })
}

test "a wrong catalog is taken once the files that the message names are moved away" {
  with_store(() => {
    for (name, dump) in [("a", "aa"), ("b", "bb")] { store_disk(name, dump) }
    copy_store("s", "t")
    expect run_command("t delete a").exit_code == 0
    copy_file("t/catalog", "s/catalog")
    expect run_command("s reclaim").stderr.contains("moving ledger.* and tally.* out of the store")

    for path in stored_files() {
      if path.contains("ledger.") or path.contains("tally.") { remove_file(path) }
    }

    expect run_command("s reclaim") == printed("reclaimed 1 sector")
    expect_disk("b", "bb")
  })
}

test "a sweep keeps what an import reuses, even if a wrong catalog is put in place meanwhile" {
  with_store(() => {
    make_unused_sectors()
    copy_store("s", "t")
    store_piped("other", "ff", folder: "t")
    _ = interrupt_each_operation("s reclaim", max_operations.reclaim, () => {
      store_disk("new", "aacc")
      copy_file("s/catalog", "right")
      expect run_command("t delete other").exit_code == 0
      copy_file("t/catalog", "s/catalog")
    })

    copy_file("right", "s/catalog")
    expect_disk("new", "aacc")
  })
}

test "a killed import doesn't get the catalog refused, even if its number isn't retired" {
  with_store(() => {
    kill_at_each_operation(import_command("lost", "aa"), max_operations.import_disk)

    // A second crash may come between removing these and raising the tally.
    if run_command("s list").stdout == "" {
      for folder in ["disks", "packs"] { remove_file("s/{folder}/0") }
    }

    store_disk("dos", "bb")
    expect run_command("s reclaim") == printed("reclaimed 0 sectors")
  })
}

type Name = dos | game
type Dump = aa | aabb
type Step = import_disk(Name, Dump) | delete(Name) | reclaim
type Steps = List<Step> where it.size <= 4
type Disks = Map<Name, Dump>

fn run_steps(folder: Str, steps: [Step], edit disks: Disks) {
  for step in steps {
    match step {
      :import_disk(name, dump) => {
        store_piped(name.name, disks.get_or_insert(name, dump).name, folder: folder)
      }
      :delete(name) => if disks.swap_remove(name) is not none {
        expect run_command("{folder} delete {name.name}").exit_code == 0
      }
      :reclaim => expect run_command("{folder} reclaim").exit_code == 0
    }
  }
}

test "whatever two stores have in common, one's catalog never costs the other a disk" (
  in_common: Steps,
  here: Steps,
  elsewhere: Steps,
) {
  with_store(() => {
    var disks = Disks()
    run_steps("s", in_common, edit disks)
    copy_store("s", "t")
    var their_disks = copy disks
    run_steps("t", elsewhere, edit their_disks)
    run_steps("s", here, edit disks)

    right = saved_catalog()
    copy_file("t/catalog", "s/catalog")
    commands: List<Text> = [
      "s reclaim",
      "s repair --from t",
      import_command("new", "ff"),
      "s reclaim",
    ]
    for command in commands[..each(1, 4)] {
      files = stored_contents()
      if run_command(command).stderr.contains("the catalog is") {
        expect stored_contents() == files
      }
    }

    write_file("s/catalog", right)
    for name, dump in disks { expect_disk(name.name, dump.name) }
  })
}
