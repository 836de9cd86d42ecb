// Kills, power cuts and failing disks.
import tasks
import server/scenarios { CommandResult, power_loss, run_command, set_disk_fault, write_file }
import ./helpers {
  copy_file, delete_disk, expect_disk, import_command, kill_at_each_operation, make_spare_sector,
  make_unused_sectors, printed, refusal, saved_catalog, store_disk, stored_files, stored_layout,
  stored_sectors, with_store,
}
import ./main
import ./max_operations

with scenarios

// Returns whether the disk is there.
fn expect_whole_or_none(name: Str, dump: Str) -> Bool {
  exported = run_command("s export {name}")
  if exported == refusal("there's no disk named {name}") { return false }
  expect exported == CommandResult { stdout: dump }
  true
}

test "whatever fails in a reclaim, no disk is harmed, and the next one finishes the work" {
  with_store(() => {
    make_unused_sectors()
    _ = simulate(() => run_command("s reclaim"))
    expect_disk("kept", "bbee")

    expect run_command("s reclaim").exit_code == 0
    power_loss()
    expect_disk("kept", "bbee")
    expect stored_sectors() == ["bb", "ee"]
    expect stored_layout()
      == ["s/catalog", "s/disks/2", "s/ledger.N", "s/packs/0", "s/packs/2", "s/tally.3"]
  })
}

test "whatever fails while imports and a reclaim overlap, every confirmed disk is whole" {
  with_store(() => {
    make_unused_sectors()
    commands: List<Text> = [
      "s reclaim",
      import_command("one", "aaff"),
      import_command("two", "ffcc"),
    ]
    outcomes = simulate(() => tasks.map(commands, command => run_command(command)))

    expect run_command("s reclaim").exit_code == 0
    power_loss()
    expect_disk("kept", "bbee")
    expect expect_whole_or_none("one", "aaff") or outcomes[1].exit_code != 0
    expect expect_whole_or_none("two", "ffcc") or outcomes[2].exit_code != 0
  })
}

test "what a killed import leaves is reclaimed" {
  with_store(() => {
    kill_at_each_operation(import_command("dos", "aabb"), max_operations.import_disk)
    left = stored_layout()
    expect run_command("s reclaim").exit_code == 0
    power_loss()
    if expect_whole_or_none("dos", "aabb") {
      expect stored_layout() == ["s/catalog", "s/disks/0", "s/ledger.N", "s/packs/0", "s/tally.1"]
    } else {
      var layout: List<Text> = ["s/catalog"]
      if left.has("s/ledger.N") { layout.push("s/ledger.N") }
      if left.has("s/packs/0") { layout.push("s/tally.1") }  // Its number is retired.
      expect stored_layout() == layout
    }
  })
}

test "an import doesn't build on what a killed one left" {
  with_store(() => {
    store_disk("dos", "aa")
    kill_at_each_operation(import_command("lost", "bbcc"), max_operations.import_disk)
    dump = each("ccdd", "aa")
    store_disk("game", dump)
    power_loss()
    expect_disk("game", dump)
    _ = expect_whole_or_none("lost", "bbcc")
    expect Set.of(stored_sectors()).size == stored_sectors().size
  })
}

test "whatever fails after an import was killed just short of its commit, nothing needs repair" {
  with_store(() => {
    if each(false, true) { store_disk("dos", "aa") }
    earlier = saved_catalog()
    store_disk("lost", "bbcc")

    // This undoes the import's last rename.
    tally = stored_files().last() else panic("the tally sorts last")
    write_file(tally.replace("tally", "pending"), saved_catalog())
    write_file("s/catalog", earlier)

    command: Text = each("s reclaim", import_command("game", "dd"))
    _ = simulate(() => run_command(command))
    expect run_command("s reclaim") == printed("reclaimed 0 sectors")
    expect not stored_sectors().has("bb")
    expect not stored_files().any(path => path.contains("pending"))
  })
}

test "an import that's repeated after a kill is durable, even if its name was already listed" {
  with_store(() => {
    kill_at_each_operation(import_command("dos", "aabb"), max_operations.import_disk)
    store_disk("dos", "aabb")
    power_loss()
    expect_disk("dos", "aabb")
    expect stored_sectors() == ["aa", "bb"]
  })
}

test "an import after a killed reclaim is durable, and a power cut brings no second copy back" {
  with_store(() => {
    make_unused_sectors()
    kill_at_each_operation("s reclaim", max_operations.reclaim)
    store_disk("new", "aaccbb")
    power_loss()
    expect_disk("new", "aaccbb")
    expect_disk("kept", "bbee")
    expect stored_sectors().filter(sector => sector != "dd") == ["aa", "bb", "cc", "ee"]
  })
}

test "an import is durable in a store whose first init was killed" {
  scenarios.run(main.main, autostart: false, () => {
    kill_at_each_operation("s init", max_operations.init)
    expect run_command("s init") == CommandResult {}
    store_disk("dos", "aabb")
    power_loss()
    expect_disk("dos", "aabb")
  })
}

test "a killed deletion that a power cut undoes doesn't leave a swept disk" {
  with_store(() => {
    store_disk("dos", "aabb")
    kill_at_each_operation("s delete dos", max_operations.delete)
    _ = simulate(only: [:power_loss], () => run_command("s reclaim"))
    _ = expect_whole_or_none("dos", "aabb")
  })
}

test "on a full disk, an import is refused, and wholly unused packs are still reclaimed" {
  with_store(() => {
    make_unused_sectors()
    command = import_command("new", "ff")
    set_disk_fault(:full)
    expect run_command(command).exit_code == 1
    expect run_command("s reclaim").exit_code == 1  // There's no room to rewrite a pack.

    set_disk_fault(:ok)
    expect stored_sectors() == ["aa", "bb", "ee"]
    expect not expect_whole_or_none("new", "ff")
    expect_disk("kept", "bbee")
  })
}

test "whatever fails while copies are merged, no disk is harmed, and the next reclaim finishes" {
  with_store(() => {
    make_spare_sector()
    _ = simulate(() => run_command("s reclaim"))
    expect_disk("game", "ccaa")

    expect run_command("s reclaim").exit_code == 0
    power_loss()
    expect_disk("dos", "aabb")
    expect_disk("game", "ccaa")
    expect stored_sectors() == ["aa", "bb", "cc"]
  })
}

test "whatever fails in a reclaim, a disk with damaged references keeps its sectors" {
  with_store(() => {
    for (name, dump) in [("old", "aa"), ("dos", "aabb"), ("trial", "ccdd"), ("game", "dd")] {
      store_disk(name, dump)
    }

    for name in ["old", "trial"] { delete_disk(name) }
    copy_file("s/disks/1", "backup")
    write_file("s/disks/1", "rot")
    listing = run_command("s list")
    expect simulate(() => run_command("s reclaim")).exit_code != 0

    expect run_command("s reclaim").exit_code == 3
    power_loss()
    expect run_command("s list") == listing
    expect stored_sectors() == ["aa", "bb", "dd"]
    copy_file("backup", "s/disks/1")
    expect_disk("dos", "aabb")
  })
}
