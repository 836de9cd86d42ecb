// Commands that overlap. Most tests pause one before each of its file operations in turn.
import io
import tasks
import server/scenarios {
  CommandResult, main_host, read_file_bytes, run_command, start_command, write_file,
}
import ./helpers {
  copy_file, delete_disk, expect_disk, import_command, interrupt_each_operation, make_spare_sector,
  make_unused_sectors, printed, reclaimed_past, refusal, saved_catalog, store_disk, stored_sectors,
  with_store,
}
import ./main
import ./max_operations

with scenarios

test "an init leaves alone a store that's made and used while it looks" {
  scenarios.run(main.main, autostart: false, () => {
    if each(false, true) { main_host().run_function(() => io.make_folders("s")) }
    made = interrupt_each_operation("s init", max_operations.init, () => {
      expect run_command("s init") == CommandResult {}
      store_disk("dos", "aabb")
    })

    expect made == CommandResult {}
    expect_disk("dos", "aabb")
  })
}

test "a sweep keeps what an import reuses, wherever the reclaim has got to" {
  with_store(() => {
    make_unused_sectors()
    reclaimed = interrupt_each_operation(
      "s reclaim",
      max_operations.reclaim,
      () => store_disk("new", "aaccff"),
    )
    expect reclaimed.exit_code == 0
    expect_disk("new", "aaccff")
    expect_disk("kept", "bbee")
    expect stored_sectors() == ["aa", "bb", "cc", "ee", "ff"]
  })
}

test "a sweep keeps what an import reuses, wherever the import has got to" {
  with_store(() => {
    make_unused_sectors()
    imported = interrupt_each_operation(
      import_command("new", "aaccff"),
      max_operations.import_disk,
      () => { expect run_command("s reclaim").exit_code == 0 },
    )

    expect imported.exit_code == 0
    expect_disk("new", "aaccff")
    expect stored_sectors() == ["aa", "bb", "cc", "ee", "ff"]
  })
}

test "an import finishes while marking is stuck, and rescues sectors that looked unused" {
  with_store(() => {
    make_unused_sectors()
    scenarios.set_disk_fault(:stalled("s/disks/2"))
    reclaim = start_command("s reclaim")
    expect reclaim.wait_for_exit(1s) is none
    expect run_command(import_command("new", "aacc")) == printed("imported new: 2 sectors, 0 new")

    scenarios.set_disk_fault(:ok)
    expect reclaim.wait_for_exit(1m) == 0 and reclaim.stdout() == "reclaimed 1 sector\n"
    expect_disk("new", "aacc")
  })
}

test "an import doesn't have to wait for the end of a long sweep" {
  with_store(() => {
    for number in 10..30 { store_disk("old{number}", "{number}{number + 50}") }
    store_disk("kept", List.filled_by(20, index => "{10 + index}").join(""))
    for number in 10..30 { delete_disk("old{number}") }

    scenarios.set_disk_fault(:slow(100ms))
    reclaim = start_command("s reclaim")
    expect reclaim.wait_for_exit(2s) is none
    expect run_command(import_command("new", "79")) == printed("imported new: 1 sector, 0 new")
    expect reclaim.wait_for_exit(1m) == 0 and reclaim.stdout() == "reclaimed 19 sectors\n"
    expect_disk("new", "79")
  })
}

test "a sweep keeps the sectors of a disk that takes over a marked disk's name" {
  with_store(() => {
    make_unused_sectors()
    reclaimed = interrupt_each_operation("s reclaim", max_operations.reclaim, () => {
      delete_disk("kept")
      store_disk("kept", "aacc")
    })

    expect reclaimed.exit_code == 0
    expect_disk("kept", "aacc")
  })
}

test "a sweep keeps what an import reuses, even if an older catalog is put in place meanwhile" {
  with_store(() => {
    make_unused_sectors()
    backup = saved_catalog()
    _ = interrupt_each_operation("s reclaim", max_operations.reclaim, () => {
      store_disk("new", "aacc")
      write_file("newer", saved_catalog())
      write_file("s/catalog", backup)
    })

    main_host().run_function(() => io.rename("newer", "s/catalog"))
    expect_disk("new", "aacc")
  })
}

test "a deletion and a second reclaim don't upset the first" {
  with_store(() => {
    make_unused_sectors()
    reclaimed = interrupt_each_operation("s reclaim", max_operations.reclaim, () => {
      delete_disk("kept")
      expect run_command("s reclaim").exit_code == 0
    })

    expect reclaimed.exit_code == 0
    expect stored_sectors().is_empty()
  })
}

test "an export isn't disturbed by a sweep, even if its disk has been imported again" {
  with_store(() => {
    make_unused_sectors()
    is_imported_again = each(false, true)
    exported = interrupt_each_operation("s export kept", max_operations.reading, () => {
      if is_imported_again { store_disk("kept", "bbee") }
      expect run_command("s reclaim").exit_code == 0
    })

    expect exported == CommandResult { stdout: "bbee" }
  })
}

test "a disk that's deleted and swept during its export comes whole or not at all" {
  with_store(() => {
    make_unused_sectors()
    exported = interrupt_each_operation("s export kept", max_operations.reading, () => {
      delete_disk("kept")
      expect run_command("s reclaim").exit_code == 0
    })

    expect exported == CommandResult { stdout: "bbee" }
      or exported == refusal("there's no disk named kept")
  })
}

test "imports, a deletion and reclaims can all run at once" {
  with_store(() => {
    make_unused_sectors()
    commands: List<Text> = [
      "s reclaim",
      import_command("one", "aaff"),
      import_command("two", "ffccbb"),
      "s delete kept",
      "s reclaim",
    ]

    outcomes = simulate(only: [:slow], () => tasks.map(commands, command => run_command(command)))
    expect outcomes.all(outcome => outcome.exit_code == 0)
    expect run_command("s reclaim").exit_code == 0
    expect_disk("one", "aaff")
    expect_disk("two", "ffccbb")
    expect stored_sectors() == ["aa", "bb", "cc", "ff"]
  })
}

test "deletions, imports and sweeps give a verify no false alarm" {
  with_store(() => {
    make_unused_sectors()
    replacement: Str? = each(none, "bbee", "ff")
    verified = interrupt_each_operation("s verify", max_operations.reading, () => {
      delete_disk("kept")
      expect run_command("s reclaim").exit_code == 0
      if replacement is some(dump) { store_disk("kept", dump) }
    })

    expect verified == printed("1 disk: 1 whole, 0 damaged, 0 unreadable")
      or (replacement is none and verified == printed("0 disks: 0 whole, 0 damaged, 0 unreadable"))
  })
}

test "readers aren't disturbed by a reclaim that merges two copies of a sector" {
  with_store(() => {
    make_spare_sector()
    command = each("s export game", "s export game --salvage", "s verify")
    undisturbed = run_command(command)
    outcome = interrupt_each_operation(command, max_operations.reading, () => {
      expect run_command("s reclaim") == printed("reclaimed 1 sector")
    })

    expect outcome == undisturbed and outcome.exit_code == 0
  })
}

test "an import doesn't keep a spare copy alive, wherever the reclaim has got to" {
  with_store(() => {
    make_spare_sector()
    reclaimed = interrupt_each_operation(
      "s reclaim",
      max_operations.merging_reclaim,
      () => store_disk("new", "aadd"),
    )
    expect reclaimed == printed("reclaimed 1 sector")
    expect_disk("new", "aadd")
    expect stored_sectors() == ["aa", "bb", "cc", "dd"]
  })
}

test "a sweep keeps what a disk reuses, even if its references are damaged before they're marked" {
  with_store(() => {
    make_unused_sectors()
    reclaimed = interrupt_each_operation("s reclaim", max_operations.reclaim, () => {
      store_disk("new", "aacc")
      copy_file("s/disks/3", "backup")
      write_file("s/disks/3", "rot")
    })

    // It may have finished without seeing the disk.
    names: List<Text> = if reclaimed.exit_code == 0 { [] } else { ["new"] }
    expect reclaimed == CommandResult { ..reclaimed_past(names, 0), stdout: reclaimed.stdout }
    expect reclaimed.exit_code == 3 or not stored_sectors().has("dd")
    copy_file("backup", "s/disks/3")
    expect_disk("new", "aacc")
  })
}

test "references that are damaged or restored while copies are merged cost no sector" {
  with_store(() => {
    make_spare_sector()
    copy_file("s/disks/1", "good")
    write_file("bad", "rot")
    (first, second) = each(("good", "bad"), ("bad", "good"))
    copy_file(first, "s/disks/1")
    reclaimed = interrupt_each_operation("s reclaim", max_operations.merging_reclaim, () => {
      copy_file("s/disks/1", first)
      copy_file(second, "s/disks/1")
    })

    expect [reclaimed_past([], 1), reclaimed_past(["game"], 0), reclaimed_past(["game"], 1)].has(
      reclaimed
    )
    if read_file_bytes("s/disks/1") == read_file_bytes("bad") { copy_file("good", "s/disks/1") }
    expect_disk("game", "ccaa")
  })
}

test "a disk with damaged references can be deleted or imported again during a reclaim" {
  with_store(() => {
    for (name, dump) in [("dos", "aa"), ("trial", "bb")] { store_disk(name, dump) }
    delete_disk("trial")
    write_file("s/disks/0", "rot")
    is_deleted = each(false, true)
    reclaimed = interrupt_each_operation("s reclaim", max_operations.reclaim, () => {
      if is_deleted { delete_disk("dos") } else { store_disk("dos", "aa") }
    })

    expect reclaimed == reclaimed_past(["dos"], 1)
      or reclaimed == reclaimed_past([], if is_deleted { 2 } else { 1 })
    expect run_command("s reclaim").exit_code == 0
    if is_deleted { expect stored_sectors().is_empty() } else { expect_disk("dos", "aa") }
  })
}
