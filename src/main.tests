// Making and opening a store, and a short session with one, on a simulated machine.
import file_details
import server/scenarios {
  CommandResult, check_all_or_nothing, check_concurrent, main_host, read_file, run_command,
  write_file,
}
import ./helpers {
  all_mended, damage_report, expect_disk, import_piped, printed, refusal, report, store_disk,
  with_store,
}

fn with_machine(scene: fn()) { scenarios.run(main, autostart: false, scene) }

test "init makes an empty store, and can be repeated" with scenarios {
  with_machine(() => {
    expect run_command("s list")
      == refusal(`"s" has no catalog, so it isn't a store (init makes one)`)
    expect run_command("s init") == CommandResult {}
    expect run_command("s init") == CommandResult {}
    expect run_command("s list") == CommandResult {}
  })
}

test "init refuses a folder with other files, or a store that lost its catalog" with scenarios {
  with_machine(() => {
    write_file(each("s/letter.txt", "s/packs/0", "s/disks/0"), "precious")
    expect run_command("s init") == refusal(`"s" isn't empty, and has no catalog`)
    expect read_file("s/catalog") is none
  })
}

test "init doesn't take a folder for a store because it has a file called catalog" with scenarios {
  with_machine(() => {
    write_file("s/catalog", "1. DOS 3.3, two disks")
    write_file("s/disks/1", "precious")
    expect run_command("s init") == damage_report("s/catalog")
  })
}

// Someone else's folder, whose entries may have the names that a store uses.
type EntryName = catalog | disks | packs | letters
type EntryKind = file | empty_folder | folder_with_file | link_to_disks

fn make_entry(path: Path, kind: EntryKind) {
  match kind {
    :file => io.save(path, "precious")
    :empty_folder => io.make_folders(path)
    :folder_with_file => {
      io.make_folders(path)
      io.save("{path}/0", "precious")
    }
    :link_to_disks => file_details.make_symlink("disks", path)
  }
}

fn folder_listing() -> List<Text> {
  main_host().run_function(() => {
    io.walk("s", enter: _ => true).map(entry => "{entry.name} {entry.stat.size}")
  })
}

test "init makes a working store in an unused folder, and no command changes any other" (
  entries: Map<EntryName, EntryKind>,
) with scenarios {
  with_machine(() => {
    main_host().run_function(() => {
      io.make_folders("s")
      for name, kind in entries { make_entry("s/{name.name}", kind) }
    })

    if entries.all((name, kind) => name is :disks | :packs and kind == :empty_folder) {
      expect run_command("s init") == CommandResult {}
      store_disk("dos", "aabb")
      expect_disk("dos", "aabb")
    } else {
      listing = folder_listing()
      for command in ["s init", "s import dos -", "s delete dos", "s reclaim"] {
        expect run_command(command).exit_code is 1 | 3
        expect folder_listing() == listing
      }
    }
  })
}

test "init happens completely or not at all" with scenarios {
  with_machine(() => check_all_or_nothing("s init", reads: ["s list"]))
}

test "two people can init at once" with scenarios {
  with_machine(() => check_concurrent("s init", "s init", reads: ["s list"]))
}

test "a damaged catalog isn't taken for an empty one" with scenarios {
  with_machine(() => {
    write_file("s/catalog", "")
    expect run_command("s list") == damage_report("s/catalog")
  })
}

test "a taken name, an empty dump, a repair from another store and the list" with scenarios {
  with_store(() => {
    expect import_piped("dos", "AAAABBBBCC", sector_size: 4)
      == printed("imported dos: 3 sectors, 3 new")
    expect import_piped("dos", "AAAABBBBCD", sector_size: 4)
      == refusal("a disk named dos is already stored, with other contents")
    expect run_command("s import 'empty disk' - --size 0")
      == printed("imported empty disk: 0 sectors, 0 new")

    expect run_command("vault init") == CommandResult {}
    expect run_command("vault import spare -", input: "AAAABBBBCC")
      == printed("imported spare: 1 sector, 1 new")
    write_file("s/packs/0", "junk")
    expect run_command("s repair --from vault") == all_mended(["dos"], 2)
    expect run_command("s list") == report(0, [
      "fa5154cd42c265c5b0566afd6a185368d6cb42e0078f06c451ac2c8a5081cc4b 10 dos",
      "e3b0c44298fc1c149afbf4c8996fb92427ae41e4649b934ca495991b7852b855 0 empty disk",
    ])
  })
}
