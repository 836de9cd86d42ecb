// Making and opening a store, on a simulated machine.
import server/scenarios {
  CommandResult, check_all_or_nothing, check_concurrent, read_file, run_command, write_file,
}
import ./helpers { refusal }

fn with_machine(scene: fn()) { scenarios.run(main, autostart: false, scene) }

test "init makes an empty store, and can be repeated" with scenarios {
  with_machine(() => {
    expect run_command("s list")
      == refusal(`"s" has no catalog, so it isn't a store (init makes one)`)
    expect run_command("s init") == CommandResult {}
    expect run_command("s init") == CommandResult {}
    expect run_command("s list") == CommandResult {}
  })
}

test "init refuses a folder with other files, or a store that lost its catalog" with scenarios {
  with_machine(() => {
    write_file(each("s/letter.txt", "s/packs/0", "s/disks/0"), "precious")
    expect run_command("s init") == refusal(`"s" isn't empty, and has no catalog`)
    expect read_file("s/catalog") is none
  })
}

test "init doesn't take a folder for a store because it has a file called catalog" with scenarios {
  with_machine(() => {
    write_file("s/catalog", "1. DOS 3.3, two disks")
    write_file("s/disks/1", "precious")
    expect run_command("s init")
      == CommandResult { exit_code: 3, stderr: "sectors: \"s/catalog\" is damaged or missing\n" }
  })
}

test "init happens completely or not at all" with scenarios {
  with_machine(() => check_all_or_nothing("s init", reads: ["s list"]))
}

test "two people can init at once" with scenarios {
  with_machine(() => check_concurrent("s init", "s init", reads: ["s list"]))
}

test "a damaged catalog isn't taken for an empty one" with scenarios {
  with_machine(() => {
    write_file("s/catalog", "")
    expect run_command("s list")
      == CommandResult { exit_code: 3, stderr: "sectors: \"s/catalog\" is damaged or missing\n" }
  })
}
