// The rules that verify, salvage and repair must keep, whatever is damaged and whatever else
// happens.
import tasks
import server/scenarios {
  CommandResult, power_loss, read_file_bytes, remove_file, run_command, write_file,
}
import ./helpers {
  all_mended, damage_file, delete_disk, expect_disk, forget_ledger, forget_sector_sizes,
  import_command, interrupt_each_operation, kill_at_each_operation, kill_before, refusal,
  repair_command, store_disk, store_piped, stored_contents, stored_files, stored_sectors,
  with_store, write_files,
}
import ./max_operations

with scenarios

// These are in the order that commands print them.
table Name | dump: Str {
  dos      | "aabbc"
  game     | "bbddaaee"
  mix      | "ddbbc"
  tools    | "ffee"
}

table File        | path: Str {
  dos_pack        | "s/packs/0"
  game_pack       | "s/packs/1"
  tools_pack      | "s/packs/3"
  dos_references  | "s/disks/0"
  game_references | "s/disks/1"
  mix_references  | "s/disks/2"
}

type Operation = Int where 1 <= it <= max_operations.repair

type Step =
  | flip(File, from_end: u8)
  | cut(File)
  | lose(File)
  | import_again(Name)
  | reclaim
  | repair(dumps: Set<Name>)
  | killed_repair(dumps: Set<Name>, before: Operation)

type Steps = List<Step> where it.size <= 7

// What can be had of each disk. This also checks that verify, export and salvage agree.
fn salvages() -> Map<Name, Text> {
  files = stored_contents()
  var salvaged = Map<Name, Text>(), lines = ""
  for name in Name.all {
    exported = run_command("s export {name.name}")
    salvage = run_command("s export {name.name} --salvage")
    expect salvage.exit_code == exported.exit_code
    expect salvage.exit_code == if salvage.stdout == name.dump { 0 } else { 3 }
    expect salvage.stderr == line_for(name, salvage.stdout)
    lines.add(salvage.stderr)
    salvaged[name] = salvage.stdout
  }

  count = lines.lines().size
  expect run_command("s verify") == CommandResult {
    exit_code: if count == 0 { 0 } else { 3 },
    stdout: "{lines}4 disks: {4 - count} whole, {count} damaged, 0 unreadable\n",
  }

  expect stored_contents() == files
  salvaged
}

// No dump has a zero byte, so a salvage shows its own ranges.
fn line_for(name: Name, salvage: Str) -> Text {
  if salvage == name.dump { return "" }
  if salvage == "" { return "damaged {name.name}: extent unknown\n" }
  expect salvage.size == name.dump.size
  var ranges = List<Text>(), first = 0
  for at, byte in salvage.bytes {
    if byte != 0 {
      expect byte == name.dump[at]
      first = at + 1
    } else if salvage.get(at + 1) != 0 {
      ranges.push("{first}-{at}")
    }
  }

  "damaged {name.name}: bytes {ranges.join(", ")}\n"
}

fn command_for(dumps: Set<Name>) -> Text { repair_command(dumps.map(name => "{name.dump}")) }

fn take_step(step: Step) -> CommandResult? {
  match step {
    :flip(file, from_end) => if read_file_bytes(file.path) is not none {
      damage_file(file.path, -1 - Int(from_end))
    }
    :cut(file) => if read_file_bytes(file.path) is some(saved) {
      write_file(file.path, saved[..saved.size - 1])
    }
    :lose(file) => remove_file(file.path)
    :import_again(name) => store_disk(name.name, name.dump)
    :reclaim => return run_command("s reclaim")
    :repair(dumps) => return run_command(command_for(dumps))
    :killed_repair(dumps, operation) => return kill_before(operation, command_for(dumps)).0
  }

  none
}

test "in any history, no repair or reclaim costs a byte, and just the mended disks are named" (
  lost: File?,
  steps: Steps,
  is_old_store: Bool,
) {
  with_store(() => {
    for name in Name.all { store_disk(name.name, name.dump) }
    if is_old_store { forget_sector_sizes() }
    if lost is some(file) { remove_file(file.path) }
    listing = run_command("s list")
    var earlier = salvages()
    for step in steps + [Step.repair(Set.of(Name.all))] {
      outcome = take_step(step)
      power_loss()
      later = salvages()
      if outcome is not none {
        for name, salvage in earlier {
          for at, byte in salvage.bytes { expect byte == 0 or later[name].get(at) == byte }
        }
      }

      if step is :repair(dumps) and outcome is some(repaired) {
        expect dumps.all(name => later[name] == name.dump)
        mended = Name.all.filter(name => later[name] == name.dump and earlier[name] != name.dump)
        verified = run_command("s verify")
        expect repaired.stdout
          == mended.map(name => "mended {name.name}\n").join("") + verified.stdout
        expect repaired.exit_code == verified.exit_code
      }

      expect run_command("s list") == listing
      earlier = later
    }

    expect run_command("s reclaim").exit_code == 0

    // An old store may have lost all trace of a sector size, and then a disk is cut anew.
    expect Set.of(stored_sectors()).size == stored_sectors().size
    expect is_old_store or stored_sectors() == ["aa", "bb", "c", "dd", "ee", "ff"]
  })
}

type Import { name: Name, has_small_sectors: Bool, is_deleted_first: Bool }
type Imports = List<Import> where 1 <= it.size <= 3
type PackHarm = flip | spoil | lose

test "a dump mends no less for any imports that came between the damage and the repair" (
  harms: (PackHarm, PackHarm?),
  imports: Imports,
) {
  dumps = Set.of(imports.map(step => step.name))
  with_store(() => {
    for name in Name.all { store_disk(name.name, name.dump) }
    if each(false, true) { forget_ledger() }
    for (path, harm) in [("s/packs/0", some(harms.0)), ("s/packs/1", harms.1)] {
      match harm else continue {
        :flip => damage_file(path, -1)
        :spoil => write_file(path, "rot")
        :lose => remove_file(path)
      }
    }

    damaged = stored_contents()
    _ = run_command(command_for(dumps))
    without_imports = salvages()

    for path in stored_files() { remove_file(path) }
    write_files(damaged)
    for step in imports {
      if step.is_deleted_first { delete_disk(step.name.name) }
      store_piped(step.name.name, step.name.dump, if step.has_small_sectors { 1 } else { 2 })
    }

    _ = run_command(command_for(dumps))
    for name, salvage in salvages() {
      for at, byte in without_imports[name].bytes { expect byte == 0 or salvage.get(at) == byte }
    }
  })
}

// Returns the command that mends dos and game in place, and has to import tools again.
fn damage_three_disks() -> Text {
  for (name, dump) in [("dos", "aabb"), ("game", "bb"), ("tools", "cc")] { store_disk(name, dump) }
  damage_file("s/packs/0", -1)
  remove_file("s/disks/2")
  repair_command(["aabb", "cc"])
}

test "whatever fails in a repair, what it called mended is durable, and the next one finishes" {
  with_store(() => {
    command = damage_three_disks()
    listing = run_command("s list")
    repaired = simulate(() => run_command(command))
    if repaired.stdout.contains("mended") {
      power_loss()
      expect run_command("s verify").exit_code == 0
    }

    expect run_command("s export dos --salvage").stdout.starts_with("aa")
    expect run_command(command).exit_code == 0
    power_loss()
    expect run_command("s verify") == all_mended([], 3)
    expect run_command("s list") == listing
  })
}

test "an import is durable if it reuses a sector that a killed repair put back" {
  with_store(() => {
    store_disk("dos", "aa")
    damage_file("s/packs/0", -1)
    kill_at_each_operation(repair_command(["aa"]), max_operations.repair)
    store_disk("new", "aa")
    power_loss()
    expect_disk("new", "aa")
  })
}

test "a repair doesn't bring back a disk that's deleted, wherever it has got to" {
  with_store(() => {
    store_disk("dos", "aa")
    remove_file("s/disks/0")
    repaired = interrupt_each_operation(
      repair_command(["aa"]),
      max_operations.repair,
      () => delete_disk("dos"),
    )

    // If the deletion came before the dump was checked, that matches no disk.
    expect repaired.exit_code == 0
      or repaired == refusal(`"dump-aa" doesn't have the SHA-256 of any stored disk`)
    expect run_command("s list") == CommandResult {}
  })
}

test "a sweep doesn't undo a repair, wherever the reclaim has got to" {
  with_store(() => {
    for (name, dump) in [("old", "aabbcc"), ("dos", "aabb"), ("game", "cc"), ("tools", "aa")] {
      store_disk(name, dump)
    }

    remove_file("s/packs/0")
    _ = run_command(repair_command(["aabb"]))
    for name in ["old", "dos"] { delete_disk(name) }
    _ = interrupt_each_operation("s reclaim", max_operations.reclaim, () => {
      expect run_command(repair_command(["cc"])) == all_mended(["game"], 2)
    })

    expect_disk("game", "cc")
  })
}

test "two repairs, an import, a reclaim and a verify can all run at once" {
  with_store(() => {
    repair = damage_three_disks()
    commands: List<Text> = [repair, repair, import_command("new", "bbdd"), "s reclaim", "s verify"]
    outcomes = simulate(only: [:slow], () => tasks.map(commands, command => run_command(command)))
    expect outcomes[..3].all(outcome => outcome.exit_code == 0)
    expect outcomes.sum(outcome => outcome.stdout.count("mended")) == 3
    expect not outcomes[4].stdout.contains("new")
    expect run_command("s reclaim").exit_code == 0
    expect run_command("s verify") == all_mended([], 4)
    expect stored_sectors() == ["aa", "bb", "cc", "dd"]
  })
}
