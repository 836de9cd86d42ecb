// Damage anywhere in a store's packs and references.
import server/scenarios { CommandResult, read_file_bytes, remove_file, run_command, write_file }
import ./helpers {
  damage_file, damage_message, damage_report, delete_disk, expect_disk, store_disk, stored_sectors,
  with_store,
}
import ./sealed

with scenarios

table File        | path: Str {
  shared_pack     | "s/packs/0"
  own_pack        | "s/packs/1"
  unused_pack     | "s/packs/3"
  dos_references  | "s/disks/1"
  game_references | "s/disks/2"
}

type Harm = flip(position: u8) | cut(position: u8) | lose | seal_nonsense
type Harms = List<(File, Harm)> where 1 <= it.size <= 3

const disks: [(Str, Str)] = [("dos", "bbddee"), ("game", "ccdd")]

fn apply(harm: Harm, path: Str) {
  file = read_file_bytes(path) else return
  if file.is_empty() { return }
  match harm {
    :flip(position) => damage_file(path, position)
    :cut(position) => write_file(path, file[..Int(position) % file.size])
    :lose => remove_file(path)
    :seal_nonsense => write_file(path, sealed.seal("nonsense"))
  }
}

// The disks that export as they arrived. The others have to report damage, and write nothing.
fn whole_disks() -> List<Text> {
  var whole = List<Text>()
  for (name, dump) in disks {
    exported = run_command("s export {name}")
    if exported == CommandResult { stdout: dump } {
      whole.push(name)
    } else {
      expect exported.exit_code == 3 and exported.stdout == ""
    }
  }

  whole
}

test "damage gives no wrong bytes, a reclaim adds none, and importing again mends it" (
  harms: Harms,
) {
  with_store(() => {
    store_disk("old", "aabbcc")
    for (name, dump) in disks { store_disk(name, dump) }
    store_disk("older", "ff")
    delete_disk("old")
    delete_disk("older")
    for (file, harm) in harms { apply(harm, file.path) }

    whole = whole_disks()
    reclaimed = run_command("s reclaim")
    expect reclaimed.exit_code == 0 or (reclaimed.exit_code == 3 and whole.size < disks.size)
    expect whole_disks() == whole

    for (name, dump) in disks { store_disk(name, dump) }
    expect run_command("s reclaim").exit_code == 0
    for (name, dump) in disks { expect_disk(name, dump) }
    expect stored_sectors() == ["bb", "cc", "dd", "ee"]
  })
}

test "a reclaim names every damaged pack that it had to leave" {
  with_store(() => {
    store_disk("dos", "aa")
    store_disk("game", "bb")
    for path in ["s/packs/0", "s/packs/1"] { damage_file(path, 20) }
    reclaimed = run_command("s reclaim")
    expect reclaimed.exit_code == 3
    expect reclaimed.stderr == damage_message("s/packs/0") + damage_message("s/packs/1")
  })
}

test "a catalog that has a good checksum but can't be read isn't taken for an empty one" {
  with_store(() => {
    store_disk("dos", "aa")
    write_file("s/catalog", sealed.seal("nonsense"))
    expect run_command(
      each("s list", "s reclaim", "s delete dos", "s import game -", "s verify", "s repair")
    ) == damage_report("s/catalog")
    expect stored_sectors() == ["aa"]
  })
}
