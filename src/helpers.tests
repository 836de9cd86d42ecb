// Steps that the scenes share. Unless a scene says otherwise, its store is the folder s, and its
// sectors have two bytes.
import bytes
import file_trees
import io
import sim
import server/scenarios {
  CommandResult, kill, main_host, read_file_bytes, remove_file, run_command, write_file,
}
import ./catalog { Catalog, Disk }
import ./main
import ./packs
import ./sealed
import ./store { ReferenceFile }

// Runs a scene on a machine with an empty store.
pub fn with_store(scene: fn()) {
  scenarios.run(main.main, autostart: false, () => {
    expect run_command("s init") == CommandResult {}
    scene()
  })
}

// Writes the dump to a file, and returns the command that imports it.
pub fn import_command(name: Str, dump: Str, folder: Str = "s") -> Text {
  write_file("dump-{dump}", dump)
  "{folder} import {name} dump-{dump} --sector-size 2"
}

pub fn import_dump(name: Str, dump: Str) -> CommandResult {
  run_command(import_command(name, dump))
}

pub fn store_disk(name: Str, dump: Str) { expect import_dump(name, dump).exit_code == 0 }

// Imports the dump from standard input.
pub fn import_piped(
  name: Str,
  dump: [u8],
  sector_size: Int = 2,
  folder: Str = "s",
  options: Str = "",
) -> CommandResult {
  run_command("{folder} import {name} - --sector-size {sector_size} {options}", input: dump)
}

pub fn store_piped(name: Str, dump: [u8], sector_size: Int = 2, folder: Str = "s") {
  expect import_piped(name, dump, sector_size, folder).exit_code == 0
}

// Writes the dumps to files, and returns the command that repairs from them.
pub fn repair_command(dumps: [Text]) -> Text {
  for dump in dumps { write_file("dump-{dump}", dump) }
  "s repair{dumps.map(dump => " --dump dump-{dump}").join("")}"
}

pub fn delete_disk(name: Str) {
  expect run_command("s delete {name}") == printed("deleted {name}")
}

// Leaves aa unused in a pack that's partly in use, and cc and dd in one that's wholly unused.
pub fn make_unused_sectors() {
  store_disk("old", "aabb")
  store_disk("older", "ccdd")
  store_disk("kept", "bbee")
  delete_disk("old")
  delete_disk("older")
}

// Stores aa twice, since its first pack is away while game is imported.
pub fn make_spare_sector() {
  store_disk("dos", "aabb")
  main_host().run_function(() => io.rename("s/packs/0", "away"))
  store_disk("game", "ccaa")
  main_host().run_function(() => io.rename("away", "s/packs/0"))
}

pub fn expect_disk(name: Str, dump: Str) {
  expect run_command("s export {name}") == CommandResult { stdout: dump }
}

// Kills the command just before that one of its file operations, unless it has finished by then.
// Returns its outcome, and whether it was killed.
pub fn kill_before(operation: Int, command: Str) -> (CommandResult, Bool) {
  (outcome, killing) =
    sim.pause_at_file_operation(operation, 1s, () => run_command(command), _ => kill())
  (outcome, killing is not none)
}

// Kills the command before each of its file operations in turn. It has to have fewer than `limit`.
pub fn kill_at_each_operation(command: Str, limit: Int) {
  operation = each(1..=limit)
  (_, was_killed) = kill_before(operation, command)
  if operation == limit { expect not was_killed }
}

// The command has to have fewer than `limit` file operations. `meanwhile` runs exactly once, at
// the latest after the command. If it has to wait for the command's lock, the pause ends.
pub fn interrupt_each_operation(
  command: Str,
  limit: Int,
  meanwhile: concurrent fn(),
) -> CommandResult {
  operation = each(1..=limit)
  (outcome, interruption) =
    sim.pause_at_file_operation(operation, 1s, () => run_command(command), _ => meanwhile())
  if operation == limit { expect interruption is none }
  if interruption is none { meanwhile() }
  outcome
}

pub fn saved_catalog() -> List<u8> {
  read_file_bytes("s/catalog") else panic("a store has a catalog")
}

// Every sector in every pack file, sorted.
pub fn stored_sectors() -> List<Text> {
  main_host().run_function(() => {
    var found = List<Text>()
    for name in io.list_names("s/packs") {
      if file_trees.is_unfinished(name) { continue }  // A killed save never made this a pack.
      pack = packs.open(io.open("s/packs/{name}")) else panic("a pack's table is damaged")
      for _, sector in pack.read_intact((_, _) => true) { found.push(sector.utf8_lossy()) }
    }

    found.sorted()
  })
}

// The store's files, apart from its locks.
pub fn stored_files() -> List<Text> {
  paths = main_host().edit_disk(disk => disk.files.keys())
  paths.filter(path => path.starts_with("s/") and not path.ends_with(".lock")).sorted()
}

// The same, without the ledger's number, which depends on how often it has been saved.
pub fn stored_layout() -> List<Text> {
  stored_files().map(path => if path.starts_with("s/ledger.") { "s/ledger.N" } else { path })
}

pub fn stored_contents() -> List<(Text, List<u8>)> {
  stored_files().map(path => (path, read_file_bytes(path) else panic("it was just listed")))
}

pub fn write_files(files: [(Text, List<u8>)]) {
  for (path, file) in files { write_file(path, file) }
}

// A reclaim, an import and a repair each have to stop with 3, and change nothing. All that they
// print is one line, which begins with `message`. To give the whole of it, end that with a newline.
pub fn expect_refused(message: Str) {
  files = stored_contents()
  commands: List<Text> = ["s reclaim", import_command("new", "ff"), "s repair"]
  for command in commands {
    outcome = run_command(command)
    expect outcome.exit_code == 3 and outcome.stdout == ""
    expect outcome.stderr.starts_with("sectors: {message}") and outcome.stderr.lines().size == 1
    expect stored_contents() == files
  }
}

// Changes one bit of a file. A negative position counts from the end.
pub fn damage_file(path: Str, position: Int) {
  var file = read_file_bytes(path) else panic("there's no such file to damage")
  file[position.floor_mod(file.size)] ^= 1
  write_file(path, file)
}

pub fn copy_file(from: Str, to: Str) {
  write_file(to, read_file_bytes(from) else panic("there's no such file to copy"))
}

pub fn copy_store(from: Str, to: Str) {
  expect run_command("{to} init").exit_code == 0
  for path in main_host().edit_disk(disk => disk.files.keys()) {
    if path.strip_prefix("{from}/") is some(name) { copy_file(path, "{to}/{name}") }
  }
}

pub fn make_unreadable(path: Str) { main_host().edit_disk(disk => disk.denied.push(path)) }

// Leaves the store as a version that kept a tally, but no ledger, would have written it.
pub fn forget_ledger() {
  for path in stored_files() {
    if path.starts_with("s/ledger.") { remove_file(path) }
  }
}

// Leaves the store as a version from before `verify` and `repair` would have written it. That
// recorded neither a disk's sector size nor which dump its references are for.
pub fn forget_sector_sizes() {
  main_host().run_function(() => {
    archive = store.open("s")
    var earlier = Catalog.new()
    for (name, disk) in archive.read_catalog().by_name().sorted_by(((_, disk)) => disk.id) {
      earlier.add(name, Disk { ..disk, sector_size: none })
      saved = ReferenceFile { references: archive.read_reference_file(disk.id).references }
      io.save("s/disks/{disk.id}", sealed.seal(bytes.encode(saved)))
    }

    io.save("s/catalog", sealed.seal(bytes.encode(earlier)))
  })

  forget_ledger()
}

pub fn report(exit_code: Int, lines: [Text]) -> CommandResult {
  CommandResult { exit_code, stdout: "{lines.join("\n")}\n" }
}

// What a repair prints if it leaves every disk whole.
pub fn all_mended(names: [Text], disk_count: Int) -> CommandResult {
  summary = "{disk_count.with_noun("disk", "disks")}: {disk_count} whole, 0 damaged, 0 unreadable"
  report(0, names.map(name => "mended {name}") + [summary])
}

pub fn printed(line: Str) -> CommandResult { CommandResult { stdout: "{line}\n" } }

pub fn refusal(message: Str) -> CommandResult {
  CommandResult { exit_code: 1, stderr: "sectors: {message}\n" }
}

pub fn damage_message(file: Str) -> Text { "sectors: \"{file}\" is damaged or missing\n" }

pub fn damage_report(file: Str) -> CommandResult {
  CommandResult { exit_code: 3, stderr: damage_message(file) }
}

// What a reclaim prints if the references of these disks are all that's damaged.
pub fn reclaimed_past(names: [Text], sector_count: Int) -> CommandResult {
  CommandResult {
    exit_code: if names.is_empty() { 0 } else { 3 },
    stdout: "reclaimed {sector_count.with_noun("sector", "sectors")}\n",
    stderr: names.map(name => "sectors: damaged references: {name}\n").join(""),
  }
}
