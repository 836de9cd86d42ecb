// A catalog that comes from a backup, and so is older than the store's other files.
import server/scenarios { CommandResult, power_loss, remove_file, run_command, write_file }
import ./helpers {
  delete_disk, expect_disk, expect_refused, import_command, kill_at_each_operation, kill_before,
  printed, saved_catalog, store_disk, stored_contents, stored_files, with_store, write_files,
}
import ./max_operations

with scenarios

test "restoring an old catalog doesn't get the disks that were imported since erased" {
  with_store(() => {
    store_disk("dos", "aa")
    backup = saved_catalog()
    store_disk("game", "bb")
    store_disk("tools", "cc")
    current = saved_catalog()

    write_file("s/catalog", backup)
    command: Text = each("s reclaim", import_command("new", "dd"))
    outcome = run_command(command)
    write_file("s/catalog", current)
    expect_disk("game", "bb")
    expect_disk("tools", "cc")
    expect outcome.exit_code == 3
  })
}

fn older_than(file: Str, next_id: Int) -> Text {
  "the catalog is older than {file}: restore a newer one, "
    + "or move the files numbered {next_id} and up out of disks/ and packs/\n"
}

test "a catalog that lacks only the store's first import is refused until the newer one is back" {
  with_store(() => {
    backup = saved_catalog()
    dump = each("aabb", "")
    store_disk("game", dump)
    current = saved_catalog()

    write_file("s/catalog", backup)
    expect_refused(older_than("s/disks/0", 0))

    write_file("s/catalog", current)
    expect run_command("s reclaim") == printed("reclaimed 0 sectors")
    expect_disk("game", dump)
  })
}

test "a catalog that's one import behind still lists, exports and deletes, and stays refused" {
  with_store(() => {
    store_disk("dos", "aa")
    (backup, listing) = (saved_catalog(), run_command("s list"))
    dump = each("aabb", "aa")  // The second brings no new sector.
    store_disk("game", dump)
    current = saved_catalog()

    write_file("s/catalog", backup)
    expect_refused(older_than("s/disks/1", 1))
    expect run_command("s list") == listing
    expect_disk("dos", "aa")
    delete_disk("dos")
    expect_refused(older_than("s/disks/1", 1))

    write_file("s/catalog", current)
    expect_disk("game", dump)
  })
}

test "an old catalog still exports, and can be changed once the later files are moved away" {
  with_store(() => {
    store_disk("dos", "aa")
    backup = saved_catalog()
    store_disk("game", "bb")
    if each(true, false) { store_disk("tools", "cc") }
    write_file("s/catalog", backup)
    expect_disk("dos", "aa")

    for folder in each(["disks", "packs"], ["packs", "disks"]) {
      refused = run_command("s reclaim")
      expect refused.exit_code == 3 and refused.stderr.contains("numbered 1 and up")
      expect run_command(import_command("new", "dd")) == refused
      for id in 1..=2 { remove_file("s/{folder}/{id}") }
    }

    store_disk("new", "dd")
    expect run_command("s reclaim") == printed("reclaimed 0 sectors")
    expect_disk("dos", "aa")
  })
}

test "an old catalog is called outdated, even if it lists a disk that has been reclaimed" {
  with_store(() => {
    store_disk("dos", "aa")
    backup = saved_catalog()
    store_disk("game", "bb")
    delete_disk("dos")
    expect run_command("s reclaim") == printed("reclaimed 1 sector")
    write_file("s/catalog", backup)
    expect_refused(older_than("s/disks/1", 1))
  })
}

test "a whole backup that's copied over the store is outdated too" {
  with_store(() => {
    store_disk("dos", "aa")
    backup = stored_contents()
    store_disk("game", "bb")
    write_files(backup)
    expect_refused(older_than("s/disks/1", 1))
  })
}

test "a backup that holds an interrupted import is outdated too, once a disk has been confirmed" {
  with_store(() => {
    store_disk("dos", "aa")
    kill_at_each_operation(import_command("game", "bb"), max_operations.import_disk)
    (backup, listing) = (stored_contents(), run_command("s list"))
    (name, dump) = each(("game", "bb"), ("tools", "cc"))
    if name == "tools" { expect run_command("s reclaim").exit_code == 0 }
    store_disk(name, dump)
    current = saved_catalog()

    write_files(backup)
    expect run_command("s list") == listing
    expect_refused("the catalog is older than")
    write_file("s/catalog", current)
    expect run_command("s reclaim").exit_code == 0
    expect_disk(name, dump)
  })
}

test "once the files are moved away, a killed import brings no refusal, and new disks are safe" {
  with_store(() => {
    backup = saved_catalog()
    store_disk("game", "bb")
    delete_disk("game")
    abandoned = saved_catalog()
    write_file("s/catalog", backup)
    move_files_away(run_command("s reclaim"))

    kill_at_each_operation(import_command("lost", "cc"), max_operations.import_disk)
    if each(false, true) { power_loss() }
    if each(false, true) {
      expect run_command("s reclaim") == printed("reclaimed 0 sectors")
    }

    store_disk("tools", "dd")

    for catalog in [backup, abandoned] {
      write_file("s/catalog", catalog)
      expect run_command("s reclaim").stderr.contains("the catalog is older than")
    }
  })
}

test "an old catalog doesn't cost a confirmed disk whose second import was killed" {
  with_store(() => {
    store_disk("dos", "aa")
    backup = saved_catalog()
    kill_at_each_operation(import_command("dos", "aa"), max_operations.import_disk)
    if each(false, true) {
      expect run_command("s reclaim") == printed("reclaimed 0 sectors")
    }

    current = saved_catalog()

    write_file("s/catalog", backup)
    command: Text = each("s reclaim", import_command("new", "bb"))
    _ = run_command(command)
    write_file("s/catalog", current)
    expect_disk("dos", "aa")
  })
}

test "whatever fails in an import, the catalog isn't outdated, but once it's confirmed the last is" {
  with_store(() => {
    id = each(0, 1)
    if id == 1 { store_disk("dos", "aa") }
    (backup, command) = (saved_catalog(), import_command("game", "bb"))
    imported = simulate(() => run_command(command))
    power_loss()

    if imported.exit_code == 0 {
      current = saved_catalog()
      write_file("s/catalog", backup)
      expect_refused(older_than("s/disks/{id}", id))
      write_file("s/catalog", current)
    }

    expect run_command("s reclaim") == printed("reclaimed 0 sectors")
  })
}

// With so few names and sectors, steps often meet.
table Name | dump: Str {
  dos      | "aabb"
  game     | "bbcc"
  tools    | "dd"
}

type Step = import_disk(Name) | delete(Name) | reclaim
type Steps = List<Step> where it.size <= 5

fn command_for(step: Step) -> Text {
  match step {
    :import_disk(name) => import_command(name.name, name.dump)
    :delete(name) => "s delete {name.name}"
    :reclaim => "s reclaim"
  }
}

// `stored` gives the number of each disk's latest import.
type Model { stored: Map<Name, Int> = Map(), import_count: Int = 0 }

fn Model.run(edit self, steps: [Step]) {
  for step in steps {
    is_refused = step is :delete(name) and @stored.swap_remove(name) is none
    expect run_command(command_for(step)).exit_code == if is_refused { 1 } else { 0 }
    if step is :import_disk(name) {
      @stored[name] = @import_count
      @import_count += 1
    }
  }
}

test "whatever is done with an old catalog in place, the current one brings the disks back" (
  before_backup: Steps,
  after_backup: Steps,
  with_old_catalog: Steps,
) {
  with_store(() => {
    var model = Model {}
    model.run(before_backup)
    (backup, first_after_backup) = (saved_catalog(), model.import_count)
    model.run(after_backup)
    current = saved_catalog()

    write_file("s/catalog", backup)
    for step in with_old_catalog { _ = run_command(command_for(step)) }
    write_file("s/catalog", current)

    // A backup that lacks no stored disk may pass for current, and then its deletions count.
    if model.stored.any((_, number) => number >= first_after_backup) {
      for name, _ in model.stored { expect_disk(name.name, name.dump) }
    }
  })
}

// Does what the refusal says.
fn move_files_away(refusal: CommandResult) {
  words = refusal.stderr.words().list()
  at = words.find("numbered") else panic("it isn't about an outdated catalog")
  first = words[at + 1].to_int() else panic("a number comes next")
  for path in stored_files() {
    if path.split('/').get(2)?.to_int() is some(id) and id >= first { remove_file(path) }
  }
}

type Operation = Int where 1 <= it <= max_operations.reclaim

type Event =
  | finished(Step)
  | killed(Step, before: Operation)
  | power_cut
  | start_over(backup: u8)  // Go on from an earlier catalog, and give up all the disks.

type Events = List<Event> where it.size <= 10

test "in any history, no crash makes the catalog outdated, and no earlier one costs a disk" (
  events: Events,
) {
  with_store(() => {
    var confirmed = Set<Name>(), backups = List<List<u8>>()
    for event in events {
      backups.push(saved_catalog())
      match event {
        :finished(step) => {
          outcome = run_command(command_for(step))
          expect outcome.exit_code == 0 or outcome.stderr.contains("there's no disk named")
          if step is :import_disk(name) { confirmed.add(name) }
        }
        :killed(step, operation) => _ = kill_before(operation, command_for(step))
        :power_cut => power_loss()
        :start_over(backup) => {
          write_file("s/catalog", backups[Int(backup) % backups.size])
          for name in Name.all { _ = run_command(command_for(:delete(name))) }
          confirmed = Set()
          outcome = run_command("s reclaim")
          if outcome.exit_code != 0 { move_files_away(outcome) }
        }
      }

      if event is :finished(:delete(name)) | :killed(:delete(name), _) {
        _ = confirmed.swap_remove(name)
      }
    }

    current = saved_catalog()
    for backup in backups {
      write_file("s/catalog", backup)
      expect not run_command("s reclaim").stderr.contains("another store's")
      _ = run_command(import_command("new", "ff"))
      write_file("s/catalog", current)
      for name in confirmed { expect_disk(name.name, name.dump) }
    }
  })
}

// A step is killed before each of these operations in turn, and then runs to its end.
type Kills = List<Operation> where it.size <= 4
type Attempts = List<(Step, Kills)> where it.size <= 4

test "no backup that's copied over the store costs a disk, whatever was interrupted before it" (
  attempts: Attempts,
) {
  with_store(() => {
    // `confirmed` gives the number of backups that were taken before each disk's import.
    var confirmed = Map<Name, Int>(), backups = List<List<(Text, List<u8>)>>()
    for (step, kills) in attempts {
      command = command_for(step)
      for operation in kills {
        _ = kill_before(operation, command)
        backups.push(stored_contents())
      }

      outcome = run_command(command)
      expect outcome.exit_code == 0 or outcome.stderr.contains("there's no disk named")
      if step is :import_disk(name) { confirmed[name] = backups.size }
      if step is :delete(name) { _ = confirmed.swap_remove(name) }
    }

    current = saved_catalog()
    for index, backup in reverse backups {
      write_files(backup)
      if confirmed.any((_, count) => count > index) {
        expect_refused("the catalog is older than")
      } else {
        _ = run_command("s reclaim")
      }

      write_file("s/catalog", current)
      expect run_command("s reclaim").exit_code == 0
      for name, _ in confirmed { expect_disk(name.name, name.dump) }
    }
  })
}
