// References that were saved for the right dump, but by another store or at another time.
import server/scenarios { CommandResult, remove_file, run_command, write_file }
import ./helpers {
  all_mended, copy_file, damage_file, delete_disk, expect_disk, forget_ledger, forget_sector_sizes,
  kill_at_each_operation, make_spare_sector, printed, reclaimed_past, report, store_disk,
  store_piped, stored_contents, with_store, write_files,
}
import ./max_operations

with scenarios

// Gives b the references that the store t has for the same dump, and keeps its own in `good`.
fn restore_from_other_store() {
  for (name, dump) in [("a", "aabb"), ("b", "ccdd")] { store_disk(name, dump) }
  expect run_command("t init").exit_code == 0
  for (name, dump) in [("x", "ddcc"), ("b", "ccdd")] { store_piped(name, dump, folder: "t") }
  copy_file("s/disks/1", "good")
  copy_file("t/disks/1", "s/disks/1")
}

test "another store's references for the same dump don't get the disk's sectors swept" {
  with_store(() => {
    restore_from_other_store()
    expect run_command("s reclaim") == reclaimed_past(["b"], 0)
    copy_file("good", "s/disks/1")
    expect run_command("s reclaim") == printed("reclaimed 0 sectors")
    expect_disk("b", "ccdd")
  })
}

test "neither a salvage nor a repair follows another store's references for the same dump" {
  with_store(() => {
    restore_from_other_store()
    store_disk("c", "aaee")
    remove_file("s/packs/0")
    expect run_command("s export b --salvage")
      == CommandResult { exit_code: 3, stderr: "damaged b: extent unknown\n" }
    expect run_command("s repair --from t") == report(3, [
      "mended b",
      "damaged a: bytes 0-3",
      "damaged c: bytes 0-1",
      "3 disks: 1 whole, 2 damaged, 0 unreadable",
    ])
  })
}

test "references from before a reclaim merged two copies don't get the remaining one swept" {
  with_store(() => {
    store_disk("a", "aa")
    damage_file("s/packs/0", -1)
    dump = each("aabb", "aa")  // The second loses its whole pack to the merge.
    store_disk("b", dump)
    copy_file("s/disks/1", "backup")
    expect run_command("s repair") == all_mended(["a"], 2)
    expect run_command("s reclaim") == printed("reclaimed 1 sector")
    delete_disk("a")

    copy_file("s/disks/1", "good")
    copy_file("backup", "s/disks/1")
    expect run_command("s reclaim") == reclaimed_past(["b"], 0)
    expect run_command("s verify").stdout.starts_with("damaged b: extent unknown\n")
    copy_file("good", "s/disks/1")
    expect_disk("b", dump)
  })
}

test "wherever a merge is killed, the disk's damage keeps its extent, and old references are known" {
  with_store(() => {
    make_spare_sector()
    copy_file("s/disks/1", "backup")
    kill_at_each_operation("s reclaim", max_operations.merging_reclaim)
    if each(false, true) {
      remove_file("s/packs/1")
      expect run_command("s verify").stdout.starts_with("damaged game: bytes 0-")
    } else {
      delete_disk("dos")
      expect run_command("s reclaim").exit_code == 0
      copy_file("s/disks/1", "good")
      copy_file("backup", "s/disks/1")
      _ = run_command("s reclaim")
      copy_file("good", "s/disks/1")
      expect_disk("game", "ccaa")
    }
  })
}

test "a reclaim records the references of an earlier version's disks, or those of a lost ledger" {
  with_store(() => {
    restore_from_other_store()
    copy_file("good", "s/disks/1")
    match each(0..3) {
      0 => forget_ledger()
      1 => forget_sector_sizes()
      else => damage_file("s/ledger.2", -1)
    }

    expect run_command("s reclaim") == printed("reclaimed 0 sectors")
    copy_file("t/disks/1", "s/disks/1")
    expect run_command("s reclaim") == reclaimed_past(["b"], 0)
  })
}

// These have the same sectors in different orders, so wrong references often lead somewhere.
table Name | dump: Str {
  dos      | "aabb"
  game     | "bbaa"
  tools    | "bbcc"
}

type Step =
  | import_disk(Name, has_small_sectors: Bool)
  | import_without_sharing(Name)
  | delete(Name)
  | reclaim

type Steps = List<Step> where it.size <= 5

// Returns every file of references that s has had.
fn run_steps(steps: [Step]) -> List<List<u8>> {
  var seen = List<List<u8>>()
  for step in steps {
    match step {
      :import_disk(name, has_small_sectors) => {
        store_piped(name.name, name.dump, if has_small_sectors { 1 } else { 2 })
      }
      :import_without_sharing(name) => {
        packs = files_in("s/packs/")
        for (path, _) in packs { remove_file(path) }
        store_disk(name.name, name.dump)
        write_files(packs)
      }
      :delete(name) => _ = run_command("s delete {name.name}")
      :reclaim => expect run_command("s reclaim").exit_code == 0
    }

    for (_, file) in files_in("s/disks/") { seen.push_unique(file) }
  }

  seen
}

fn files_in(folder: Str) -> List<(Text, List<u8>)> {
  stored_contents().filter(((path, _)) => path.starts_with(folder))
}

test "whichever references are restored, a reclaim names the disk, and its own make it whole" (
  elsewhere: Steps,
  here: Steps,
) {
  with_store(() => {
    empty = stored_contents()
    foreign = run_steps(elsewhere)
    for (path, _) in stored_contents() { remove_file(path) }
    write_files(empty)
    own = run_steps(here)
    expect run_command("s reclaim").exit_code == 0

    for (path, right) in files_in("s/disks/") {
      for wrong in foreign + own {
        write_file(path, wrong)
        verified = run_command("s verify").stdout
        names = Name.all.map(name => "{name.name}")
        damaged = names.filter(name => verified.contains("damaged {name}: extent unknown"))
        expect run_command("s reclaim") == reclaimed_past(damaged, 0)
        write_file(path, right)
        expect run_command("s verify").exit_code == 0
      }
    }
  })
}
