// Compares the real commands with a plain model of the spec, over generated histories.
import io
import server/scenarios { main_host, power_loss, run_command }
import ./helpers {
  expect_disk, import_command, kill_before, reclaimed_past, stored_sectors, with_store,
}
import ./max_operations

// With so few names and sectors, steps often meet.
type Name = dos | game | tools
type Fill = aa | bb | cc | dd | ee
type Dump = List<Fill> where it.size <= 4
type Operation = Int where 1 <= it <= max_operations.reclaim

type Step =
  | import_disk(Name, Dump)
  | delete(Name)
  | reclaim
  | killed_reclaim(before: Operation)
  | power_cut
  | lose_references(Name)

type History = List<Step> where it.size <= 12

fn text_of(dump: [Fill]) -> Text { dump.map(fill => fill.name).join("") }

fn move_references(id: Int, from: Path, to: Path) {
  main_host().run_function(() => io.rename("{from}/{id}", "{to}/{id}"))
}

test "the store agrees with a plain map of disks" (history: History) with scenarios {
  with_store(() => {
    var disks = Map<Name, List<Fill>>(), kept = Set<Fill>()
    var ids = Map<Name, Int>(), import_count = 0, damaged = Set<Name>()
    var brought_by = Map<Fill, Int>()
    for step in history {
      // A disk that has lost its references may use any sector that didn't arrive after it.
      at_risk = kept.filter(fill => damaged.any(name => brought_by[fill] <= ids[name]))
      used = Set.of(disks.values().flat_map(dump => dump)).union(at_risk)
      listing = run_command("s list")
      match step {
        :import_disk(name, dump) => {
          is_taken = disks.get(name) is some(stored) and stored != dump
          imported = run_command(import_command(name.name, text_of(dump)))
          expect imported.exit_code == if is_taken { 1 } else { 0 }
          if not is_taken {
            disks[name] = dump
            for fill in dump.filter(fill => not kept.has(fill)) { brought_by[fill] = import_count }
            kept.extend(dump)
            ids[name] = import_count
            import_count += 1
            _ = damaged.swap_remove(name)
          }
        }
        :delete(name) => {
          _ = damaged.swap_remove(name)
          was_stored = disks.swap_remove(name) is not none
          expect run_command("s delete {name.name}").exit_code == if was_stored { 0 } else { 1 }
        }
        :reclaim => {
          names = damaged.map(name => "{name.name}").sorted()
          expect run_command("s reclaim") == reclaimed_past(names, kept.size - used.size)
          kept = used
        }
        :killed_reclaim(operation) => {
          _ = kill_before(operation, "s reclaim")
          power_loss()

          // It may have removed any of the unused sectors.
          left = stored_sectors()
          kept.retain(fill => used.has(fill) or left.has(fill.name))
        }
        :power_cut => power_loss()
        :lose_references(name) => if disks.has(name) and not damaged.has(name) {
          move_references(ids[name], "s/disks", ".")
          damaged.add(name)
        }
      }

      expect stored_sectors() == kept.map(fill => text_of([fill])).sorted()
      expect run_command("s list").stdout.lines().size == disks.size
      expect step is :import_disk(_, _) | :delete(_) or run_command("s list") == listing
      for name, dump in disks {
        if not damaged.has(name) { expect_disk(name.name, text_of(dump)) }
      }
    }

    for name in damaged {
      move_references(ids[name], ".", "s/disks")
      expect_disk(name.name, text_of(disks[name]))
    }
  })
}
