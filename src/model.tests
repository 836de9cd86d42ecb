// Compares the real commands with a plain model of the spec, over generated histories.
import sim
import server/scenarios { kill, power_loss, run_command }
import ./helpers { expect_disk, import_command, printed, stored_sectors, with_store }

// With so few names and sectors, steps often meet.
type Name = dos | game | tools
type Fill = aa | bb | cc | dd | ee
type Dump = List<Fill> where it.size <= 4
type Operation = Int where 1 <= it <= 90

type Step =
  | import_disk(Name, Dump)
  | delete(Name)
  | reclaim
  | killed_reclaim(before: Operation)
  | power_cut

type History = List<Step> where it.size <= 12

fn text_of(dump: [Fill]) -> Text { dump.map(fill => fill.name).join("") }

test "the store agrees with a plain map of disks" (history: History) with scenarios {
  with_store(() => {
    var disks = Map<Name, List<Fill>>(), kept = Set<Fill>()
    for step in history {
      used = Set.of(disks.values().flat_map(dump => dump))
      match step {
        :import_disk(name, dump) => {
          is_taken = disks.get(name) is some(stored) and stored != dump
          imported = run_command(import_command(name.name, text_of(dump)))
          expect imported.exit_code == if is_taken { 1 } else { 0 }
          if not is_taken {
            disks[name] = dump
            kept.extend(dump)
          }
        }
        :delete(name) => {
          was_stored = disks.swap_remove(name) is not none
          expect run_command("s delete {name.name}").exit_code == if was_stored { 0 } else { 1 }
        }
        :reclaim => {
          count = (kept.size - used.size).with_noun("sector", "sectors")
          expect run_command("s reclaim") == printed("reclaimed {count}")
          kept = used
        }
        :killed_reclaim(operation) => {
          _ = sim.pause_at_file_operation(
            operation,
            1s,
            () => run_command("s reclaim"),
            _ => kill(),
          )
          power_loss()

          // It may have removed any of the unused sectors.
          left = stored_sectors()
          kept.retain(fill => used.has(fill) or left.has(fill.name))
        }
        :power_cut => power_loss()
      }

      expect stored_sectors() == kept.map(fill => text_of([fill])).sorted()
      expect run_command("s list").stdout.lines().size == disks.size
      for name, dump in disks { expect_disk(name.name, text_of(dump)) }
    }
  })
}
