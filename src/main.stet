// The `sectors` command. It reads the command line, calls the engine and prints the outcome.
import cli
import codec
import io
import ./store { Store }

// Keeps floppy disk dumps in the folder STORE, with each distinct sector stored once.
data Options { store: cli.File, command: Command }

type Command =
  | init  // make an empty store
  | list  // print each disk's SHA-256, size and name

Options is cli.Cli { store as "STORE", command as "COMMAND" }

fn list_disks(archive: Store) {
  catalog = archive.read_catalog()
  for entry in catalog.disks.entry_list().sorted_by(entry => entry.key[..]) {
    Console.print("{codec.hex(entry.value.sha256)} {entry.value.size} {entry.key}")
  }
}

fn run(options: Options) {
  root = options.store.path()
  match options.command {
    :init => store.create(root)
    :list => list_disks(store.open(root))
  }
}

fn main() -> u8 {
  options = cli.read<Options>("sectors") catch e { return cli.report(e) }
  run(options) catch e {
    return io.report(if e is store.Damaged(_) { 3 } else { 1 }, "sectors: {e}")
  }

  0
}
