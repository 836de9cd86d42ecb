// The `sectors` command. It reads the command line, calls the engine and prints the outcome.
import big { Nat }
import cli
import codec
import io
import sha256
import ./catalog { DiskName, NewDiskName }
import ./deleting
import ./expecting { Digest, Expected }
import ./exporting
import ./importing
import ./inspecting
import ./printing { print_error_line, print_line }
import ./reclaiming
import ./repairing
import ./sectors { SectorSize }
import ./sources { Sources, UnknownDump }
import ./store { Store }
import ./verifying

// Only the code whose claims guard a pack may replace it.
claim never uses store.Turn.save_pack except [importing.import_disk, reclaiming.reclaim]
claim never uses store.Turn.restore_sectors except [repairing.repair]

// Likewise for a disk's references, and for the catalog.
claim never uses store.Turn.save_reference_file except [importing.import_disk, reclaiming.reclaim]
claim never uses store.Turn.commit except [importing.import_disk, store.Turn.commit_deletion]
claim never uses store.Turn.commit_deletion except [deleting.delete_disk]

// No name reaches standard output without getting its own bytes back.
claim never uses Console except [print_line, write_dump, cli.read, cli.report]

// Only these change files, and each has claims that limit how.
claim never uses files except [
  files.read,
  store.create,
  store.Store.make_folders,
  store.Store.restore_references_folder,
  store.Store.sync_packs,
  store.Store.lock_reclaiming,
  store.Store.take_turn,
  store.Turn.save_pack,
  store.Turn.restore_sectors,
  store.Turn.save_reference_file,
  store.Turn.update_ledger,
  store.Turn.commit,
  store.Turn.commit_deletion,
  store.Turn.remove_leftovers,
  store.Turn.retire_interrupted_import,
  store.Turn.settle_tally,
  export_disk,
  salvage_disk,
]

// Keeps floppy disk dumps in the folder STORE, with each distinct sector stored once.
data Options { store: cli.File, command: Command }

type Command =
  | init  // make an empty store
  | import_disk(name: NewDiskName, dump: cli.FileOrDash, ImportOptions)  // store a raw dump
  | export_disk(name: DiskName, ExportOptions)  // write a disk's dump, exactly as it arrived
  | delete(name: DiskName)  // forget a disk, whose sectors stay until they're reclaimed
  | reclaim  // remove the sectors that no disk uses
  | list  // print each disk's SHA-256, size and name
  | verify  // check every disk, and say which bytes are damaged
  | repair(RepairOptions)  // mend damaged disks, and then verify

data ImportOptions {
  sector_size: SectorSize = sectors.usual_size,  // the dump's bytes per sector
  sizes: List<Nat>,                              // refuse the dump unless it has exactly N bytes
  digests: List<Digest>,                         // refuse the dump unless it has this SHA-256
}

data ExportOptions {
  out: cli.File?,  // the file to write, in place of standard output
  salvage: Bool,   // write a damaged disk too, with zeros for its bad sectors, and exit with 3
}

data RepairOptions {
  dumps: List<cli.FileOrDash>,  // a stored disk's dump
  stores: List<cli.File>,       // another store, whose disks serve as dumps
}

type OutputInStore {}

OutputInStore is Shown {
  fn text(self) -> LogLine { "--out is inside the store, where it could overwrite a disk" }
}

Options is cli.Cli { store as "STORE", command as "COMMAND" }
Command is cli.Cli { import_disk as "import", export_disk as "export" }
ImportOptions is cli.Cli { sizes as "--size N", digests as "--sha256 HEX" }
ExportOptions is cli.Cli { out as "-o --out FILE" }
RepairOptions is cli.Cli { dumps as "--dump FILE", stores as "--from STORE" }

fn import_disk(archive: Store, name: DiskName, source: Path?, how: ImportOptions) {
  // What was read has the size and the hash that the command line gave.
  claim if succeeds {
    last io.Reader.read_all returned input
      and Expected { sizes: how.sizes, digests: how.digests }.is_met_by(input)
  }

  // All that was read is stored under this name, before the import is confirmed.
  claim before importing.import_disk(_, stored_name, dump, _, _) {
    stored_name == name and last io.Reader.read_all returned input and dump == input
  }

  claim before print_line(_) { importing.import_disk returned _ }
  claim if succeeds { importing.import_disk returned _ }

  // Reading it all first means that a slow drive or pipe holds up no other command.
  dump = io.reader_or_stdin(source).read_all()
  expected = Expected { sizes: how.sizes, digests: how.digests }
  imported = importing.import_disk(archive, name, dump, how.sector_size, expected)
  sector_count = imported.sector_count.with_noun("sector", "sectors")
  print_line("imported {name}: {sector_count}, {imported.new_sector_count.with_commas()} new")
}

fn export_disk(archive: Store, name: DiskName, out: Path?) {
  // It writes only the named disk, once that's been checked, and never to a path in the store.
  claim before write_dump(to, dump) {
    to == out
      and (last exporting.export_disk(_, asked) returned checked
        and asked == name
        and dump == checked)
      and if out is some(path) { Store.contains(path: path) returned false }
  }

  claim if succeeds { write_dump returned _ }
  claim never uses files except [files.read, write_dump]
  claim never uses Stdout except [write_dump]

  if out is some(path) and archive.contains(path) { fail OutputInStore {} }
  write_dump(out, exporting.export_disk(archive, name))
}

// Returns the exit code.
fn salvage_disk(archive: Store, name: DiskName, out: Path?) -> u8 {
  // Exit code 0 means that the true dump was written, and nothing else.
  claim if succeeds and result == 0 {
    last write_dump(_, dump) returned _
      and any Store.read_catalog returned catalog {
        catalog.disks.get(name)?.sha256 == sha256.sha256(dump)
      }
  }

  claim write_dump.calls.size <= 1

  claim before write_dump(to, _) {
    to == out and if out is some(path) { Store.contains(path: path) returned false }
  }

  claim never uses files except [files.read, write_dump]
  claim never uses Stdout except [write_dump]

  if out is some(path) and archive.contains(path) { fail OutputInStore {} }
  condition = inspecting.condition_of(archive, name)
  if verifying.damage_line(name, condition) is some(line) { print_error_line(line) }
  match condition {
    :whole(dump) => write_dump(out, dump)
    :partial(salvage) => write_dump(out, salvage.dump)
    :extent_unknown => {}
  }

  if condition is :whole(_) { 0 } else { 3 }
}

fn write_dump(out: Path?, dump: [u8]) {
  claim if succeeds and out is none { io.printed() == dump }

  io.save_or_print(out, add => add(dump))
}

// Returns the exit code.
fn reclaim(archive: Store) -> u8 {
  claim if succeeds {
    last reclaiming.reclaim returned found
      and (every name in found.damaged_disks { report_damaged_references(name) called })
      and result == if found.damaged_disks.size + found.damaged_packs.size > 0 { 3 } else { 0 }
  }

  reclaimed = reclaiming.reclaim(archive)
  print_line("reclaimed {reclaimed.sector_count.with_noun("sector", "sectors")}")
  for name in reclaimed.damaged_disks.keys().sorted() { report_damaged_references(name) }
  for damage in reclaimed.damaged_packs { Log.line("sectors: {damage}") }

  if reclaimed.damaged_disks.is_empty() and reclaimed.damaged_packs.is_empty() { 0 } else { 3 }
}

fn report_damaged_references(name: DiskName) {
  print_error_line("sectors: damaged references: {name}")
}

// Returns the exit code.
fn repair(archive: Store, how: RepairOptions) -> u8 {
  var given = Sources.new()
  for other in how.stores { given.add_store(store.open(other.path())) }
  for dump in how.dumps {
    given.add_dump(archive, dump.path()) catch UnknownDump(unknown) {
      archive.take_turn().check_catalog()  // An outdated one may just lack the disk.
      fail unknown
    }
  }

  for name in repairing.repair(archive, given) { print_line("mended {name}") }

  verifying.verify(archive).exit_code()
}

fn list_disks(archive: Store) {
  for (name, disk) in archive.read_catalog().by_name() {
    print_line("{codec.hex(disk.sha256)} {disk.size} {name}")
  }
}

// Returns the exit code.
fn run(options: Options) -> u8 {
  claim if succeeds and options.command is :import_disk(name, _, how) {
    import_disk(name: name, how: how) returned _
  }

  claim if succeeds and options.command is :export_disk(name, to) {
    if to.salvage {
      last salvage_disk(_, asked, _) returned code and asked == name and result == code
    } else {
      export_disk(name: name) returned _
    }
  }

  claim if succeeds and options.command is :reclaim {
    last reclaim returned code and result == code
  }

  claim before deleting.delete_disk(_, name) { options.command == :delete(name) }

  root = options.store.path()
  match options.command {
    :init => store.create(root)
    :import_disk(name, dump, how) => import_disk(store.open(root), name, dump.path(), how)
    :export_disk(name, to) if to.salvage => {
      return salvage_disk(store.open(root), name, to.out?.path())
    }
    :export_disk(name, to) => export_disk(store.open(root), name, to.out?.path())
    :delete(name) => {
      deleting.delete_disk(store.open(root), name)
      print_line("deleted {name}")
    }
    :reclaim => return reclaim(store.open(root))
    :list => list_disks(store.open(root))
    :verify => return verifying.verify(store.open(root)).exit_code()
    :repair(how) => return repair(store.open(root), how)
  }

  0
}

pub fn main() -> u8 {
  // Exit code 0 is what confirms an import.
  claim if run failed _ { result != 0 }
  claim if result == 0 { run returned 0 or cli.read failed _ }

  options = cli.read<Options>("sectors") catch e { return cli.report(e) }
  run(options) catch e {
    is_damage = e is store.Damaged(_) | store.OutdatedCatalog(_) | store.WrongCatalog(_)
    return io.report(if is_damage { 3 } else { 1 }, "sectors: {e}")
  }
}
