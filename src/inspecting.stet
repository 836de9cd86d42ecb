// Reading all that's left of a disk. Like an export, it takes no lock and writes nothing.
import io
import sha256
import ./catalog { Disk, DiskName, Refusal }
import ./ownership
import ./packs { Label }
import ./remains { Condition, Remains }
import ./sectors { Reference, Sector }
import ./store { Damaged, Store }

pub type Finding = readable(Condition) | unreadable(io.Error)

pub fn condition_of(archive: Store, name: DiskName) -> Condition {
  claim if succeeds and result is :whole(dump) {
    any Store.read_catalog returned catalog {
      catalog.disks.get(name)?.sha256 == sha256.sha256(dump)
    }
  }

  match inspect(archive, name, archive.read_catalog().find(name)) {
    some(:readable(condition)) => condition
    some(:unreadable(error)) => fail error
    none => fail Refusal.no_such_disk(name)
  }
}

// `listed` is the disk that the catalog gave for `name`. Returns none if it's since been deleted.
pub fn inspect(archive: Store, name: DiskName, listed: Disk) -> Finding? {
  claim if succeeds and result is some(:readable(:whole(dump))) {
    sha256.sha256(dump) == listed.sha256
      or any Store.read_catalog returned catalog {
        catalog.disks.get(name)?.sha256 == sha256.sha256(dump)
      }
  }

  var disk = listed
  loop {
    invariant disk == listed
      or any Store.read_catalog returned catalog { catalog.disks.get(name) == disk }

    finding = Finding.readable(read_condition(archive, disk)) catch e { Finding.unreadable(e) }

    if finding is :readable(:whole(_)) { return finding }

    // If the disk has just been deleted or imported again, its files may rightly be gone.
    current = try archive.read_catalog().disks.get(name)
    if current.id == disk.id { return finding }
    disk = current
  }
}

fn read_condition(archive: Store, disk: Disk) -> Condition {
  claim never uses files except [files.read]
  claim if succeeds and result is :whole(dump) { sha256.sha256(dump) == disk.sha256 }

  loop {
    left = read_remains(archive, disk) else return :extent_unknown
    condition = left.condition()
    if condition is :whole(_) { return condition }
    is_extent_known =
      condition is :partial(_) and ownership.judge(left.saved, disk, archive.read_ledger()) == :own

    // A reclaim may have pointed the disk at another copy of a sector, changed the ledger to match,
    // and swept this one.
    current = archive.read_reference_file(disk.id) catch Damaged(_) { return :extent_unknown }
    if current == left.saved {
      return if is_extent_known { condition } else { :extent_unknown }
    }
  }
}

// Whether the disk would export, whoever's references it has. The caller has to keep reclaims out.
pub fn is_whole(archive: Store, disk: Disk) -> Bool {
  claim never uses files except [files.read]
  claim if succeeds and result {
    any Remains.condition returned :whole(dump) { sha256.sha256(dump) == disk.sha256 }
  }

  read_remains(archive, disk) is some(left) and left.condition() is :whole(_)
}

// Returns none if the disk's references are damaged.
pub fn read_remains(archive: Store, disk: Disk) -> Remains? {
  claim if succeeds and result is some(left) { left.disk == disk }

  saved = archive.read_reference_file(disk.id) catch Damaged(_) { return none }
  var good = Map<Reference, Sector>(), damaged = Map<Reference, Label>()
  for id, in_pack in saved.references.group_by(reference => reference.pack) {
    pack = archive.open_pack(id) catch Damaged(_) { continue }
    slots = Set.of(in_pack.map(reference => reference.slot))
    intact = pack.read_intact((slot, _) => slots.has(slot))
    if intact.size < slots.size {
      for slot, label in pack.labels() {
        if slots.has(slot) and not intact.has(slot) {
          damaged[Reference { pack: id, slot }] = label
        }
      }
    }

    for (slot, sector) in take intact.into_list() { good[Reference { pack: id, slot }] = sector }
  }

  Remains { disk, saved, good, damaged }
}
