// Finding what a repair has to work on. Its caller has to keep reclaims out.
import ./catalog { Disk, DiskName, ImportId }
import ./inspecting
import ./ledgers { Ledger }
import ./sectors { Reference }
import ./sources { Sources }
import ./store { Damaged, Store }

// A stored disk that wouldn't export when the repair began. `packs` are those that its references
// name.
pub data DamagedDisk { name: DiskName, disk: Disk, packs: Set<ImportId> }

pub fn find_damaged(archive: Store) -> List<DamagedDisk> {
  var damaged = List<DamagedDisk>()
  for (name, disk) in archive.read_catalog().by_name() {
    if inspecting.is_whole(archive, disk) { continue }
    damaged.push(DamagedDisk { name, disk, packs: packs_of(archive, disk) })
  }

  damaged
}

// Those of `damaged` that refer to any of `places`.
pub fn find_users(
  archive: Store,
  damaged: [DamagedDisk],
  places: Set<Reference>,
) -> List<DamagedDisk> {
  ids = Set.of(places.map(place => place.pack))
  damaged.filter(other => {
    other.packs.has_any(ids)
      and surviving_references(archive, other.disk).any(place => places.has(place))
  })
}

// An import whose references may show where the sectors of a given dump go.
pub type Target =
  | damaged(DamagedDisk)
  // A disk that's imported again leaves its damaged slots to those that shared them. Its earlier
  // import is in no catalog, but keeps its references until a reclaim.
  | replaced(Disk)

pub fn Target.disk(self) -> Disk {
  match self {
    :damaged(stored) => stored.disk
    :replaced(earlier) => earlier
  }
}

// Lists the targets whose dumps `given` may have: first the damaged disks, and then the replaced
// imports that share a pack with any damaged disk.
pub fn find_targets(
  archive: Store,
  ledger: Ledger,
  damaged: [DamagedDisk],
  given: Sources,
) -> List<Target> {
  var targets = List<Target>(), needed = Set<ImportId>()
  for stored in damaged {
    if given.may_have(stored.disk.sha256) { targets.push(:damaged(stored)) }
    needed.add_all(stored.packs)
  }

  if needed.is_empty() { return targets }
  for earlier in find_replaced(archive, ledger) {
    if given.may_have(earlier.sha256) and packs_of(archive, earlier).has_any(needed) {
      targets.push(:replaced(earlier))
    }
  }

  targets
}

// The earlier imports of dumps that are still stored.
fn find_replaced(archive: Store, ledger: Ledger) -> List<Disk> {
  catalog = archive.read_catalog()
  by_dump = Map.of(catalog.by_name(), ((_, disk)) => (ledgers.short_hash(disk.sha256), disk))

  var replaced = List<Disk>()
  for id in archive.list_unlisted_imports(catalog) {
    entry = ledger.entries.get(id)
    if entry is none and id < ledger.cleared_below { continue }  // It may be from anywhere.
    dump = (entry?.dump else saved_short_hash(archive, id)) else continue
    disk = by_dump.get(dump) else continue
    replaced.push(Disk { ..disk, id, sector_size: entry?.sector_size })
  }

  replaced
}

fn saved_short_hash(archive: Store, id: ImportId) -> u64? {
  saved = archive.read_reference_file(id) catch Damaged(_) { return none }
  ledgers.short_hash(try saved.sha256)
}

fn packs_of(archive: Store, disk: Disk) -> Set<ImportId> {
  Set.of(surviving_references(archive, disk).map(place => place.pack))
}

fn surviving_references(archive: Store, disk: Disk) -> List<Reference> {
  saved = archive.read_reference_file(disk.id) catch Damaged(_) { return [] }
  saved.references
}
