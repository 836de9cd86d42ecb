// Mending damaged disks from dumps that have their SHA-256.
//
// A dump's sectors go back in the slots that its references name, which mends them in every disk
// that shares them. A pack only ever gains good sectors, so a repair may stop after any step. A
// disk that this can't mend is imported again.
import io
import sha256
import ./catalog { Disk, DiskName, Refusal }
import ./copies { Repeats }
import ./expecting { Digest, Expected }
import ./importing
import ./inspecting
import ./ledgers { Ledger }
import ./placing
import ./searching
import ./sectors { Reference, Sector }
import ./sources { Sources }
import ./store { Store, Turn }
import ./surveying { DamagedDisk, Target }

// `mended` has the disks that have been read back whole. `ledger` is only read once, since no
// references change while reclaims are kept out.
type Repair {
  archive: Store,
  ledger: Ledger,
  damaged: [DamagedDisk],
  mended: Map<DiskName, Disk> = Map(),
}

// Returns the names of the disks that it made whole, in order. They're durable by then.
pub fn repair(archive: Store, given: Sources) -> List<DiskName> {
  // It changes packs only from a dump with a disk's hash, and the catalog only to replace a disk.
  claim never uses Turn.restore_sectors except [Repair.put_back]
  claim never uses Turn.commit except [Repair.import_again]
  claim never uses Turn.commit_deletion
  claim never uses Turn.remove_leftovers

  archive.make_folders()
  archive.take_turn().check_catalog()

  // A sweep would write back a pack as it was when it opened it, and so undo our work.
  _no_reclaim = archive.lock_reclaiming()
  archive.sync_packs()
  damaged = surveying.find_damaged(archive)
  var work = Repair { archive, ledger: archive.read_ledger(), damaged }
  work.mend_from_sources(given)
  work.mend_from_copies()

  // Others may have deleted a disk, or imported it again.
  listed = archive.take_turn().catalog.by_name()
  listed.filter(((name, disk)) => work.mended.get(name) == disk).map(((name, _)) => name)
}

// In both rounds, the damaged disks come before the replaced imports. The first sector to fill a
// slot stays there, and less may be known of how a replaced import was cut. By then there may also
// be no need to read its dump.
fn Repair.mend_from_sources(edit self, given: Sources) {
  targets = surveying.find_targets(@archive, @ledger, @damaged, given)

  // No disk is imported again until each dump has been tried, since one may show how another was
  // cut.
  for target in targets {
    if @needed_dump(target, given) is some(dump) { @put_back(target.disk(), dump) }
  }

  // A replaced import is in no catalog, so only the disks that share its slots are left to mend.
  for target in targets {
    dump = @needed_dump(target, given) else continue
    match target {
      :damaged(stored) => @mend(stored, dump)
      :replaced(earlier) => @mend_sharers(earlier, dump)
    }
  }
}

// Returns none if the target is whole by now, or no source can give its dump.
fn Repair.needed_dump(edit self, target: Target, given: Sources) -> List<u8>? {
  is_whole = match target {
    :damaged(stored) => @check_mended(stored.name, stored.disk)
    :replaced(earlier) => inspecting.is_whole(@archive, earlier)
  }

  if is_whole { none } else { given.read_dump(target.disk().sha256) }
}

fn Repair.mend_from_copies(edit self) {
  rest = @damaged.filter(target => not @check_mended(target.name, target.disk))
  if rest.is_empty() { return }
  repeats = copies.find_repeats(@archive, @archive.read_catalog())

  // A disk with too many choices has fewer once others are mended.
  loop {
    mended_count = @mended.size
    for target in rest {
      if @mended.has(target.name) { continue }
      dump = @dump_from_copies(target, repeats) else continue
      @mend(target, dump)
    }

    if @mended.size == mended_count { return }
  }
}

fn Repair.dump_from_copies(self, target: DamagedDisk, repeats: Repeats) -> List<u8>? {
  left = try inspecting.read_remains(@archive, target.disk)
  found = repeats.read(@archive, try searching.checksums_to_find(left))
  searching.find_dump(left, found.values())
}

fn Repair.check_mended(edit self, name: DiskName, disk: Disk) -> Bool {
  claim if succeeds and result and not (old @mended).has(name) {
    @mended.get(name) == disk and inspecting.is_whole(disk: disk) returned true
  }

  if not @mended.has(name) and inspecting.is_whole(@archive, disk) { @mended[name] = disk }

  @mended.has(name)
}

fn Repair.mend(edit self, target: DamagedDisk, dump: [u8]) {
  proved require sha256.sha256(dump) == target.disk.sha256

  @put_back(target.disk, dump)
  if @check_mended(target.name, target.disk) { return }

  @mend_sharers(target.disk, dump)
  @import_again(target, dump)
}

// Where good sectors differ from the dump's, either they or the references are wrong. So they stay,
// and a disk that shares them only gets the dump's if those make it match its SHA-256.
fn Repair.mend_sharers(edit self, disk: Disk, dump: [u8]) {
  left = inspecting.read_remains(@archive, disk) else return
  sector_size = left.sector_size() else return
  placed = left.cut(dump, sector_size) else return
  disputed = Set.of(placed.keys().filter(place => left.good.get(place) != placed[place]))
  for other in surveying.find_users(@archive, @damaged, disputed) {
    if other.disk == disk or @check_mended(other.name, other.disk) { continue }
    sharer = inspecting.read_remains(@archive, other.disk) else continue
    if sharer.with_sectors(placed).condition() is :whole(its_dump) {
      @import_again(other, its_dump)
    }
  }
}

// Restores the dump's damaged sectors, if the disk's references show where they go.
fn Repair.put_back(self, disk: Disk, dump: [u8]) {
  proved require sha256.sha256(dump) == disk.sha256

  left = inspecting.read_remains(@archive, disk) else return
  placed = placing.place(@archive, @ledger, left, dump, @damaged) else return
  @restore_sectors(placed.filter((place, _) => not left.good.has(place)))
}

fn Repair.restore_sectors(self, restored: Map<Reference, Sector>) {
  claim before Turn.restore_sectors(turn, id, _) {
    id < turn.catalog.next_id and Turn.check_catalog_quickly returned _
  }

  for id, places in restored.keys().group_by(place => place.pack) {
    turn = @archive.take_turn()
    turn.check_catalog_quickly()

    // Only another store's references could name a later pack, which would pass for an import's.
    if id >= turn.catalog.next_id { continue }
    turn.restore_sectors(id, Map.of(places, place => (place.slot, restored[place])))
  }
}

fn Repair.import_again(edit self, target: DamagedDisk, dump: [u8]) {
  claim before importing.import_disk(_, name, _, _, _, replacing) {
    name == target.name and replacing == target.disk
  }

  expected = Expected { sizes: [], digests: [Digest { bytes: target.disk.sha256 }] }
  sector_size = target.disk.sector_size else placing.likeliest_sector_size(@archive, dump)
  imported = importing.import_disk(
    @archive,
    target.name,
    dump,
    sector_size,
    expected,
    replacing: target.disk,
  ) catch Refusal(_) {
    return
  }

  _ = @check_mended(target.name, imported.disk)
}
