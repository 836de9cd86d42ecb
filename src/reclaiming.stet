// Reclaiming space by mark and sweep, while other commands carry on.
//
// Marking takes no turn, so an import may reuse a sector that was found unreferenced. The sweep
// therefore takes a turn for each pack that it would shrink, and first marks the disks that have
// arrived since. No import is partway through during a turn, so those are all the references.
import io
import ./catalog { Catalog, Disk, DiskName, ImportId }
import ./copies
import ./inspecting
import ./ledgers { Fingerprint, Ledger }
import ./marks { Marks }
import ./ownership { Ownership }
import ./packs { Contents, Pack }
import ./sectors { Reference }
import ./store { Damaged, ReferenceFile, Store, Turn }

// How many checksums' sectors are compared in memory at once.
const merge_batch_size = 16_384

// A damaged pack that a disk still uses is left as it is, for whatever can be rescued from it.
// `damaged_disks` are those whose references were found damaged.
pub data Reclaimed {
  sector_count: Int = 0,
  damaged_disks: Set<DiskName> = Set(),
  damaged_packs: List<Damaged> = [],
}

type Swept = removed(Size) | damaged

// If a stored disk's references are damaged, it keeps every sector that the disk may use.
pub fn reclaim(archive: Store) -> Reclaimed {
  // Every replaced pack has to meet the claims of `sweep_pack`, and those of one of its helpers.
  claim never uses Turn.save_pack except [shrink_pack, discard_damaged_pack]
  claim never uses Turn.save_pack except [sweep_pack]
  claim never uses Marks.mark_disk except [mark_new_disks]
  claim never uses Marks.mark_damaged_disk except [mark_new_disks]

  // It takes the reclaim lock before it reads any references. That it keeps it is only tested.
  claim before mark_new_disks(_, _, _) { Store.lock_reclaiming returned _ }

  // Sweeping comes first. It makes room on a full disk, and syncs what a killed repair saved.
  claim before merge_copies(_, _) { mark_and_sweep returned _ }
  claim if succeeds { mark_and_sweep returned _ }
  claim never uses Turn.save_reference_file except [merge_copies]

  // No damage goes unreported, and no catalog is committed.
  claim if succeeds { names_each_damaged_disk(result.damaged_disks) }
  claim never uses Store.read_reference_file except [read_usable_references]
  claim never uses Turn.commit
  claim never uses Turn.commit_deletion

  archive.restore_references_folder()

  // This comes first because an outdated catalog may list disks whose references are rightly gone,
  // which marking would report as damage.
  archive.take_turn().check_catalog()

  _only_reclaim = archive.lock_reclaiming()
  var unused = mark_and_sweep(archive)
  if not merge_copies(archive, edit unused.damaged_disks) { return unused }
  spare = mark_and_sweep(archive)
  Reclaimed {
    ..spare,
    sector_count: unused.sector_count + spare.sector_count,
    damaged_disks: unused.damaged_disks.union(spare.damaged_disks),
  }
}

// Whether `names` has each disk whose references were found damaged.
spec fn names_each_damaged_disk(names: Set<DiskName>) -> Bool {
  every read_usable_references(_, _, name, _) returned usable {
    usable is not none or names.has(name)
  }
}

// Whether `pack` came after each of those disks, so that none of them can use it.
spec fn is_later_than_damaged_disks(pack: ImportId) -> Bool {
  every read_usable_references(_, _, _, disk) returned usable {
    usable is not none or pack > disk.id
  }
}

spec fn records_damage(marks: Marks) -> Bool {
  names_each_damaged_disk(marks.damaged_disks)
    and is_later_than_damaged_disks(marks.first_sweepable)
}

spec fn are_own_references(saved: ReferenceFile, ledger: Ledger, disk: Disk) -> Bool {
  (saved.sha256 is none or saved.sha256 == disk.sha256)
    and not ledger.disowns(disk.id, ledgers.fingerprint(saved.references))
}

// References that are the disk's own, or else happen to make it whole, as another store's may.
data Usable { saved: ReferenceFile, ownership: Ownership }

// Any that are missing or aren't usable count as damaged, and give none. Only claims read the name.
fn read_usable_references(archive: Store, ledger: Ledger, _name: DiskName, disk: Disk) -> Usable? {
  claim if succeeds and result is some(usable) {
    any Store.read_reference_file(_, id) returned saved { id == disk.id and saved == usable.saved }
  }

  // Any but the disk's own have to make it whole.
  claim if succeeds and result is some(usable) {
    are_own_references(usable.saved, ledger, disk) or inspecting.is_whole(disk: disk) returned true
  }

  // Good references aren't called damaged, and nor are those that can't be read.
  claim if succeeds and result is none {
    Store.read_reference_file failed Damaged
      or any Store.read_reference_file returned saved {
        not are_own_references(saved, ledger, disk)
      }
  }

  saved = archive.read_reference_file(disk.id) catch Damaged(_) { return none }
  verdict = ownership.judge(saved, disk, ledger)
  if verdict != :own and not inspecting.is_whole(archive, disk) { return none }
  Usable { saved, ownership: verdict }
}

// Points each disk at the earliest copy of any sector that's stored twice, and returns whether
// there is one. Imports choose that copy too, and no disk comes to need the pack of a later import.
fn merge_copies(archive: Store, edit damaged_disks: Set<DiskName>) -> Bool {
  claim before redirect_disk(_, _, _, _, moves) {
    every spare, first in moves { first.pack <= spare.pack }
  }

  claim if succeeds { names_each_damaged_disk(damaged_disks) }
  claim every name in old damaged_disks { damaged_disks.has(name) }

  catalog = archive.read_catalog()
  repeats = copies.find_repeats(archive, catalog)
  var spares = Map<Reference, Reference>()
  for batch in repeats.checksums().chunks(merge_batch_size) {
    for spare, first in copies.find_spares(repeats.read(archive, batch)) { spares[spare] = first }
  }

  if spares.is_empty() { return false }
  ledger = archive.read_ledger()
  for name, disk in catalog.disks {
    if not redirect_disk(archive, ledger, name, disk, spares) { damaged_disks.add(name) }
  }

  true
}

// Returns false if the disk's references are damaged, and leaves them as they are.
fn redirect_disk(
  archive: Store,
  ledger: Ledger,
  name: DiskName,
  disk: Disk,
  spares: Map<Reference, Reference>,
) -> Bool {
  claim before Turn.save_reference_file(_, id, changed) {
    id == disk.id
      and last read_usable_references(_, _, _, read_disk) returned some(Usable { saved, .. })
      and read_disk == disk
      and changed.references.size == saved.references.size
      and every index, reference in saved.references {
        changed.references[index] == reference or spares.get(reference) == changed.references[index]
      }
  }

  saved = read_usable_references(archive, ledger, name, disk)?.saved else return false
  references = saved.references.map(reference => spares.get(reference) else reference)
  if references == saved.references { return true }

  turn = archive.take_turn()
  turn.check_catalog_quickly()
  (from, to) = (ledgers.fingerprint(saved.references), ledgers.fingerprint(references))
  turn.update_ledger((edit current) => current.allow_change(disk.id, from, to))
  turn.save_reference_file(disk.id, ReferenceFile { ..saved, references })
  true
}

fn mark_and_sweep(archive: Store) -> Reclaimed {
  // Clearing leftovers fails on an outdated or wrong catalog, by which no pack may be swept.
  claim before sweep_pack(_, _, _) { Turn.remove_leftovers returned _ }
  claim before Turn.settle_tally(_) { Turn.remove_leftovers returned _ }

  // Once a disk's references are found damaged, no pack that it may use is touched.
  claim before Turn.save_pack(_, id, _) { is_later_than_damaged_disks(id) }
  claim if succeeds { names_each_damaged_disk(result.damaged_disks) }

  // No pack of the catalog that it read is passed over.
  claim if succeeds {
    any Store.list_packs(_, listed) returned ids {
      (any Store.read_catalog returned catalog { listed.next_id == catalog.next_id })
        and every id in ids { sweep_pack(id: id) returned _ }
    }
  }

  catalog = archive.read_catalog()
  var marks = Marks.new()
  marked = mark_new_disks(archive, catalog, edit marks)
  turn = archive.take_turn()
  turn.remove_leftovers()
  settle_ledger(turn, marked)
  turn.settle_tally()

  // Wholly unused packs go first. That makes room on a full disk for rewriting the others.
  var reclaimed = Reclaimed {}
  ids = archive.list_packs(catalog).sorted_by(id => marks.has_any_in(id))
  for done, id in ids {
    invariant every swept in ids[..done] { sweep_pack(id: swept) returned _ }
    invariant records_damage(marks)

    match sweep_pack(archive, id, edit marks) {
      :removed(count) => reclaimed.sector_count += count
      :damaged => reclaimed.damaged_packs.push(archive.damaged_pack(id))
    }
  }

  Reclaimed { ..reclaimed, damaged_disks: marks.damaged_disks }
}

fn settle_ledger(turn: Turn, marked: Map<ImportId, Fingerprint>) {
  turn.update_ledger((edit ledger) => {
    ledger.settle(turn.catalog, marked)
  }) catch io.Error { reason: :full, .. } {}  // This mustn't keep a reclaim from making room.
}

// Marks those of the catalog's disks that aren't marked yet. It returns the fingerprints of their
// references, for the ledger to record, leaving out any that are damaged or that it disowns.
fn mark_new_disks(
  archive: Store,
  catalog: Catalog,
  edit marks: Marks,
) -> Map<ImportId, Fingerprint> {
  claim if succeeds { marks.covers(catalog) }
  claim before Marks.mark_disk(_, id, references) {
    any Store.read_reference_file(_, read_id) returned saved {
      read_id == id and saved.references == references
    }
  }

  // A deleted disk keeps no sector alive.
  claim before Marks.mark_disk(_, id, _) {
    any _, disk in catalog.disks { disk.id == id }
  }

  claim before Marks.mark_damaged_disk(_, name, id) {
    last read_usable_references(_, _, _, disk) returned none
      and catalog.disks.get(name) == disk
      and disk.id == id
  }

  // A disk with damaged references is named, and keeps every slot of its own and earlier packs.
  claim if succeeds { records_damage(marks) }
  claim marks.first_sweepable >= (old marks).first_sweepable

  var marked = Map<ImportId, Fingerprint>()
  unmarked = marks.unmarked_disks(catalog)
  if unmarked.is_empty() { return marked }
  ledger = archive.read_ledger()
  for name, disk in unmarked {
    usable = read_usable_references(archive, ledger, name, disk) else {
      marks.mark_damaged_disk(name, disk.id)
      continue
    }

    references = usable.saved.references
    marks.mark_disk(disk.id, references)
    match usable.ownership {
      :own | :mislabeled => marked[disk.id] = ledgers.fingerprint(references)
      // The references that the ledger has may yet be put back, so they keep their sectors too.
      :disowned => marks.mark_packs_up_to(disk.id)
    }
  }

  marked
}

fn sweep_pack(archive: Store, id: ImportId, edit marks: Marks) -> Swept {
  // A pack is only replaced by sectors that it had, in the same slots and with the same bytes.
  claim before Turn.save_pack(_, swept, kept) {
    swept == id and every file: List<u8>, contents: Contents {
      if archive.pack_holds(id, file, contents) {
        every slot, sector in kept { contents.get(slot) == sector }
      }
    }
  }

  // An undamaged pack ends up with exactly its marked sectors.
  claim every file: List<u8>, contents: Contents {
    if succeeds and archive.pack_holds(id, file, contents) and io.open never failed {
      result is :removed(_)
        and (every Turn.save_pack(_, _, kept) returned _ {
          every slot: Size {
            kept.has(slot) == (contents.has(slot) and marks.has(id, slot))
          }
        })
        and (Turn.save_pack returned _ or every slot, _ in contents { marks.has(id, slot) })
    }
  }

  claim Turn.save_pack.calls.size <= 1

  // It leaves alone a pack that a disk with damaged references may use, and forgets no such disk.
  claim before Turn.save_pack(_, swept, _) {
    is_later_than_damaged_disks(swept) and swept >= (old marks).first_sweepable
  }

  claim if succeeds { records_damage(marks) }
  claim marks.first_sweepable >= (old marks).first_sweepable
  claim every name in (old marks).damaged_disks { marks.damaged_disks.has(name) }

  // Another catalog may have been put in place since the reclaim began.
  claim before Turn.save_pack(_, _, _) { Turn.check_catalog_quickly returned _ }

  opened: Pack? = archive.open_pack(id) catch Damaged(_) { none }
  if opened is some(pack) and marks.slots_to_keep(id, pack.slots()) == pack.slots() {
    return :removed(0)
  }

  turn = archive.take_turn()
  turn.check_catalog_quickly()
  _ = mark_new_disks(archive, turn.catalog, edit marks)
  match opened {
    some(pack) => shrink_pack(turn, marks, id, pack)
    none => discard_damaged_pack(turn, marks, id)
  }
}

fn shrink_pack(turn: Turn, marks: Marks, id: ImportId, pack: Pack) -> Swept {
  proved require marks.covers(turn.catalog)
  claim before Turn.save_pack(_, swept, kept) {
    swept == id and every slot: Size {
      kept.has(slot) == (pack.slots().has(slot) and marks.has(id, slot))
    }
  }

  claim every file: List<u8>, contents: Contents {
    if pack.is_open_on(file, contents) {
      every Turn.save_pack(_, _, kept) returned _ {
        every slot: Size {
          kept.has(slot) == (contents.has(slot) and marks.has(id, slot))
        }
      }
    }
  }

  kept = pack.read_intact((slot, _) => marks.has(id, slot))
  if kept.keys() != marks.slots_to_keep(id, pack.slots()) { return :damaged }

  removed_count = pack.slots().size - kept.size
  if removed_count > 0 { turn.save_pack(id, kept) }
  :removed(removed_count)
}

// Without its table, a pack can only go whole, and its sectors can't be counted.
fn discard_damaged_pack(turn: Turn, marks: Marks, id: ImportId) -> Swept {
  proved require marks.covers(turn.catalog)
  claim before Turn.save_pack(_, swept, kept) {
    swept == id and kept.is_empty() and every slot: Size { not marks.has(id, slot) }
  }

  if marks.has_any_in(id) { return :damaged }
  turn.save_pack(id, Map())
  :removed(0)
}
