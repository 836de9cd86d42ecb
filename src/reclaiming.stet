// Reclaiming space by mark and sweep, while other commands carry on.
//
// Marking takes no turn, so an import may reuse a sector that was found unreferenced. The sweep
// therefore takes a turn for each pack that it would shrink, and first marks the disks that have
// arrived since. No import is partway through during a turn, so those are all the references.
import ./catalog { Catalog, ImportId }
import ./marks { Marks }
import ./store { Damaged, Store }

// A damaged pack that a disk still uses is left as it is, for whatever can be rescued from it.
pub data Reclaimed { sector_count: Int = 0, damaged_packs: List<Damaged> = [] }

type Swept = removed(Size) | damaged

// Fails if a stored disk's references are damaged, since that disk might use any sector.
pub fn reclaim(archive: Store) -> Reclaimed {
  _only_reclaim = archive.lock_reclaiming()
  catalog = archive.read_catalog()
  var marks = Marks.new()
  mark_new_disks(archive, catalog, edit marks)
  archive.take_turn().remove_leftovers()

  // Wholly unused packs go first. That makes room on a full disk for rewriting the others.
  var reclaimed = Reclaimed {}
  for id in archive.list_packs(catalog).sorted_by(id => marks.has_any_in(id)) {
    match sweep_pack(archive, id, edit marks) {
      :removed(count) => reclaimed.sector_count += count
      :damaged => reclaimed.damaged_packs.push(archive.damaged_pack(id))
    }
  }

  reclaimed
}

fn mark_new_disks(archive: Store, catalog: Catalog, edit marks: Marks) {
  for id in marks.unmarked_disks(catalog) { marks.mark_disk(id, archive.read_recipe(id)) }
}

fn sweep_pack(archive: Store, id: ImportId, edit marks: Marks) -> Swept {
  pack = archive.open_pack(id) catch Damaged(_) {
    return sweep_damaged_pack(archive, id, edit marks)
  }

  if marks.slots_to_keep(id, pack.slots()) == pack.slots() { return :removed(0) }

  turn = archive.take_turn()
  mark_new_disks(archive, turn.catalog, edit marks)
  kept = pack.read_intact((slot, _) => marks.has(id, slot))
  if kept.keys() != marks.slots_to_keep(id, pack.slots()) { return :damaged }

  removed_count = pack.slots().size - kept.size
  if removed_count > 0 { turn.save_pack(id, kept) }
  :removed(removed_count)
}

// Without its table, a pack can only go whole, and its sectors can't be counted.
fn sweep_damaged_pack(archive: Store, id: ImportId, edit marks: Marks) -> Swept {
  turn = archive.take_turn()
  mark_new_disks(archive, turn.catalog, edit marks)
  if marks.has_any_in(id) { return :damaged }
  turn.save_pack(id, Map())
  :removed(0)
}
