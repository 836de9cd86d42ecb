// Deleting a disk.
import ./catalog { DiskName }
import ./store { Store, Turn }

// The disk's sectors stay until they're reclaimed.
pub fn delete_disk(archive: Store, name: DiskName) {
  // The catalog loses this name and no other, and no import's number is freed for use again.
  claim before Turn.commit_deletion(turn, updated) {
    not updated.disks.has(name)
      and updated.changes_only(name, turn.catalog)
      and updated.next_id == turn.catalog.next_id
      and turn.catalog.disks.has(name)
  }

  claim before Turn.commit_deletion(_, _) { Turn.update_ledger returned _ }
  claim if succeeds { Turn.commit_deletion returned _ }
  claim never uses files except [
    files.read,
    Store.take_turn,
    Turn.update_ledger,
    Turn.commit_deletion,
  ]

  turn = archive.take_turn()
  var updated = copy turn.catalog
  updated.remove(name)
  deleted = turn.catalog.find(name)
  turn.update_ledger((edit ledger) => ledger.note_deletion(deleted))
  turn.commit_deletion(updated)
}
