// How commands take turns at changing a store, and save packs and references in them.
part of store

// A killed repair may have replaced a pack, and not yet made that durable.
pub fn Store.sync_packs(self) {
  claim never uses files except [io.sync]

  io.sync(@pack_folder())
}

// Keeps other reclaims and repairs out. Only they remove or replace a committed import's files, so
// the holder can read them without a turn. Take this before any turn.
pub fn Store.lock_reclaiming(self) -> io.Lock {
  claim never uses files except [io.lock]

  io.lock("{@root}/reclaim.lock")
}

// The sole right to change the store, which lasts until it's dropped or the process dies.
// `catalog` and `tally` are the current ones, and are durable.
pub type Turn { store: Store, lock: io.Lock, pub readonly catalog: Catalog, tally: Tally }

pub fn Store.take_turn(self) -> Turn {
  // The turn's catalog is read once the lock is held and the last turn's commit is durable.
  claim before io.sync(_) {
    any io.lock(path, _, is_shared) returned _ { path == @turn_lock_path() and not is_shared }
  }

  claim before Store.read_catalog(store) { store.root == @root and io.sync(@root) returned _ }
  claim before Store.read_tally(store) { store.root == @root and io.sync(@root) returned _ }
  claim if succeeds {
    last Store.read_tally returned tally and result.tally == tally
  }

  claim if succeeds {
    result.store.root == @root
      and last Store.read_catalog returned current
      and identical(result.catalog, current)
  }

  claim never uses files except [files.read, io.lock, io.sync]

  // Locks aren't granted in order. Whoever is next holds the queue's lock while it waits, so a
  // command that takes many turns can't jump ahead of it.
  _place_in_queue = io.lock("{@root}/queue.lock")
  lock = io.lock(@turn_lock_path())

  // The last turn may have been killed between renaming the catalog and syncing it. If we built on
  // that, a power cut could bring back a deleted disk whose sectors had been swept.
  io.sync(@root)
  Turn { store: self, lock, catalog: @read_catalog(), tally: @read_tally() }
}

// The first number that's neither committed nor retired, which an interrupted import may have left
// files under. A committed number isn't used again even if its files are gone, since an earlier
// catalog would take the new files for those of a deleted disk.
pub fn Turn.free_id(self) -> ImportId {
  claim result >= @catalog.next_id and result >= @tally.next_id()

  max(@catalog.next_id, @tally.next_id())
}

// Replaces a pack. One with no sectors has no file.
pub fn Turn.save_pack(self, id: ImportId, contents: packs.Contents) {
  claim before io.save(path, file, is_durable) {
    path == @store.pack_path(id) and packs.is_pack_of(file, contents) and is_durable
  }

  claim before io.remove(path, is_durable) {
    path == @store.pack_path(id) and contents.is_empty() and is_durable
  }

  claim if succeeds { io.save returned _ or io.remove returned _ }
  claim never uses files except [io.save, io.remove]

  path = @store.pack_path(id)
  if contents.is_empty() { io.remove(path) } else { io.save(path, packs.encode(contents)) }
}

// Puts sectors back in a pack, which may be gone, or have lost its table.
pub fn Turn.restore_sectors(self, id: ImportId, restored: packs.Contents) {
  claim before io.save(path, _, is_durable) { path == @store.pack_path(id) and is_durable }
  claim if succeeds { io.save returned _ }
  claim never uses files except [files.read, io.save]

  var raw = @store.open_pack(id).read_raw() catch Damaged(_) { packs.RawContents() }
  packs.restore(edit raw, restored)
  io.save(@store.pack_path(id), packs.encode_raw(raw))
}

pub fn Turn.save_reference_file(self, id: ImportId, saved: ReferenceFile) {
  claim before io.save(path, file, is_durable) {
    path == @store.references_path(id) and sealed.is_record_of(file, saved) and is_durable
  }

  claim if succeeds { io.save returned _ }
  claim never uses files except [io.save]

  io.save(@store.references_path(id), sealed.seal(bytes.encode(saved)))
}
