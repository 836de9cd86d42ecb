// Clearing up after deletions and interrupted commands.
part of store

// Removes the references of deleted and replaced imports, and unfinished saves. Fails if the
// catalog is wrong or outdated.
pub fn Turn.remove_leftovers(self) {
  // It never removes a pack, a stored disk's references, or those of an import that the catalog
  // doesn't know.
  claim before io.remove(path, _) {
    any id: ImportId {
      path == @store.references_path(id)
        and id < @catalog.next_id
        and every _, disk in @catalog.disks { disk.id != id }
    }
  }

  claim before io.remove(_, _) { Turn.check_catalog returned _ }
  claim if succeeds { Turn.check_catalog returned _ }
  claim never uses files except [files.read, io.remove, io.sync, file_changes.remove_temps]

  @check_catalog()
  for id in @store.list_unlisted_imports(@catalog) {
    io.remove(@store.references_path(id), durable: false)
  }

  for folder in [@store.root, @store.references_folder(), @store.pack_folder()] {
    _ = file_changes.remove_temps(folder)
    io.sync(folder)
  }
}

// Removes what an interrupted import left, if there was one, and uses its number up. A backup may
// have those files, which would otherwise overwrite a later import's, or make it look interrupted.
pub fn Turn.retire_interrupted_import(edit self) {
  // Of the imports that the catalog doesn't know, only the one that would come next is cleared.
  claim before io.remove(path, _) {
    (archive, id) = (old @store, (old self).free_id())
    path == archive.references_path(id)
      or path == archive.pack_path(id)
      or (path == archive.pending_path(id + 1) and Turn.set_tally(number: id + 1) returned _)
  }

  claim if succeeds { @free_id() >= @tally.number }
  claim never uses files except [files.read, io.remove, Turn.set_tally]

  id = @free_id()
  if not @tally.pending.has(id + 1) and not @store.has_files_of(id) { return }

  // The files go first, or a crash would leave them to pass for a committed import's.
  io.remove(@store.references_path(id))
  io.remove(@store.pack_path(id))
  @set_tally(id + 1)
  @remove_pending(id + 1)
}

// Clears up after interrupted commits, gives an earlier version's store its tally, and ends the
// turn.
pub fn Turn.settle_tally(take self) {
  claim before Turn.set_tally(turn, number) { turn.free_id() <= number <= turn.free_id() + 1 }
  claim before io.remove(path, _) {
    (archive, id) = (old @store, (old self).free_id())
    path == archive.references_path(id)
      or path == archive.pack_path(id)
      or any number: ImportId { path == archive.pending_path(number) }
  }

  claim never uses files except [Turn.retire_interrupted_import, Turn.set_tally, io.remove]

  // A first tally needs room, which mustn't keep a reclaim from making some.
  {
    @retire_interrupted_import()
    @set_tally(@free_id())
  } catch io.Error { reason: :full, .. } {
    return
  }

  for number in copy @tally.pending { @remove_pending(number) }
}
