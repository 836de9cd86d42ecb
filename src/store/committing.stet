// Replacing the catalog, and keeping the tally in step with it (see tallies.stet).
part of store

// Commits a catalog that has an import which the tally doesn't count yet, by the steps in
// tallies.stet. It ends the turn.
pub fn Turn.commit(take self, catalog: Catalog) {
  proved require catalog.next_id > @tally.next_id()
  claim before Turn.save_pending(turn, saved) {
    turn.store.root == old @store.root and identical(saved, catalog)
  }

  claim before Turn.set_tally(_, number) {
    Turn.save_pending returned _ and number == catalog.next_id and number > old @tally.next_id()
  }

  claim before Turn.commit_pending(turn, number) {
    turn.store.root == old @store.root and Turn.set_tally(number: number) returned _
  }

  claim if succeeds { Turn.commit_pending returned _ }
  claim never uses files except [Turn.save_pending, Turn.set_tally, Turn.commit_pending]

  @save_pending(catalog)
  @set_tally(catalog.next_id)
  @commit_pending(catalog.next_id)
}

// Commits a catalog that has no new import, and ends the turn.
pub fn Turn.commit_deletion(take self, catalog: Catalog) {
  proved require catalog.next_id == @catalog.next_id
  claim before Turn.save_catalog(turn, saved) {
    turn.store.root == @store.root and identical(saved, catalog)
  }

  claim before Turn.commit(turn, saved) {
    turn.store.root == @store.root and identical(saved, catalog)
  }

  claim if succeeds { Turn.save_catalog returned _ or Turn.commit returned _ }
  claim never uses files except [Turn.save_catalog, Turn.commit]

  if @tally.should_catch_up_with(catalog) { @commit(catalog) } else { @save_catalog(catalog) }
}

fn Turn.save_catalog(self, catalog: Catalog) {
  claim before io.save(path, file, is_durable) {
    path == @store.catalog_path() and sealed.is_record_of(file, catalog) and is_durable
  }

  claim if succeeds { io.save returned _ }
  claim never uses files except [io.save]

  io.save(@store.catalog_path(), sealed.seal(bytes.encode(catalog)))
}

// Like saving the catalog itself, this keeps its permissions, and is denied if they forbid writing.
fn Turn.save_pending(edit self, catalog: Catalog) {
  claim before io.save(path, file, is_durable) {
    path == (old @store).pending_path(catalog.next_id)
      and sealed.is_record_of(file, catalog)
      and is_durable
  }

  claim before io.create_new(path, _) { path == (old @store).pending_path(catalog.next_id) }
  claim if succeeds { io.save returned _ }
  claim never uses files except [io.open_to_write, io.create_new, io.save]

  (current, pending) = (@store.catalog_path(), @store.pending_path(catalog.next_id))
  _ = io.open_to_write(current, create: false)

  // One that an interrupted import left has to keep its name, or that import would look committed.
  { _ = io.create_new(pending, replacing: current) } catch io.Error { reason: :exists, .. } {}
  @tally.pending.push_unique(catalog.next_id)
  io.save(pending, sealed.seal(bytes.encode(catalog)))
}

fn Turn.commit_pending(take self, number: ImportId) {
  claim before io.rename(from, to, is_durable) {
    from == @store.pending_path(number) and to == @store.catalog_path() and is_durable
  }

  claim if succeeds { io.rename returned _ }
  claim never uses files except [io.rename]

  io.rename(@store.pending_path(number), @store.catalog_path())
}

fn Turn.remove_pending(edit self, number: ImportId) {
  claim never uses files except [io.remove]

  io.remove(@store.pending_path(number))
  @tally.pending.retain(other => other != number)
}

// A tally of 0 has no file.
fn Turn.set_tally(edit self, number: ImportId) {
  // A backup may hold files of any number that the tally has passed, so none is free again.
  proved require number >= @tally.number
  claim before io.save(path, _, is_durable) {
    path == (old @store).tally_path(number) and is_durable
  }

  claim before io.rename(from, to, is_durable) {
    (archive, current) = (old @store, old @tally.number)
    from == archive.tally_path(current) and to == archive.tally_path(number) and is_durable
  }

  claim if succeeds and number != old @tally.number { io.save returned _ or io.rename returned _ }
  claim if succeeds { @tally.number == number }
  claim never uses files except [io.save, io.rename]

  if number == @tally.number { return }
  (current, wanted) = (@store.tally_path(@tally.number), @store.tally_path(number))
  if @tally.number == 0 { io.save(wanted, "") } else { io.rename(current, wanted) }
  @tally.number = number
}
