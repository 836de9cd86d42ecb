// Refusing a catalog that's sound, but isn't the one that this store committed last.
part of store

// `file` is from an import that the catalog can't account for, as when only the catalog has been
// restored from a backup.
pub data OutdatedCatalog { file: Text, next_id: ImportId }

OutdatedCatalog is Shown {
  fn text(self) -> LogLine {
    "the catalog is older than {@file}: restore a newer one, or move the files numbered {@next_id} and up out of disks/ and packs/"
  }
}

// The catalog is sound, but this store never committed it.
pub data WrongCatalog {}

WrongCatalog is Shown {
  fn text(self) -> LogLine {
    "the catalog is another store's, or newer than this one: restore this store's own, or give up the disks that it lacks by moving ledger.* and tally.* out of the store"
  }
}

// Lists the numbered files in `folder`. Each has to be from an import that the catalog knows, or
// from an interrupted one. Any other shows that the catalog is outdated.
fn Turn.list_known_ids(self, folder: Path) -> List<ImportId> {
  claim if succeeds {
    last list_ids(listed) returned ids
      and listed == folder
      and result == ids
      and every id in result { id < @catalog.next_id or id == @free_id() }
  }

  ids = list_ids(folder)
  if ids.last_where(id => id >= @catalog.next_id and id != @free_id()) is some(id) {
    file: Path = "{folder}/{id}"
    fail OutdatedCatalog { file: file.display(), next_id: @catalog.next_id }
  }

  ids
}

// Whether the catalog counts imports that this store never began.
fn Turn.is_catalog_ahead_of_tally(self) -> Bool { 0 < @tally.number < @catalog.next_id }

fn Turn.check_catalog_is_own(self) {
  claim if succeeds {
    not @is_catalog_ahead_of_tally()
      and last Store.read_ledger returned ledger
      and ledger.accepts(@catalog)
  }

  if @is_catalog_ahead_of_tally() or not @store.read_ledger().accepts(@catalog) {
    fail WrongCatalog {}
  }
}

// Fails if the catalog lacks a disk that wasn't deleted, whose files would pass for leftovers.
pub fn Turn.check_catalog_is_current(self) {
  claim if succeeds { Turn.check_catalog_is_own returned _ }

  @check_catalog_is_own()
  _ = @list_known_ids(@store.recipe_folder())
  _ = @list_known_ids(@store.pack_folder())
}

// Notices a catalog that's been put in place since that check. A command may take a turn for each
// pack, so this only lists the folders if the tally shows an import that the catalog lacks.
pub fn Turn.recheck_catalog(self) {
  claim if succeeds {
    Turn.check_catalog_is_current returned _ or every id in @catalog.next_id..@tally.next_id() {
      Store.has_files_of(id: id) returned false
    }
  }

  claim if succeeds { Turn.check_catalog_is_own returned _ }

  @check_catalog_is_own()
  for id in @catalog.next_id..@tally.next_id() {
    if @store.has_files_of(id) { return @check_catalog_is_current() }
  }
}
