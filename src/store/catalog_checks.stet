// Refusing a catalog that's sound, but may lack a disk that wasn't deleted. That disk's files would
// pass for leftovers. There are two kinds of such catalog:
//
//     outdated  it's this store's own, but disks/ or packs/ has a later import's file
//     wrong     the tally or the ledger shows that this store never committed it
part of store

// `file` is from an import that the catalog can't account for, as when only the catalog has been
// restored from a backup.
pub data OutdatedCatalog { file: Text, next_id: ImportId }

OutdatedCatalog is Shown {
  fn text(self) -> LogLine {
    "the catalog is older than {@file}: restore a newer one, or move the files numbered {@next_id} and up out of disks/ and packs/"
  }
}

// The catalog is sound, but this store never committed it.
pub data WrongCatalog {}

WrongCatalog is Shown {
  fn text(self) -> LogLine {
    "the catalog is another store's, or newer than this one: restore this store's own, or give up the disks that it lacks by moving ledger.* and tally.* out of the store"
  }
}

// Fails if the catalog is wrong or outdated.
pub fn Turn.check_catalog(self) {
  claim if succeeds {
    Turn.refuse_wrong_catalog returned _ and Turn.refuse_outdated_catalog returned _
  }

  @refuse_wrong_catalog()
  @refuse_outdated_catalog()
}

// Notices a catalog that's been put in place since `check_catalog` passed. A command may take a
// turn for each pack, so this only lists the folders if the tally shows an import that the catalog
// lacks.
pub fn Turn.check_catalog_quickly(self) {
  claim if succeeds { Turn.refuse_wrong_catalog returned _ }
  claim if succeeds {
    Turn.refuse_outdated_catalog returned _ or every id in @catalog.next_id..@tally.next_id() {
      Store.has_files_of(id: id) returned false
    }
  }

  @refuse_wrong_catalog()
  for id in @catalog.next_id..@tally.next_id() {
    if @store.has_files_of(id) { return @refuse_outdated_catalog() }
  }
}

fn Turn.refuse_wrong_catalog(self) {
  claim if succeeds {
    not @tally.rules_out(@catalog)
      and last Store.read_ledger returned ledger
      and ledger.accepts(@catalog)
  }

  if @tally.rules_out(@catalog) or not @store.read_ledger().accepts(@catalog) {
    fail WrongCatalog {}
  }
}

fn Turn.refuse_outdated_catalog(self) {
  @refuse_later_files(@store.references_folder())
  @refuse_later_files(@store.pack_folder())
}

// Each numbered file in `folder` has to be from an import that the catalog knows, or from an
// interrupted one.
fn Turn.refuse_later_files(self, folder: Path) {
  claim if succeeds {
    last list_ids(listed) returned ids
      and listed == folder
      and every id in ids { id < @catalog.next_id or id == @free_id() }
  }

  if list_ids(folder).last_where(id => id >= @catalog.next_id and id != @free_id()) is some(id) {
    file: Path = "{folder}/{id}"
    fail OutdatedCatalog { file: file.display(), next_id: @catalog.next_id }
  }
}
