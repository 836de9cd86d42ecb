// The record of commits that's kept outside the catalog. It tells an import that an old catalog
// lacks from one that was interrupted, by two kinds of name in the store's folder.
//
// Import 6 saves its catalog as `pending.7`, and renames `tally.6` to `tally.7`. Then it commits,
// by renaming `pending.7` to `catalog`. That one step both changes the catalog and records that it
// has, so no crash can come in between.
//
// The number is in a name, so changing it takes no room, and copying in a backup can't lower it.
// An interrupted import's number is retired, so a backup's `pending.7` can't undo a later commit.
import ./catalog { Catalog, ImportId, numbers_after }

// `number` is 0 if there's no tally, as in a new store or one that only earlier versions changed.
pub data Tally { number: ImportId, pending: List<ImportId> }

pub fn Tally.from_names(names: [Text]) -> Tally {
  Tally {
    number: numbers_after("tally.", names).max() else 0,
    pending: numbers_after("pending.", names),
  }
}

// The number after that of the last import that was committed or retired.
pub fn Tally.next_id(self) -> ImportId {
  if @number > 0 and @pending.has(@number) { @number - 1 } else { @number }
}

// Whether `catalog` counts imports that this store never began.
pub fn Tally.rules_out(self, catalog: Catalog) -> Bool { 0 < @number < catalog.next_id }

// An earlier version's store has no tally, and a restored `pending.N` hides the last commit. But a
// tally mustn't be raised to fit a wrong catalog, which would then pass for right.
pub fn Tally.should_catch_up_with(self, catalog: Catalog) -> Bool {
  catalog.next_id > @next_id() and not @rules_out(catalog)
}

expect Tally.from_names(["catalog", "tally.07", "tally.bak", "pending.0"]).next_id() == 0
expect Tally.from_names(["tally.10", "tally.9", "pending.9", "pending.11"]).next_id() == 10
expect Tally.from_names(["tally.10", "pending.10"]).next_id() == 9
