// Whether a file of references is its disk's own. A sound one may have been copied from another
// disk, or restored from another store or another time.
//
// Any references that make up a dump with the disk's SHA-256 will do for reading it, and for
// marking its sectors. But only its own show where it's damaged, and where a repair's sectors go.
import ./catalog { Disk }
import ./ledgers { Ledger }
import ./store { ReferenceFile }

// Earlier versions recorded less, so `own` only means that nothing says otherwise.
pub type Ownership =
  | own
  | disowned    // The ledger has other references for the disk.
  | mislabeled  // The ledger doesn't object, but the file says that it's for another dump.

pub fn judge(saved: ReferenceFile, disk: Disk, ledger: Ledger) -> Ownership {
  if ledger.disowns(disk.id, ledgers.fingerprint(saved.references)) { return :disowned }
  if is_for_another_dump(saved, disk) { :mislabeled } else { :own }
}

// This is the half of `judge` that needs no ledger, for giving up early. False doesn't mean `own`.
pub fn is_for_another_dump(saved: ReferenceFile, disk: Disk) -> Bool {
  saved.sha256 is some(digest) and digest != disk.sha256
}
