// A store's folder, and how commands take turns at changing it.
//
//     catalog   the stored disks
//     disks/N   the references that make up the disk of import N
//     packs/N   the sectors that import N was the first to bring
//     *.lock    empty files, which are only ever locked
//
// A file is never changed in place. It's replaced whole, by a durable rename.
import bytes
import file_trees
import io
import ./catalog { Catalog }
import ./sealed

pub type StoreError = not_a_store(Text) | folder_in_use(Text)

StoreError is Shown {
  fn text(self) -> LogLine {
    match self {
      :not_a_store(folder) => "{folder} has no catalog, so it isn't a store (init makes one)"
      :folder_in_use(folder) => "{folder} isn't empty, and has no catalog"
    }
  }
}

// A file of the store is missing, or doesn't hold what was written to it.
pub data Damaged { file: Text }

Damaged is Shown {
  fn text(self) -> LogLine { "{@file} is damaged or missing" }
}

pub type Store { root: Path }

// Makes an empty store. One that's already there is left as it is.
pub fn create(root: Path) {
  store = Store { root }
  if not io.exists(store.catalog_path()) and store.holds_data() {
    // With an empty catalog, reclaiming would erase a store that has only lost its own.
    fail StoreError.folder_in_use(root.display())
  }

  io.make_folders(root)
  io.make_folders(store.recipe_folder())
  io.make_folders(store.pack_folder())
  io.save_new(
    store.catalog_path(),
    sealed.seal(bytes.encode(Catalog.new())),
  ) catch io.Error { reason: :exists, .. } {
    io.sync(root)
  }
}

// Whether the folder has more in it than an interrupted `create` leaves.
fn Store.holds_data(self) -> Bool {
  if not io.exists(@root) { return false }
  entries = io.walk(@root, enter: below => below is "disks" | "packs")
  entries.any(entry => {
    entry.name is not "catalog" | "disks" | "packs" and not file_trees.is_unfinished(entry.name)
  })
}

pub fn open(root: Path) -> Store {
  store = Store { root }
  if not io.exists(store.catalog_path()) { fail StoreError.not_a_store(root.display()) }
  store
}

fn Store.catalog_path(self) -> Path { "{@root}/catalog" }
fn Store.recipe_folder(self) -> Path { "{@root}/disks" }
fn Store.pack_folder(self) -> Path { "{@root}/packs" }

pub fn Store.read_catalog(self) -> Catalog {
  path = @catalog_path()
  bytes.try_decode<Catalog>(read_record(path)) else fail Damaged { file: path.display() }
}

fn read_record(path: Path) -> List<u8> {
  record = io.read(path) catch io.Error { reason: :missing, .. } {
    fail Damaged { file: path.display() }
  }

  copy sealed.open(record) else fail Damaged { file: path.display() }
}
