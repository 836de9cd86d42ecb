// The list of stored disks. Saving it is the one step that commits an import or a deletion.
import bytes { Bytes }
import ./sectors { SectorSize }

// Imports are numbered in order, and an import's files are named by its number.
pub type ImportId = Int where it >= 0

// Reads a number as it's written in a file's name, and in no other spelling.
pub fn parse_id(text: Str) -> ImportId? {
  id = try ImportId.of(try text.to_int())
  if text == "{id}" { id } else { none }
}

pub fn numbers_after(prefix: Str, names: [Text]) -> List<ImportId> {
  names.filter_map(name => parse_id(try name.strip_prefix(prefix)))
}

pub type DiskName = Text where is_disk_name(it), "can't be empty or have control characters"

fn is_disk_name(text: Str) -> Bool {
  not text.is_empty() and text.bytes.all(byte => byte >= ' ' and byte != 0x7f)
}

// A DiskName only rules out ASCII's control characters. It can't be made stricter, since a catalog
// that already has one of the others would then be unreadable.
pub type NewDiskName = DiskName where not it.has_controls(), "can't have control characters"

// Earlier versions didn't record `sector_size`.
pub data Disk { id: ImportId, size: Size, sha256: [u8; 32], sector_size: SectorSize? = none }

pub type Catalog {
  pub readonly disks: Map<DiskName, Disk> = Map(),
  // This catalog knows of no import with this number or a higher one.
  pub readonly next_id: ImportId = 0,
}
  // So an import never overwrites a stored disk's files.
  claim every _, disk in @disks { disk.id < @next_id }

pub Catalog is Bytes { is_saved = true }

pub fn Catalog.new() -> Catalog { Catalog {} }

// Whether every name but `name` stands for the same disk as it did in `earlier`, or still for none.
pub spec fn Catalog.changes_only(self, name: DiskName, earlier: Catalog) -> Bool {
  every other: DiskName {
    other == name or @disks.get(other) == earlier.disks.get(other)
  }
}

pub type Refusal = no_such_disk(Text) | name_taken(Text)

pub Refusal is Shown {
  fn text(self) -> LogLine {
    match self {
      :no_such_disk(name) => "there's no disk named {name}"
      :name_taken(name) => "a disk named {name} is already stored, with other contents"
    }
  }
}

pub fn Catalog.find(self, name: DiskName) -> Disk {
  @disks.get(name) else fail Refusal.no_such_disk(name)
}

// The disks in the order that commands print them.
pub fn Catalog.by_name(self) -> List<(DiskName, Disk)> {
  @disks.map((name, disk) => (name, disk)).sorted_by(((name, _)) => name[..])
}

// Records a new import. The same contents may take a name again, so an import can be repeated.
pub fn Catalog.add(edit self, name: DiskName, added: Disk) {
  proved require added.id >= @next_id
  claim if succeeds { @disks.get(name) == added and @next_id == added.id + 1 }
  claim fails == ((old @disks).get(name) is some(stored) and stored.sha256 != added.sha256)

  // No stored disk is lost, or takes on other contents.
  claim every kept, disk in old @disks { @disks.get(kept)?.sha256 == disk.sha256 }
  claim @changes_only(name, old self)

  if @disks.get(name) is some(stored) and stored.sha256 != added.sha256 {
    fail Refusal.name_taken(name)
  }

  @disks[name] = added
  @next_id = added.id + 1
}

pub fn Catalog.remove(edit self, name: DiskName) {
  claim not @disks.has(name) and succeeds == (old @disks).has(name)
  claim @changes_only(name, old self)
  claim @next_id == old @next_id

  _ = @disks.swap_remove(name) else fail Refusal.no_such_disk(name)
}
