// The dumps that a repair is given. Each is read when it's needed, so there may be many.
import io
import sha256
import ./catalog { DiskName }
import ./exporting
import ./store { Store }

pub data UnknownDump { file: Text }

pub UnknownDump is Shown {
  fn text(self) -> LogLine { "{@file} doesn't have the SHA-256 of any stored disk" }
}

// A pipe can't be read twice, so its dump is kept.
type Source = file(Path) | piped(List<u8>) | stored(Store, DiskName)

pub type Sources { by_sha256: Map<[u8; 32], List<Source>> = Map() }

pub fn Sources.new() -> Sources { Sources {} }

// Reads standard input if there's no path. Fails unless the dump is that of a disk in `archive`.
pub fn Sources.add_dump(edit self, archive: Store, path: Path?) {
  claim never uses files except [files.read]

  dump = io.reader_or_stdin(path).read_all()
  digest = sha256.sha256(dump)
  if not archive.read_catalog().disks.any((_, disk) => disk.sha256 == digest) {
    fail UnknownDump { file: path?.display() else "standard input" }
  }

  edit offered = @by_sha256.get_or_insert(digest, [])
  offered.push(
    if path is some(file) and io.stat(file)?.kind == :file { :file(file) } else { :piped(dump) }
  )
}

pub fn Sources.add_store(edit self, other: Store) {
  claim never uses files except [files.read]

  for name, disk in other.read_catalog().disks {
    @by_sha256.get_or_insert(disk.sha256, []).push(:stored(other, name))
  }
}

pub fn Sources.may_have(self, digest: [u8; 32]) -> Bool { @by_sha256.has(digest) }

pub fn Sources.read_dump(self, digest: [u8; 32]) -> List<u8>? {
  claim if succeeds and result is some(dump) { sha256.sha256(dump) == digest }

  claim never uses files except [files.read]

  for source in try @by_sha256.get(digest) {
    dump = match source {
      :file(path) => io.read(path)
      :piped(kept) => kept
      :stored(other, name) => exporting.export_disk(other, name) catch _ { continue }
    }

    if sha256.sha256(dump) == digest { return dump }
    if source is :file(path) { fail io.error(path, :changed) }
  }

  none
}
