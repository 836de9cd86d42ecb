// Exporting a disk. It takes no lock and writes nothing, so it also works on read-only media.
import io
import sha256
import ./catalog { Disk, DiskName }
import ./packs { Contents }
import ./sectors { Reference, Sector }
import ./store { Damaged, Store }

pub fn export_disk(archive: Store, name: DiskName) -> List<u8> {
  claim never uses files except [files.read]

  // What it returns has the hash that the catalog gives for this name.
  claim if succeeds {
    last Store.read_catalog returned catalog
      and catalog.disks.get(name)?.sha256 == sha256.sha256(result)
  }

  var disk = archive.read_catalog().find(name)
  loop {
    invariant last Store.read_catalog returned catalog and catalog.disks.get(name) == disk

    return read_disk(archive, disk) catch Damaged(damage) {
      // If the disk has just been deleted or imported again, a reclaim may rightly have removed
      // the files that we were reading.
      current = archive.read_catalog().find(name)
      if current.id == disk.id { fail damage }
      disk = current
      continue
    }
  }
}

fn read_disk(archive: Store, disk: Disk) -> List<u8> {
  claim if succeeds { sha256.sha256(result) == disk.sha256 }

  // If the disk's sectors make up a dump with the right hash, that dump is returned.
  claim before read_sectors(_, wanted) {
    last Store.read_reference_file(_, id) returned saved
      and id == disk.id
      and wanted == saved.references
  }

  claim if fails {
    every read_sectors(_, wanted) returned found {
      sectors.assemble(wanted, found) is some(dump) and sha256.sha256(dump) != disk.sha256
    }
  }

  var references = archive.read_reference_file(disk.id).references
  loop {
    found = read_sectors(archive, references) catch Damaged(damage) {
      // A reclaim may have pointed the disk at another copy of a sector, and swept this one.
      current = archive.read_reference_file(disk.id).references
      if current == references { fail damage }
      references = current
      continue
    }

    dump =
      sectors.assemble(references, found) else panic("read_sectors finds every sector or fails")
    if sha256.sha256(dump) != disk.sha256 { fail archive.damaged_references(disk.id) }
    return dump
  }
}

fn read_sectors(archive: Store, references: [Reference]) -> Map<Reference, Sector> {
  claim never uses files except [files.read]
  claim if succeeds {
    every reference in references { result.has(reference) }
  }

  claim if succeeds { are_read_right(archive, result) }

  // It only reports damage if there's a sector that no undamaged pack has.
  claim if fails Damaged and io.open never failed {
    any reference in references {
      every file: List<u8>, contents: Contents {
        if archive.pack_holds(reference.pack, file, contents) { not contents.has(reference.slot) }
      }
    }
  }

  var found = Map<Reference, Sector>()
  groups = references.group_by(reference => reference.pack)
  for id, in_pack in groups {
    invariant every reference in references { _rest.has(reference.pack) or found.has(reference) }
    invariant are_read_right(archive, found)

    slots = Set.of(in_pack.map(reference => reference.slot))
    contents = archive.open_pack(id).read_intact((slot, _) => slots.has(slot))
    spec earlier = found
    prove in_pack.size > 0 and references.has(in_pack[0]) and in_pack[0].pack == id
    prove every slot in slots { references.has(Reference { pack: id, slot }) }
    prove every reference in references {
      if reference.pack == id { slots.has(reference.slot) }
    }

    for slot in slots {
      invariant every place, sector in found {
        earlier.get(place) == sector or (place.pack == id and contents.get(place.slot) == sector)
      }

      invariant every place, _ in earlier { found.has(place) }
      invariant every wanted in slots {
        _rest.has(wanted) or found.has(Reference { pack: id, slot: wanted })
      }

      spec next = Reference { pack: id, slot }
      prove references.has(next)
      prove every file: List<u8>, saved: Contents {
        if archive.pack_holds(next.pack, file, saved) and saved.has(next.slot) {
          contents.has(slot)
        }
      }

      found[Reference { pack: id, slot }] = contents.get(slot) else fail archive.damaged_pack(id)
    }
  }

  found
}

// Whether each sector is the one that's saved in its place, in every pack that was read undamaged.
spec fn are_read_right(archive: Store, found: Map<Reference, Sector>) -> Bool {
  every place, sector in found {
    every file: List<u8>, contents: Contents {
      if archive.pack_holds(place.pack, file, contents) { contents.get(place.slot) == sector }
    }
  }
}
