// Exporting a disk. It takes no lock and writes nothing, so it also works on read-only media.
import sha256
import ./catalog { Disk, DiskName }
import ./sectors { Reference, Sector }
import ./store { Damaged, Store }

pub fn export_disk(archive: Store, name: DiskName) -> List<u8> {
  claim never uses files except [files.read]

  // What it returns has the hash that the catalog gives for this name.
  claim if succeeds {
    last Store.read_catalog returned catalog
      and catalog.disks.get(name)?.sha256 == sha256.sha256(result)
  }

  var disk = archive.read_catalog().find(name)
  loop {
    invariant last Store.read_catalog returned catalog and catalog.disks.get(name) == disk

    return read_disk(archive, disk) catch Damaged(damage) {
      // If the disk has just been deleted or imported again, a reclaim may rightly have removed
      // the files that we were reading.
      current = archive.read_catalog().find(name)
      if current.id == disk.id { fail damage }
      disk = current
      continue
    }
  }
}

fn read_disk(archive: Store, disk: Disk) -> List<u8> {
  references = archive.read_recipe(disk.id)
  dump = sectors.assemble(references, read_sectors(archive, references))
    else panic("read_sectors finds every sector or fails")
  if sha256.sha256(dump) != disk.sha256 { fail archive.damaged_recipe(disk.id) }
  dump
}

fn read_sectors(archive: Store, references: [Reference]) -> Map<Reference, Sector> {
  var found = Map<Reference, Sector>()
  for id, in_pack in references.group_by(reference => reference.pack) {
    slots = Set.of(in_pack.map(reference => reference.slot))
    contents = archive.open_pack(id).read_intact((slot, _) => slots.has(slot))
    for slot in slots {
      found[Reference { pack: id, slot }] = contents.get(slot) else fail archive.damaged_pack(id)
    }
  }

  found
}
