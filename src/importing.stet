// Importing a dump.
import io
import sha256
import ./catalog { Catalog, Disk, DiskName, ImportId, Refusal }
import ./expecting { Digest, Expected, Mismatch }
import ./ledgers
import ./packs { Contents }
import ./sectors { Reference, Sector, SectorSize }
import ./store { Damaged, ReferenceFile, Store, Turn }

pub data Imported { disk: Disk, sector_count: Size, new_sector_count: Size }

// The disk is durable when this returns. With `replacing`, it's refused unless the name still
// stands for that disk.
pub fn import_disk(
  archive: Store,
  name: DiskName,
  dump: [u8],
  sector_size: SectorSize,
  expected: Expected,
  replacing: Disk? = none,
) -> Imported {
  // Just the dumps that differ from what's expected are refused for it, and they get no turn to
  // change the store.
  claim (fails Mismatch) == not expected.is_met_by(dump)
  claim before Store.take_turn(_) { expected.is_met_by(dump) }

  // No committed import's files are overwritten, even if the catalog lacks it.
  claim before Turn.save_pack(turn, id, _) { id == turn.free_id() }
  claim before Turn.save_reference_file(turn, id, _) { id == turn.free_id() }
  claim before Turn.save_pack(_, _, _) { Turn.retire_interrupted_import returned _ }
  claim before Turn.retire_interrupted_import(_) { Turn.check_catalog returned _ }

  // A disk refers to no later pack, which a reclaim relies on if its references are damaged.
  claim before Turn.save_reference_file(_, id, saved) {
    every reference in saved.references { reference.pack <= id }
  }

  // The catalog gains this dump's size and hash. No stored disk is lost, or takes on other
  // contents.
  claim before Turn.commit(turn, updated) {
    id = turn.free_id()
    updated.disks.get(name)
        == Disk { id, size: dump.size, sha256: sha256.sha256(dump), sector_size }
      and updated.next_id == id + 1
      and updated.changes_only(name, turn.catalog)
      and every kept, disk in turn.catalog.disks { updated.disks.get(kept)?.sha256 == disk.sha256 }
  }

  // So replacing a disk never brings back a deleted one.
  claim before Turn.commit(turn, _) {
    replacing is none or turn.catalog.disks.get(name) == replacing
  }

  // A disk enters the catalog only after files that make up the whole dump are saved, and is
  // confirmed only after that. `sectors.a_dump_comes_back` goes on from these conditions.
  claim before Turn.commit(turn, _) {
    last find_stored returned stored
      and last Turn.save_pack(_, _, new_sectors) returned _
      and last Turn.save_reference_file(_, _, saved) returned _
      and last sectors.split returned parts
      and sectors.joined(parts) == dump
      and sectors.all_lead_to(saved.references, parts, stored, turn.free_id(), new_sectors)
  }

  // The new pack has no sector twice, and only those that were looked for in the store in vain.
  claim before Turn.save_pack(_, _, new_sectors) {
    last find_stored returned stored
      and sectors.are_all_new(new_sectors, stored)
      and last sectors.split returned parts
      and every _, sector in new_sectors { parts.has(sector) }
  }

  claim before Turn.commit(_, _) { Turn.update_ledger returned _ }
  claim if succeeds { Turn.commit returned _ }

  // Sectors are looked up in the same turn that commits the disk.
  claim before find_stored(searched, catalog, wanted) {
    identical(searched, archive)
      and (any Store.take_turn returned turn { identical(catalog, turn.catalog) })
      and last sectors.split(_, size) returned parts
      and size == sector_size
      and wanted == parts
  }

  claim Store.take_turn.calls.size <= 1

  digest = sha256.sha256(dump)
  expected.check(dump.size, Digest { bytes: digest })
  wanted = sectors.split(dump, sector_size)

  // One turn lasts from finding a sector to committing the disk that reuses it. So no sweep can
  // come in between, and no other import can add the same sector.
  var turn = archive.take_turn()
  turn.check_catalog()
  if replacing is not none and turn.catalog.disks.get(name) != replacing {
    fail Refusal.no_such_disk(name)
  }

  turn.retire_interrupted_import()
  id = turn.free_id()
  disk = Disk { id, size: dump.size, sha256: digest, sector_size }
  var updated = copy turn.catalog
  updated.add(name, disk)
  plan = sectors.plan(wanted, find_stored(archive, turn.catalog, wanted), id)
  fingerprint = ledgers.fingerprint(plan.references)

  turn.save_pack(id, plan.new_sectors)
  turn.save_reference_file(id, ReferenceFile { references: plan.references, sha256: digest })
  turn.update_ledger((edit ledger) => ledger.note_import(turn.catalog, updated, disk, fingerprint))
  turn.commit(updated)
  Imported { disk, sector_count: wanted.size, new_sector_count: plan.new_sectors.size }
}

// Reads each stored sector that may be one of `wanted`, and says where it is. A damaged sector
// isn't found, so the import stores a good copy. Of two copies, it gives the one that reclaims
// keep.
pub fn find_stored(archive: Store, catalog: Catalog, wanted: [Sector]) -> Map<Sector, Reference> {
  claim never uses files except [files.read]

  // A sector is only reused from a committed pack, and from a slot that has exactly its bytes.
  claim if succeeds {
    every _, place in result { place.pack < catalog.next_id }
  }

  claim if succeeds { are_in_place(archive, result) }

  // No sector of an undamaged pack is overlooked.
  claim if succeeds and io.open never failed {
    any Store.list_packs(_, listed) returned ids {
      identical(listed, catalog) and has_all_found(archive, ids, wanted, result)
    }
  }

  checksums = Set.of(wanted.map(sector => packs.checksum(sector)))
  var stored = Map<Sector, Reference>()
  ids = archive.list_packs(catalog)
  for done, id in ids {
    invariant every _, place in stored { place.pack < catalog.next_id }
    invariant are_in_place(archive, stored)
    invariant if io.open never failed { has_all_found(archive, ids[..done], wanted, stored) }

    pack = archive.open_pack(id) catch Damaged(damage) {
      Log.line("sectors: {damage}, so none of its sectors are reused")
      continue
    }

    candidates = pack.read_intact((_, checksum) => checksums.has(checksum))
    spec earlier = stored
    for slot, sector in candidates {
      invariant every found, place in stored {
        earlier.get(found) == place or (place.pack == id and candidates.get(place.slot) == found)
      }

      invariant every found, _ in earlier { stored.has(found) }
      invariant every at, found in candidates { _rest.has(at) or stored.has(found) }

      if not stored.has(sector) { stored[sector] = Reference { pack: id, slot } }
    }
  }

  stored
}

// Whether each sector is where `stored` says, in every pack that was read undamaged.
spec fn are_in_place(archive: Store, stored: Map<Sector, Reference>) -> Bool {
  every sector, place in stored {
    every file: List<u8>, contents: Contents {
      if archive.pack_holds(place.pack, file, contents) { contents.get(place.slot) == sector }
    }
  }
}

// Whether `stored` has each wanted sector of those packs in `ids` that were read undamaged.
spec fn has_all_found(
  archive: Store,
  ids: [ImportId],
  wanted: [Sector],
  stored: Map<Sector, Reference>,
) -> Bool {
  every id in ids {
    every file: List<u8>, contents: Contents {
      if archive.pack_holds(id, file, contents) {
        every _, sector in contents {
          if wanted.has(sector) { stored.has(sector) }
        }
      }
    }
  }
}
