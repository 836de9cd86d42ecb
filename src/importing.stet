// Importing a dump.
import sha256
import ./catalog { Catalog, DiskName }
import ./packs
import ./sectors { Reference, Sector, SectorSize }
import ./store { Damaged, Store, Turn }

pub data Imported { sector_count: Size, new_sector_count: Size }

// The disk is durable when this returns.
pub fn import_disk(
  archive: Store,
  name: DiskName,
  dump: [u8],
  sector_size: SectorSize,
) -> Imported {
  // No stored disk's files are overwritten.
  claim before Turn.save_pack(turn, id, _) { id == turn.catalog.next_id }
  claim before Turn.save_recipe(turn, id, _) { id == turn.catalog.next_id }

  // A disk enters the catalog only after its files are saved, and is confirmed only after that.
  claim before Turn.commit(turn, updated) {
    updated.disks.get(name)?.id == turn.catalog.next_id
      and any sectors.plan(_, _, new_pack) returned plan {
        new_pack == turn.catalog.next_id
          and (any Turn.save_pack(_, _, saved) returned _ { identical(saved, plan.new_sectors) })
          and (any Turn.save_recipe(_, _, saved) returned _ { saved == plan.references })
      }
  }

  claim if succeeds { Turn.commit returned _ }

  // Sectors are looked up in the same turn that commits the disk.
  claim before find_stored(_, _, _) { Store.take_turn returned _ }
  claim Store.take_turn.calls.size <= 1

  digest = sha256.sha256(dump)
  wanted = sectors.split(dump, sector_size)

  // One turn lasts from finding a sector to committing the disk that reuses it. So no sweep can
  // come in between, and no other import can add the same sector.
  turn = archive.take_turn()
  id = turn.catalog.next_id
  var updated = copy turn.catalog
  updated.add(name, dump.size, digest)
  plan = sectors.plan(wanted, find_stored(archive, turn.catalog, wanted), id)

  // These replace whatever an interrupted import left under the same number.
  turn.save_pack(id, plan.new_sectors)
  turn.save_recipe(id, plan.references)
  turn.commit(updated)
  Imported { sector_count: wanted.size, new_sector_count: plan.new_sectors.size }
}

// Reads each stored sector that may be one of `wanted`, and says where it is. A damaged sector
// isn't found, so the import stores a good copy.
fn find_stored(archive: Store, catalog: Catalog, wanted: [Sector]) -> Map<Sector, Reference> {
  checksums = Set.of(wanted.map(sector => packs.checksum(sector)))
  var stored = Map<Sector, Reference>()
  for id in archive.list_packs(catalog) {
    pack = archive.open_pack(id) catch Damaged(damage) {
      Log.line("sectors: {damage}, so none of its sectors are reused")
      continue
    }

    for slot, sector in pack.read_intact((_, checksum) => checksums.has(checksum)) {
      stored[sector] = Reference { pack: id, slot }
    }
  }

  stored
}
