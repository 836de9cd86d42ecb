// Importing a dump.
import sha256
import ./catalog { Catalog, DiskName }
import ./packs
import ./sectors { Reference, Sector, SectorSize }
import ./store { Damaged, Store }

pub data Imported { sector_count: Size, new_sector_count: Size }

// The disk is durable when this returns.
pub fn import_disk(
  archive: Store,
  name: DiskName,
  dump: [u8],
  sector_size: SectorSize,
) -> Imported {
  digest = sha256.sha256(dump)
  wanted = sectors.split(dump, sector_size)

  // One turn lasts from finding a sector to committing the disk that reuses it. So no sweep can
  // come in between, and no other import can add the same sector.
  turn = archive.take_turn()
  id = turn.catalog.next_id
  var updated = copy turn.catalog
  updated.add(name, dump.size, digest)
  plan = sectors.plan(wanted, find_stored(archive, turn.catalog, wanted), id)

  // These replace whatever an interrupted import left under the same number.
  turn.save_pack(id, plan.new_sectors)
  turn.save_recipe(id, plan.references)
  turn.commit(updated)
  Imported { sector_count: wanted.size, new_sector_count: plan.new_sectors.size }
}

// Reads each stored sector that may be one of `wanted`, and says where it is. A damaged sector
// isn't found, so the import stores a good copy.
fn find_stored(archive: Store, catalog: Catalog, wanted: [Sector]) -> Map<Sector, Reference> {
  checksums = Set.of(wanted.map(sector => packs.checksum(sector)))
  var stored = Map<Sector, Reference>()
  for id in archive.list_packs(catalog) {
    pack = archive.open_pack(id) catch Damaged(damage) {
      Log.line("sectors: {damage}, so none of its sectors are reused")
      continue
    }

    for slot, sector in pack.read_intact((_, checksum) => checksums.has(checksum)) {
      stored[sector] = Reference { pack: id, slot }
    }
  }

  stored
}
