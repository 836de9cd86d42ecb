// A pack is a file of sectors:
//
//     a sealed Table | the sectors' bytes, in the table's order
//
// Each sector has its own checksum, so a damaged one only harms the disks that use it.
import bytes { Bytes }
import crc
import io
import ./sealed
import ./sectors { Sector }

// A pack's sectors, by slot. Slots have gaps once some sectors have been swept.
pub type Contents = Map<Size, Sector>

// Every import reads every table, and columns of numbers are much quicker to decode than records.
data Table { slots: List<Size>, sizes: List<Size>, checksums: List<u32> }
  where slots.size == sizes.size and slots.size == checksums.size

Table is Bytes { is_saved = true }

// This detects damage and finds candidates for sharing. Different sectors may have the same one.
pub fn checksum(sector: [u8]) -> u32 { crc.crc32c(0, sector) }

pub fn encode(contents: Contents) -> List<u8> {
  table = Table {
    slots: contents.keys(),
    sizes: contents.map((_, sector) => sector.size),
    checksums: contents.map((_, sector) => checksum(sector)),
  }

  var encoded = sealed.seal(bytes.encode(table))
  for _, sector in contents { encoded.extend(sector) }
  encoded
}

// An open pack. It goes on reading the version that it opened, even if a sweep replaces the file.
pub type Pack { file: io.File, table: Table, sectors_start: Size, pub readonly file_size: Size }

// Returns none if the pack's table is damaged.
pub fn open(take file: io.File) -> Pack? {
  file_size = file.size()
  sectors_start = try sealed.record_size(try file.read_exact(0, sealed.header_size))
  if sectors_start > file_size { return none }
  record = try file.read_exact(0, sectors_start)
  table = try bytes.try_decode<Table>(try sealed.open(record))
  Pack { file, table, sectors_start, file_size }
}

pub fn Pack.slots(self) -> [Size] { @table.slots }

// Reads the sectors that `is_wanted` picks by slot and checksum. Damaged ones are left out.
pub fn Pack.read_intact(self, is_wanted: fn(Size, u32) -> Bool) -> Contents {
  var contents = Contents(), at: Int = @sectors_start
  for index, slot in @table.slots {
    (size, expected) = (@table.sizes[index], @table.checksums[index])
    if size > @file_size - at { break }  // The file was cut short.
    if is_wanted(slot, expected)
        and @file.read_exact(at, size) is some(sector)
        and checksum(sector) == expected {
      contents[slot] = sector
    }

    at += size
  }

  contents
}
