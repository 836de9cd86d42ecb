// A pack is a file of sectors:
//
//     a sealed Table | the sectors' bytes, in the table's order
//
// Each sector has its own checksum, so a damaged one only harms the disks that use it.
import bytes { Bytes }
import crc
import io
import ./sealed
import ./sectors { Sector }

// A pack's sectors, by slot. Slots have gaps once some sectors have been swept.
pub type Contents = Map<Size, Sector>

// Every import reads every table, and columns of numbers are much quicker to decode than records.
data Table { slots: List<Size>, sizes: List<Size>, checksums: List<u32> }
  where slots.size == sizes.size and slots.size == checksums.size

Table is Bytes { is_saved = true }

// This detects damage and finds candidates for sharing. Different sectors may have the same one.
pub fn checksum(sector: [u8]) -> u32 { crc.crc32c(0, sector) }

// Whether `table` lists just the sectors of `contents`, and `file` has them in order from `start`
// on.
spec fn lays_out(table: Table, start: Int, file: [u8], contents: Contents) -> Bool {
  table.slots == contents.keys() and every index, sector in contents.values() {
    table.sizes[index] == sector.size
      and table.checksums[index] == checksum(sector)
      and appears_at(file, sector, start + table.sizes[..index].sum())
  }
}

// Whether `file` is an undamaged pack of `contents`.
pub spec fn is_pack_of(file: [u8], contents: Contents) -> Bool {
  any table: Table, start: Size {
    start <= file.size
      and sealed.is_record_of(file[..start], table)
      and lays_out(table, start, file, contents)
  }
}

pub fn encode(contents: Contents) -> List<u8> {
  claim is_pack_of(result, contents)

  table = Table {
    slots: contents.keys(),
    sizes: contents.map((_, sector) => sector.size),
    checksums: contents.map((_, sector) => checksum(sector)),
  }

  var encoded = sealed.seal(bytes.encode(table))
  spec header = encoded
  spec sectors = contents.values()
  prove table.sizes.size == sectors.size and every index, sector in sectors {
    table.sizes[index] == sector.size and table.checksums[index] == checksum(sector)
  }

  spec var done = 0
  for _, sector in contents {
    invariant encoded.size == header.size + table.sizes[..done].sum()
    invariant every index in 0..done {
      appears_at(encoded, sectors[index], header.size + table.sizes[..index].sum())
    }

    encoded.extend(sector)
    spec done += 1
  }

  encoded
}

// An open pack. It goes on reading the version that it opened, even if a sweep replaces the file.
pub type Pack { file: io.File, table: Table, sectors_start: Size, pub readonly file_size: Size }

pub spec fn Pack.name(self) -> Str { @file.name }

// Whether this is what opening `file`, an undamaged pack of `contents`, gives.
pub spec fn Pack.is_open_on(self, file: [u8], contents: Contents) -> Bool {
  @file_size == file.size and lays_out(@table, @sectors_start, file, contents)
}

// Returns none if the pack's table is damaged.
pub fn open(take file: io.File) -> Pack? {
  claim never uses files except [files.read]
  claim if succeeds and result is some(pack) { pack.name() == file.name }
  claim every saved: List<u8>, contents: Contents {
    if succeeds and io.holds(file.name, saved) and is_pack_of(saved, contents) {
      result is some(pack) and pack.is_open_on(saved, contents)
    }
  }

  file_size = file.size()
  sectors_start = try sealed.record_size(try file.read_exact(0, sealed.header_size))
  if sectors_start > file_size { return none }
  record = try file.read_exact(0, sectors_start)
  table = try bytes.try_decode<Table>(try sealed.open(record))
  Pack { file, table, sectors_start, file_size }
}

pub fn Pack.slots(self) -> [Size] { @table.slots }
pub fn Pack.sizes(self) -> [Size] { @table.sizes }
pub fn Pack.checksums(self) -> [u32] { @table.checksums }

// Whether `found` is exactly the sectors that `is_wanted` picks from these slots of `saved`.
spec fn is_selection(
  found: Contents,
  slots: [Size],
  saved: Contents,
  is_wanted: fn(Size, u32) -> Bool,
) -> Bool {
  found.keys()
      == slots.filter(slot => saved.get(slot) is some(sector) and is_wanted(slot, checksum(sector)))
    and every slot, sector in found { saved.get(slot) == sector }
}

// Reads the sectors that `is_wanted` picks by slot and checksum. Damaged ones are left out.
pub fn Pack.read_intact(self, is_wanted: fn(Size, u32) -> Bool) -> Contents {
  claim never uses files except [files.read]
  claim every file: List<u8>, saved: Contents {
    if succeeds and io.holds(@name(), file) and @is_open_on(file, saved) {
      is_selection(result, @slots(), saved, is_wanted)
    }
  }

  var contents = Contents(), at: Int = @sectors_start
  for index, slot in @table.slots {
    invariant at == @sectors_start + @table.sizes[..index].sum()
    invariant every found, _ in contents { @slots()[..index].has(found) }
    invariant every file: List<u8>, saved: Contents {
      if io.holds(@name(), file) and @is_open_on(file, saved) {
        is_selection(contents, @slots()[..index], saved, is_wanted)
      }
    }

    (size, expected) = (@table.sizes[index], @table.checksums[index])
    prove @slots()[..index + 1] == @slots()[..index] + [slot]
    prove every file: List<u8>, saved: Contents {
      if @is_open_on(file, saved) {
        not contents.has(slot)
          and saved.get(slot) is some(sector)
          and sector.size == size
          and checksum(sector) == expected
          and appears_at(file, sector, at)
      }
    }

    if size > @file_size - at { break }  // The file was cut short.
    if is_wanted(slot, expected)
        and @file.read_exact(at, size) is some(sector)
        and checksum(sector) == expected {
      contents[slot] = sector
    }

    at += size
  }

  contents
}

// What the table says of a sector.
pub data Label { size: Size, checksum: u32 }

pub fn label_of(sector: [u8]) -> Label { Label { size: sector.size, checksum: checksum(sector) } }

pub fn Pack.labels(self) -> Map<Size, Label> {
  var labels = Map<Size, Label>()
  for index, slot in @table.slots {
    labels[slot] = Label { size: @table.sizes[index], checksum: @table.checksums[index] }
  }

  labels
}

// A sector as it is in the file, good or not. `bytes` is none if the file ends too soon.
pub data RawSector { label: Label, bytes: List<u8>? }
pub type RawContents = Map<Size, RawSector>

pub fn RawSector.is_good(self) -> Bool { @bytes is some(sector) and label_of(sector) == @label }

pub fn Pack.read_raw(self) -> RawContents {
  claim never uses files except [files.read]

  var raw = RawContents(), at: Int = @sectors_start
  for slot, label in @labels() {
    is_cut_off = label.size > @file_size - at
    raw[slot] = RawSector {
      label,
      bytes: if is_cut_off { none } else { @file.read_exact(at, label.size) },
    }

    at = if is_cut_off { @file_size } else { at + label.size }
  }

  raw
}

// Puts each sector in its slot, if that's missing, or is damaged and has the sector's label. Other
// damaged slots keep their labels, by which a later repair may find a good copy.
pub fn restore(edit raw: RawContents, restored: Contents) {
  // No good sector is lost or changed, and no label.
  claim every slot, earlier in old raw {
    raw.get(slot) is some(later)
      and later.label == earlier.label
      and (later == earlier or not earlier.is_good())
  }

  // Only the given sectors go in, and each does if its slot was missing or had its label.
  claim every slot, held in raw {
    (old raw).get(slot) == held or (held.is_good() and held.bytes == restored.get(slot))
  }

  claim every slot, sector in restored {
    raw.get(slot) is some(held) and (held.is_good() or held.label != label_of(sector))
  }

  for slot, sector in restored {
    label = label_of(sector)
    if raw.get(slot) is some(held) and (held.is_good() or held.label != label) { continue }
    raw[slot] = RawSector { label, bytes: sector }
  }
}

pub fn encode_raw(raw: RawContents) -> List<u8> {
  // Those that are still cut off go last, where the file ends before them again.
  slots = raw.keys().sorted_by(slot => raw[slot].bytes is none)
  table = Table {
    slots,
    sizes: slots.map(slot => raw[slot].label.size),
    checksums: slots.map(slot => raw[slot].label.checksum),
  }

  var encoded = sealed.seal(bytes.encode(table))
  for slot in slots { encoded.extend(raw[slot].bytes else break) }

  encoded
}
