import system { FakeDisk }

with Fs, Disk, FileInfo, FileControl = FakeDisk.new()

fn contents_of(pairs: [(Size, Str)]) -> Contents {
  Map.of(pairs, ((slot, text)) => (slot, copy text.bytes))
}

fn sample() -> Contents { contents_of([(0, "boot"), (4, "fat"), (9, "data")]) }

fn open_bytes(file: [u8]) -> Pack? {
  Fs.files["pack"] = copy file
  open(io.open("pack"))
}

fn read_all(file: [u8]) -> Contents? { (try open_bytes(file)).read_intact((_, _) => true) }

test "a pack reads back as it was written" (contents: Contents) {
  expect read_all(encode(contents)) == contents
}

test "sectors can be picked by slot or by checksum" {
  pack = open_bytes(encode(sample())) else panic("the pack is whole")
  expect pack.slots() == [0, 4, 9]
  expect pack.read_intact((slot, _) => slot == 4) == contents_of([(4, "fat")])
  expect pack.read_intact((_, sum) => sum == checksum("data")) == contents_of([(9, "data")])
}

test "a changed byte costs the table or one sector, and never gives a wrong one" {
  var file = encode(sample())
  position = each(0..file.size)
  file[position] ^= each(u8(0x01), u8(0x80))
  if position < file.size - "bootfatdata".size {
    expect read_all(file) is none
  } else {
    expect read_all(file) is some(found)
      and found.size == 2
      and found.all((slot, sector) => sample().get(slot) == sector)
  }
}

test "a pack that's cut short keeps the sectors before the cut" {
  file = encode(sample())
  expect read_all(file[..file.size - 1]) == contents_of([(0, "boot"), (4, "fat")])
  expect read_all(file[..each(0, 5, sealed.header_size + 1)]) is none
}
