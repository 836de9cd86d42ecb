import system { FakeDisk }

with Fs, Disk, FileInfo, FileControl = FakeDisk.new()

fn contents_of(pairs: [(Size, Str)]) -> Contents {
  Map.of(pairs, ((slot, text)) => (slot, copy text.bytes))
}

fn sample() -> Contents { contents_of([(0, "boot"), (4, "fat"), (9, "data")]) }

fn open_bytes(file: [u8]) -> Pack? {
  Fs.files["pack"] = copy file
  open(io.open("pack"))
}

fn read_all(file: [u8]) -> Contents? { (try open_bytes(file)).read_intact((_, _) => true) }

test "a pack reads back as it was written" (contents: Contents) {
  expect read_all(encode(contents)) == contents
}

test "sectors can be picked by slot or by checksum" {
  pack = open_bytes(encode(sample())) else panic("the pack is whole")
  expect pack.slots() == [0, 4, 9]
  expect pack.read_intact((slot, _) => slot == 4) == contents_of([(4, "fat")])
  expect pack.read_intact((_, sum) => sum == checksum("data")) == contents_of([(9, "data")])
}

test "a changed byte costs the table or one sector, and never gives a wrong one" {
  var file = encode(sample())
  position = each(0..file.size)
  file[position] ^= each(u8(0x01), u8(0x80))
  if position < file.size - "bootfatdata".size {
    expect read_all(file) is none
  } else {
    expect read_all(file) is some(found)
      and found.size == 2
      and found.all((slot, sector) => sample().get(slot) == sector)
  }
}

test "a pack that's cut short keeps the sectors before the cut" {
  file = encode(sample())
  expect read_all(file[..file.size - 1]) == contents_of([(0, "boot"), (4, "fat")])
  expect read_all(file[..each(0, 5, sealed.header_size + 1)]) is none
}

fn with_restored(file: [u8], restored: Contents) -> List<u8> {
  var raw = (open_bytes(file) else panic("the table is whole")).read_raw()
  restore(edit raw, restored)
  encode_raw(raw)
}

test "restoring a sector adds just that one, and keeps every label, whatever else is damaged" {
  var file = encode(sample())
  file[file.size - each(1, 5, 8)] ^= 1
  file.truncate(file.size - each(0..=11))
  var expected = read_all(file) else panic("the table is whole")
  slot = each(sample().keys())
  expected[slot] = sample()[slot]

  mended = with_restored(file, sample().filter((other, _) => other == slot))
  expect read_all(mended) == expected
  expect open_bytes(mended)?.labels() == open_bytes(file)?.labels()
}

test "restoring fills a missing slot, but not a good one, or one that's labeled for other bytes" {
  var file = encode(contents_of([(0, "edknxurb"), (1, "fat")]))
  file[file.size - 1] ^= 1
  mended = with_restored(file, contents_of([(0, "vrsvxkqp"), (1, "dir"), (2, "data")]))
  expect read_all(mended) == contents_of([(0, "edknxurb"), (2, "data")])
}
