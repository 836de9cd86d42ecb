// The envelope around each record that the store saves, so that damage is noticed:
//
//     the body's size (8 bytes) | the body's CRC-32C (4 bytes) | the body
import crc

pub const header_size = 12

pub fn seal(body: [u8]) -> List<u8> {
  concat([u64(body.size).le_bytes(), crc.crc32c(0, body).le_bytes(), body])
}

// Returns the size of the record that begins with `header`, or none if no record could be that
// long.
pub fn record_size(header: [u8]) -> Size? {
  Size.of(header_size + (try Size.of(try header.le64(0))))
}

// Returns the body, or none unless `record` is exactly one undamaged record.
pub fn open(record: [u8]) -> [u8]? {
  body = try record.slice(header_size, record.size)
  if record.le64(0) != u64(body.size) or record.le32(8) != crc.crc32c(0, body) { return none }
  body
}

test "a sealed record opens to its body" (body: List<u8>) { expect open(seal(body)) == body[..] }

test "a record with a changed byte doesn't open" (body: List<u8>, position: u16, change: u8) {
  var record = seal(body)
  record[Int(position) % record.size] ^= max(change, 1)
  expect open(record) is none
}

test "a record that's cut short doesn't open" (body: List<u8>, position: u16) {
  record = seal(body)
  expect open(record[..Int(position) % record.size]) is none
}
