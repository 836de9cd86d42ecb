// The envelope around each record that the store saves, so that damage is noticed:
//
//     the body's size (8 bytes) | the body's CRC-32C (4 bytes) | the body
import bytes { Bytes }
import crc

pub const header_size = 12

// Whether `record` is `body` in its envelope.
pub spec fn is_sealed(record: [u8], body: [u8]) -> Bool {
  record.size == header_size + body.size
    and record[header_size..] == body
    and little_endian(record[..8]) == body.size
    and little_endian(record[8..header_size]) == crc.crc32c_of(0, body)
}

// Whether `record` is `value`, encoded and sealed.
pub spec fn is_record_of<T: Bytes<bytes.Anywhere>>(record: [u8], value: T) -> Bool {
  record.size >= header_size
    and is_sealed(record, record[header_size..])
    and bytes.spells(record[header_size..], value)
}

pub fn seal(body: [u8]) -> List<u8> {
  claim is_sealed(result, body)

  concat([u64(body.size).le_bytes(), crc.crc32c(0, body).le_bytes(), body])
}

// Returns the size of the record that begins with `header`, or none if no record could be that
// long.
pub fn record_size(header: [u8]) -> Size? {
  Size.of(header_size + (try Size.of(try header.le64(0))))
}

// Returns the body, or none unless `record` is exactly one undamaged record.
pub fn open(record: [u8]) -> [u8]? {
  claim if result is some(body) { is_sealed(record, body) }
  claim every body: List<u8> {
    if is_sealed(record, body) { result == body }
  }

  body = try record.slice(header_size, record.size)
  if record.le64(0) != u64(body.size) or record.le32(8) != crc.crc32c(0, body) { return none }
  body
}

test "a sealed record opens to its body" (body: List<u8>) { expect open(seal(body)) == body[..] }

test "a record with a changed byte doesn't open" (body: List<u8>, position: u16, change: u8) {
  var record = seal(body)
  record[Int(position) % record.size] ^= max(change, 1)
  expect open(record) is none
}

test "a record that's cut short doesn't open" (body: List<u8>, position: u16) {
  record = seal(body)
  expect open(record[..Int(position) % record.size]) is none
}
