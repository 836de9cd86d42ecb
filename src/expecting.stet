// Checking a dump against what the archivist expects. A pipe whose writer died looks finished, so
// nothing else shows that a dump was cut short.
import big { Nat }
import codec
import sha256
import system

// A SHA-256, which is written in hexadecimal.
pub data Digest { bytes: [u8; 32] }

pub Digest is Shown {
  fn text(self) -> Text { codec.hex(@bytes) }
}

pub Digest is FromText {
  misfit = "must be 64 hexadecimal digits"

  fn read(text: Str) -> Digest? {
    decoded = try codec.from_hex(text)
    var bytes: [u8; 32] = [0; 32]
    if decoded.size != bytes.size { return none }
    for index, byte in decoded { bytes[index] = byte }
    Digest { bytes }
  }
}

// An option may be given more than once, and then the dump has to match each value.
pub data Expected { sizes: List<Nat>, digests: List<Digest> }

pub data Mismatch { property: Text, expected: Text, found: Text }

pub Mismatch is Shown {
  fn text(self) -> LogLine {
    system.unquoted_line("the dump's {@property} is wrong: expected {@expected}, found {@found}")
  }
}

pub spec fn Expected.is_met_by(self, dump: [u8]) -> Bool {
  (every size in @sizes { size.to_u64() == u64(dump.size) })
    and every digest in @digests { digest.bytes == sha256.sha256(dump) }
}

pub fn Expected.check(self, size: Size, digest: Digest) {
  if @sizes.first_where(given => given.to_u64() != u64(size)) is some(expected) {
    fail Mismatch { property: "size", expected: "{expected}", found: "{size}" }
  }

  if @digests.first_where(given => given != digest) is some(expected) {
    fail Mismatch { property: "SHA-256", expected: "{expected}", found: "{digest}" }
  }
}
