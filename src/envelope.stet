// What surrounds a note's or a codec's bytes: a few that say which it is, and a CRC-32 at the end.

import crc

pub const checksum_size = 4

pub type Unreadable =
  | wrong_format  // It's something else, or comes from another version of this package.
  | damaged       // It was changed or cut short after it was written.
  | malformed     // Its checksum is right, but this package can't have written it.

pub Unreadable is Shown {
  fn text(self) -> Text {
    match self {
      :wrong_format => "the bytes are in another format"
      :damaged => "the bytes are damaged or incomplete"
      :malformed => "the bytes break the format's rules"
    }
  }
}

pub inline fn seal(magic: Str, append_body: fn(edit List<u8>)) -> List<u8> {
  var bytes = copy magic.bytes
  append_body(edit bytes)
  bytes.put_le32(crc.crc32(0, bytes))
  bytes
}

// Fails unless the bytes are in that format, and are as they were sealed.
pub fn check(magic: Str, bytes: [u8]) fails Unreadable {
  if not bytes.starts_with(magic) { fail :wrong_format }
  end = bytes.size - checksum_size
  if end < magic.size or bytes.load_le32(end) != crc.crc32(0, bytes[..end]) { fail :damaged }
}

// Returns the body that was sealed.
pub fn open(magic: Str, bytes: [u8]) -> [u8] fails Unreadable {
  check(magic, bytes)
  bytes[magic.size..bytes.size - checksum_size]
}
