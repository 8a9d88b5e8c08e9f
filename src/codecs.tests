import ./fixtures { untrained_codec }

fn sealed(body: [u8]) -> List<u8> { envelope.seal("VC1", (edit bytes) => bytes.extend(body)) }

test "a codec is the same after a trip through its bytes" {
  codec = untrained_codec(2)
  bytes = codec.to_bytes()
  expect bytes.size == 7 + 2 * 48 * 1024 and codec.stage_count() == 2
  expect Codec.from_bytes(bytes) == codec
}

test "every value that a codec can hold is written as it was read" {
  var body = List<u8>()
  for magnitude in 0..0x7c00 {
    for sign in [0, 0x8000] { body.put_le16(u16(sign + magnitude)) }
  }

  body.grow_to(3 * 49_152, 0)
  expect Codec.from_bytes(sealed(body)).to_bytes() == sealed(body)
}

test "the format, worked by hand" {
  // This is -2, as the second value of the fourth entry of the second stage's third codebook.
  var body = List.filled(2 * 49_152, u8(0))
  body[49_152 + 2 * 16_384 + 3 * 128 + 3] = 0xc0
  expect Codec.from_bytes(sealed(body)).coders[1].codebooks[2].entries[3][1] == -2.0
}

test "different codebooks have different ids" {
  expect untrained_codec(1, seed: 1).id != untrained_codec(1, seed: 2).id
}

test "a damaged codec is refused" {
  var bytes = untrained_codec(1).to_bytes()
  expect Codec.from_bytes(bytes[1..]) fails :wrong_format
  expect Codec.from_bytes(bytes[..bytes.size - 1]) fails :damaged
  bytes[1000] ^= 1
  expect Codec.from_bytes(bytes) fails :damaged
}

test "a codec needs a whole number of stages, and at least one" {
  expect Codec.from_bytes(sealed(List.filled(each(0, 16_384, 49_153), u8(0)))) fails :malformed
}

test "a codec can't hold an infinity or a NaN" {
  var body = List.filled(49_152, u8(0))
  body.store_le16(49_150, each(0x7c00, 0xfc00, 0x7e00))
  expect Codec.from_bytes(sealed(body)) fails :malformed
}
