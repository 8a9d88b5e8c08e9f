test "decoding undoes encoding" (samples: List<i16>) {
  sound = Sound { sample_rate: 8000, samples }
  expect decode(encode(sound)) == sound
}

test "other chunks are skipped, with their padding" {
  bytes = encode(Sound { sample_rate: 8000, samples: [1, -2] })
  expect decode(concat([bytes[..36], "LIST", [1, 0, 0, 0, 7, 0], bytes[36..]])).samples == [1, -2]
}

test "a file that's cut short or in stereo is refused" {
  var bytes = encode(Sound { sample_rate: 8000, samples: [1, -2] })
  for size in 0..bytes.size { expect decode(bytes[..size]) fails :not_wav }
  bytes[22] = 2
  expect decode(bytes) fails :not_16_bit_mono
}

// A file of the samples 1 and -2, whose format chunk is in the short form or the extensible one.
fn file_with(encoding: u16, channels: u16, bits: u16, is_extensible: Bool) -> List<u8> {
  frame_size = channels * bits / 8
  var format = List<u8>()
  format.put_le16(if is_extensible { 0xfffe } else { encoding })
  format.put_le16(channels)
  format.put_le32(8000)
  format.put_le32(8000 * u32(frame_size))
  format.put_le16(frame_size)
  format.put_le16(bits)
  if is_extensible {
    format.put_le16(22)    // The size of the rest
    format.put_le16(bits)  // How many bits are used
    format.put_le32(0)     // Which speakers to play it on
    format.put_le32(encoding)
    format.extend([0, 0, 0x10, 0, 0x80, 0, 0, 0xaa, 0, 0x38, 0x9b, 0x71])
  }

  body = concat([
    "WAVEfmt ",
    u32(format.size).le_bytes(),
    format,
    "data",
    [4, 0, 0, 0, 1, 0, 0xfe, 0xff],
  ])
  concat(["RIFF", u32(body.size).le_bytes(), body])
}

test "16-bit mono PCM is read in the extensible form too" {
  expect decode(file_with(encoding: 1, channels: 1, bits: 16, is_extensible: true)).samples
    == [1, -2]
}

test "a file is read exactly when it's 16-bit mono PCM, in either form" {
  // The encodings are PCM, floats, A-law and mu-law.
  encoding: u16 = each(1, 3, 6, 7)
  channels: u16 = each(1, 2)
  bits: u16 = each(8, 16, 24, 32)
  bytes = file_with(encoding, channels, bits, is_extensible: each(false, true))
  if encoding == 1 and channels == 1 and bits == 16 {
    expect decode(bytes) == Sound { sample_rate: 8000, samples: [1, -2] }
  } else {
    expect decode(bytes) fails :not_16_bit_mono
  }
}
