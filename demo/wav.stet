// Reads and writes WAV files of 16-bit mono sound.

import cursor

pub data Sound { sample_rate: u32, samples: List<i16> }

pub type WavError = not_wav | not_16_bit_mono

pub WavError is Shown {
  fn text(self) -> Text {
    match self {
      :not_wav => "it isn't a complete WAV file"
      :not_16_bit_mono => "it isn't 16-bit mono PCM"
    }
  }
}

pub fn decode(bytes: [u8]) -> Sound fails WavError {
  if bytes.size < 12 or not bytes.starts_with("RIFF") or not bytes[8..].starts_with("WAVE") {
    fail :not_wav
  }

  format = find_chunk(bytes[12..], "fmt ") catch _ { fail WavError.not_wav }
  sound = find_chunk(bytes[12..], "data") catch _ { fail WavError.not_wav }
  if format.size < 16 { fail :not_wav }
  if not is_pcm(format) or format.le16(2) != 1 or format.le16(14) != 16 { fail :not_16_bit_mono }

  sample_rate = format.load_le32(4)
  if sound.size % 2 != 0 or format.load_le32(8) != 2 * Int(sample_rate) { fail :not_wav }
  Sound { sample_rate, samples: sound.load_le16s(word => i16.wrap(word)) }
}

// A format chunk in the extensible form begins with this tag, and names its encoding by a GUID.
const extensible = 0xfffe
const pcm_guid: [u8; 16] = [1, 0, 0, 0, 0, 0, 0x10, 0, 0x80, 0, 0, 0xaa, 0, 0x38, 0x9b, 0x71]

fn is_pcm(format: [u8]) -> Bool {
  if format.le16(0) == extensible {
    format.slice(24, 40) == pcm_guid[..]
  } else {
    format.le16(0) == 1
  }
}

fn find_chunk(chunks: [u8], name: Str) -> [u8] {
  var reader = cursor.new(chunks)
  loop {
    is_wanted = reader.bytes(4) == name.bytes
    contents = reader.bytes(reader.le32())
    if is_wanted { return contents }
    _ = reader.bytes(contents.size % 2)
  }
}

pub fn encode(sound: Sound) -> List<u8> {
  sound_size = u32(2 * sound.samples.size)
  var bytes = concat(["RIFF", (36 + sound_size).le_bytes(), "WAVEfmt "])
  bytes.put_le32(16)  // The size of the format chunk
  bytes.put_le16(1)   // PCM
  bytes.put_le16(1)   // Channels
  bytes.put_le32(sound.sample_rate)
  bytes.put_le32(2 * sound.sample_rate)
  bytes.put_le16(2)   // Bytes in a sample
  bytes.put_le16(16)  // Bits in a sample
  bytes.extend("data")
  bytes.put_le32(sound_size)
  bytes.put_le16s(sound.samples, sample => u16.wrap(sample))
  bytes
}
