// A codec is the stack of codebooks that a sender and a receiver share. Its bytes are:
//
//   3 bytes   "VC1"
//   48 KiB    for each stage: three codebooks of 128 entries of 64 little-endian half floats
//   4 bytes   the CRC-32 of all of the above

part coding

import crc
import ./blocks { Block, block_size }
import ./codebooks { Codebook, entry_count }
import ./envelope { Unreadable }
import ./stage_coders { StageCoder }
import ./stages { codes_per_stage }

const magic = "VC1"
const value_size = 2
const codebook_size = entry_count * block_size * value_size
const coder_size = codes_per_stage * codebook_size

// The id is a checksum of the codebooks. Each note carries it, so that it isn't played with others.
pub type Codec {
  pub readonly id: u32,
  coders: List<StageCoder>,
  silent_stage: Stage,  // This is all that a block of zeros is coded as.
} where coders.size >= 1
  claim @silent_stage.is_first()

// The codebooks are rounded as their bytes would be, so that every copy of a codec plays alike.
internal fn Codec.of(coders: [StageCoder]) -> Codec {
  require coders.size >= 1

  var body = List<u8>()
  append_coders(coders, edit body)
  from_body(body) catch _ {
    panic("a trained entry is finite, and far below a half float's limit")
  }
}

// The most stages that a block can have.
pub fn Codec.stage_count(self) -> Size { @coders.size }

pub fn Codec.to_bytes(self) -> List<u8> {
  envelope.seal(magic, (edit bytes) => append_coders(@coders, edit bytes))
}

spec fn is_codec(bytes: [u8]) -> Bool {
  end = bytes.size - envelope.checksum_size
  bytes.starts_with(magic)
    and end >= magic.size
    and bytes.load_le32(end) == crc.crc32_of(0, bytes[..end])
    and is_body(bytes[magic.size..end])
}

spec fn is_body(body: [u8]) -> Bool {
  body.size > 0 and body.size % coder_size == 0 and are_finite_up_to(body, body.size / value_size)
}

spec fn are_finite_up_to(body: [u8], count: Int) -> Bool {
  count <= body.size / value_size
    and every i in 0..count { body.load_le16(i * value_size) & 0x7c00 != 0x7c00 }
}

pub fn Codec.from_bytes(bytes: [u8]) -> Codec fails Unreadable {
  claim never panics
  claim terminates
  claim succeeds == is_codec(bytes)
  claim if succeeds { result.id == crc.crc32_of(0, bytes[3..bytes.size - 4]) }
  claim if succeeds { bytes.size == 7 + result.stage_count() * coder_size }

  from_body(envelope.open(magic, bytes))
}

fn append_coders(coders: [StageCoder], edit bytes: List<u8>) {
  for coder in coders {
    for codebook in coder.codebooks { append_codebook(codebook, edit bytes) }
  }
}

simd fn append_codebook(codebook: Codebook, edit bytes: List<u8>) {
  for entry in codebook.entries { bytes.put_le16s(entry, value => value.half_bits()) }
}

fn from_body(body: [u8]) -> Codec fails Unreadable {
  claim succeeds == is_body(body)
  claim if succeeds {
    result.id == crc.crc32_of(0, body) and body.size == result.stage_count() * coder_size
  }

  if body.size < coder_size or body.size % coder_size != 0 { fail :malformed }
  if not are_finite(body) { fail :malformed }

  coders = parallel.filled_by(body.size / coder_size, stage => {
    codebooks = List.filled_by(
      codes_per_stage,
      i => Codebook(read_entries(body.chunk(stage * codes_per_stage + i, codebook_size))),
    )
    StageCoder { codebooks }
  })

  Codec { id: crc.crc32(0, body), silent_stage: coders[0].encode_silence(), coders }
}

fn read_entries(bytes: [u8]) -> List<Block> {
  require bytes.size == codebook_size

  var entries = List.filled(entry_count, blocks.silence)
  for index in 0..entry_count {
    read_entry(bytes.chunk(index, block_size * value_size), edit entries[index])
  }

  entries
}

simd fn read_entry(bytes: [u8], edit entry: [F32]) {
  require bytes.size == entry.size * value_size

  for i in 0..entry.size {
    entry[i] = F32.from_half_bits(bytes.load_le16(i * value_size))
  }
}

// An infinity or a NaN has every bit of its exponent set.
simd fn are_finite(body: [u8]) -> Bool {
  claim result == are_finite_up_to(body, body.size / value_size)

  var highest_exponent = u16(0)
  for i in 0..body.size / value_size {
    highest_exponent = max(highest_exponent, body.load_le16(i * value_size) & 0x7c00)
  }

  highest_exponent != 0x7c00
}
