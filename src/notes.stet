// A coded voice note, and the bytes that carry it. Numbers are little-endian.
//
//   3 bytes   "VN1"
//   1 byte    the note's loudness, which its stages' levels are measured against
//   4 bytes   the id of the codec that made it
//   4 bytes   its length in samples
//   4 bytes   for each stage, block by block: its rank and its three codes
//   4 bytes   the CRC-32 of all of the above
//
// A block runs from one first stage to the next, so cutting a stage leaves no count to correct.

part trimming, trimming_rules

import ./blocks { block_count }
import ./envelope { Unreadable }
import ./stages { Stage, stage_size }

const magic = "VN1"
const fields_size = 9

// The size in bytes of a note with no stages.
pub const overhead = 16

pub type Note {
  internal readonly loudness: u8,
  pub readonly codec_id: u32,
  pub readonly sample_count: u32,
  internal readonly stages: List<Stage>,
}
  claim first_stages(@stages).size == block_count(@sample_count)
  claim in_order(@stages)

// Returns none unless the stages make up the blocks of that many samples.
internal fn Note.of(
  loudness: u8,
  codec_id: u32,
  sample_count: u32,
  take stages: List<Stage>,
) -> Note? {
  if stages.count(stage => stage.is_first()) != block_count(sample_count) { return none }
  if not is_in_order(stages) { return none }
  Note { loudness, codec_id, sample_count, stages }
}

// Whether each later stage follows one that ranks at least as high. Trimming goes by rank alone, so
// this is what stops it from keeping a stage without those before it.
simd fn is_in_order(stages: [Stage]) -> Bool {
  claim result == in_order(stages)

  if stages.first() is some(opening) and not opening.is_first() { return false }

  var has_rise = false
  for i in 1..stages.size {
    has_rise |= (not stages[i].is_first()) & (stages[i].rank() > stages[i - 1].rank())
  }

  not has_rise
}

// The size in bytes of what to_bytes returns.
pub fn Note.size(self) -> Size { overhead + stage_size * @stages.size }

// The smallest size that the note can be trimmed to, with one stage left in each block.
pub fn Note.min_size(self) -> Size { overhead + stage_size * block_count(@sample_count) }

pub fn Note.to_bytes(self) -> List<u8> {
  claim result.size == @size()

  envelope.seal(magic, (edit bytes) => {
    bytes.push(@loudness)
    bytes.put_le32(@codec_id)
    bytes.put_le32(@sample_count)
    bytes.put_le32s(@stages, stage => stage.word)
  })
}

pub fn Note.from_bytes(bytes: [u8]) -> Note fails Unreadable {
  claim never panics
  claim if succeeds { result.size() == bytes.size }

  body = envelope.open(magic, bytes)
  if body.size < fields_size or (body.size - fields_size) % stage_size != 0 { fail :malformed }

  stages = body[fields_size..].load_le32s(word => Stage { word })
  Note.of(body[0], body.load_le32(1), body.load_le32(5), stages) else fail :malformed
}
