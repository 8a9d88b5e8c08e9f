// Puts a note together again from its pieces.

import ./blocks { block_count, block_size }
import ./notes { Note }
import ./packed
import ./stages { Stage, stage_size }

// The pieces are from different notes, or two copies of a block disagree on a stage that both have.
pub data Mismatched {}

pub Mismatched is Shown {
  fn text(self) -> Text { "the pieces don't belong together" }
}

// This is the first sample that no piece covers, counted from 0.
pub data Missing { sample: Int }

pub Missing is Shown {
  fn text(self) -> Text { "no piece has sample {@sample}" }
}

// The longest copy so far of each block, by its number. It isn't a list as long as the note, since
// a forged piece could then claim a gigabyte with 32 bytes.
type Copies = Map<Int, [u8]>

pub fn join(pieces: [Note]) -> Note fails Mismatched | Missing {
  first = pieces.first() else fail Missing { sample: 0 }
  origin = origin_of(first)

  var longest = Copies()
  for piece in pieces {
    if origin_of(piece) != origin { fail Mismatched {} }

    stages = piece.packed_stages()
    var start: Size = 0
    for n in 0..block_count(piece.sample_count) {
      end = packed.skip_blocks(stages, start, 1)
      block = stages[stage_size * start..stage_size * end]
      edit known = longest.get_or_insert(Int(piece.start()) / block_size + n, block)
      known = longer_of(known, block)
      start = end
    }
  }

  var joined = List<Stage>()
  for n in 0..block_count(origin.sample_count) {
    block = longest.get(n) else fail Missing { sample: n * block_size }
    for i in 0..packed.count(block) { joined.push(packed.stage_at(block, i)) }
  }

  Note.of(origin.loudness, origin.codec_id, origin.sample_count, [joined])
    else panic("each block is in order, as it was in its piece")
}

// What all of a note's pieces have in common.
data Origin { id: u32, codec_id: u32, loudness: u8, sample_count: u32 }

fn origin_of(piece: Note) -> Origin {
  Origin {
    id: piece.id(),
    codec_id: piece.codec_id,
    loudness: piece.loudness(),
    sample_count: piece.whole_sample_count(),
  }
}

fn longer_of(a: [u8], b: [u8]) -> [u8] fails Mismatched {
  if a.starts_with(b) { return a }
  if b.starts_with(a) { return b }
  fail Mismatched {}
}
