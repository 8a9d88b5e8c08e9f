// Puts a note together again from its pieces.

import ./blocks { block_count, block_size }
import ./notes { Note }
import ./packed
import ./stages { Stage, stage_size }

// The pieces are from different notes, or two copies of a block disagree on a stage that both have.
pub data Mismatched {}

pub Mismatched is Shown {
  fn text(self) -> Text { "the pieces don't belong together" }
}

// This is the first sample that no piece covers, counted from 0.
pub data Missing { sample: Int }

pub Missing is Shown {
  fn text(self) -> Text { "no piece has sample {@sample}" }
}

pub fn join(pieces: [Note]) -> Note fails Mismatched | Missing {
  origins = pieces.map(origin_of)
  origin = origins.first() else fail Missing { sample: 0 }
  if origins.any(other => other != origin) { fail Mismatched {} }

  var runs = pieces.map(piece => run_of(piece))
  runs.sort_by(run => run.first)
  front = opening_run(runs)
  if front.end() < block_count(origin.sample_count) {
    fail Missing { sample: front.end() * block_size }
  }

  Note.of(origin.loudness, origin.codec_id, origin.sample_count, [front.stages()])
    else panic("each block is in order, as it was in its piece")
}

// What all of a note's pieces have in common.
data Origin { id: u32, codec_id: u32, loudness: u8, sample_count: u32 }

fn origin_of(piece: Note) -> Origin {
  Origin {
    id: piece.id(),
    codec_id: piece.codec_id,
    loudness: piece.loudness(),
    sample_count: piece.whole_sample_count(),
  }
}

// Consecutive blocks, from the one numbered `first`. Each is its stages' bytes, in some piece.
data Run { first: Size, blocks: List<[u8]> }

fn Run.end(self) -> Int { @first + @blocks.size }

fn run_of(piece: Note) -> Run {
  stages = piece.packed_stages()
  var run = Run { first: Int(piece.start()) / block_size, blocks: [] }, start: Size = 0
  run.blocks.reserve_exact(block_count(piece.sample_count))
  for _ in 0..block_count(piece.sample_count) {
    end = packed.skip_blocks(stages, start, 1)
    run.blocks.push(stages[stage_size * start..stage_size * end])
    start = end
  }

  run
}

// Returns the longest copy of each block before the first gap. The runs after a gap are merged too,
// since copies may disagree there. Nothing here is sized by a length that a forged piece could
// give.
fn opening_run(sorted: [Run]) -> Run fails Mismatched {
  var merged = Run { first: 0, blocks: [] }, opening = Run { first: 0, blocks: [] }
  for run in sorted {
    if run.first > merged.end() {
      if merged.first == 0 { opening = merged }
      merged = Run { first: run.first, blocks: [] }
    }

    merged = merged.with_run(run)
  }

  if merged.first == 0 { merged } else { opening }
}

fn Run.with_run(take self, other: Run) -> Run fails Mismatched {
  require @first <= other.first <= @end()

  for i, block in other.blocks {
    at = other.first - @first + i
    if at == @blocks.size {
      @blocks.push(block)
    } else if block.starts_with(@blocks[at]) {
      @blocks[at] = block
    } else if not @blocks[at].starts_with(block) {
      fail Mismatched {}
    }
  }

  self
}

fn Run.stages(self) -> List<Stage> {
  var stages = List<Stage>()
  stages.reserve_exact(@blocks.sum(block => packed.count(block)))
  for block in @blocks {
    for i in 0..packed.count(block) { stages.push(packed.stage_at(block, i)) }
  }

  stages
}
