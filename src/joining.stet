// Puts a note together again from its pieces.

part joining_rules

import ./blocks { block_count, block_size }
import ./notes { Note, Origin, are_of_one_note }
import ./packed
import ./stages { Stage, stage_size }

// The pieces are from different notes, or two copies of a block disagree on a stage that both have.
pub data Mismatched {}

pub Mismatched is Shown {
  fn text(self) -> Text { "the pieces don't belong together" }
}

// This is the first sample that no piece covers, counted from 0.
pub data Missing { sample: Int }

pub Missing is Shown {
  fn text(self) -> Text { "no piece has sample {@sample}" }
}

pub fn join(pieces: [Note]) -> Note fails Mismatched | Missing {
  claim never panics
  claim terminates
  claim (fails Mismatched) == not belong_together(pieces)
  claim if fails Missing { sample } { is_first_missing(sample, pieces) }
  claim if succeeds { is_joined_from(result, pieces) }

  origins = pieces.map(piece => piece.origin())
  origin = origins.first() else fail Missing { sample: 0 }
  if origins.any(other => other != origin) { fail Mismatched {} }

  var runs = pieces.map(piece => run_of(piece))
  runs.sort_by(run => run.first)

  proof runs_agree_as_pieces_do(runs, pieces)
  front = opening_run(runs)
  proof opens_the_pieces(front, runs, pieces)
  if front.end() < block_count(origin.sample_count) {
    fail Missing { sample: front.end() * block_size }
  }

  note_of(origin, front.stages())
}

fn note_of(origin: Origin, take stages: List<Stage>) -> Note {
  proved require cutoffs.in_order(stages)
  proved require cutoffs.first_stages(stages).size == block_count(origin.sample_count)
  claim never panics

  Note.of(origin.loudness, origin.codec_id, origin.sample_count, [stages])
    else panic("each block is in order, as it was in its piece")
}

// Consecutive blocks, from the one numbered `first`. Each is its stages' bytes, in some piece.
data Run { first: Size, blocks: List<[u8]> }

fn Run.end(self) -> Int { @first + @blocks.size }

fn run_of(piece: Note) -> Run {
  claim never panics
  claim result.is_run_of(piece)

  proof cutoffs.counts_at_the_ends(piece.stages())
  stages = piece.packed_stages()
  var run = Run { first: Int(piece.start()) / block_size, blocks: [] }, start: Size = 0
  run.blocks.reserve_exact(block_count(piece.sample_count))
  for i in 0..block_count(piece.sample_count) {
    invariant stacks.begins_block(piece.stages(), start, i)
    invariant run.first == piece.first_block() and run.blocks.size == i and run.is_sound()

    end = packed.skip_blocks(stages, start, 1)
    proof stacks.a_block_ends_at_the_next(piece.stages(), start, end, i)
    proof packed.unpacks_a_part(stages, start, end)
    run.blocks.push(stages[stage_size * start..stage_size * end])
    start = end
  }

  run
}

// Returns the longest copy of each block before the first gap. The runs after a gap are merged too,
// since copies may disagree there. Nothing is sized by the whole length, which could be forged.
fn opening_run(sorted: [Run]) -> Run fails Mismatched {
  proved require every run in sorted { run.is_sound() }
  proved require every i, run in sorted {
    every j in i..sorted.size { run.first <= sorted[j].first }
  }

  claim never panics
  claim succeeds == all_agree(sorted)
  claim if succeeds { result.is_opening_of(sorted) }

  var merged = Run { first: 0, blocks: [] }, opening = Run { first: 0, blocks: [] }
  for i, run in sorted {
    // `merged` has the longest copy so far of each block that a later run could overlap.
    invariant all_agree(sorted[..i]) and merged.is_merged_from(sorted[..i])

    if run.first > merged.end() {
      if merged.first == 0 { opening = merged }
      merged = Run { first: run.first, blocks: [] }
    }

    spec before = merged
    proof the_longest_speaks_for_all(before, sorted[..i], run)
    merged = merged.with_run(run)
    proof merges_one_more(before, merged, sorted[..i], run)
  }

  if merged.first == 0 { merged } else { opening }
}

fn Run.with_run(take self, other: Run) -> Run fails Mismatched {
  proved require @first <= other.first <= @end(), @is_sound(), other.is_sound()
  claim never panics
  claim succeeds == (old self).agrees_with(other)
  claim if succeeds { result.has_the_longer(old self, other, other.end()) }

  for i, block in other.blocks {
    invariant @has_the_longer(old self, other, other.first + i)

    at = other.first - @first + i
    proof if at < @blocks.size {
      fronts_match(block, @blocks[at])
      fronts_match(@blocks[at], block)
    }

    if at == @blocks.size {
      @blocks.push(block)
    } else if block.starts_with(@blocks[at]) {
      @blocks[at] = block
    } else if not @blocks[at].starts_with(block) {
      fail Mismatched {}
    }
  }

  self
}

fn Run.stages(self) -> List<Stage> {
  proved require @is_sound(), @first == 0
  claim @is_laid_out(result, @blocks.size)
  claim cutoffs.first_stages(result).size == @blocks.size

  var stages = List<Stage>()
  for n, block in @blocks {
    spec before = stages
    for i in 0..packed.count(block) {
      invariant stages == before + packed.unpack(block)[..i]

      stages.push(packed.stage_at(block, i))
    }

    proof lays_out_one_more(self, before, n)
  }

  stages
}
