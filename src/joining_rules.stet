// The terms that joining's claims use, and the lemmas that prove them.

part of joining

import ./cutoffs
import ./stacks { is_front_of }

// Whether two copies of a block have the same stages, as far as both go.
pub spec fn agree(a: [Stage], b: [Stage]) -> Bool { is_front_of(a, b) or is_front_of(b, a) }

pub spec fn belong_together(pieces: [Note]) -> Bool {
  every piece in pieces { are_of_one_note(piece, pieces[0]) } and copies_agree(pieces)
}

pub spec fn copies_agree(pieces: [Note]) -> Bool {
  every a in pieces {
    every b in pieces { overlaps_agree(a, b) }
  }
}

pub spec fn overlaps_agree(a: Note, b: Note) -> Bool {
  every n in b.first_block()..b.end_block() { not a.covers(n) or agree(a.block(n), b.block(n)) }
}

pub spec fn is_covered(n: Int, pieces: [Note]) -> Bool {
  any piece in pieces { piece.covers(n) }
}

pub spec fn is_first_missing(sample: Int, pieces: [Note]) -> Bool {
  if pieces.size == 0 { return sample == 0 }
  0 <= sample < pieces[0].whole_sample_count()
    and sample % 64 == 0
    and not is_covered(sample / 64, pieces)
    and every n in 0..sample / 64 { is_covered(n, pieces) }
}

pub spec fn is_joined_from(note: Note, pieces: [Note]) -> Bool {
  not note.is_piece
    and pieces.size > 0
    and note.sample_count == pieces[0].whole_sample_count()
    and note.codec_id == pieces[0].codec_id
    and note.loudness() == pieces[0].loudness()
    and every n in 0..note.end_block() { is_longest_copy(note.block(n), n, pieces) }
}

spec fn is_longest_copy(block: [Stage], n: Int, pieces: [Note]) -> Bool {
  any piece in pieces { piece.covers(n) and piece.block(n) == block }
    and every piece in pieces { not piece.covers(n) or is_front_of(piece.block(n), block) }
}

// A block that the run doesn't cover has no stages.
spec fn Run.block(self, n: Int) -> [Stage] {
  if @first <= n < @end() { packed.unpack(@blocks[n - @first]) } else { [] }
}

spec fn is_packed_block(bytes: [u8]) -> Bool {
  bytes.size > 0 and bytes.size % stage_size == 0 and stacks.is_one_block(packed.unpack(bytes))
}

spec fn Run.is_sound(self) -> Bool {
  every block in @blocks { is_packed_block(block) }
}

spec fn Run.is_run_of(self, piece: Note) -> Bool {
  @is_sound()
    and @first == piece.first_block()
    and @end() == piece.end_block()
    and every n in @first..@end() { @block(n) == piece.block(n) }
}

spec fn are_runs_of(runs: [Run], pieces: [Note]) -> Bool {
  every piece in pieces {
    any run in runs { run.is_run_of(piece) }
  }
    and every run in runs {
      any piece in pieces { run.is_run_of(piece) }
    }
}

spec fn Run.agrees_with(self, other: Run) -> Bool {
  every n in other.first..other.end() { agree(@block(n), other.block(n)) }
}

spec fn all_agree(runs: [Run]) -> Bool {
  every a in runs {
    every b in runs { a.agrees_with(b) }
  }
}

// Whether this is `a`, with each block before `end` taken from `b` if that has a longer copy.
spec fn Run.has_the_longer(self, a: Run, b: Run, end: Int) -> Bool {
  @is_sound() and @first == a.first and @end() == max(a.end(), end) and every n in @first..@end() {
    @block(n) == if n < end and b.block(n).size > a.block(n).size { b.block(n) } else { a.block(n) }
  }
}

// Whether each block that this covers is the longest copy among the runs.
spec fn Run.is_merged_from(self, runs: [Run]) -> Bool {
  @is_sound() and every n in @first..@end() { is_longest_of(@block(n), n, runs) }
}

spec fn is_longest_of(block: [Stage], n: Int, runs: [Run]) -> Bool {
  any run in runs { run.first <= n < run.end() and run.block(n) == block }
    and every run in runs { is_front_of(run.block(n), block) }
}

spec fn Run.is_opening_of(self, runs: [Run]) -> Bool {
  @first == 0
    and @is_merged_from(runs)
    and every run in runs { run.end() <= @end() or run.first > @end() }
}

// Whether the stages are the run's first few blocks, one after another.
spec fn Run.is_laid_out(self, stages: [Stage], count: Int) -> Bool {
  cutoffs.in_order(stages)
    and stacks.blocks_in(stages) == count
    and every n in 0..count { stacks.block_of(stages, n) == @block(n) }
}

proof fn lays_out_one_more(run: Run, stages: [Stage], count: Int) {
  require run.is_sound(), run.first == 0, 0 <= count < run.end(), run.is_laid_out(stages, count)
  claim run.is_laid_out(stages + run.block(count), count + 1)

  stacks.the_only_block(run.block(count))
  prove every n in 0..count + 1 {
    stacks.block_of(stages + run.block(count), n) == run.block(n)
  } by {
    stacks.block_of_a_join(stages, run.block(count), n)
  }
}

proof fn fronts_match(front: [u8], whole: [u8]) {
  require front.size % stage_size == 0, whole.size % stage_size == 0
  claim whole.starts_with(front) == is_front_of(packed.unpack(front), packed.unpack(whole))

  if front.size <= whole.size {
    packed.unpacks_a_part(whole, 0, front.size / stage_size)
    packed.packing_undoes_unpacking(front)
  }
}

// A copy agrees with every other copy of its block if it agrees with the longest.
proof fn the_longest_speaks_for_all(merged: Run, runs: [Run], next: Run) {
  require all_agree(runs), merged.is_merged_from(runs), merged.first <= next.first
  require every run in runs { run.end() <= merged.end() }
  claim all_agree(runs + [next]) == merged.agrees_with(next)
}

proof fn merges_one_more(before: Run, after: Run, runs: [Run], next: Run) {
  require before.is_merged_from(runs), before.first <= next.first <= before.end(), next.is_sound()
  require every run in runs { run.end() <= before.end() }
  require before.agrees_with(next), after.has_the_longer(before, next, next.end())
  claim after.is_merged_from(runs + [next])
}

proof fn runs_agree_as_pieces_do(runs: [Run], pieces: [Note]) {
  require are_runs_of(runs, pieces)
  claim all_agree(runs) == copies_agree(pieces)
}

proof fn opens_the_pieces(opening: Run, runs: [Run], pieces: [Note]) {
  require are_runs_of(runs, pieces), opening.is_opening_of(runs)
  claim not is_covered(opening.end(), pieces)
  claim opening.end() == 0 or is_covered(opening.end() - 1, pieces)
  claim every n in 0..opening.end() {
    is_covered(n, pieces) and is_longest_copy(opening.block(n), n, pieces)
  }
}

pub proof fn parts_join_into_a_part(note: Note, pieces: [Note], sent: Note, is_exact: Bool) {
  require is_joined_from(note, pieces), every piece in pieces { piece.is_part_of(sent, is_exact) }
  claim every n in 0..note.end_block() {
    note.block(n).size > 0
      and is_front_of(note.block(n), sent.block(n))
      and (not is_exact or note.block(n) == sent.block(n))
  } by {
    cutoffs.counts_at_the_ends(note.stages())
  }
}
