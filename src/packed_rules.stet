// The terms that the claims on packed stages use, and the lemmas that prove them.

part of packed

pub spec fn unpack(bytes: [u8]) -> [Stage] {
  claim result.size == bytes.size / stage_size
  claim every i, stage in result { stage.word == word_at(bytes, i) }

  range_list(0, bytes.size / stage_size).map(i => Stage { word: word_at(bytes, i) })
}

spec fn word_at(bytes: [u8], index: Int) -> u32 {
  at = stage_size * index
  if at < 0 or at + stage_size > bytes.size { return 0 }
  u32(
    Int(bytes[at])
      + 256 * (Int(bytes[at + 1]) + 256 * (Int(bytes[at + 2]) + 256 * Int(bytes[at + 3])))
  )
}

pub proof fn stages_decide_the_bytes(a: [u8], b: [u8]) {
  require unpack(a) == unpack(b), a.size == b.size, a.size % stage_size == 0
  claim a == b
}

pub spec fn pack(stages: [Stage]) -> [u8] { stages.flat_map(stage => stage.word.le_bytes()) }

pub proof fn packing_undoes_unpacking(bytes: [u8]) {
  require bytes.size % stage_size == 0
  claim pack(unpack(bytes)) == bytes

  if bytes.size > 0 {
    packing_undoes_unpacking(bytes[..bytes.size - stage_size])
    unpacks_a_part(bytes, 0, bytes.size / stage_size - 1)
  }
}

// Whether there's no rise among the first `size` stages.
pub spec fn never_rises(stages: [Stage], size: Int) -> Bool {
  if size <= 1 or size > stages.size { return true }
  last = stages[size - 1]
  never_rises(stages, size - 1) and (last.is_first() or last.rank() <= stages[size - 2].rank())
}

// Whether the leading `size` stages of the copy are all of the original's first stages.
pub spec fn holds_firsts(copied: [Stage], size: Int, original: [Stage]) -> Bool {
  0 <= size <= copied.size and copied[..size] == first_stages(original)
}

proof fn rises_by_ranks(stages: [Stage], start: Int, ranks: [i32], before: [i32], size: Int) {
  require 1 <= start <= stages.size - size, 0 <= size <= ranks.size, size <= before.size
  require every k in 0..size {
    ranks[k] == stages[start + k].rank() and before[k] == stages[start - 1 + k].rank()
  }

  claim never_rises(stages, start + size)
    == (never_rises(stages, start)
      and every k in 0..size { ranks[k] >= level_count or ranks[k] <= before[k] })

  if size > 0 { rises_by_ranks(stages, start, ranks, before, size - 1) }
}

spec fn has_lane(mask: u8, lane: Int) -> Bool { 0 <= lane < 8 and (mask >> lane) & 1 == 1 }

spec fn lanes_below(mask: u8, lane: Int) -> Int {
  claim 0 <= result <= max(lane, 0)

  if lane <= 0 { 0 } else { lanes_below(mask, lane - 1) + Int(has_lane(mask, lane - 1)) }
}

spec fn is_mask_above(mask: u8, words: [u32; 8], above: Int) -> Bool {
  every k in 0..8 { has_lane(mask, k) == (words[k] % 256 > above) }
}

spec fn marks_firsts(mask: u8, stages: [Stage]) -> Bool {
  stages.size == 8 and every k in 0..8 { has_lane(mask, k) == stages[k].is_first() }
}

proof fn table_lists_the_lane(mask: u8, lane: Int) {
  require has_lane(mask, lane)
  claim lanes_in[mask][lanes_below(mask, lane)] == lane

  prove every m in 0..256 {
    every k in 0..8 {
      if has_lane(u8(m), k) { lanes_in[m][lanes_below(u8(m), k)] == k }
    }
  }
}

spec fn ranked_above(stages: [Stage], above: Int) -> [Stage] {
  stages.filter(stage => stage.rank() > above)
}

proof fn gathers_in_order(
  stages: [Stage],
  words: [u32; 8],
  mask: u8,
  gathered: [u32; 8],
  above: Int,
  size: Int,
) {
  require stages.size == 8, 0 <= size <= 8, is_mask_above(mask, words, above)
  require every k in 0..8 { words[k] == stages[k].word }
  require every k in 0..8 { gathered[k] == words[lanes_in[mask][k]] }
  claim ranked_above(stages[..size], above).size == lanes_below(mask, size)
  claim every k, stage in ranked_above(stages[..size], above) { stage.word == gathered[k] }

  if size > 0 {
    gathers_in_order(stages, words, mask, gathered, above, size - 1)
    if has_lane(mask, size - 1) { table_lists_the_lane(mask, size - 1) }
  }
}

proof fn counts_the_ties(
  stages: [Stage],
  words: [u32; 8],
  from_level: u8,
  above_level: u8,
  level: Int,
  size: Int,
) {
  require stages.size == 8, 0 <= size <= 8, every k in 0..8 { words[k] == stages[k].word }
  require is_mask_above(from_level, words, level - 1), is_mask_above(above_level, words, level)
  claim count_at(stages[..size], level)
    == lanes_below(from_level, size) - lanes_below(above_level, size)

  if size > 0 {
    counts_the_ties(stages, words, from_level, above_level, level, size - 1)
  }
}

// Whether the first few words were written over the stages from a position on.
spec fn is_stored(after: [Stage], before: [Stage], to: Int, words: [u32; 8], size: Int) -> Bool {
  after.size == before.size and size <= 8 and every i, stage in after {
    stage.word == if to <= i < to + size { words[i - to] } else { before[i].word }
  }
}

// Whether those of `taken` stages that rank high enough, which are `added`, were moved forward.
spec fn is_moved(
  after: [Stage],
  before: [Stage],
  from: Int,
  taken: Int,
  to: Int,
  added: Int,
  above: Int,
) -> Bool {
  0 <= to <= from
    and 0 <= added <= taken
    and from + taken <= before.size
    and after.size == before.size
    and after[from + taken..] == before[from + taken..]
    and after[..to + added] == before[..to] + ranked_above(before[from..from + taken], above)
}

// Whether the first `size` stages are what the cutoff keeps of the original's first `at`, and those
// after `at` are untouched.
spec fn is_kept_up_to(
  at: Int,
  size: Int,
  stages: [Stage],
  original: [Stage],
  cutoff: Cutoff,
) -> Bool {
  0 <= size <= at <= original.size
    and stages.size == original.size
    and stages[at..] == original[at..]
    and stages[..size] == kept(original[..at], cutoff.level, cutoff.ties)
}

proof fn keeps_more(
  at: Int,
  size: Int,
  before: [Stage],
  original: [Stage],
  cutoff: Cutoff,
  taken: Int,
  added: Int,
  after: [Stage],
  above: Int,
) {
  require is_kept_up_to(at, size, before, original, cutoff),
    is_moved(after, before, at, taken, size, added, above)
  require acts_as(above, cutoff.level, cutoff.ties - count_at(original[..at], cutoff.level), taken)
  claim is_kept_up_to(at + taken, size + added, after, original, cutoff)
  claim count_at(original[..at + taken], cutoff.level)
    == count_at(original[..at], cutoff.level) + count_at(before[at..at + taken], cutoff.level)

  next = before[at..at + taken]
  cutoffs.kept_join(original[..at], next, cutoff.level, cutoff.ties)
  kept_is_a_filter(next, cutoff.level, cutoff.ties - count_at(original[..at], cutoff.level), above)
}

// A cutoff is a plain threshold for the next few stages if it has a tie for each of them, or none.
spec fn acts_as(above: Int, level: Int, ties: Int, size: Int) -> Bool {
  (above == level - 1 and ties >= size) or (above == level and ties <= 0)
}

proof fn kept_is_a_filter(stages: [Stage], level: Level, ties: Int, above: Int) {
  require acts_as(above, level, ties, stages.size)
  claim kept(stages, level, ties) == ranked_above(stages, above)

  if stages.size > 0 {
    kept_is_a_filter(stages[..stages.size - 1], level, ties, above)
  }
}

pub proof fn unpacks_a_part(bytes: [u8], start: Int, end: Int) {
  require 0 <= start <= end <= bytes.size / stage_size
  claim unpack(bytes[stage_size * start..stage_size * end]) == unpack(bytes)[start..end]
}

// Chunks that overlap by one stage can be checked separately.
pub proof fn chunks_add_up(stages: [Stage], start: Int, end: Int) {
  require 0 <= start < end <= stages.size
  claim never_rises(stages, end)
    == (never_rises(stages, start + 1) and never_rises(stages[start..end], end - start))
  claim count_from(stages[..end], level_count)
    == count_from(stages[..start + 1], level_count)
      + count_from(stages[start..end], level_count)
      - Int(stages[start].is_first())
  decreases end

  if end > start + 1 { chunks_add_up(stages, start, end - 1) }
}

pub proof fn never_rising_is_order(stages: [Stage], size: Int) {
  require 0 <= size <= stages.size
  claim cutoffs.in_order(stages[..size])
    == (size == 0 or (stages[0].is_first() and never_rises(stages, size)))

  if size > 0 { never_rising_is_order(stages, size - 1) }
}
