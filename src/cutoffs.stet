// Says which stages a cutoff keeps, and proves what follows from that. The trimmer claims to agree.

import ./stages { Level, Stage, level_count }

// Keeps each stage that ranks above the level, and the first few ties, which are the stages at it.
pub data Cutoff { level: Level, ties: Int }

// Whether each later stage follows one that ranks at least as high.
pub spec fn in_order(stages: [Stage]) -> Bool {
  every i, stage in stages {
    stage.is_first() or (i > 0 and stage.rank() <= stages[i - 1].rank())
  }
}

pub spec fn first_stages(stages: [Stage]) -> [Stage] { stages.filter(stage => stage.is_first()) }

pub spec fn count_at(stages: [Stage], level: Int) -> Int {
  stages.count(stage => stage.rank() == level)
}

// How many stages rank at the level or above it.
pub spec fn count_from(stages: [Stage], level: Int) -> Int {
  stages.count(stage => stage.rank() >= level)
}

pub spec fn stays(stages: [Stage], at: Int, level: Int, ties: Int) -> Bool {
  stage = stages.get(at) else return false
  stage.rank() > level or (stage.rank() == level and count_at(stages[..at], level) < ties)
}

pub spec fn kept(stages: [Stage], level: Int, ties: Int) -> [Stage] {
  claim result.size <= stages.size

  last = stages.last() else return []
  earlier = kept(stages[..stages.size - 1], level, ties)
  if stays(stages, stages.size - 1, level, ties) { earlier + [last] } else { earlier }
}

// Whether some cutoff turns the original into the trimmed stages.
pub spec fn is_cut_from(trimmed: [Stage], original: [Stage]) -> Bool {
  any cutoff: Cutoff { trimmed == kept(original, cutoff.level, cutoff.ties) }
}

pub proof fn keeps_first_stages(stages: [Stage], level: Level, ties: Int) {
  claim first_stages(kept(stages, level, ties)) == first_stages(stages)

  if stages.size > 0 { keeps_first_stages(stages[..stages.size - 1], level, ties) }
}

pub proof fn keeps_only_first_stages(stages: [Stage]) {
  claim kept(stages, level_count - 1, 0) == first_stages(stages)

  if stages.size > 0 { keeps_only_first_stages(stages[..stages.size - 1]) }
}

// A stage is never kept without those before it. Every Note's stages are in order.
pub proof fn keeps_the_stage_before(stages: [Stage], at: Int, level: Level, ties: Int) {
  require in_order(stages), 0 <= at < stages.size, not stages[at].is_first()
  claim if stays(stages, at, level, ties) { stays(stages, at - 1, level, ties) }
}

pub proof fn keeps_the_order(stages: [Stage], level: Level, ties: Int) {
  require in_order(stages)
  claim in_order(kept(stages, level, ties))

  if stages.size > 0 { keeps_the_order(stages[..stages.size - 1], level, ties) }
}

pub proof fn kept_size(stages: [Stage], level: Level, ties: Int) {
  claim kept(stages, level, ties).size
    == count_from(stages, level + 1) + min(max(ties, 0), count_at(stages, level))
  claim count_from(stages, level) == count_from(stages, level + 1) + count_at(stages, level)

  if stages.size > 0 { kept_size(stages[..stages.size - 1], level, ties) }
}

pub proof fn counts_at_the_ends(stages: [Stage]) {
  claim count_from(stages, 0) == stages.size
  claim count_from(stages, level_count) == first_stages(stages).size
  claim every past in 1..3 {
    count_from(stages, level_count + past) <= first_stages(stages).size
  }

  if stages.size > 0 { counts_at_the_ends(stages[..stages.size - 1]) }
}

pub proof fn kept_join(front: [Stage], back: [Stage], level: Level, ties: Int) {
  claim kept(front + back, level, ties)
    == kept(front, level, ties) + kept(back, level, ties - count_at(front, level))

  if back.size > 0 { kept_join(front, back[..back.size - 1], level, ties) }
}

spec fn is_as_strict(level: Int, ties: Int, other_level: Int, other_ties: Int) -> Bool {
  level > other_level or (level == other_level and ties <= other_ties)
}

proof fn kept_count(stages: [Stage], level: Level, ties: Int, counted: Int) {
  claim count_at(kept(stages, level, ties), counted)
    == if counted > level {
      count_at(stages, counted)
    } else if counted == level {
      min(max(ties, 0), count_at(stages, level))
    } else {
      0
    }

  if stages.size > 0 { kept_count(stages[..stages.size - 1], level, ties, counted) }
}

// Of two cutoffs in a row, only the stricter matters.
proof fn stricter_wins(
  stages: [Stage],
  level: Level,
  ties: Int,
  next_level: Level,
  next_ties: Int,
) {
  claim kept(kept(stages, level, ties), next_level, next_ties)
    == if is_as_strict(level, ties, next_level, next_ties) {
      kept(stages, level, ties)
    } else {
      kept(stages, next_level, next_ties)
    }

  if stages.size > 0 {
    earlier = stages[..stages.size - 1]
    stricter_wins(earlier, level, ties, next_level, next_ties)
    kept_count(earlier, level, ties, next_level)
  }
}

pub proof fn shorter_or_same(stages: [Stage], level: Level, ties: Int) {
  claim kept(stages, level, ties).size < stages.size or kept(stages, level, ties) == stages

  if stages.size > 0 { shorter_or_same(stages[..stages.size - 1], level, ties) }
}

pub proof fn cutting_nothing_is_a_cut(stages: [Stage]) {
  require stages.size <= Int.max_value()
  claim is_cut_from(stages, stages)

  kept_size(stages, 0, stages.size)
  shorter_or_same(stages, 0, stages.size)
}

pub proof fn two_cuts_are_a_cut(original: [Stage], once: [Stage], twice: [Stage]) {
  require is_cut_from(once, original), is_cut_from(twice, once)
  claim is_cut_from(twice, original)

  prove every x: Cutoff {
    every y: Cutoff {
      if once == kept(original, x.level, x.ties) and twice == kept(once, y.level, y.ties) {
        is_cut_from(twice, original)
      }
    }
  } by {
    stricter_wins(original, x.level, x.ties, y.level, y.ties)
  }
}

// One of the two is the other with a stricter cutoff applied, which cut nothing if the sizes match.
pub proof fn size_decides_the_cut(original: [Stage], a: [Stage], b: [Stage]) {
  require is_cut_from(a, original), is_cut_from(b, original), a.size == b.size
  claim a == b

  prove every x: Cutoff {
    every y: Cutoff {
      if a == kept(original, x.level, x.ties) and b == kept(original, y.level, y.ties) { a == b }
    }
  } by {
    stricter_wins(original, x.level, x.ties, y.level, y.ties)
    stricter_wins(original, y.level, y.ties, x.level, x.ties)
    shorter_or_same(a, y.level, y.ties)
  }
}

// Whether nothing is left that ranks below a stage that was cut. It doesn't rest on `kept`, so it
// would catch a slip there.
pub spec fn lost_only_the_lowest(trimmed: [Stage], original: [Stage]) -> Bool {
  every rank in 0..2 * level_count {
    count_at(trimmed, rank) == count_at(original, rank)
      or every stage in trimmed { stage.rank() >= rank }
  }
}

pub proof fn a_cut_loses_the_lowest(trimmed: [Stage], original: [Stage]) {
  require is_cut_from(trimmed, original)
  claim lost_only_the_lowest(trimmed, original)

  prove every x: Cutoff {
    if trimmed == kept(original, x.level, x.ties) { lost_only_the_lowest(trimmed, original) }
  } by {
    keeps_nothing_lower(original, x.level, x.ties)
    prove every rank in x.level + 1..2 * level_count {
      count_at(trimmed, rank) == count_at(original, rank)
    } by {
      kept_count(original, x.level, x.ties, rank)
    }
  }
}

proof fn keeps_nothing_lower(stages: [Stage], level: Level, ties: Int) {
  claim every stage in kept(stages, level, ties) { stage.rank() >= level }

  if stages.size > 0 { keeps_nothing_lower(stages[..stages.size - 1], level, ties) }
}

pub spec fn ranked_from(stages: [Stage], lowest: Int) -> [Stage] {
  stages.filter(stage => stage.rank() >= lowest)
}

// A cut that leaves room for the stages from some rank up has kept them all.
pub proof fn a_cut_keeps_what_fits(trimmed: [Stage], original: [Stage], lowest: Int) {
  require is_cut_from(trimmed, original), trimmed.size >= count_from(original, lowest)
  claim ranked_from(trimmed, lowest) == ranked_from(original, lowest)

  prove every x: Cutoff {
    if trimmed == kept(original, x.level, x.ties) {
      ranked_from(trimmed, lowest) == ranked_from(original, lowest)
    }
  } by {
    keeps_what_fits(original, x.level, x.ties, lowest)
  }
}

proof fn keeps_what_fits(stages: [Stage], level: Level, ties: Int, lowest: Int) {
  spec left = kept(stages, level, ties)

  claim level < lowest or left.size <= count_from(stages, lowest)
  claim if level < lowest or left.size == count_from(stages, lowest) {
    ranked_from(left, lowest) == ranked_from(stages, lowest)
  }

  if stages.size > 0 {
    keeps_what_fits(stages[..stages.size - 1], level, ties, lowest)
  }
}

// Of two endings of one list that have as many first stages, one that opens a block is no longer.
pub proof fn as_many_blocks_reach_as_far(
  front_a: [Stage],
  a: [Stage],
  front_b: [Stage],
  b: [Stage],
) {
  require front_a + a == front_b + b, in_order(a), first_stages(a).size == first_stages(b).size
  claim a.size <= b.size

  if a.size > b.size {
    extra = a.size - b.size
    prove a[extra..] == b
    prove a[0].is_first()
  }
}
