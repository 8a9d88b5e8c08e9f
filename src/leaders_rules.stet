// Proves that the leading estimates and the shortlist never leave the nearest entry out.

part of codebooks

// Takes the first `count` entries' estimates, at `start` and every `stride` after it. Says whether
// `best` is one of those, and none of the others is above `second`.
spec fn lead(
  best: i32,
  second: i32,
  dots: Table,
  handicaps: Table,
  start: Int,
  stride: Int,
  count: Int,
) -> Bool {
  opaque

  stride > 0 and any leader in 0..count {
    leader % stride == start
      and estimate_at(dots, handicaps, leader) == best
      and every other in 0..count {
        other % stride != start or other == leader or estimate_at(dots, handicaps, other) <= second
      }
  }
}

spec fn lead_lanes(leaders: Leaders, dots: Table, handicaps: Table, count: Int) -> Bool {
  every k in 0..16 {
    lead(leaders.best[k], leaders.second[k], dots, handicaps, k, 16, count)
  }
}

spec fn are_joined(after: Leaders, before: Leaders, estimated: Lanes) -> Bool {
  every k in 0..16 {
    after.best[k] == max(before.best[k], estimated[k])
      and after.second[k] == max(before.second[k], min(before.best[k], estimated[k]))
  }
}

proof fn a_row_joins(
  after: Leaders,
  before: Leaders,
  estimated: Lanes,
  dots: Table,
  handicaps: Table,
  row: Int,
) {
  require 0 < row < row_count, are_joined(after, before, estimated)
  require lead_lanes(before, dots, handicaps, 16 * row)
  require every k in 0..16 { estimated[k] == estimate(dots[row][k], handicaps[row][k]) }
  claim every k in 0..16 {
    lead(after.best[k], after.second[k], dots, handicaps, k, 16, 16 * row + 16)
  } by {
    prove estimate_at(dots, handicaps, 16 * row + k) == estimated[k]
  }
}

// What decides the estimates for a group of `size` targets.
spec data Contest { dots: [Table; group_size], handicaps: Table, size: Int }

// Whether the row is the nth of those that hold `width` lanes for each target in turn.
spec fn Contest.has_row(self, row: Leaders, n: Int, width: Int) -> Bool {
  opaque

  width > 0 and every k in 0..16 { @has_lane(row, k, n * (16 / width) + k / width, width) }
}

spec fn Contest.has_lane(self, row: Leaders, k: Int, target: Int, width: Int) -> Bool {
  if not (0 <= target < min(@size, group_size) and 0 <= k < 16 and width > 0) { return true }
  lead(row.best[k], row.second[k], @dots[target], @handicaps, k % width, width, entry_count)
}

spec fn is_merged(merged: Leaders, k: Int, a: Leaders, i: Int, b: Leaders, j: Int) -> Bool {
  0 <= k < 16
    and 0 <= i < 16
    and 0 <= j < 16
    and merged.best[k] == max(a.best[i], b.best[j])
    and merged.second[k] == max(min(a.best[i], b.best[j]), max(a.second[i], b.second[j]))
}

spec fn are_halves_merged(merged: Leaders, front: Leaders, back: Leaders, half: Int) -> Bool {
  opaque

  half > 0 and every k in 0..16 {
    at = (k / half * 2 * half + k % half) % 16
    source = if k < 8 { front } else { back }
    is_merged(merged, k, source, at, source, at + half)
  }
}

proof fn halves_merge(
  contest: Contest,
  merged: Leaders,
  front: Leaders,
  back: Leaders,
  n: Int,
  half: Int,
) {
  require half is 1 | 2 | 4 | 8, are_halves_merged(merged, front, back, half)
  require contest.has_row(front, 2 * n, 2 * half), contest.has_row(back, 2 * n + 1, 2 * half)
  claim contest.has_row(merged, n, half)

  prove every k in 0..16 {
    contest.has_lane(merged, k, n * (16 / half) + k / half, half)
  } by {
    at = (k / half * 2 * half + k % half) % 16
    target = n * (16 / half) + k / half
    source = if k < 8 { front } else { back }
    lanes_line_up(k, at, n, half)
    if 0 <= target < min(contest.size, group_size) {
      two_merge(
        source.best[at],
        source.second[at],
        source.best[at + half],
        source.second[at + half],
        contest.dots[target],
        contest.handicaps,
        k % half,
        half,
      )
    }
  }
}

proof fn lanes_line_up(k: Int, at: Int, n: Int, half: Int) {
  spec source_row = if k < 8 { 2 * n } else { 2 * n + 1 }

  require half is 1 | 2 | 4 | 8, 0 <= k < 16, at == (k / half * 2 * half + k % half) % 16

  claim 0 <= at < 16 - half
  claim at % (2 * half) == k % half and (at + half) % (2 * half) == k % half + half
  claim (at + half) / (2 * half) == at / (2 * half)
  claim source_row * (16 / (2 * half)) + at / (2 * half) == n * (16 / half) + k / half
}

proof fn two_merge(
  best: i32,
  second: i32,
  other_best: i32,
  other_second: i32,
  dots: Table,
  handicaps: Table,
  start: Int,
  half: Int,
) {
  spec runner_up = max(min(best, other_best), max(second, other_second))

  require half is 1 | 2 | 4 | 8, 0 <= start < half
  require lead(best, second, dots, handicaps, start, 2 * half, entry_count)
  require lead(other_best, other_second, dots, handicaps, start + half, 2 * half, entry_count)

  claim lead(max(best, other_best), runner_up, dots, handicaps, start, half, entry_count)
}

spec fn has_entry(low: u64, high: u64, index: Int) -> Bool {
  0 <= index < entry_count
    and if index < 64 { has_bit(low, index) } else { has_bit(high, index - 64) }
}

spec fn is_shortlist(
  words: [u64; 2],
  dots: Table,
  handicaps: Table,
  floor: Int,
  count: Int,
) -> Bool {
  every index in 0..count {
    estimate_at(dots, handicaps, index) < floor or has_entry(words[0], words[1], index)
  }
}

spec fn beats(entries: [Block], code: u8, other: Int, target: Block) -> Bool {
  is_right_way_up(entries, code, target) and is_as_near(entries, code % entry_count, other, target)
}

proof fn the_leader_beats_the_rest(
  codebook: Codebook,
  best: i32,
  second: i32,
  dots: Table,
  handicaps: Table,
  target: Block,
  scale: F64,
) {
  spec leader = Int(best & 127)
  spec entries = codebook.entries
  spec dot = number_at(dots, leader)

  require codebook.has_estimates(dots, handicaps, target, scale)
  require lead(best, second, dots, handicaps, 0, 1, entry_count)

  claim estimate_at(dots, handicaps, leader) == best
  claim every other in 0..entry_count {
    other == leader or estimate_at(dots, handicaps, other) <= second
  }

  claim -max_error <= dot <= max_error
    or (dot < 0) == (float_dot(entries[leader], target, block_size) < 0.0)
  claim every other in 0..entry_count {
    estimate_at(dots, handicaps, other) >= best - clear_lead
      or grade_at(entries, other, target) < grade_at(entries, leader, target)
  }

  scores.a_large_dot_has_its_sign(dot, float_dot(entries[leader], target, block_size), scale)
  prove every other in 0..entry_count {
    if estimate_at(dots, handicaps, other) < best - clear_lead {
      grade_at(entries, other, target) < grade_at(entries, leader, target)
    }
  } by {
    (low, high) = (score_of(entries[other], target), score_of(entries[leader], target))
    scores.a_clear_lead_wins(estimate_at(dots, handicaps, other), best, low, high, scale)
  }
}
