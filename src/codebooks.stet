// A codebook gives each byte a vector, and finds the byte whose vector is nearest to a block.
//
// Sound is as likely upside down, so a code's low seven bits choose an entry, and its top bit
// negates it. That halves the search, and gives each entry twice as much to learn from.
//
// The squared distance to an entry is |target|² - 2 (target·entry - |entry|² / 2), so the nearest
// has the most in those parentheses, which is its score. Training and encoding spend nearly all of
// their time on those. So they're first estimated in 16-bit integers, at twice the speed of floats,
// and only worked out in floats when the estimates are too close to call, about once in a hundred.
//
// That's proved to give the floats' answer, in three steps. sketches.stet shows that the integers
// can't wrap, scores.stet bounds an estimate's error, and leaders_rules.stet covers the choice.

part estimates, estimates_rules, leaders_rules

import masks
import ./blocks { Block, block_size }
import ./scores { are_balanced, clear_lead, float_dot, grade_of, max_error, score_of, stands_for }
import ./sketches {
  Sketch, are_moderate, exact_dot, factor_for, fits, is_energy, is_length, is_short, is_sketch,
  max_dot, min_length, sketch, sketch_length,
}
import ./vectors { Row, energy_of, group_size }

pub const entry_count = 128
const row_count = entry_count / 16

pub type EntryIndex = Int where 0 <= it < entry_count
pub type Entries = List<Block> where it.size == entry_count

pub type Codebook {
  pub readonly entries: Entries,
  half_energies: [F32; entry_count],
  bands: List<Band>,
  max_length: F32,
}
  claim @bands.size == band_count
  claim every i, entry in @entries { identical(@half_energies[i], energy_of(entry) / 2.0) }
  claim hold_sketches(@bands, @entries, factor_for(@max_length), entry_count)
  claim if are_moderate(@entries) {
    is_length(@max_length)
      and @max_length >= min_length
      and every entry in @entries { fits(entry, factor_for(@max_length)) }
  }

pub simd fn Codebook.new(take entries: Entries) -> Codebook {
  claim identical(result.entries, old entries)

  proof if are_moderate(entries) { energies_are_moderate(entries) }
  var half_energies = [F32(0); entry_count], max_energy = F32(0)
  for start in 0..entry_count by group_size {
    invariant every i in 0..start { identical(half_energies[i], energy_of(entries[i]) / 2.0) }
    invariant if are_moderate(entries) {
      is_energy(max_energy) and every i in 0..start { energy_of(entries[i]) <= max_energy }
    }

    group = entries[start..start + group_size]
    energies = vectors.energies(group)
    for k in 0..group_size { half_energies[start + k] = energies[k] / 2.0 }
    max_energy = larger(largest_of(energies), max_energy)
  }

  max_length = length_for(max_energy, at_least: min_length)
  proof if are_moderate(entries) { all_fit(entries, max_energy, max_length) }
  Codebook { bands: bands_of(entries, factor_for(max_length)), entries, half_energies, max_length }
}

pub fn index_of(code: u8) -> EntryIndex { code % entry_count }

const signs = List.filled_by(256, code => if code < entry_count { F32(1) } else { -1.0 })

pub inline fn sign_of(code: u8) -> F32 { signs[code] }

// Adds a code's vector to a sum, or with a factor of -1 subtracts it.
pub inline fn Codebook.add_to(self, edit sum: Block, code: u8, factor: F32) {
  entry = @entries[index_of(code)]
  signed = factor * sign_of(code)
  for i in 0..block_size { sum[i] = entry[i].mul_add(signed, sum[i]) }
}

pub simd fn Codebook.subtract_from(self, edit targets: [Block], codes: [u8]) {
  require codes.size == targets.size

  for n, code in codes { @add_to(edit targets[n], code, -1.0) }
}

spec fn grade_at(entries: [Block], index: Int, target: Block) -> Int {
  opaque

  entry = entries.get(index) else return 0
  grade_of(score_of(entry, target))
}

// Of two entries whose scores have the same grade, the later wins.
spec fn is_as_near(entries: [Block], index: Int, other: Int, target: Block) -> Bool {
  (grade, other_grade) = (grade_at(entries, index, target), grade_at(entries, other, target))
  grade > other_grade or (grade == other_grade and index >= other)
}

spec fn is_right_way_up(entries: [Block], code: u8, target: Block) -> Bool {
  entry = entries.get(code % entry_count) else return false
  (code >= entry_count) == (float_dot(entry, target, block_size) < 0.0)
}

// This defines the nearest code, in floats alone.
spec fn is_nearest(entries: [Block], code: u8, target: Block) -> Bool {
  opaque

  is_right_way_up(entries, code, target)
    and every other in 0..entry_count { is_as_near(entries, code % entry_count, other, target) }
}

// If the caller is about to read the entries that are found, it can have them fetched meanwhile.
pub simd fn Codebook.find_nearest(
  self,
  targets: [Block],
  edit codes: [u8],
  should_fetch: Bool = false,
) {
  spec is_covered = are_moderate(@entries) and are_moderate(targets)

  require codes.size == targets.size
  claim if is_covered {
    every n, code in codes { is_nearest(@entries, code, targets[n]) }
  }

  var sketched = [[i16(0); block_size]; group_size], dots = [[[i32(0); 16]; row_count]; group_size]
  var leaders = [Leaders { best: [0; 16], second: [0; 16] }; group_size]
  for start in 0..targets.size by group_size {
    group = targets[start..].first_items(group_size)
    factor = @factor_for_targets(group)
    for n, target in group {
      invariant if is_covered {
        every i in 0..n { is_sketch(sketched[i], group[i], factor) }
      }

      sketched[n] = sketch(target, factor)
    }

    handicaps = @handicaps(factor)

    for n in 0..group.size by 2 {
      targets.prefetch(start + group_size + n)
      targets.prefetch(start + group_size + n + 1)
      (even, odd) = @dots_of_two(sketched[n], sketched[n + 1])
      for row in 0..row_count { (dots[n][row], dots[n + 1][row]) = (even[row], odd[row]) }
      prove dots[n] == even and dots[n + 1] == odd
      leaders[n] = leaders_by_lane(even, handicaps)
      leaders[n + 1] = leaders_by_lane(odd, handicaps)
    }

    Leaders { best, second } =
      leaders_by_target(leaders, proof_only(Contest { dots, handicaps, size: group.size }))
    for n, target in group {
      invariant if is_covered {
        every i in 0..start + n { is_nearest(@entries, codes[i], targets[i]) }
      }

      proof if is_covered {
        estimates_are_close(self, dots[n], handicaps, sketched[n], target, factor)
      }

      if should_fetch { @entries.prefetch(best[n] & 127) }
      codes[start + n] =
        @choose(best[n], second[n], dots[n], handicaps, target, proof_only(@scale_for(factor)))
    }
  }
}

// Takes the leader if it's well ahead and its sign is sure, and otherwise asks the floats.
inline fn Codebook.choose(
  self,
  best: i32,
  second: i32,
  dots: Table,
  handicaps: Table,
  target: Block,
  scale: ProofOnly<F64>,
) -> u8 {
  spec is_covered = @has_estimates(dots, handicaps, target, scale)

  proved require lead(best, second, dots, handicaps, 0, 1, entry_count)
  claim if is_covered { is_nearest(@entries, result, target) }

  index = Int(best & 127)
  dot = Int(dots[index / 16][index % 16])
  floor = Int(best) - clear_lead
  proof if is_covered {
    the_leader_beats_the_rest(self, best, second, dots, handicaps, target, scale)
  }

  if (second < floor) & (dot.abs() > max_error) {
    code_of(index, is_negated: dot < 0)
  } else {
    @nearest_of(shortlist(dots, handicaps, floor), target)
  }
}

inline fn code_of(index: EntryIndex, is_negated: Bool) -> u8 {
  u8(index + entry_count * Int(is_negated))
}

inline fn Codebook.nearest_of(self, candidates: [u64; 2], target: Block) -> u8 {
  claim every other in 0..entry_count {
    if has_entry(candidates[0], candidates[1], other) { beats(@entries, result, other, target) }
  }

  var highest = u32(0), code = u8(0), low = candidates[0], high = candidates[1]
  spec var is_begun = false
  while low | high != 0 {
    invariant if is_begun {
      highest == grade_at(@entries, code % entry_count, target)
        and is_right_way_up(@entries, code, target)
    } else {
      highest == 0
    }

    invariant every other in 0..entry_count {
      if has_entry(low, high, other) {
        other >= code % entry_count
      } else if has_entry(candidates[0], candidates[1], other) {
        is_begun and is_as_near(@entries, code % entry_count, other, target)
      }
    }

    decreases (low, high)

    index = take_first(edit low, edit high)
    var dot = F32(0)
    for i in 0..block_size {
      invariant identical(dot, float_dot(@entries[index], target, i))

      dot = @entries[index][i].mul_add(target[i], dot)
    }

    grade = grade_of(dot.abs() - @half_energies[index])
    prove grade == grade_at(@entries, index, target)
    if grade >= highest {
      (highest, code) = (grade, code_of(index, is_negated: dot < 0.0))
    }

    spec is_begun = true
  }

  code
}

// Removes the first entry from a set that has a bit for each, and returns its index.
inline fn take_first(edit low: u64, edit high: u64) -> Int {
  require low | high != 0
  claim 0 <= result < entry_count
  claim low < old low or (low == old low and high < old high)
  claim every other in 0..entry_count {
    has_entry(low, high, other) == (has_entry(old low, old high, other) and other != result)
  }

  claim every other in 0..result { not has_entry(old low, old high, other) }

  index = masks.first_set_bit(low) + Int(low == 0) * masks.first_set_bit(high)
  high = if low == 0 { masks.clear_first_set_bit(high) } else { high }
  low = masks.clear_first_set_bit(low)
  index
}
