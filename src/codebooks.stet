// A codebook gives each byte a vector, and finds the byte whose vector is nearest to a block.
//
// Sound is as likely upside down, so a code's low seven bits choose an entry, and its top bit
// negates it. That halves the search, and gives each entry twice as much to learn from.
//
// The squared distance to an entry is |target|² - 2 (target·entry - |entry|² / 2), so the nearest
// has the most in those parentheses, which is its score. Training and encoding spend nearly all of
// their time on those. So they're first estimated in 16-bit integers, at twice the speed of floats,
// and only worked out in floats when the estimates are too close to call, about once in a hundred.

part estimates, estimates_rules

import masks
import ./blocks { Block, block_size }
import ./scores { are_balanced, float_dot, max_error, score_of, stands_for }
import ./sketches {
  Sketch, are_moderate, exact_dot, factor_for, fits, is_energy, is_length, is_short, is_sketch,
  max_dot, min_length, sketch, sketch_length,
}
import ./vectors { Row, energy_of, group_size }

pub const entry_count = 128
const row_count = entry_count / 16

pub type EntryIndex = Int where 0 <= it < entry_count
pub type Entries = List<Block> where it.size == entry_count

pub type Codebook {
  pub readonly entries: Entries,
  half_energies: [F32; entry_count],
  bands: List<Band>,
  max_length: F32,
}
  claim @bands.size == band_count
  claim every i, entry in @entries { identical(@half_energies[i], energy_of(entry) / 2.0) }
  claim hold_sketches(@bands, @entries, factor_for(@max_length), entry_count)
  claim if are_moderate(@entries) {
    is_length(@max_length)
      and @max_length >= min_length
      and every entry in @entries { fits(entry, factor_for(@max_length)) }
  }

pub simd fn Codebook.new(take entries: Entries) -> Codebook {
  claim identical(result.entries, old entries)

  proof if are_moderate(entries) { energies_are_moderate(entries) }
  var half_energies = [F32(0); entry_count], max_energy = F32(0)
  for start in 0..entry_count by group_size {
    invariant every i in 0..start { identical(half_energies[i], energy_of(entries[i]) / 2.0) }
    invariant if are_moderate(entries) {
      is_energy(max_energy) and every i in 0..start { energy_of(entries[i]) <= max_energy }
    }

    group = entries[start..start + group_size]
    energies = vectors.energies(group)
    prove every i in start..start + group_size {
      identical(energies[i - start], energy_of(entries[i]))
    }

    for k in 0..group_size {
      invariant every i in 0..start + k { identical(half_energies[i], energy_of(entries[i]) / 2.0) }

      half_energies[start + k] = energies[k] / 2.0
    }

    prove if are_moderate(entries) {
      every energy in energies { is_energy(energy) }
    }

    max_energy = larger(largest_of(energies), max_energy)
  }

  max_length = length_for(max_energy, at_least: min_length)
  proof if are_moderate(entries) { all_fit(entries, max_energy, max_length) }
  Codebook { bands: bands_of(entries, factor_for(max_length)), entries, half_energies, max_length }
}

pub fn index_of(code: u8) -> EntryIndex { code % entry_count }

const signs = List.filled_by(256, code => if code < entry_count { F32(1) } else { -1.0 })

pub inline fn sign_of(code: u8) -> F32 { signs[code] }

// Adds a code's vector to a sum, or with a factor of -1 subtracts it.
pub inline fn Codebook.add_to(self, edit sum: Block, code: u8, factor: F32) {
  entry = @entries[index_of(code)]
  signed = factor * sign_of(code)
  for i in 0..block_size { sum[i] = entry[i].mul_add(signed, sum[i]) }
}

pub simd fn Codebook.subtract_from(self, edit targets: [Block], codes: [u8]) {
  require codes.size == targets.size

  for n, code in codes { @add_to(edit targets[n], code, -1.0) }
}

// If the caller is about to read the entries that are found, it can have them fetched meanwhile.
pub simd fn Codebook.find_nearest(
  self,
  targets: [Block],
  edit codes: [u8],
  should_fetch: Bool = false,
) {
  require codes.size == targets.size

  var sketched = [[i16(0); block_size]; group_size], dots = [[[i32(0); 16]; row_count]; group_size]
  var leaders = [Leaders { best: [0; 16], second: [0; 16] }; group_size]
  for start in 0..targets.size by group_size {
    group = targets[start..].first_items(group_size)
    factor = @factor_for_targets(group)
    spec is_covered = are_moderate(@entries) and are_moderate(targets)
    prove if is_covered { are_moderate(group) }
    for n, target in group {
      invariant if is_covered {
        every i in 0..n { is_sketch(sketched[i], group[i], factor) }
      }

      sketched[n] = sketch(target, factor)
    }

    handicaps = @handicaps(factor)

    for n in 0..group.size by 2 {
      invariant every i in 0..n { are_exact(dots[i], @bands, sketched[i]) }

      targets.prefetch(start + group_size + n)
      targets.prefetch(start + group_size + n + 1)
      (even, odd) = @dots_of_two(sketched[n], sketched[n + 1])
      for row in 0..row_count { (dots[n][row], dots[n + 1][row]) = (even[row], odd[row]) }
      prove dots[n] == even and dots[n + 1] == odd
      leaders[n] = leaders_by_lane(even, handicaps)
      leaders[n + 1] = leaders_by_lane(odd, handicaps)
    }

    Leaders { best, second } = leaders_by_target(leaders)
    for n, target in group {
      proof if is_covered {
        estimates_are_close(self, dots[n], handicaps, sketched[n], target, factor)
      }

      index = Int(best[n] & 127)
      if should_fetch { @entries.prefetch(index) }
      dot = Int(dots[n][index / 16][index % 16])
      floor = Int(best[n]) - clear_lead
      codes[start + n] = if (second[n] < floor) & (dot.abs() > max_error) {
        code_of(index, is_negated: dot < 0)
      } else {
        @nearest_of(shortlist(dots[n], handicaps, floor), target)
      }
    }
  }
}

inline fn code_of(index: EntryIndex, is_negated: Bool) -> u8 {
  u8(index + entry_count * Int(is_negated))
}

// This search in floats is what defines the nearest code.
inline fn Codebook.nearest_of(self, candidates: [u64; 2], target: Block) -> u8 {
  var highest = u32(0), code = u8(0), low = candidates[0], high = candidates[1]
  while low | high != 0 {
    decreases (low, high)

    index = masks.first_set_bit(low) + Int(low == 0) * masks.first_set_bit(high)
    high &= high - u64(low == 0)  // This clears its first bit, once low has none.
    low = masks.clear_first_set_bit(low)

    var dot = F32(0)
    for i in 0..block_size { dot = @entries[index][i].mul_add(target[i], dot) }

    // Of two scores that agree to about five digits, the later entry's wins.
    score = (dot.abs() - @half_energies[index]).ordered_bits() >> 7
    if score >= highest {
      (highest, code) = (score, code_of(index, is_negated: dot < 0.0))
    }
  }

  code
}
