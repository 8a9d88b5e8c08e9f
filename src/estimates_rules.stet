// The terms that the estimates' claims use, and the lemmas that prove them.

part of codebooks

proof fn energies_are_moderate(group: [Block]) {
  require are_moderate(group)
  claim every vector in group { is_energy(energy_of(vector)) } by {
    sketches.energy_is_moderate(vector, 0, 1)
  }
}

proof fn all_fit(group: [Block], max_energy: F32, length: F32) {
  require are_moderate(group), every vector in group { energy_of(vector) <= max_energy }
  require is_length(length), sketches.is_within(max_energy, length)
  claim every vector in group { fits(vector, factor_for(length)) } by {
    sketches.a_length_gives_a_factor(vector, max_energy, length)
  }
}

spec fn value_in(bands: [Band], index: Int, at: Int) -> i16 {
  if bands.size != band_count or not (0 <= index < entry_count and 0 <= at < block_size) {
    return 0
  }

  bands[at / 2 / band_pairs][index / 16][at / 2 % band_pairs][index % 16 * 2 + at % 2]
}

spec fn sketch_in(bands: [Band], index: Int) -> [i16] {
  opaque

  claim result.size == block_size
  claim every at, value in result { value == value_in(bands, index, at) }

  range_list(0, block_size).map(at => value_in(bands, index, at))
}

// Whether the bands have sketches of the first few entries, wherever the factor allows one.
spec fn hold_sketches(bands: [Band], entries: [Block], factor: F32, count: Int) -> Bool {
  count <= entries.size and every index in 0..count {
    is_sketch(sketch_in(bands, index), entries[index], factor) or not fits(entries[index], factor)
  }
}

// Whether the first few values of a row's sketches were stored, and nothing else changed.
spec fn is_stored(
  after: [Band],
  before: [Band],
  row: Int,
  sketched: [Sketch; 16],
  size: Int,
) -> Bool {
  every index in 0..entry_count {
    every at in 0..block_size {
      value_in(after, index, at)
        == if index / 16 == row and at < size {
          sketched[index % 16][at]
        } else {
          value_in(before, index, at)
        }
    }
  }
}

// Whether the first few lanes gained their two products, wherever the sum fits.
spec fn are_added(
  after: Lanes,
  before: Lanes,
  pairs: [i16; 32],
  first: Int,
  second: Int,
  count: Int,
) -> Bool {
  count <= 16 and every k in 0..count {
    sum = before[k] + pairs[2 * k] * first + pairs[2 * k + 1] * second
    after[k] == sum or not (-max_dot <= sum <= max_dot)
  }
}

spec fn is_exact(dot: i32, a: [i16], b: [i16], size: Int) -> Bool {
  dot == exact_dot(a, b, size) or not (is_short(a) and is_short(b))
}

spec fn is_exact_row(dots: Lanes, bands: [Band], row: Int, target: Sketch, size: Int) -> Bool {
  opaque

  every k in 0..16 {
    is_exact(dots[k], sketch_in(bands, 16 * row + k), target, size)
  }
}

spec fn are_exact(dots: Table, bands: [Band], target: Sketch) -> Bool {
  every row in 0..row_count { is_exact_row(dots[row], bands, row, target, block_size) }
}

// Whether the sums have `done` values, and the next band as far as that row and pair.
spec fn are_summed(
  dots: Table,
  bands: [Band],
  target: Sketch,
  done: Int,
  row: Int,
  pair: Int,
) -> Bool {
  every r in 0..row_count {
    pairs = if r < row { band_pairs } else if r == row { pair } else { 0 }
    is_exact_row(dots[r], bands, r, target, done + 2 * pairs)
  }
}

proof fn sums_never_wrap(
  after: Lanes,
  before: Lanes,
  bands: [Band],
  target: Sketch,
  number: Int,
  row: Int,
  pair: Int,
) {
  spec at = 2 * (number * band_pairs + pair)

  require bands.size == band_count, 0 <= number < band_count
  require 0 <= row < row_count, 0 <= pair < band_pairs, is_exact_row(before, bands, row, target, at)
  require are_added(after, before, bands[number][row][pair], target[at], target[at + 1], 16)

  claim is_exact_row(after, bands, row, target, at + 2)

  prove every k in 0..16 {
    is_exact(after[k], sketch_in(bands, 16 * row + k), target, at + 2)
  } by {
    entry = sketch_in(bands, 16 * row + k)
    prove entry[at] == bands[number][row][pair][2 * k]
    prove entry[at + 1] == bands[number][row][pair][2 * k + 1]
    if is_short(entry) and is_short(target) { sketches.dots_are_small(entry, target, at + 2) }
  }
}

spec fn is_handicap(handicap: i32, half_energy: F32, scale: F64, index: Int) -> Bool {
  opaque

  0 <= handicap <= max_dot
    and handicap % 128 == 127 - index
    and 0.0 <= half_energy <= 2e14
    and stands_for(handicap, half_energy, scale, scores.handicap_error)
}

spec fn number_at(table: Table, index: Int) -> i32 {
  if 0 <= index < entry_count { table[index / 16][index % 16] } else { 0 }
}

// Whether the proofs cover targets that are sketched by the factor.
spec fn Codebook.suits(self, factor: F32) -> Bool {
  are_moderate(@entries) and are_balanced(factor_for(@max_length), factor)
}

spec fn Codebook.scale_for(self, factor: F32) -> F64 {
  sketches.times(factor_for(@max_length), factor)
}

spec fn Codebook.has_handicaps(self, handicaps: Table, factor: F32, count: Int) -> Bool {
  count <= entry_count and every index in 0..count {
    is_handicap(number_at(handicaps, index), @half_energies[index], @scale_for(factor), index)
  }
}

spec fn estimate_at(dots: Table, handicaps: Table, index: Int) -> i32 {
  opaque

  estimate(number_at(dots, index), number_at(handicaps, index))
}

// The error bound. An entry's estimate is within max_error of its score, and ends in its index. Its
// dot product is as close.
spec fn is_estimated(
  dots: Table,
  handicaps: Table,
  index: Int,
  entry: Block,
  target: Block,
  scale: F64,
) -> Bool {
  estimate_at(dots, handicaps, index) & 127 == index
    and stands_for(estimate_at(dots, handicaps, index), score_of(entry, target), scale, max_error)
    and stands_for(
      number_at(dots, index),
      float_dot(entry, target, block_size),
      scale,
      scores.dot_error,
    )
}

spec fn Codebook.has_estimates(
  self,
  dots: Table,
  handicaps: Table,
  target: Block,
  scale: F64,
) -> Bool {
  opaque

  every index, entry in @entries { is_estimated(dots, handicaps, index, entry, target, scale) }
}

proof fn estimates_are_close(
  codebook: Codebook,
  dots: Table,
  handicaps: Table,
  sketched: Sketch,
  target: Block,
  factor: F32,
) {
  spec scale = codebook.scale_for(factor)

  require codebook.suits(factor), codebook.has_handicaps(handicaps, factor, entry_count)
  require is_sketch(sketched, target, factor), are_exact(dots, codebook.bands, sketched)

  claim codebook.has_estimates(dots, handicaps, target, scale)

  entry_factor = factor_for(codebook.max_length)
  prove every index, entry in codebook.entries {
    is_estimated(dots, handicaps, index, entry, target, scale)
  } by {
    values = sketch_in(codebook.bands, index)
    (dot, handicap) = (number_at(dots, index), number_at(handicaps, index))
    prove is_exact_row(dots[index / 16], codebook.bands, index / 16, sketched, block_size)
    prove is_handicap(handicap, energy_of(entry) / 2.0, scale, index)
    sketches.dots_are_small(values, sketched, block_size)
    scores.dots_are_close(values, sketched, entry, target, entry_factor, factor)
    scores.an_estimate_is_close(
      estimate(dot, handicap),
      dot,
      handicap,
      float_dot(entry, target, block_size),
      energy_of(entry) / 2.0,
      scale,
    )
  }
}
