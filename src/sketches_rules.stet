// Proves that a sketch is short and close to its vector, so that its dot products fit in 31 bits.
// The lemmas measure F32s in F64, and their constants leave room for each rounding's worst case.

part of sketches

pub spec fn times(value: F32, factor: F32) -> F64 { F64(value) * F64(factor) }

pub spec fn value_fits(value: F32, factor: F32) -> Bool {
  value.abs() <= 1e6 and is_factor(factor) and times(value, factor).abs() <= 32_010.0
}

pub spec fn is_rounded(whole: i16, value: F32, factor: F32) -> Bool {
  value_fits(value, factor) and (F64(whole) - times(value, factor)).abs() <= 0.51
}

pub spec fn are_rounded(values: [i16], vector: Block, factor: F32) -> Bool {
  values.size == block_size
    and every i in 0..block_size { is_rounded(values[i], vector[i], factor) }
}

const rounder_bits = 0x4b01_0000

spec fn is_counted_by_bits(n: Int) -> Bool {
  -32_768 <= n < 32_768 and F64(F32.from_bits(u32(rounder_bits + n))) - F64(rounder) == F64(n)
}

proof fn bits_count_by_ones(whole: Int) {
  require -32_768 <= whole < 32_768
  claim is_counted_by_bits(whole)

  // The prover doesn't know how a float is laid out, but it can try 4,096 of them at a time.
  prove every n in -32_768..-28_672 { is_counted_by_bits(n) }
  prove every n in -28_672..-24_576 { is_counted_by_bits(n) }
  prove every n in -24_576..-20_480 { is_counted_by_bits(n) }
  prove every n in -20_480..-16_384 { is_counted_by_bits(n) }
  prove every n in -16_384..-12_288 { is_counted_by_bits(n) }
  prove every n in -12_288..-8_192 { is_counted_by_bits(n) }
  prove every n in -8_192..-4_096 { is_counted_by_bits(n) }
  prove every n in -4_096..0 { is_counted_by_bits(n) }  // These end just below the rounder.
  prove every n in 0..4_096 { is_counted_by_bits(n) }
  prove every n in 4_096..8_192 { is_counted_by_bits(n) }
  prove every n in 8_192..12_288 { is_counted_by_bits(n) }
  prove every n in 12_288..16_384 { is_counted_by_bits(n) }
  prove every n in 16_384..20_480 { is_counted_by_bits(n) }
  prove every n in 20_480..24_576 { is_counted_by_bits(n) }
  prove every n in 24_576..28_672 { is_counted_by_bits(n) }
  prove every n in 28_672..32_768 { is_counted_by_bits(n) }  // That makes every i16.
}

proof fn adding_rounds(value: F32, factor: F32) {
  require value_fits(value, factor)
  claim is_rounded(i16.wrap(value.mul_add(factor, rounder).bits()), value, factor)

  sum = value.mul_add(factor, rounder)
  prove (F64(sum) - F64(rounder) - times(value, factor)).abs() <= 0.509 by { cases value >= 0.0 }
  prove 8_422_000.0 <= sum <= 8_486_200.0
  whole = Int(sum.bits()) - rounder_bits
  bits_count_by_ones(whole)
  prove identical(F32.from_bits(u32(rounder_bits + whole)), sum)
}

// An energy is added up as a tree, and the lemmas below follow it.
spec fn is_part(start: Int, stride: Int) -> Bool {
  stride is 1 | 2 | 4 | 8 | 16 | 32 | 64 and 0 <= start < stride
}

// How many products and sums a part has.
spec fn operations_in(stride: Int) -> F64 {
  match stride {
    1 => 127.0
    2 => 63.0
    4 => 31.0
    8 => 15.0
    16 => 7.0
    32 => 3.0
    else => 1.0
  }
}

spec fn scaled_energy(vector: Block, factor: F32, start: Int, stride: Int) -> F64 {
  F64(partial_dot(vector, vector, start, stride)) * times(factor, factor)
}

spec fn part_fits(vector: Block, factor: F32, start: Int, stride: Int) -> Bool {
  scaled_energy(vector, factor, start, stride) <= 1.0241e9 - 100.0 * operations_in(stride)
}

pub proof fn energy_is_moderate(vector: Block, start: Int, stride: Int) {
  require is_moderate(vector), is_part(start, stride)
  claim is_energy(partial_dot(vector, vector, start, stride))
  claim F64(partial_dot(vector, vector, start, stride)) <= 1.1e12 * operations_in(stride)
  decreases block_size - stride

  if stride < block_size {
    energy_is_moderate(vector, start, 2 * stride)
    energy_is_moderate(vector, start + stride, 2 * stride)
  }
}

proof fn operations_add_up(stride: Int) {
  require is_part(0, stride), stride < block_size
  claim operations_in(stride) == 2.0 * operations_in(2 * stride) + 1.0
  claim 1.0 <= operations_in(2 * stride) <= 63.0 and 3.0 <= operations_in(stride) <= 127.0
}

pub spec fn is_energy(energy: F32) -> Bool { 0.0 <= energy <= 2e14 }

pub spec fn is_length(length: F32) -> Bool { 4e-11 <= length <= 2e7 }

// Whether the energy is at most the length's square, give or take a rounding.
pub spec fn is_within(energy: F32, length: F32) -> Bool {
  is_energy(energy) and F64(energy) <= 1.000001 * times(length, length)
}

pub proof fn a_length_gives_a_factor(vector: Block, max_energy: F32, length: F32) {
  require is_moderate(vector), energy_of(vector) <= max_energy
  require is_length(length), is_within(max_energy, length)
  claim fits(vector, factor_for(length))

  energy_is_moderate(vector, 0, 1)
  prove is_factor(factor_for(length))
  prove scaled_energy(vector, factor_for(length), 0, 1) <= 1.02405e9
}

proof fn a_sum_loses_little(low: F32, high: F32, factor: F32) {
  require 0.0 <= low <= 2e14, 0.0 <= high <= 2e14, is_factor(factor)
  require F64(low + high) * times(factor, factor) <= 1.03e9
  claim F64(low) * times(factor, factor) + F64(high) * times(factor, factor)
    <= F64(low + high) * times(factor, factor) + 90.0
  claim F64(low) * times(factor, factor) >= 0.0 and F64(high) * times(factor, factor) >= 0.0
}

proof fn both_halves_fit(vector: Block, factor: F32, start: Int, stride: Int) {
  require is_moderate(vector), is_factor(factor), is_part(start, stride), stride < block_size
  require part_fits(vector, factor, start, stride)
  claim part_fits(vector, factor, start, 2 * stride)
  claim part_fits(vector, factor, start + stride, 2 * stride)
  claim scaled_energy(vector, factor, start, 2 * stride)
      + scaled_energy(vector, factor, start + stride, 2 * stride)
    <= scaled_energy(vector, factor, start, stride) + 90.0
  claim scaled_energy(vector, factor, start, 2 * stride) >= 0.0
    and scaled_energy(vector, factor, start + stride, 2 * stride) >= 0.0

  energy_is_moderate(vector, start, 2 * stride)
  energy_is_moderate(vector, start + stride, 2 * stride)
  operations_add_up(stride)
  low = partial_dot(vector, vector, start, 2 * stride)
  high = partial_dot(vector, vector, start + stride, 2 * stride)
  prove identical(partial_dot(vector, vector, start, stride), low + high)
  a_sum_loses_little(low, high, factor)
}

proof fn each_value_fits(vector: Block, factor: F32, at: Int, stride: Int) {
  require is_moderate(vector), is_factor(factor), 0 <= at < block_size, is_part(0, stride)
  require part_fits(vector, factor, at % stride, stride)
  claim value_fits(vector[at], factor)
  decreases block_size - stride

  if stride < block_size {
    both_halves_fit(vector, factor, at % stride, stride)
    prove at % (2 * stride) == at % stride or at % (2 * stride) == at % stride + stride
    each_value_fits(vector, factor, at, 2 * stride)
  } else {
    a_square_bounds_its_value(vector[at], factor)
  }
}

proof fn a_square_bounds_its_value(value: F32, factor: F32) {
  require value.abs() <= 1e6,
    is_factor(factor),
    F64(value * value) * times(factor, factor) <= 1.0241e9
  claim value_fits(value, factor)
}

spec fn squares_in(values: [i16], start: Int, stride: Int) -> Int {
  claim result >= 0
  decreases 2 * block_size - stride

  if not (0 <= start < stride <= block_size and values.size == block_size) { return 0 }
  if stride == block_size { return Int(values[start]) * Int(values[start]) }
  squares_in(values, start, 2 * stride) + squares_in(values, start + stride, 2 * stride)
}

proof fn rounding_a_square_adds_little(whole: i16, value: F32, factor: F32) {
  require is_rounded(whole, value, factor)
  claim F64(Int(whole) * Int(whole)) <= F64(value * value) * times(factor, factor) + 32_900.0

  prove F64(whole) * F64(whole) <= times(value, factor) * times(value, factor) + 32_700.0
}

spec fn is_little_more(squares: Int, energy: F64, operations: F64) -> Bool {
  0 <= squares <= max_dot and F64(squares) <= energy + 33_000.0 * operations
}

proof fn bounds_add_up(
  low: Int,
  high: Int,
  low_energy: F64,
  high_energy: F64,
  energy: F64,
  each: F64,
  both: F64,
) {
  require is_little_more(low, low_energy, each), is_little_more(high, high_energy, each)
  require low_energy >= 0.0, high_energy >= 0.0, low_energy + high_energy <= energy + 90.0
  require 0.0 <= energy <= 1.0241e9,
    1.0 <= each <= 63.0,
    3.0 <= both <= 127.0,
    both == 2.0 * each + 1.0
  require low_energy <= 1.0241e9, high_energy <= 1.0241e9
  claim is_little_more(low + high, energy, both)
}

proof fn rounding_adds_little(values: [i16], vector: Block, factor: F32, start: Int, stride: Int) {
  require is_moderate(vector), is_factor(factor), is_part(start, stride)
  require part_fits(vector, factor, start, stride), are_rounded(values, vector, factor)
  claim is_little_more(
    squares_in(values, start, stride),
    scaled_energy(vector, factor, start, stride),
    operations_in(stride),
  )
  decreases block_size - stride

  if stride < block_size {
    both_halves_fit(vector, factor, start, stride)
    operations_add_up(stride)
    rounding_adds_little(values, vector, factor, start, 2 * stride)
    rounding_adds_little(values, vector, factor, start + stride, 2 * stride)
    (low, high) =
      (squares_in(values, start, 2 * stride), squares_in(values, start + stride, 2 * stride))
    whole = scaled_energy(vector, factor, start, stride)
    bounds_add_up(
      low,
      high,
      scaled_energy(vector, factor, start, 2 * stride),
      scaled_energy(vector, factor, start + stride, 2 * stride),
      whole,
      operations_in(2 * stride),
      operations_in(stride),
    )
  } else {
    rounding_a_square_adds_little(values[start], vector[start], factor)
  }
}

proof fn rounding_leaves_it_short(values: [i16], vector: Block, factor: F32) {
  require fits(vector, factor), are_rounded(values, vector, factor)
  claim is_short(values)

  rounding_adds_little(values, vector, factor, 0, 1)
  the_tree_has_every_square(values, 1)
}

spec fn squares_in_parts(values: [i16], count: Int, stride: Int) -> Int {
  if count <= 0 { return 0 }
  squares_in_parts(values, count - 1, stride) + squares_in(values, count - 1, stride)
}

proof fn the_tree_has_every_square(values: [i16], stride: Int) {
  require values.size == block_size, is_part(0, stride)
  claim squares_in_parts(values, stride, stride) == exact_dot(values, values, block_size)
  decreases block_size - stride

  if stride < block_size {
    the_tree_has_every_square(values, 2 * stride)
    parts_split(values, stride, stride)
  } else {
    leaves_are_squares(values, block_size)
  }
}

proof fn parts_split(values: [i16], count: Int, stride: Int) {
  require values.size == block_size, 0 <= count <= stride < block_size
  claim squares_in_parts(values, count, stride)
    == squares_in_parts(values, count, 2 * stride)
      + squares_in_parts(values, stride + count, 2 * stride)
      - squares_in_parts(values, stride, 2 * stride)
  decreases count

  if count > 0 { parts_split(values, count - 1, stride) }
}

proof fn leaves_are_squares(values: [i16], count: Int) {
  require values.size == block_size, 0 <= count <= block_size
  claim squares_in_parts(values, count, block_size) == exact_dot(values, values, count)

  if count > 0 { leaves_are_squares(values, count - 1) }
}

// This follows from 2 |x y| <= x² + y².
pub proof fn dots_are_small(a: [i16], b: [i16], size: Int) {
  require is_short(a), is_short(b), 0 <= size <= block_size
  claim -max_dot <= exact_dot(a, b, size) <= max_dot

  products_are_below_squares(a, b, size)
  squares_only_add(a, size, block_size)
  squares_only_add(b, size, block_size)
}

proof fn products_are_below_squares(a: [i16], b: [i16], size: Int) {
  require 0 <= size <= min(a.size, b.size)
  claim 2 * max(exact_dot(a, b, size), -exact_dot(a, b, size))
    <= exact_dot(a, a, size) + exact_dot(b, b, size)

  if size > 0 { products_are_below_squares(a, b, size - 1) }
}

pub proof fn squares_only_add(values: [i16], fewer: Int, more: Int) {
  require 0 <= fewer <= more <= values.size
  claim exact_dot(values, values, fewer) <= exact_dot(values, values, more)
  decreases more

  if fewer < more { squares_only_add(values, fewer, more - 1) }
}
