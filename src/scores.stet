// Defines an entry's score in floats, and proves how close an estimate from sketches comes to it.
// Estimates are larger than scores by `scale`, which is the product of the two sketches' factors.

import ./blocks { Block, block_size }
import ./sketches { exact_dot, is_factor, is_rounded, is_sketch, max_dot, sketch_length, times }
import ./vectors { energy_of }

// Rounding moves a sketch by at most 0.5 * sqrt(64) = 4, and so a dot product by 8 * sketch_length.
// The roundings of floats, there and in the score that it stands for, add under 0.5 to that 8.
pub const max_error = 17 * sketch_length / 2

// An entry whose estimate is this far behind another's can't be the nearest. Both may be off, and
// the search in floats ignores up to 2^-16 of a score, which comes to under 17,000.
pub const clear_lead = 2 * max_error + 17_000

// The dot product of the first `size` values, as the search in floats rounds it.
pub spec fn float_dot(entry: Block, target: Block, size: Int) -> F32 {
  if size <= 0 or size > block_size { return 0.0 }
  entry[size - 1].mul_add(target[size - 1], float_dot(entry, target, size - 1))
}

pub spec fn score_of(entry: Block, target: Block) -> F32 {
  float_dot(entry, target, block_size).abs() - energy_of(entry) / 2.0
}

// Two scores that agree to about five digits have the same grade.
pub inline fn grade_of(score: F32) -> u32 { score.ordered_bits() >> 7 }

pub spec fn is_scale(scale: F64) -> Bool { 1e-7 <= scale <= 2e30 }

pub spec fn is_in_range(value: F32, scale: F64) -> Bool {
  is_scale(scale) and value.abs() <= 2e16 and (F64(value) * scale).abs() <= 1.04e9
}

// Whether the whole number is within `error` of the scaled value.
pub spec fn stands_for(whole: Int, value: F32, scale: F64, error: Int) -> Bool {
  is_in_range(value, scale)
    and -1_050_000_000 <= whole <= 1_050_000_000
    and 0 <= error <= max_error
    and (F64(whole) - F64(value) * scale).abs() <= F64(error)
}

// The most that a handicap and a dot product may be off by.
pub const handicap_error = 500
pub const dot_error = 270_500

// Whether the targets' factor is small enough that the entries' half energies stay in range.
pub spec fn are_balanced(entry_factor: F32, target_factor: F32) -> Bool {
  is_factor(entry_factor)
    and is_factor(target_factor)
    and F64(target_factor) <= 2.001 * F64(entry_factor)
}

pub spec fn half_fits(half_energy: F32, entry_factor: F32, target_factor: F32) -> Bool {
  is_factor(entry_factor)
    and is_factor(target_factor)
    and 0.0 <= half_energy <= 2e14
    and F64(half_energy) * times(entry_factor, target_factor) <= 1.025e9
}

pub proof fn a_half_energy_fits(entry: Block, entry_factor: F32, target_factor: F32) {
  require sketches.fits(entry, entry_factor), are_balanced(entry_factor, target_factor)
  claim half_fits(energy_of(entry) / 2.0, entry_factor, target_factor)

  sketches.energy_is_moderate(entry, 0, 1)
}

pub proof fn an_estimate_is_close(
  estimate: Int,
  dot: Int,
  handicap: Int,
  rounded_dot: F32,
  half_energy: F32,
  scale: F64,
) {
  require stands_for(dot, rounded_dot, scale, dot_error), rounded_dot.abs() <= 1e14
  require stands_for(handicap, half_energy, scale, handicap_error), 0.0 <= half_energy <= 2e14
  require -max_dot <= dot <= max_dot, 0 <= handicap <= max_dot
  require 0 <= estimate - (max(dot, -dot) - handicap) <= 127
  claim stands_for(estimate, rounded_dot.abs() - half_energy, scale, max_error)

  size = max(dot, -dot)
  prove stands_for(size, rounded_dot.abs(), scale, dot_error + 1) by {
    cases dot >= 0, rounded_dot >= 0.0
  }

  a_difference_is_close(estimate, size, handicap, rounded_dot.abs(), half_energy, scale)
}

proof fn a_difference_is_close(estimate: Int, a: Int, b: Int, x: F32, y: F32, scale: F64) {
  require stands_for(a, x, scale, dot_error + 1), stands_for(b, y, scale, handicap_error)
  require 0 <= a <= max_dot, 0 <= b <= max_dot, 0.0 <= x <= 2e14, 0.0 <= y <= 2e14
  require 0 <= estimate - (a - b) <= 127
  claim stands_for(estimate, x - y, scale, max_error)

  prove (F64(x - y) * scale - (F64(x) * scale - F64(y) * scale)).abs() <= 130.0 by { cases x >= y }
  prove -max_dot <= estimate <= max_dot + 127
  prove (F64(estimate) - (F64(a) - F64(b))).abs() <= 128.0
}

pub proof fn dots_are_close(
  a: [i16],
  b: [i16],
  entry: Block,
  target: Block,
  entry_factor: F32,
  target_factor: F32,
) {
  require is_sketch(a, entry, entry_factor), is_sketch(b, target, target_factor)
  claim float_dot(entry, target, block_size).abs() <= 1e14
  claim stands_for(
    exact_dot(a, b, block_size),
    float_dot(entry, target, block_size),
    times(entry_factor, target_factor),
    dot_error,
  )

  errors_add_up(a, b, entry, target, entry_factor, target_factor, block_size)
  allowance_is_small(a, b, block_size)
}

// How far one product of two sketches' values, and one rounding of the sum, can move a dot product.
spec fn allowance_for(x: Int, y: Int) -> Int { 51 * (max(x, -x) + max(y, -y)) / 100 + 133 }

spec fn allowance(a: [i16], b: [i16], size: Int) -> Int {
  claim result >= 0

  if size <= 0 or size > min(a.size, b.size) { return 0 }
  allowance(a, b, size - 1) + allowance_for(a[size - 1], b[size - 1])
}

proof fn allowance_is_small(a: [i16], b: [i16], size: Int) {
  require sketches.is_short(a), sketches.is_short(b), 0 <= size <= block_size
  claim allowance(a, b, size) <= dot_error

  allowance_is_below_squares(a, b, size)
  sketches.squares_only_add(a, size, block_size)
  sketches.squares_only_add(b, size, block_size)
}

// This follows from 8000 |x| <= x² + 4000², which is tight when a sketch's values are all alike.
proof fn allowance_is_below_squares(a: [i16], b: [i16], size: Int) {
  require 0 <= size <= min(a.size, b.size)
  claim 800_000 * (allowance(a, b, size) - 133 * size)
    <= 51 * (exact_dot(a, a, size) + exact_dot(b, b, size) + 32_000_000 * size)

  if size > 0 {
    allowance_is_below_squares(a, b, size - 1)
    a_size_is_below_its_square(a[size - 1])
    a_size_is_below_its_square(b[size - 1])
  }
}

proof fn a_size_is_below_its_square(x: Int) { claim 8000 * max(x, -x) <= x * x + 16_000_000 }

proof fn errors_add_up(
  a: [i16],
  b: [i16],
  entry: Block,
  target: Block,
  entry_factor: F32,
  target_factor: F32,
  size: Int,
) {
  spec scale = times(entry_factor, target_factor)

  require is_sketch(a, entry, entry_factor), is_sketch(b, target, target_factor)
  require 0 <= size <= block_size

  claim is_sum_of(size, float_dot(entry, target, size))
  claim stands_for(
    exact_dot(a, b, size),
    float_dot(entry, target, size),
    scale,
    allowance(a, b, size),
  )

  if size > 0 {
    i = size - 1
    errors_add_up(a, b, entry, target, entry_factor, target_factor, i)
    allowance_is_small(a, b, size)
    sketches.dots_are_small(a, b, size)
    a_product_is_close(a[i], b[i], entry[i], target[i], entry_factor, target_factor)
    a_sum_grows_slowly(i, float_dot(entry, target, i), entry[i], target[i])
    one_more_is_close(
      exact_dot(a, b, i),
      float_dot(entry, target, i),
      allowance(a, b, i),
      Int(a[i]) * Int(b[i]),
      entry[i],
      target[i],
      allowance_for(a[i], b[i]),
      scale,
    )
  }
}

// Whether the sum is no larger than that many products of moderate values can be.
spec fn is_sum_of(count: Int, sum: F32) -> Bool {
  0 <= count <= block_size and sum.abs() <= 1e14 and F64(sum).abs() <= 1.1e12 * F64(count)
}

proof fn a_sum_grows_slowly(count: Int, sum: F32, x: F32, y: F32) {
  require is_sum_of(count, sum), count < block_size, x.abs() <= 1e6, y.abs() <= 1e6
  claim is_sum_of(count + 1, x.mul_add(y, sum))
}

// It leaves 130 of the allowance for rounding the sum.
spec fn is_product(product: Int, x: F32, y: F32, scale: F64, allowed: Int) -> Bool {
  x.abs() <= 1e6
    and y.abs() <= 1e6
    and -(1 << 30) <= product <= 1 << 30
    and 0 <= allowed <= 40_000
    and (times(x, y) * scale).abs() <= 1.03e9
    and (F64(product) - times(x, y) * scale).abs() <= F64(allowed) - 130.0
}

proof fn a_product_is_close(a: i16, b: i16, x: F32, y: F32, x_factor: F32, y_factor: F32) {
  require is_rounded(a, x, x_factor), is_rounded(b, y, y_factor)
  claim is_product(Int(a) * Int(b), x, y, times(x_factor, y_factor), allowance_for(a, b))

  (p, q) = (times(x, x_factor), times(y, y_factor))
  rounded_products_are_close(a, b, p, q)
  factors_can_be_regrouped(x, y, x_factor, y_factor)
  the_allowance_covers_it(a, b, allowance_for(a, b))
  errors_chain(
    Int(a) * Int(b),
    p * q,
    times(x, y) * times(x_factor, y_factor),
    product_error(a, b),
    allowance_for(a, b),
  )
}

spec fn product_error(a: i16, b: i16) -> F64 { 0.51 * (F64(a).abs() + F64(b).abs()) }

proof fn the_allowance_covers_it(a: i16, b: i16, allowed: Int) {
  require 0 <= allowed <= 40_000, 100 * (allowed - 132) >= 51 * (max(a, -a) + max(b, -b))
  claim 0.0 <= product_error(a, b) <= 40_000.0 and product_error(a, b) <= F64(allowed) - 131.9

  cases a >= 0, b >= 0
}

proof fn errors_chain(product: Int, near: F64, nearer: F64, error: F64, allowed: Int) {
  require -(1 << 30) <= product <= 1 << 30, near.abs() <= 1.025e9, nearer.abs() <= 1.03e9
  require 0 <= allowed <= 40_000, 0.0 <= error <= 40_000.0, error <= F64(allowed) - 131.9
  require (F64(product) - near).abs() <= error + 0.5, (near - nearer).abs() <= 0.1
  claim (F64(product) - nearer).abs() <= F64(allowed) - 130.0
}

proof fn rounded_products_are_close(a: i16, b: i16, p: F64, q: F64) {
  require p.abs() <= 32_010.0,
    q.abs() <= 32_010.0,
    (F64(a) - p).abs() <= 0.51,
    (F64(b) - q).abs() <= 0.51
  claim (p * q).abs() <= 1.025e9
  claim (F64(Int(a) * Int(b)) - p * q).abs() <= product_error(a, b) + 0.5

  prove (F64(a) * F64(b) - p * q).abs() <= product_error(a, b) + 0.3
}

proof fn factors_can_be_regrouped(x: F32, y: F32, x_factor: F32, y_factor: F32) {
  spec product = times(x, x_factor) * times(y, y_factor)

  require sketches.value_fits(x, x_factor),
    sketches.value_fits(y, y_factor),
    product.abs() <= 1.025e9

  claim (product - times(x, y) * times(x_factor, y_factor)).abs() <= 0.1
  claim (times(x, y) * times(x_factor, y_factor)).abs() <= 1.03e9

  cases x >= 0.0, y >= 0.0
}

proof fn one_more_is_close(
  whole: Int,
  sum: F32,
  error: Int,
  product: Int,
  x: F32,
  y: F32,
  allowed: Int,
  scale: F64,
) {
  require stands_for(whole, sum, scale, error),
    sum.abs() <= 1e14,
    is_product(product, x, y, scale, allowed)
  require -max_dot <= whole + product <= max_dot, error + allowed <= max_error
  claim stands_for(whole + product, x.mul_add(y, sum), scale, error + allowed)

  one_rounding_is_small(sum, x, y, scale)
}

proof fn one_rounding_is_small(sum: F32, x: F32, y: F32, scale: F64) {
  require is_in_range(sum, scale),
    sum.abs() <= 1e14,
    x.abs() <= 1e6,
    y.abs() <= 1e6,
    (times(x, y) * scale).abs() <= 1.03e9
  claim x.mul_add(y, sum).abs() <= 2e14
  claim (F64(x.mul_add(y, sum)) * scale - F64(sum) * scale - times(x, y) * scale).abs() <= 128.0

  cases x >= 0.0, y >= 0.0, sum >= 0.0
}

pub proof fn a_clear_lead_wins(behind: Int, ahead: Int, low: F32, high: F32, scale: F64) {
  require stands_for(behind, low, scale, max_error), stands_for(ahead, high, scale, max_error)
  require behind < ahead - clear_lead
  claim grade_of(low) < grade_of(high)

  floats_lie_between(low, high, scale, 128)
}

spec fn are_steps_apart(low: F64, high: F64, count: Int) -> Bool {
  0 <= count <= 128 and low + 130.0 * F64(count) + 1.0 <= high
}

proof fn one_step_is_taken(low: F64, next: F64, high: F64, count: Int) {
  require low.abs() <= 1.04e9, high.abs() <= 1.04e9, low + 1.0 <= next <= low + 129.0
  require count > 0, are_steps_apart(low, high, count)
  claim next.abs() <= 1.04e9 and are_steps_apart(next, high, count - 1)
}

// A step of 65, once it's scaled, always reaches another float, and never goes further than 130.
proof fn floats_lie_between(low: F32, high: F32, scale: F64, count: Int) {
  require is_in_range(low, scale), is_in_range(high, scale), 0 <= count <= 128
  require are_steps_apart(F64(low) * scale, F64(high) * scale, count)
  claim Int(low.ordered_bits()) + count < high.ordered_bits()
  decreases count

  if count == 0 {
    scaling_keeps_the_order(low, high, scale)
  } else {
    step = F32(65.0 / scale)
    a_step_is_short(low, step, scale)
    one_step_is_taken(F64(low) * scale, F64(low + step) * scale, F64(high) * scale, count)
    scaling_keeps_the_order(low, low + step, scale)
    floats_lie_between(low + step, high, scale, count - 1)
  }
}

proof fn a_step_is_short(value: F32, step: F32, scale: F64) {
  require is_in_range(value, scale), 0.0 <= step <= 1e10, 64.9 <= F64(step) * scale <= 65.1
  claim (value + step).abs() <= 2e16
  claim F64(value) * scale + 1.0 <= F64(value + step) * scale <= F64(value) * scale + 129.0

  cases value >= 0.0
}

proof fn scaling_keeps_the_order(low: F32, high: F32, scale: F64) {
  require is_in_range(low, scale), is_in_range(high, scale)
  require F64(low) * scale + 0.5 <= F64(high) * scale
  claim low.ordered_bits() < high.ordered_bits()

  if high <= low { scaling_never_swaps(high, low, scale) }
}

proof fn scaling_never_swaps(low: F32, high: F32, scale: F64) {
  require is_in_range(low, scale), is_in_range(high, scale), low <= high
  claim F64(low) * scale < F64(high) * scale + 0.25

  cases low >= 0.0, high >= 0.0
}

pub proof fn a_large_dot_has_its_sign(dot: Int, rounded_dot: F32, scale: F64) {
  require stands_for(dot, rounded_dot, scale, dot_error)
  claim -max_error <= dot <= max_error or (dot < 0) == (rounded_dot < 0.0)
}
