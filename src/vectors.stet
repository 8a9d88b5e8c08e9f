// Arithmetic on blocks, as vectors.

part vectors_rules

import math
import random
import ./blocks { Block, block_size }

pub inline fn length(vector: Block) -> F32 { math.dot(vector, vector).sqrt() }

pub inline fn is_silent(vector: Block) -> Bool {
  var has_sound = false
  for i in 0..block_size { has_sound |= vector[i] != 0.0 }
  not has_sound
}

pub inline fn add_scaled(edit sum: Block, vector: Block, factor: F32) {
  for i in 0..block_size { sum[i] += vector[i] * factor }
}

pub inline fn scaled(vector: Block, factor: F32) -> Block {
  var product = blocks.silence
  for i in 0..block_size { product[i] = vector[i] * factor }
  product
}

// Returns the vector scaled to a length of 1. Silence has no direction, and stays as it is.
pub inline fn direction(vector: Block) -> Block {
  var unit = blocks.silence
  size = length(vector)
  if size > 0.0 { add_scaled(edit unit, vector, 1.0 / size) }
  unit
}

// Work on many vectors goes this many at a time, so that their lengths fill a register.
pub const group_size = 16

// A number for each vector of a group.
pub type Row = [F32; group_size]

// This gives what math.dot does, whose claims don't say in which order it adds.
inline fn dot(a: Block, b: Block) -> F32 {
  claim identical(result, partial_dot(a, b, 0, 1))

  row = dot_by_lane(a, b)
  var eight = [F32(0); 8], four = [F32(0); 4]
  for k in 0..8 { eight[k] = row[k] + row[k + 8] }
  for k in 0..4 { four[k] = eight[k] + eight[k + 4] }
  (four[0] + four[2]) + (four[1] + four[3])
}

inline fn dot_by_lane(a: Block, b: Block) -> Row {
  claim every k in 0..16 { identical(result[k], partial_dot(a, b, k, 16)) }

  var row = [F32(0); group_size]
  for k in 0..16 {
    even = a[k] * b[k] + a[k + 32] * b[k + 32]
    odd = a[k + 16] * b[k + 16] + a[k + 48] * b[k + 48]
    row[k] = even + odd
  }

  row
}

// Returns exactly what math.dot gives for each pair, and zeros after those. A whole group's sums
// are finished side by side, which takes a third of the instructions.
pub inline fn dots(a: [Block], b: [Block]) -> Row {
  require a.size == b.size, a.size <= group_size
  claim every n, sum in result {
    identical(sum, if n < a.size { partial_dot(a[n], b[n], 0, 1) } else { 0.0 })
  }

  if a.size < group_size {
    var sums = [F32(0); group_size]
    for n in 0..a.size { sums[n] = dot(a[n], b[n]) }
    return sums
  }

  var rows = [[F32(0); group_size]; group_size]
  for n in 0..group_size { rows[n] = dot_by_lane(a[n], b[n]) }

  for n in 0..8 {
    invariant every i in 0..n { is_row(rows[i], i, 8, a, b) }
    invariant every i in 2 * n..16 { is_row(rows[i], i, 16, a, b) }

    rows[n] = add_halves(rows[2 * n], rows[2 * n + 1], 8)
  }

  for n in 0..4 {
    invariant every i in 0..n { is_row(rows[i], i, 4, a, b) }

    spec before = rows
    rows[n] = add_halves(rows[2 * n], rows[2 * n + 1], 4)
    proof halves_add_up(rows[n], before[2 * n], before[2 * n + 1], n, 4, a, b)
  }

  for n in 0..2 {
    invariant every i in 0..n { is_row(rows[i], i, 2, a, b) }

    spec before = rows
    rows[n] = add_halves(rows[2 * n], rows[2 * n + 1], 2)
    proof halves_add_up(rows[n], before[2 * n], before[2 * n + 1], n, 2, a, b)
  }

  sums = add_halves(rows[0], rows[1], 1)
  proof halves_add_up(sums, rows[0], rows[1], 0, 1, a, b)
  sums
}

pub simd fn energies(group: [Block]) -> Row {
  require group.size <= group_size
  claim every n, energy in result {
    identical(energy, if n < group.size { energy_of(group[n]) } else { 0.0 })
  }

  dots(group, group)
}

// Returns the factor that scales each vector of a group to a length of 1, or 0 for silence.
pub inline fn unit_factors(group: [Block]) -> Row {
  var factors = energies(group)
  for n in 0..group_size {
    size = factors[n].sqrt()
    factors[n] = if size > 0.0 { 1.0 / size } else { 0.0 }
  }

  factors
}

inline fn add_halves(front: Row, back: Row, half: Int) -> Row {
  proved require half is 1 | 2 | 4 | 8
  claim are_halves_added(result, front, back, half)

  (low, high) = halves(front, back, half)
  var sums = [F32(0); group_size]
  for k in 0..group_size { sums[k] = low[k] + high[k] }
  sums
}

// Takes two rows that hold runs of 2 * half items. Returns a row of the runs' first halves, and a
// row of their second halves.
pub inline fn halves<T: Plain>(
  front: [T; group_size],
  back: [T; group_size],
  half: Int,
) -> ([T; group_size], [T; group_size]) {
  var low = copy front, high = copy back
  for k in 0..group_size {
    at = (k / half * 2 * half + k % half) % group_size
    low[k] = if k < 8 { front[at] } else { back[at] }
    high[k] = if k < 8 { front[at + half] } else { back[at + half] }
  }

  (low, high)
}

pub fn noise(deviation: F64, edit rng: random.Rng) -> Block {
  var vector = blocks.silence
  for edit value in vector { value = F32(deviation * rng.normal()) }
  vector
}

expect length([0.5; block_size]) == 4.0
expect direction([-2.0; block_size]) == [-0.125; block_size]
expect direction(blocks.silence) == blocks.silence
