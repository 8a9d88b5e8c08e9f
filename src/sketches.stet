// A sketch is a vector that's scaled to at most a known length, and rounded to 16-bit integers.

part sketches_rules

import ./blocks { Block, block_size }
import ./vectors { energy_of, partial_dot }

// At this length, a dot product of two sketches, or any part of one, fits in 31 bits.
pub const sketch_length = 32_000

// Lengths are taken to be at least this, since the squares of a smaller one's values may underflow.
pub const min_length: F32 = 1e-10

pub type Sketch = [i16; block_size]

// The proofs cover these vectors, whose floats can't overflow. A codec's entries stop at 65,504,
// and the encoder's targets are a unit vector less at most two entries.
pub spec fn is_moderate(vector: Block) -> Bool {
  every value in vector { value.abs() <= 1e6 }
}

pub spec fn are_moderate(group: [Block]) -> Bool {
  every vector in group { is_moderate(vector) }
}

// Whether the factor scales the vector to at most sketch_length, give or take some roundings.
pub spec fn fits(vector: Block, factor: F32) -> Bool {
  opaque

  is_moderate(vector) and is_factor(factor) and part_fits(vector, factor, 0, 1)
}

pub spec fn is_factor(factor: F32) -> Bool { 1e-3 <= factor <= 1e15 }

pub spec fn is_sketch(values: [i16], vector: Block, factor: F32) -> Bool {
  opaque

  fits(vector, factor) and is_short(values) and are_rounded(values, vector, factor)
}

// Rounding may leave a sketch a little longer than sketch_length, whose square is 1.024e9.
pub const max_dot = 1_030_000_000

pub spec fn is_short(values: [i16]) -> Bool {
  values.size == block_size and exact_dot(values, values, block_size) <= max_dot
}

// The dot product of the first `size` values.
pub spec fn exact_dot(a: [i16], b: [i16], size: Int) -> Int {
  if size <= 0 or size > min(a.size, b.size) { return 0 }
  exact_dot(a, b, size - 1) + Int(a[size - 1]) * Int(b[size - 1])
}

pub inline fn factor_for(length: F32) -> F32 { F32(sketch_length) / length }

pub inline fn sketch(vector: Block, factor: F32) -> Sketch {
  claim if fits(vector, factor) { is_sketch(result, vector, factor) }

  var values = [i16(0); block_size]
  for i in 0..block_size {
    proof if fits(vector, factor) { each_value_fits(vector, factor, i, 1) }
    values[i] = rounded(vector[i], factor)
  }

  proof if fits(vector, factor) { rounding_leaves_it_short(values, vector, factor) }
  values
}

// Adding 2^23 + 2^16 rounds a float to a whole number, and leaves that in its lowest 16 bits.
const rounder: F32 = 8_454_144.0

inline fn rounded(value: F32, factor: F32) -> i16 {
  claim if value_fits(value, factor) { is_rounded(result, value, factor) }

  proof if value_fits(value, factor) { adding_rounds(value, factor) }
  i16.wrap(value.mul_add(factor, rounder).bits())
}
