// Arithmetic on blocks, as vectors.

import math
import random
import ./blocks { Block, block_size }

pub inline fn length(vector: Block) -> F32 { math.dot(vector, vector).sqrt() }

pub inline fn add_scaled(edit sum: Block, vector: Block, factor: F32) {
  for i in 0..block_size { sum[i] += vector[i] * factor }
}

// Returns the vector scaled to a length of 1. Silence has no direction, and stays as it is.
pub inline fn direction(vector: Block) -> Block {
  var unit = blocks.silence
  size = length(vector)
  if size > 0.0 { add_scaled(edit unit, vector, 1.0 / size) }
  unit
}

pub fn noise(deviation: F64, edit rng: random.Rng) -> Block {
  var vector = blocks.silence
  for edit value in vector { value = F32(deviation * rng.normal()) }
  vector
}

expect length([0.5; block_size]) == 4.0
expect direction([-2.0; block_size]) == [-0.125; block_size]
expect direction(blocks.silence) == blocks.silence
