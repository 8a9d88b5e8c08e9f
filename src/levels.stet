// What a stage's level means, as a gain.
//
// Levels are measured against their note's loudness. A relay compares levels across notes, and on
// an absolute scale it would strip a soft speaker's note bare before it touched a loud one's.

import ./blocks { block_size }
import ./stages { Level, level_count }
import ./vectors

// That makes a level about one decibel.
const levels_per_doubling = 6.0

// The level of a block that has its note's mean energy.
pub const typical_level = 84

// A block may be this many times as long as a typical one, and still have a level.
const headroom = (F64(level_count - 2 - typical_level) / levels_per_doubling).exp2()

// The gain for each sum of a level and a loudness.
const gains = List.filled_by(
  level_count + 256,
  sum => F32((F64(sum - typical_level) / levels_per_doubling).exp2()),
)

// Says what the levels of one note mean.
pub type Scale { loudness: u8 }

pub fn Scale.new(loudness: u8) -> Scale { Scale { loudness } }

// Level 0 is silence.
pub inline fn Scale.gain(self, level: Level) -> F32 {
  if level == 0 { 0.0 } else { gains[level + @loudness] }
}

// Rounds down, so that a stage never helps less than its level says. A gain below 1 counts as
// silence, since it would be lost when the samples are rounded.
pub inline fn Scale.level_for(self, gain: F32) -> Level {
  if gain < 1.0 { return 0 }

  // A float's exponent counts the doublings, and what's left is from 1 to 2.
  doublings = Int(gain.bits() >> 23) - 127
  rest = F32.from_bits((gain.bits() & 0x007f_ffff) | 0x3f80_0000)
  var steps = 6 * doublings
  for step in 1..6 { steps += Int(gains[typical_level + step] <= rest) }
  (typical_level + steps - @loudness).clamp(0, level_count - 1)
}

// Each core measures this many blocks at a time.
const batch_size = 512

simd fn measure_blocks(samples: [i16], first: Size, edit lengths: [F32]) {
  for i in 0..lengths.size {
    lengths[i] = vectors.length(blocks.block_at(samples, (first + i) * block_size))
  }
}

// How many levels a typical block's length is above 1.
pub fn loudness_of(samples: [i16]) -> u8 {
  var lengths = List.filled(blocks.block_count(samples.size), F32(0))
  lengths.parallel_chunks(
    batch_size,
    (first, edit batch) => measure_blocks(samples, first, edit batch),
  )

  energy = lengths.sum(length => F64(length) * F64(length))
  longest = F64(lengths.max() else return 0)
  if energy == 0.0 { return 0 }
  typical = max((energy / F64(lengths.size)).sqrt(), longest / headroom)
  if typical < 1.0 { return 0 }
  u8(
    (levels_per_doubling * typical.log2()).floor().to_int(0, 255)
      else panic("a block's length is below 2^19")
  )
}
