// What a stage's level means, as a gain.
//
// Levels are measured against their note's loudness. A relay compares levels across notes, and on
// an absolute scale it would strip a soft speaker's note bare before it touched a loud one's.

import ./blocks { block_size }
import ./stages { Level, level_count }
import ./vectors

// That makes a level about one decibel.
const levels_per_doubling = 6.0

// The level of a block that has its note's mean energy.
pub const typical_level = 84

// A block may be this many times as long as a typical one, and still have a level.
const headroom = (F64(level_count - 2 - typical_level) / levels_per_doubling).exp2()

// The gain of each level. Level 0 is silence.
pub type Scale { gains: [F32; level_count] }

pub fn Scale.new(loudness: u8) -> Scale {
  var gains = [F32(0); level_count]
  for level in 1..level_count {
    gains[level] = F32((F64(level + loudness - typical_level) / levels_per_doubling).exp2())
  }

  Scale { gains }
}

pub fn Scale.gain(self, level: Level) -> F32 { @gains[level] }

// Rounds down, so that a stage never helps less than its level says. A gain below 1 counts as
// silence, since it would be lost when the samples are rounded.
pub fn Scale.level_for(self, gain: F32) -> Level {
  if gain < 1.0 { return 0 }
  @gains[1..].partition_point(step => step <= gain)
}

// How many levels a typical block's length is above 1.
pub fn loudness_of(samples: [i16]) -> u8 {
  var energy = 0.0, longest = 0.0
  for start in 0..samples.size by block_size {
    length = F64(vectors.length(blocks.block_at(samples, start)))
    energy += length * length
    longest = max(longest, length)
  }

  if energy == 0.0 { return 0 }
  typical = max((energy / F64(blocks.block_count(samples.size))).sqrt(), longest / headroom)
  if typical < 1.0 { return 0 }
  u8(
    (levels_per_doubling * typical.log2()).floor().to_int(0, 255)
      else panic("a block's length is below 2^19")
  )
}
