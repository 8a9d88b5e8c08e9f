// What a stage's level means, as a gain.
//
// Levels are measured against the loudness of their note's speech. A relay compares levels across
// notes, and on an absolute scale it would strip a soft speaker's note bare before it touched a
// loud one's. note_speech.stet finds that loudness.

import ./stages { Level, level_count }

// That makes a level about one decibel.
const levels_per_doubling = 6.0

// The level of a block that's as loud as its note.
pub const typical_level = 84

// A block may be this many levels louder than a typical one, and still have a level.
pub const headroom = level_count - 2 - typical_level

// The gain for each sum of a level and a loudness.
const gains = List.filled_by(
  level_count + 256,
  sum => F32((F64(sum - typical_level) / levels_per_doubling).exp2()),
)

// Says what the levels of one note mean.
pub type Scale { loudness: u8 }

pub fn Scale.new(loudness: u8) -> Scale { Scale { loudness } }

// Level 0 is silence.
pub inline fn Scale.gain(self, level: Level) -> F32 {
  if level == 0 { 0.0 } else { gains[level + @loudness] }
}

// Rounds down, so that a stage never helps less than its level says. A gain below 1 counts as
// silence, since it would be lost when the samples are rounded.
pub inline fn Scale.level_for(self, gain: F32) -> Level {
  if gain < 1.0 { return 0 }

  // A float's exponent counts the doublings, and what's left is from 1 to 2.
  doublings = Int(gain.bits() >> 23) - 127
  rest = F32.from_bits((gain.bits() & 0x007f_ffff) | 0x3f80_0000)
  var steps = 6 * doublings
  for step in 1..6 { steps += Int(gains[typical_level + step] <= rest) }
  (typical_level + steps - @loudness).clamp(0, level_count - 1)
}
