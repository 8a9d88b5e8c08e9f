// What a stage's level means, as a gain.
//
// Levels are measured against the loudness of their note's speech. A relay compares levels across
// notes, and on an absolute scale it would strip a soft speaker's note bare before it touched a
// loud one's.

import ./blocks { block_size }
import ./stages { Level, level_count }
import ./vectors

// That makes a level about one decibel.
const levels_per_doubling = 6.0

// The level of a block that's as loud as its note.
const typical_level = 84

// A block may be this many levels louder than a typical one, and still have a level.
const headroom = level_count - 2 - typical_level

// The gain for each sum of a level and a loudness.
const gains = List.filled_by(
  level_count + 256,
  sum => F32((F64(sum - typical_level) / levels_per_doubling).exp2()),
)

// Says what the levels of one note mean.
pub type Scale { loudness: u8 }

pub fn Scale.new(loudness: u8) -> Scale { Scale { loudness } }

// Level 0 is silence.
pub inline fn Scale.gain(self, level: Level) -> F32 {
  if level == 0 { 0.0 } else { gains[level + @loudness] }
}

// Rounds down, so that a stage never helps less than its level says. A gain below 1 counts as
// silence, since it would be lost when the samples are rounded.
pub inline fn Scale.level_for(self, gain: F32) -> Level {
  if gain < 1.0 { return 0 }

  // A float's exponent counts the doublings, and what's left is from 1 to 2.
  doublings = Int(gain.bits() >> 23) - 127
  rest = F32.from_bits((gain.bits() & 0x007f_ffff) | 0x3f80_0000)
  var steps = 6 * doublings
  for step in 1..6 { steps += Int(gains[typical_level + step] <= rest) }
  (typical_level + steps - @loudness).clamp(0, level_count - 1)
}

// Each core measures this many blocks at a time.
const batch_size = 512

// A block's loudness is how many levels its length is above 1.
simd fn measure_blocks(samples: [i16], first: Size, edit loudnesses: [u8]) {
  absolute = Scale(typical_level)
  for i in 0..loudnesses.size {
    length = vectors.length(blocks.block_at(samples, (first + i) * block_size))
    loudnesses[i] = u8(absolute.level_for(length))
  }
}

// The loudness of a note's speech, raised if its loudest block would otherwise have no level.
pub fn loudness_of(samples: [i16]) -> u8 {
  var loudnesses = List.filled(blocks.block_count(samples.size), u8(0))
  loudnesses.parallel_chunks(
    batch_size,
    (first, edit batch) => measure_blocks(samples, first, edit batch),
  )

  loudnesses.retain(loudness => loudness > 0)
  loudnesses.sort()
  loudest = loudnesses.last() else return 0
  u8(max(Int(median_of_speech(loudnesses)), Int(loudest) - headroom))
}

// That's 0.3 s at 8 kHz, with room for the blocks that a few knocks fade into.
const max_knock_blocks = 48

// How many levels speech may be from a note's loudest lasting sound. What's softer is a pause, and
// what's louder is a knock.
const speech_below = 20
const speech_above = 12

// Takes the loudnesses of the blocks that have sound, softest first. A mean wouldn't do, since a
// knock that's soft enough to pass for speech would still pull it up.
fn median_of_speech(loudnesses: [u8]) -> u8 {
  require loudnesses.size > 0

  // In a short note, that many blocks could be all of the speech.
  possible_knocks = min(max_knock_blocks, loudnesses.size / 4)
  lasting = Int(loudnesses[loudnesses.size - 1 - possible_knocks])
  first = loudnesses.partition_point(loudness => loudness < lasting - speech_below)
  end = loudnesses.partition_point(loudness => loudness <= lasting + speech_above)
  loudnesses[(first + end) / 2]
}
