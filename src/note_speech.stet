// Finds the speech in a note, for the loudness that its levels are measured against.
//
// Speech is the sound that's near the note's loudest lasting sound. Training finds speech by
// another rule, which is in training_speech.stet.

import ./blocks { block_size }
import ./levels { Scale, headroom, typical_level }
import ./vectors

// That's 0.3 s at 8 kHz, with room for the blocks that a few knocks fade into.
const max_knock_blocks = 48

// How many levels speech may be from a note's loudest lasting sound. What's softer is a pause, and
// what's louder is a knock.
const speech_below = 20
const speech_above = 12

// Each core measures this many blocks at a time.
const batch_size = 512

// The loudness of a note's speech, raised if its loudest block would otherwise have no level.
pub fn loudness_of(samples: [i16]) -> u8 {
  var loudnesses = List.filled(blocks.block_count(samples.size), u8(0))
  loudnesses.parallel_chunks(
    batch_size,
    (first, edit batch) => measure_blocks(samples, first, edit batch),
  )

  loudnesses.retain(loudness => loudness > 0)
  loudnesses.sort()
  loudest = loudnesses.last() else return 0
  u8(max(Int(median_of_speech(loudnesses)), Int(loudest) - headroom))
}

// A block's loudness is how many levels its length is above 1.
simd fn measure_blocks(samples: [i16], first: Size, edit loudnesses: [u8]) {
  absolute = Scale(typical_level)
  for i in 0..loudnesses.size {
    length = vectors.length(blocks.block_at(samples, (first + i) * block_size))
    loudnesses[i] = u8(absolute.level_for(length))
  }
}

// Takes the loudnesses of the blocks that have sound, softest first. A mean wouldn't do, since a
// knock that's soft enough to pass for speech would still pull it up.
fn median_of_speech(loudnesses: [u8]) -> u8 {
  require loudnesses.size > 0

  // In a short note, that many blocks could be all of the speech.
  possible_knocks = min(max_knock_blocks, loudnesses.size / 4)
  lasting = Int(loudnesses[loudnesses.size - 1 - possible_knocks])
  first = loudnesses.partition_point(loudness => loudness < lasting - speech_below)
  end = loudnesses.partition_point(loudness => loudness <= lasting + speech_above)
  loudnesses[(first + end) / 2]
}
