// Finds the speech in a recording that's trained on.
//
// It goes by the loudest four seconds, so that neither the length of the pauses nor the number of
// knocks can sway it. The rule in note_speech.stet wouldn't do, since it allows for only 0.38 s of
// knocks in all.

import ./blocks { block_count, block_size, reach }

// That's four seconds at 8 kHz.
const window_blocks = 500

// A block that's over this many times the lasting peak is a knock. One that's as far below is
// faint.
const max_ratio = 8

// An "s" may be as faint as a room's noise, but it's within this many blocks (0.1 s) of a vowel.
const margin_blocks = 12

pub spec fn is_silent(samples: [i16]) -> Bool {
  every sample in samples { sample == 0 }
}

// Neighboring samples that a block could begin at.
pub data Starts { first: Size, end: Size } where first < end

pub data Speech {
  lasting_peak: u16,     // The highest that a sixth of the blocks reach, in some four seconds.
  starts: List<Starts>,  // Where a block would reach sound that's no knock or pause, in order.
}

pub fn find(samples: [i16]) -> Speech {
  claim result.starts.is_empty() == is_silent(samples)

  peaks = peaks_of(samples)
  lasting = lasting_among(peaks)
  is_speech = List.filled_by(peaks.size, at => {
    around = peaks[max(at - margin_blocks, 0)..min(at + margin_blocks + 1, peaks.size)]
    peaks[at] <= max_ratio * Int(lasting) and around.any(peak => max_ratio * Int(peak) >= lasting)
  })

  // The block that has the lasting peak is speech, so some sound is always left.
  prove every at, peak in peaks { peak != lasting or is_speech[at] }
  Speech { lasting_peak: lasting, starts: starts_reaching_speech(samples, is_speech) }
}

// Takes a flag for each block. A block or its fades has to reach a sample of speech that isn't 0.
fn starts_reaching_speech(samples: [i16], is_speech: [Bool]) -> List<Starts> {
  require is_speech.size == block_count(samples.size)
  claim result.is_empty() == every at, sample in samples { sample == 0 or not is_speech[at / 64] }

  var runs = List<Starts>()
  for at, sample in samples {
    if sample == 0 or not is_speech[at / block_size] { continue }
    first = max(at + 1 - block_size - reach, 0)
    end = min(at + 1 + reach, samples.size)
    if edit runs.last() is some(last) and first <= last.end {
      last.end = end
    } else {
      runs.push(Starts { first, end })
    }
  }

  runs
}

// A block's peak is the size of its largest sample.
simd fn peaks_of(samples: [i16]) -> List<u16> {
  claim result.size == block_count(samples.size)
  claim every n, peak in result { (peak == 0) == is_silent(samples.chunk_up_to(n, block_size)) }

  List.filled_by(block_count(samples.size), n => peak_of(samples.chunk_up_to(n, block_size)))
}

inline fn peak_of(samples: [i16]) -> u16 {
  claim (result == 0) == is_silent(samples)

  var peak = u16(0)
  for sample in samples { peak = max(peak, sample.abs()) }
  peak
}

// The windows overlap by half, so that one of them has the whole of any two seconds of speech.
fn lasting_among(peaks: [u16]) -> u16 {
  claim if result == 0 {
    every peak in peaks { peak == 0 }
  } else {
    peaks.has(result)
  }

  sound = peaks.filter(peak => peak > 0)
  var lasting = u16(0)
  for start in 0..sound.size by window_blocks / 2 {
    window = sound.first_items(start + window_blocks).last_items(window_blocks).sorted()
    lasting = max(lasting, window[5 * window.size / 6])
  }

  lasting
}
