// Sounds that aren't speech, for both the tests and the scripts.

import math { tau }
import random
import ../demo/voices { babble, sample_rate }

pub fn pause(size: Size) -> List<i16> { List.filled(size, i16(0)) }

pub fn tone(size: Size, amplitude: F64, hertz: F64) -> List<i16> {
  List.filled_by(size, i => {
    value = amplitude * (tau * hertz * F64(i) / F64(sample_rate)).sin()
    i16(value.round().to_int_clamped(-32768, 32767))
  })
}

// A thud, as when a handset is put down.
pub fn knock(size: Size, amplitude: F64 = 30_000.0) -> List<i16> {
  tone(size, amplitude, hertz: 100.0)
}

// White noise. An amplitude of 32,768 gives every value that a sample can have.
pub fn drawn_noise(size: Size, amplitude: Int, edit rng: random.Rng) -> List<i16> {
  List.filled_by(size, _ => i16(rng.between(-amplitude, min(amplitude, 32_767))))
}

// The same, for a caller that isn't drawing anything else.
pub fn noise(size: Size, amplitude: Int, seed: Int = 1) -> List<i16> {
  var rng = random.new(seed)
  drawn_noise(size, amplitude, edit rng)
}

// The kinds of sound that a knock, or the noise in a pause, may be.
pub type Timbre = offset | hum | whistle | buzz | hiss | crackle | ticks | murmur

pub fn Timbre.drawn(edit rng: random.Rng) -> Timbre { Timbre.all[rng.below(Timbre.all.size)] }

// No sample is beyond the peak.
pub fn Timbre.sound(self, size: Size, peak: Int, edit rng: random.Rng) -> List<i16> {
  match self {
    :offset => List.filled(size, i16(peak))
    :hum => tone(size, F64(peak), hertz: 20.0 + 100.0 * rng.float())
    :whistle => tone(size, F64(peak), hertz: 4000.0 * rng.float())
    :buzz => {
      half_period = rng.between(1, 100)
      List.filled_by(size, i => i16(if i / half_period % 2 == 0 { peak } else { -peak }))
    }
    :hiss => drawn_noise(size, peak, edit rng)
    :crackle => List.filled_by(size, _ => i16(if rng.chance(0.5) { peak } else { -peak }))
    :ticks => List.filled_by(size, _ => i16(if rng.chance(0.02) { peak } else { 0 }))
    :murmur => {
      voice = babble(rng.below(100), seconds: 2, peak: 30_000.0)
      List.filled_by(size, i => i16(voice[i % voice.size] * peak / 32_768))
    }
  }
}

// README.md counts each knock as this many samples (25 ms) longer than it is.
pub const knock_surcharge = 200

// The lengths of any number of knocks that just use up an allowance, in samples.
pub fn knock_sizes(allowance: Size, edit rng: random.Rng) -> List<Size> {
  most = allowance / (knock_surcharge + 2)
  count = [1, rng.between(1, most), most][rng.below(3)]
  List.filled(count, allowance / count - knock_surcharge)
}
