// Sounds that get into a note and aren't speech, for both the tests and the scripts.

import math { tau }
import random
import ../demo/voices { sample_rate }

// A thud, as when a handset is put down.
pub fn knock(size: Size, amplitude: F64 = 30_000.0, hertz: F64 = 100.0) -> List<i16> {
  List.filled_by(size, i => {
    value = amplitude * (tau * hertz * F64(i) / F64(sample_rate)).sin()
    i16(value.round().to_int_clamped(-32768, 32767))
  })
}

pub fn pause(size: Size, room_noise: Int = 0) -> List<i16> {
  var rng = random.new(1)
  white_noise(size, room_noise, edit rng)
}

pub fn white_noise(size: Size, amplitude: Int, edit rng: random.Rng) -> List<i16> {
  List.filled_by(size, _ => i16(rng.between(-amplitude, amplitude)))
}
