// Makes up speech, so that the demo and the tests need no recordings. A buzz or a hiss goes through
// three resonances, which glide from one vowel to the next as a mouth's do.

import math { pi, tau }
import random

pub const sample_rate = 8000

// The resonances of the vowels in "father", "bed", "see", "saw", "too" and "cup", in hertz.
const vowels = [
  [730.0, 1090.0, 2440.0],
  [530.0, 1840.0, 2480.0],
  [270.0, 2290.0, 3010.0],
  [570.0, 840.0, 2410.0],
  [300.0, 870.0, 2240.0],
  [640.0, 1190.0, 2390.0],
]

type Resonance { hertz: F64, bandwidth: F64, last: F64 = 0.0, before_last: F64 = 0.0 }

fn Resonance.filter(edit self, input: F64) -> F64 {
  radius = (-pi * @bandwidth / F64(sample_rate)).exp()
  feedback = 2.0 * radius * (tau * @hertz / F64(sample_rate)).cos()
  damping = radius * radius
  output = (1.0 - feedback + damping) * input + feedback * @last - damping * @before_last
  (@last, @before_last) = (output, @last)
  output
}

// Each seed is a different speaker. The loudest sample is about as large as the peak.
pub fn babble(seed: Int, seconds: Size, peak: F64 = 20_000.0) -> List<i16> {
  var rng = random.new(seed), sound = List<F64>()
  pitch = 95.0 + 140.0 * rng.float()
  while sound.size < seconds * sample_rate {
    add_syllable(edit sound, pitch * (0.85 + 0.3 * rng.float()), edit rng)
    if rng.chance(0.3) { sound.grow_by(rng.below(sample_rate / 2), 0.0) }
  }

  sound.truncate(seconds * sample_rate)
  loudest = sound.map(value => value.abs()).max() else return []
  sound.map(value => {
    with_room_noise = value / loudest + 0.001 * rng.normal()
    i16((peak * with_room_noise).to_int_clamped(-32768, 32767))
  })
}

fn add_syllable(edit sound: List<F64>, pitch: F64, edit rng: random.Rng) {
  stress = 0.3 + rng.float()
  if rng.chance(0.5) {
    for i in 0..400 { sound.push(0.04 * stress * swell(i, 400) * rng.normal()) }
  }

  from = vowels[rng.below(vowels.size)]
  to = vowels[rng.below(vowels.size)].map(hertz => hertz * (0.9 + 0.25 * rng.float()))
  var mouth = List.filled_by(3, k => Resonance { hertz: from[k], bandwidth: F64(80 + 40 * k) })
  var phase = 0.0
  size = 900 + rng.below(1200)
  for i in 0..size {
    falling_pitch = pitch * (1.05 - 0.1 * F64(i) / F64(size))
    phase = (phase + falling_pitch / F64(sample_rate)).floor_mod(1.0)
    var value = stress * swell(i, size) * (buzz(phase) + 0.01 * rng.normal())
    for k in 0..3 {
      mouth[k].hertz += (to[k] - mouth[k].hertz) / 250.0
      value = mouth[k].filter(value)
    }

    sound.push(value)
  }
}

// The vocal folds open gently, snap shut, and stay closed for the rest of each cycle.
fn buzz(phase: F64) -> F64 {
  open = phase / 0.6
  if open < 1.0 { 2.0 * open - 3.0 * open * open } else { 0.0 }
}

fn swell(at: Int, size: Int) -> F64 { (pi * F64(at) / F64(size)).sin() }

// The ratio of a sound's energy to that of the error in playing it, in decibels.
pub fn signal_to_noise(original: [i16], played: [i16]) -> F64 {
  signal = math.sum_of(original, sample => F64(sample).powi(2))
  noise = math.sum_of_pairs(original, played, (a, b) => (F64(a) - F64(b)).powi(2))
  10.0 * (signal / noise).log10()
}

test "a speaker always says the same, and no two say the same" {
  speech = babble(1, seconds: 1)
  expect speech.size == 8000 and speech == babble(1, seconds: 1) and speech != babble(2, seconds: 1)
  expect speech.map(sample => sample.abs()).max() is some(peak) and 19_900 < peak < 20_100
}

expect signal_to_noise([100, -100], [90, -110]) == 20.0
