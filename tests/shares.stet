// Measures what a note's knocks and pauses cost the speech on a link, for test/fair_shares.stet.

import voicetrim { Codec, Note }
import ../demo/voices { sample_rate, signal_to_noise }
import ./helpers { to_plain }
import ./sounds { knock_surcharge }

// A knock's error spreads into the blocks beside it, so this many samples aren't measured.
const margin = 200

pub type Kind = knock | pause

// Something that gets into a note, ahead of one of the samples of its speech.
pub data Mishap { kind: Kind, at: Size, sound: List<i16> }

// A note's speech, and its mishaps in order.
pub data Case {
  name: Text,
  speech: List<i16>,
  mishaps: List<Mishap> = [],
  rate: Int = 1000,  // The link's bytes for each second of speech.
}

fn Case.sounds(self, kind: Kind) -> List<List<i16>> {
  @mishaps.filter(mishap => mishap.kind == kind).map(mishap => mishap.sound)
}

pub fn Case.has_knocks(self) -> Bool { @mishaps.any(mishap => mishap.kind is :knock) }

fn Case.samples(self) -> List<i16> {
  var samples = copy @speech
  for Mishap { at, sound, .. } in reverse @mishaps {
    samples = samples[..at] + sound + samples[at..]
  }

  samples
}

// The note's share of the link, which also pays for the first stages of its pauses.
fn Case.share(self) -> Int {
  @rate * @speech.size / sample_rate + @sounds(:pause).sum(sound => 500 * sound.size / sample_rate)
}

// Measures the speech alone.
fn Case.quality(self, played: [i16]) -> F64 {
  var said = List<i16>(), heard = List<i16>(), start = 0, delay = 0
  for (at, size) in @mishaps.map(mishap => (mishap.at, mishap.sound.size)) + [(@speech.size, 0)] {
    for i in start + margin..at - margin {
      said.push(@speech[i])
      heard.push(played[i + delay])
    }

    (start, delay) = (at, delay + size)
  }

  signal_to_noise(said, heard)
}

pub fn peak_of(sound: [i16]) -> Int { sound.map(sample => Int(sample).abs()).max() else 0 }

// README.md's limits for some speech.
pub data Limits { knock_samples: Size, knock_peak: Int, noise_peak: Int }

// Returns none if the speech is too short or too uneven for any to apply.
pub fn limits_for(speech: [i16]) -> Limits? {
  peak = peak_of(speech)
  loud_tenths = speech.chunks(sample_rate / 10).filter(tenth => 2 * peak_of(tenth) >= peak)
  if speech.size < 2 * sample_rate or loud_tenths.size < 6 { return none }

  rms = (speech.sum(sample => Int(sample).pow(2)) / speech.size).isqrt()
  Limits {
    knock_samples: min(speech.size / 30, sample_rate / 3),
    knock_peak: 80 * rms,
    noise_peak: rms / 35,
  }
}

pub fn Case.is_within_limits(self) -> Bool {
  limits = limits_for(@speech) else return false
  (knocks, pauses) = (@sounds(:knock), @sounds(:pause))
  1000 <= @rate <= 1500
    and knocks.sum(sound => sound.size + knock_surcharge) <= limits.knock_samples
    and knocks.all(sound => peak_of(sound) <= limits.knock_peak)
    and pauses.size <= @speech.size / sample_rate
    and pauses.all(sound => peak_of(sound) <= limits.noise_peak)
}

// How notes cross the link. Plain notes wait ahead of those with mishaps, and they're all trimmed
// together to the sum of their shares. A note that's sent has only its needed stages left.
pub table Crossing  | plain_count: Size | count: Size {
  alone             | 0                 | 1
  in_a_pair         | 1                 | 1
  behind_many_plain | 20                | 1
  among_many_alike  | 1                 | 20
  sent              | 0                 | 1
}

type Coded { case: Case, note: Note }

// A case's note, and the plain one that it waits with and is compared to.
pub type Trial { codec: read Codec, plain: Coded, tried: Coded }

pub fn Trial.new(codec: Codec, plain_speech: [i16], case: Case) -> Trial {
  // Its mishaps have no sound, and are only there so that the same samples are measured.
  mishaps = case.mishaps.map(mishap => Mishap { ..mishap, sound: [] })
  plain = Case { ..case, speech: plain_speech, mishaps }
  Trial {
    codec,
    plain: Coded { note: codec.encode(plain_speech), case: plain },
    tried: Coded { note: codec.encode(case.samples()), case },
  }
}

// The decibels by which the queue's first and last notes arrive worse than the first and last do
// in a baseline that has only plain notes.
pub fn Trial.losses(self, crossing: Crossing, baseline: Crossing) -> List<F64> {
  (expected, arrived) = (@qualities(baseline, @plain), @qualities(crossing, @tried))
  List.filled_by(2, i => expected[i] - arrived[i])
}

fn Trial.qualities(self, crossing: Crossing, behind: Coded) -> [F64; 2] {
  var queue =
    List.filled(crossing.plain_count, @plain.note) + List.filled(crossing.count, behind.note)
  shares = crossing.plain_count * @plain.case.share() + crossing.count * behind.case.share()
  voicetrim.trim_queue(
    edit queue,
    if crossing is :sent { needed_size(behind.note) } else { shares },
  )

  last = behind.case.quality(@codec.decode(queue[queue.size - 1]))
  [if queue.size == 1 { last } else { @plain.case.quality(@codec.decode(queue[0])) }, last]
}

fn needed_size(note: Note) -> Int { to_plain(note).needed_size(70) }
