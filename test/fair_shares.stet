// Checks how two notes share a link, with the demo's codec, when one has a knock or a pause in it.

import error
import random
import voicetrim { Codec, Note, TrainingOptions }
import ../demo/voices { babble, sample_rate, signal_to_noise }
import ../tests/mishaps { Timbre, knock, knock_sizes, knock_surcharge, pause }
import ../tests/plain_pieces { PlainNote }

// A knock's error spreads into the blocks beside it, so this many samples aren't measured.
const margin = 200

// Something that gets into a note, ahead of one of the samples of its speech.
data Mishap { at: Size, sound: List<i16> }

// A note that waits behind one of plain speech. Its mishaps are in order.
data Case {
  name: Text,
  speech: List<i16>,
  mishaps: List<Mishap> = [],
  extra_bytes: Int = 0,        // These pay for a pause's first stages.
  rate: Int = 1000,            // The link's bytes for each second of speech.
  tolerance: F64 = 1.0,        // The decibels by which it may change either note.
  queue_tolerance: F64 = 2.0,  // And what it may cost any note in a long queue, or when it's sent.
}

fn Case.samples(self) -> List<i16> {
  var samples = copy @speech
  for Mishap { at, sound } in reverse @mishaps { samples = samples[..at] + sound + samples[at..] }
  samples
}

fn Case.speech_bytes(self) -> Int { @rate * @speech.size / sample_rate }

// Measures the speech alone.
fn Case.quality(self, played: [i16]) -> F64 {
  var said = List<i16>(), heard = List<i16>(), start = 0, delay = 0
  for Mishap { at, sound } in @mishaps + [Mishap { at: @speech.size, sound: [] }] {
    for i in start + margin..at - margin {
      said.push(@speech[i])
      heard.push(played[i + delay])
    }

    (start, delay) = (at, delay + sound.size)
  }

  signal_to_noise(said, heard)
}

fn qualities(codec: Codec, first: Case, second: Case) -> [F64; 2] {
  var queue: List<Note> = [codec.encode(first.samples()), codec.encode(second.samples())]
  voicetrim.trim_queue(edit queue, 2 * second.speech_bytes() + second.extra_bytes)
  [first.quality(codec.decode(queue[0])), second.quality(codec.decode(queue[1]))]
}

// Whether both notes arrive about as two copies of the speech would.
fn is_fair(codec: Codec, speech: List<i16>, case: Case) -> Bool {
  plain = Case { name: "plain speech", speech, rate: case.rate }
  (baseline, arrived) = (qualities(codec, plain, plain), qualities(codec, plain, case))
  changes = List.filled_by(2, i => arrived[i] - baseline[i])
  if changes.all(change => change.abs() <= case.tolerance) { return true }
  Log.line("{case.name} changes them by {changes[0].to_fixed(1)} and {changes[1].to_fixed(1)} dB")
  false
}

fn examples(speaker: Int, speech: List<i16>) -> List<Case> {
  at = speech.size
  [
    Case { name: "a knock", speech, mishaps: [Mishap { at, sound: knock(800) }], tolerance: 2.0 },
    Case {
      name: "a long knock",
      speech,
      mishaps: [Mishap { at, sound: knock(2400) }],
      tolerance: 2.0,
    },
    Case {
      name: "two knocks",
      speech,
      mishaps: [Mishap { at: 0, sound: knock(1024) }, Mishap { at, sound: knock(1024) }],
      tolerance: 2.0,
    },
    Case {
      name: "silence",
      speech,
      mishaps: [Mishap { at, sound: pause(480_000) }],
      extra_bytes: 30_000,
    },
    Case {
      name: "room noise",
      speech,
      mishaps: [Mishap { at, sound: pause(480_000, room_noise: 8) }],
      extra_bytes: 30_000,
    },
    Case { name: "a loud voice", speech: babble(speaker, seconds: 10, peak: 25_000.0) },
  ]
}

// A speaker, and then some sounds. The link pays for the first stages of those that are faint.
fn followed_by(name: Str, speaker: Int, seconds: Size, sounds: [List<i16>]) -> Case {
  speech = babble(speaker, seconds, peak: 2500.0)
  mishaps = sounds.map(sound => Mishap { at: speech.size, sound })
  pauses = sounds.filter(sound => peak_of(sound) < 100)
  Case { name, speech, mishaps, extra_bytes: 500 * pauses.sum(sound => sound.size) / sample_rate }
}

fn peak_of(sound: [i16]) -> Int { sound.map(sample => Int(sample).abs()).max() else 0 }

fn cases_within_limits() -> List<Case> {
  [
    Case { ..followed_by("one knock", 101, 10, [knock(2400, 25_000.0)]), tolerance: 2.0 },
    Case {
      ..followed_by("two knocks", 101, 10, [knock(1024, 25_000.0)].repeat(2)),
      tolerance: 2.0,
    },
    followed_by("zeros", 101, 10, [pause(480_000)]),
    followed_by("faint noise", 101, 10, [pause(480_000, room_noise: 8)]),
  ]
}

// Each tolerance is the loss that README.md warns of.
fn cases_beyond_limits() -> List<Case> {
  [
    Case {
      ..followed_by("thirty taps", 101, 10, [pause(800), knock(80, 25_000.0)].repeat(30)),
      tolerance: 10.0,
    },
    Case {
      ..followed_by("forty taps", 101, 10, [pause(800), knock(40, 25_000.0)].repeat(40)),
      tolerance: 5.0,
    },
    Case { ..followed_by("a hum", 102, 2, [knock(480_000, 45.0, 50.0)]), tolerance: 10.0 },
    Case { ..followed_by("a whine", 101, 10, [knock(480_000, 81.0, 3100.0)]), tolerance: 6.0 },
    Case {
      ..followed_by("a fainter hum", 102, 10, [knock(480_000, 25.0, 50.0)]),
      rate: 2000,
      tolerance: 4.0,
    },
  ]
}

// Up to three thuds and two pauses of white noise, anywhere in the speech. Those are mild kinds of
// sound, so they may go somewhat beyond README.md's limits.
fn drawn_case(seed: Int) -> Case {
  var rng = random.new(seed)
  peak = 300.0 * 100.0.pow(rng.float())
  speech = babble(1000 + seed, seconds: rng.between(2, 20), peak: peak)
  var case = Case { name: "seed {seed}", speech }

  knock_count = rng.below(4)
  for _ in 0..knock_count {
    longest = min(2400, speech.size * 3 / 100) / knock_count
    size = if rng.chance(0.5) { longest } else { rng.between(1, longest) }
    amplitude = min(12.0 * peak, 32_767.0) * rng.float()
    sound = knock(size, amplitude, hertz: 50.0 + 3000.0 * rng.float())
    case.mishaps.push(Mishap { at: rng.between(0, speech.size), sound })
    case.tolerance = 2.0
  }

  for _ in 0..rng.below(3) {
    sound =
      pause(rng.below(120 * sample_rate), rng.between(0, (peak / 100.0).to_int_clamped(0, 300)))
    case.extra_bytes += 4 * sound.size / 64
    case.mishaps.push(Mishap { at: rng.between(0, speech.size), sound })
  }

  case.mishaps.sort_by(mishap => mishap.at)
  case
}

// README.md's limits for some speech.
data Limits { knock_samples: Size, knock_peak: Int, noise_peak: Int }

// Returns none if the speech is too short or too uneven for any to apply.
fn limits_for(speech: [i16]) -> Limits? {
  peak = peak_of(speech)
  loud_tenths = speech.chunks(sample_rate / 10).filter(tenth => 2 * peak_of(tenth) >= peak)
  if speech.size < 2 * sample_rate or loud_tenths.size < 6 { return none }

  rms = (speech.sum(sample => Int(sample).pow(2)) / speech.size).isqrt()
  Limits {
    knock_samples: min(speech.size / 30, sample_rate / 3),
    knock_peak: 80 * rms,
    noise_peak: rms / 35,
  }
}

fn Case.is_within_limits(self) -> Bool {
  limits = limits_for(@speech) else return false
  knocks = @mishaps.map(mishap => mishap.sound).filter(sound => peak_of(sound) > limits.noise_peak)
  1000 <= @rate <= 1500
    and @mishaps.size - knocks.size <= @speech.size / sample_rate
    and knocks.sum(sound => sound.size + knock_surcharge) <= limits.knock_samples
    and knocks.all(sound => peak_of(sound) <= limits.knock_peak)
}

// Any number of knocks and pauses, of any kind of sound, at the edges of the limits.
fn edge_case(seed: Int) -> Case? {
  var rng = random.new(seed)
  seconds = [2, 3, 5, 10, 20][rng.below(5)]
  speech = babble(2000 + seed, seconds, peak: [300.0, 2500.0, 20_000.0][rng.below(3)])
  limits = try limits_for(speech)
  var case = Case { name: "edge {seed}", speech, rate: [1000, 1500][rng.below(2)] }

  if seed % 3 != 0 {
    timbre = Timbre.drawn(edit rng)
    peak = min([peak_of(speech), limits.knock_peak][rng.below(2)], 32_767)
    for size in knock_sizes(limits.knock_samples, edit rng) {
      sound = timbre.sound(size, peak, edit rng)
      case.mishaps.push(Mishap { at: rng.between(0, speech.size), sound })
    }

    (case.tolerance, case.queue_tolerance) = (2.5, 3.0)
  }

  if seed % 3 != 1 {
    timbre = Timbre.drawn(edit rng)
    count = [1, seconds][rng.below(2)]
    for _ in 0..count {
      sound = timbre.sound(rng.between(4000, 480_000 / count), limits.noise_peak, edit rng)
      case.extra_bytes += 500 * sound.size / sample_rate
      case.mishaps.push(Mishap { at: rng.between(0, speech.size), sound })
    }
  }

  case.mishaps.sort_by(mishap => mishap.at)
  case
}

// Tries the note alone, in a pair, among many plain ones and with many like it, and as it's sent.
fn Case.keeps_the_promise(self, codec: Codec) -> Bool {
  // This is measured on the same samples of the speech.
  plain = Case { ..self, mishaps: @mishaps.map(mishap => Mishap { ..mishap, sound: [] }) }
  (plain_note, note) = (codec.encode(@speech), codec.encode(@samples()))
  baseline = plain.quality_at(@speech_bytes(), plain_note, codec)

  var losses = List<F64>()
  for (plain_count, count) in [(0, 1), (1, 1), (20, 1), (1, 20)] {
    var queue = List.filled(plain_count, plain_note) + List.filled(count, note)
    voicetrim.trim_queue(edit queue, queue.size * @speech_bytes() + count * @extra_bytes)
    var worst = @quality(codec.decode(queue[queue.size - 1]))
    if plain_count > 0 { worst = min(worst, plain.quality(codec.decode(queue[0]))) }
    losses.push(baseline - worst)
  }

  losses.push(
    plain.quality_at(needed_size(plain_note), plain_note, codec)
      - @quality_at(needed_size(note), note, codec)
  )

  if losses[..2].all(loss => loss <= @tolerance) and losses.all(loss => loss <= @queue_tolerance) {
    return true
  }

  Log.line("{@name} loses {losses.map(loss => loss.to_fixed(1)).join(", ")} dB")
  false
}

fn Case.quality_at(self, size: Int, take note: Note, codec: Codec) -> F64 {
  note.trim(size)
  @quality(codec.decode(note))
}

// Links with no bytes to spare leave a note just its needed stages.
fn needed_size(note: Note) -> Int { PlainNote.from_bytes(note.to_bytes()).needed_size(70) }

pub fn check_shares(draw_count: Size) {
  recordings = List.filled_by(30, speaker => babble(speaker, seconds: 10))
  codec = voicetrim.train(recordings, TrainingOptions { max_blocks: 30_000 })

  var unfair_examples = 0
  for (cases, is_allowed) in [(cases_within_limits(), true), (cases_beyond_limits(), false)] {
    for case in cases {
      if case.is_within_limits() != is_allowed {
        fail error.other("the limits misjudge {case.name}")
      }

      if not is_fair(codec, case.speech, case) { unfair_examples += 1 }
    }
  }

  for speaker in [101, 102] {
    speech = babble(speaker, seconds: 10, peak: 2500.0)
    unfair_examples += examples(speaker, speech).count(case => not is_fair(codec, speech, case))
  }

  var unfair_draws = 0
  for seed in 0..draw_count {
    case = drawn_case(seed)
    if not is_fair(codec, case.speech, case) { unfair_draws += 1 }
    if edge_case(seed) is some(edge) and not edge.keeps_the_promise(codec) { unfair_draws += 1 }
  }

  if unfair_examples + unfair_draws > 0 {
    fail error.other("{unfair_examples} examples and {unfair_draws} drawn cases are unfair")
  }
}

// slow/fair_shares.stet draws more.
fn main() { check_shares(draw_count: 10) }
