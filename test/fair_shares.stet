// Checks what README.md says of how notes share a link, with the demo's codec. Each check below
// guards one promise, and returns the cases that break it.

import error
import random
import voicetrim { Codec }
import ../demo/training { demo_codec }
import ../demo/voices { babble, sample_rate }
import ../tests/shares { Case, Crossing, Kind, Mishap, Trial, limits_for, peak_of }
import ../tests/sounds { Timbre, knock, knock_sizes, noise, pause, tone }

const minute = 60 * sample_rate

// Within the limits, no speech loses more than README.md's table allows, in any queue.
fn check_the_table(codec: Codec, seed: Int) -> List<Text> {
  case = at_the_limits(seed) else return []
  (in_a_pair, in_any_queue) = if case.has_knocks() { (2.5, 3.0) } else { (1.0, 2.0) }
  trial = Trial(codec, case.speech, case)
  Crossing.all.filter_map(crossing => {
    losses = trial.losses(crossing, baseline: if crossing is :sent { :sent } else { :alone })
    tolerance = if crossing is :alone | :in_a_pair { in_a_pair } else { in_any_queue }
    if losses.all(loss => loss <= tolerance) { return none }
    describe(case, crossing, losses)
  })
}

// A thud, silence or a room's hiss hardly changes either note of a pair, for better or worse. They
// are mild kinds of sound, so this holds for some that are beyond the limits too.
fn check_mild_sounds(codec: Codec, cases: [Case]) -> List<Text> {
  cases.filter_map(
    case => unfair_pair(codec, case.speech, case, if case.has_knocks() { 2.0 } else { 1.0 })
  )
}

// A soft speaker gets about the same share as a loud one.
fn check_a_loud_voice(codec: Codec) -> List<Text> {
  [101, 102].filter_map(speaker => {
    loud = Case { name: "a loud voice", speech: babble(speaker, seconds: 10, peak: 25_000.0) }
    unfair_pair(codec, babble(speaker, seconds: 10, peak: 2500.0), loud, tolerance: 1.0)
  })
}

// README.md's examples of harm are beyond its limits, and cost no more than it warns of.
fn check_the_warnings(codec: Codec) -> List<Text> {
  taps = [(Kind.pause, pause(800)), (Kind.knock, knock(80, 25_000.0))].repeat(30)
  short_taps = [(Kind.pause, pause(800)), (Kind.knock, knock(40, 25_000.0))].repeat(40)
  fainter_hum = followed_by("a fainter hum", 102, 10, [(:pause, tone(minute, 25.0, 50.0))])
  warnings = [
    (followed_by("thirty taps", 101, 10, taps), 10.0),
    (followed_by("forty taps", 101, 10, short_taps), 5.0),
    (followed_by("a hum", 102, 2, [(:pause, tone(minute, 45.0, 50.0))]), 10.0),
    (followed_by("a whine", 101, 10, [(:pause, tone(minute, 81.0, 3100.0))]), 6.0),
    (Case { ..fainter_hum, rate: 2000 }, 4.0),
  ]

  warnings.filter_map(((case, loss)) => {
    if case.is_within_limits() { return "{case.name} is within the limits" }
    unfair_pair(codec, case.speech, case, tolerance: loss)
  })
}

// The limits aren't so tight that they rule out everyday sounds.
fn check_what_the_limits_allow() -> List<Text> {
  everyday_cases()
    .filter(case => not case.is_within_limits())
    .map(case => "{case.name} is beyond the limits")
}

// Ties go to the first of a pair, so each note is compared with a plain one in its own place.
fn unfair_pair(codec: Codec, plain_speech: [i16], case: Case, tolerance: F64) -> Text? {
  losses = Trial(codec, plain_speech, case).losses(:in_a_pair, baseline: :in_a_pair)
  if losses.all(loss => loss.abs() <= tolerance) { return none }
  describe(case, :in_a_pair, losses)
}

fn describe(case: Case, crossing: Crossing, losses: [F64]) -> Text {
  "{case.name}, {crossing.name}: the losses are {losses.map(loss => loss.to_fixed(1))} dB"
}

// A speaker, and then some sounds.
fn followed_by(name: Str, speaker: Int, seconds: Size, sounds: [(Kind, List<i16>)]) -> Case {
  speech = babble(speaker, seconds, peak: 2500.0)
  Case {
    name,
    speech,
    mishaps: sounds.map(((kind, sound)) => Mishap { kind, at: speech.size, sound }),
  }
}

fn quiet_pauses(speaker: Int) -> List<Case> {
  [
    followed_by("silence", speaker, 10, [(:pause, pause(minute))]),
    followed_by("room noise", speaker, 10, [(:pause, noise(minute, 8))]),
  ]
}

fn everyday_cases() -> List<Case> {
  quiet_pauses(101) + [
    followed_by("a knock", 101, 10, [(:knock, knock(2400, 25_000.0))]),
    followed_by("two knocks", 101, 10, [(Kind.knock, knock(1024, 25_000.0))].repeat(2)),
  ]
}

// These are a little louder than the limits allow.
fn loud_thuds(speaker: Int) -> List<Case> {
  var at_each_end =
    followed_by("a thud at each end", speaker, 10, [(Kind.knock, knock(1024))].repeat(2))
  at_each_end.mishaps[0].at = 0
  [
    followed_by("a short thud", speaker, 10, [(:knock, knock(800))]),
    followed_by("a long thud", speaker, 10, [(:knock, knock(2400))]),
    at_each_end,
  ]
}

// Up to three thuds and two pauses of hiss, anywhere in the speech. These sizes aren't README.md's
// limits, and may go beyond them.
fn with_mild_sounds(seed: Int) -> Case {
  var rng = random.new(seed)
  peak = 300.0 * 100.0.pow(rng.float())
  speech = babble(1000 + seed, seconds: rng.between(2, 20), peak: peak)
  var case = Case { name: "mild sounds from seed {seed}", speech }

  knock_count = rng.below(4)
  for _ in 0..knock_count {
    longest = min(2400, speech.size * 3 / 100) / knock_count
    size = if rng.chance(0.5) { longest } else { rng.between(1, longest) }
    amplitude = min(12.0 * peak, 32_767.0) * rng.float()
    sound = tone(size, amplitude, hertz: 50.0 + 3000.0 * rng.float())
    case.mishaps.push(Mishap { kind: :knock, at: rng.between(0, speech.size), sound })
  }

  for _ in 0..rng.below(3) {
    sound = noise(rng.below(2 * minute), rng.between(0, (peak / 100.0).to_int_clamped(0, 300)))
    case.mishaps.push(Mishap { kind: :pause, at: rng.between(0, speech.size), sound })
  }

  case.mishaps.sort_by(mishap => mishap.at)
  case
}

// Any number of knocks and pauses, of any kind of sound, at the edges of README.md's limits.
fn at_the_limits(seed: Int) -> Case? {
  var rng = random.new(seed)
  seconds = [2, 3, 5, 10, 20][rng.below(5)]
  speech = babble(2000 + seed, seconds, peak: [300.0, 2500.0, 20_000.0][rng.below(3)])
  limits = try limits_for(speech)
  var case = Case { name: "the limits from seed {seed}", speech, rate: [1000, 1500][rng.below(2)] }

  if seed % 3 != 0 {
    timbre = Timbre.drawn(edit rng)
    peak = min([peak_of(speech), limits.knock_peak][rng.below(2)], 32_767)
    for size in knock_sizes(limits.knock_samples, edit rng) {
      sound = timbre.sound(size, peak, edit rng)
      case.mishaps.push(Mishap { kind: :knock, at: rng.between(0, speech.size), sound })
    }
  }

  if seed % 3 != 1 {
    timbre = Timbre.drawn(edit rng)
    count = [1, seconds][rng.below(2)]
    for _ in 0..count {
      sound = timbre.sound(rng.between(4000, minute / count), limits.noise_peak, edit rng)
      case.mishaps.push(Mishap { kind: :pause, at: rng.between(0, speech.size), sound })
    }
  }

  case.mishaps.sort_by(mishap => mishap.at)
  case
}

pub fn check_shares(draw_count: Size) {
  codec = demo_codec()

  examples = everyday_cases() + quiet_pauses(102) + loud_thuds(101) + loud_thuds(102)
  var broken = check_mild_sounds(codec, examples)
    + check_a_loud_voice(codec)
    + check_the_warnings(codec)
    + check_what_the_limits_allow()
  for seed in 0..draw_count {
    broken += check_the_table(codec, seed) + check_mild_sounds(codec, [with_mild_sounds(seed)])
  }

  for line in broken { Log.line("{line}") }
  if broken.size > 0 {
    fail error.other("{broken.size} checks of how notes share a link failed")
  }
}

// slow/fair_shares.stet draws more.
fn main() { check_shares(draw_count: 10) }
