// Checks that recordings with knocks and pauses train about as good a codec as their speech alone.

import error
import random
import voicetrim { Codec, TrainingOptions }
import ../demo/voices { babble, sample_rate, signal_to_noise }
import ../tests/sounds { Timbre, knock_sizes, noise }

const minute = 60 * sample_rate

// How a codec is trained, and on how many new speakers it's tried.
pub data Trial { options: TrainingOptions, speaker_count: Size }

// The mean signal to noise untrimmed, at 16 kbit/s and at 8.
pub fn Trial.scores(self, recordings: [List<i16>]) -> [F64; 3] {
  codec = voicetrim.train(recordings, @options)
  var scores = [0.0; 3]
  for speaker in 101..101 + @speaker_count {
    speech = babble(speaker, seconds: 10)
    var note = codec.encode(speech)
    for i, size in [note.size(), 20_000, 10_000] {
      note.trim(size)
      scores[i] += signal_to_noise(speech, codec.decode(note)) / F64(@speaker_count)
    }
  }

  scores
}

pub fn is_as_good(name: Str, scores: [F64], baseline: [F64], tolerance: F64) -> Bool {
  losses = List.filled_by(scores.size, i => baseline[i] - scores[i])
  if losses.all(loss => loss <= tolerance) { return true }
  Log.line("{name}: the scores fall by {losses.map(loss => loss.to_fixed(1)).join(", ")} dB")
  false
}

pub fn clean_recordings() -> List<List<i16>> {
  List.filled_by(30, speaker => babble(speaker, seconds: 10, peak: 2500.0))
}

type Example = claps | claps_in_the_middle | long_claps | minutes_of_noise | an_hour_of_noise

fn Example.added_to(self, speech: [i16], number: Int) -> List<i16> {
  half = speech.size / 2
  match self {
    :claps => speech + noise(800, 25_000, seed: number)
    :claps_in_the_middle => speech[..half] + noise(800, 25_000, seed: number) + speech[half..]
    :long_claps => speech + noise(2400, 25_000, seed: number)
    :minutes_of_noise => speech + noise(minute, 25, seed: number)
    :an_hour_of_noise => speech + noise(if number == 0 { 60 * minute } else { 0 }, 8, seed: number)
  }
}

// Five minutes of speech, cut into recordings of any length, with knocks and pauses up to the edges
// of README.md's limits. All have the same kinds of sound in them, since that does the most harm.
fn Trial.survives_draw(self, seed: Int, tolerance: F64) -> Bool {
  var rng = random.new(seed)
  seconds = [3, 10, 300, 5, 60][seed % 5]
  peak = [500, 2500, 20_000][rng.below(3)]
  knock_peak = [peak / 2, min(4 * peak, 32_767), 32_767][rng.below(3)]
  (of_knocks, of_pauses) = (Timbre.drawn(edit rng), Timbre.drawn(edit rng))
  pause_count = [0, 1, seconds / 2][rng.below(3)]

  clean = List.filled_by(300 / seconds, i => babble(1000 * (seed + 1) + i, seconds, F64(peak)))
  untidy = clean.map(speech => {
    var parts = speech.chunks(sample_rate).map(second => copy second)

    // The first three seconds have no pause in them.
    for _ in 0..pause_count {
      size = rng.below(10 * speech.size / pause_count)
      parts[rng.between(2, seconds - 1)].extend(of_pauses.sound(size, peak / 100, edit rng))
    }

    span = min(seconds, 10)
    for first in 0..seconds by span {
      for size in knock_sizes(span * sample_rate / 30, edit rng) {
        parts[first + rng.below(span / 2)].extend(of_knocks.sound(size, knock_peak, edit rng))
      }
    }

    parts.flatten()
  })

  is_as_good("seed {seed}", @scores(untidy), @scores(clean), tolerance)
}

pub fn Trial.check(self, draw_count: Size, draw_tolerance: F64) {
  clean = clean_recordings()
  baseline = @scores(clean)
  spoiled_examples = Example.all.count(example => {
    recordings = List.filled_by(clean.size, i => example.added_to(clean[i], i))
    not is_as_good(example.name, @scores(recordings), baseline, tolerance: 1.0)
  })

  var spoiled_draws = 0
  for seed in 0..draw_count {
    if not @survives_draw(seed, draw_tolerance) { spoiled_draws += 1 }
  }

  if spoiled_examples + spoiled_draws > 0 {
    fail error.other("{spoiled_examples} examples and {spoiled_draws} drawn cases spoil the codec")
  }
}

// A soft knock costs twice as much after so little training. slow/untidy_recordings.stet trains
// with the default options, and draws more.
fn main() {
  trial = Trial { options: TrainingOptions { max_blocks: 10_000, rounds: 3 }, speaker_count: 3 }
  trial.check(draw_count: 3, draw_tolerance: 2.0)
}
