// Trains with the default options, and draws more cases than the gate has time for.
//
//   stet build slow/untidy_recordings.stet -o tmp/untidy_recordings && tmp/untidy_recordings

import error
import voicetrim { Codec, TrainingOptions }
import ../demo/voices { babble, signal_to_noise }
import ../test/untidy_recordings { Trial, clean_recordings, is_as_good }

// Measures the stretches of 64 samples that are 20 to 40 dB below the loudest, such as an "s".
fn soft_sound_quality(codec: Codec, speech: [i16]) -> F64 {
  played = codec.decode(codec.encode(speech))
  energies = speech.chunks(64).map(stretch => stretch.sum(sample => Int(sample).pow(2)))
  loudest = energies.max() else panic("there's no speech")
  var said = List<i16>(), heard = List<i16>()
  for i, energy in energies {
    if 100 * energy <= loudest <= 10_000 * energy {
      said.extend(speech.chunk(i, 64))
      heard.extend(played.chunk(i, 64))
    }
  }

  signal_to_noise(said, heard)
}

// The baselines are what these recordings gave when training learned from all of their sound.
fn check_clean_recordings(trial: Trial) {
  clean = clean_recordings()
  codec = voicetrim.train(clean)
  soft = List.filled_by(10, i => soft_sound_quality(codec, babble(101 + i, seconds: 10)))
  if not is_as_good("speech", trial.scores(clean), [30.0, 27.3, 19.3], tolerance: 0.3)
      or not is_as_good("soft sounds", [soft.sum() / 10.0], [22.0], tolerance: 0.5) {
    fail error.other("clean recordings train a worse codec than they did")
  }
}

fn main() {
  trial = Trial { options: TrainingOptions {}, speaker_count: 10 }
  check_clean_recordings(trial)
  trial.check(draw_count: 60, draw_tolerance: 1.5)
}
