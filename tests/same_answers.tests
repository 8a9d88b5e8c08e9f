// Compares training, encoding and decoding with their plain versions, to the last bit.

import random
import voicetrim { Codec, TrainingOptions }
import ../demo/voices { babble }
import ../src/fixtures { untrained_codec }
import ./plain

// Stretches of silence, of sound that's barely there, of noise and of clipping.
fn odd_sound(size: Size, edit rng: random.Rng) -> List<i16> {
  var amplitude = 1000
  List.filled_by(size, _ => {
    if rng.chance(0.006) { amplitude = [0, 0, 1, 3, 500, 100_000][rng.below(6)] }
    i16(rng.between(-amplitude, amplitude).clamp(-32768, 32767))
  })
}

fn expect_plain_coding(codec: Codec, samples: [i16]) {
  shared = codec.to_bytes()
  var note = codec.encode(samples)
  expect note.to_bytes() == plain.encode(shared, samples)
  for size in [note.size(), (note.size() + note.min_size()) / 2, note.min_size()] {
    note.trim(size)
    expect codec.decode(note) == plain.decode(shared, note.to_bytes())
  }
}

test "speech is trained on and coded as the plain version does it" {
  set_time_limit(120s)
  recordings = [babble(1, seconds: 1), babble(2, seconds: 1, peak: 300.0)]
  options = TrainingOptions { stages: 2, max_blocks: 300, rounds: 2 }
  codec = voicetrim.train(recordings, options)
  expect codec.to_bytes() == plain.train(recordings, options)
  expect_plain_coding(codec, babble(3, seconds: 2))
}

test "odd sounds are trained on and coded as the plain version does it" {
  set_time_limit(120s)
  seed = each(0..4)
  var rng = random.new(seed)
  recordings = List.filled_by(3, _ => odd_sound(rng.below(2000), edit rng))
  options = TrainingOptions { stages: 3, max_blocks: 5 + 11 * seed, rounds: 2, seed }
  codec = voicetrim.train(recordings, options)
  expect codec.to_bytes() == plain.train(recordings, options)
  expect_plain_coding(codec, odd_sound(rng.below(5000), edit rng))
}

test "any short sound is coded as the plain version does it" (seed: u16) {
  var rng = random.new(seed)
  expect_plain_coding(untrained_codec(2, seed), odd_sound(rng.below(400), edit rng))
}

test "a sound that ends near the edge of a batch is coded as the plain version does it" {
  var rng = random.new(1)
  size = each(63 * 64, 63 * 64 + 1, 64 * 64, 64 * 64 + 1, 65 * 64 + 1, 128 * 64 + 1)
  expect_plain_coding(untrained_codec(2), odd_sound(size, edit rng))
}
