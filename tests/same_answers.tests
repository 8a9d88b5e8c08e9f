// Compares training, encoding and decoding with their plain versions, to the last bit.

import crc
import random
import voicetrim { Codec, Note, TrainingOptions }
import ../demo/voices { babble }
import ../src/fixtures { untrained_codec }
import ./odd_queues
import ./plain
import ./sounds { knock, noise }

// Stretches of silence, of sound that's barely there, of noise and of clipping.
fn odd_sound(size: Size, edit rng: random.Rng) -> List<i16> {
  var amplitude = 1000
  List.filled_by(size, _ => {
    if rng.chance(0.006) { amplitude = [0, 0, 1, 3, 500, 100_000][rng.below(6)] }
    i16(rng.between(-amplitude, amplitude).clamp(-32768, 32767))
  })
}

fn expect_plain_coding(codec: Codec, samples: [i16]) {
  shared = codec.to_bytes()
  var note = codec.encode(samples)
  expect note.to_bytes() == plain.encode(shared, samples)
  for size in [note.size(), (note.size() + note.min_size()) / 2, note.min_size()] {
    note.trim(size)
    expect codec.decode(note) == plain.decode(shared, note.to_bytes())
  }
}

test "speech is trained on and coded as the plain version does it" {
  set_time_limit(120s)
  recordings = [babble(1, seconds: 1), babble(2, seconds: 1, peak: 300.0)]
  options = TrainingOptions { stages: 2, max_blocks: 300, rounds: 2 }
  codec = voicetrim.train(recordings, options)
  expect codec.to_bytes() == plain.train(recordings, options)
  expect_plain_coding(codec, babble(3, seconds: 2))
}

test "knocks and pauses are trained on as the plain version does it" {
  set_time_limit(120s)
  recordings: List<List<i16>> = [
    noise(20_000, 25) + babble(1, seconds: 3, peak: 2500.0) + knock(800),
  ]
  options = TrainingOptions { stages: 2, max_blocks: 100, rounds: 2 }
  expect voicetrim.train(recordings, options).to_bytes() == plain.train(recordings, options)
}

test "odd sounds are trained on and coded as the plain version does it" {
  set_time_limit(120s)
  seed = each(0..4)
  var rng = random.new(seed)
  recordings = List.filled_by(3, _ => odd_sound(rng.below(2000), edit rng))
  options = TrainingOptions { stages: 3, max_blocks: 5 + 11 * seed, rounds: 2, seed }
  codec = voicetrim.train(recordings, options)
  expect codec.to_bytes() == plain.train(recordings, options)
  expect_plain_coding(codec, odd_sound(rng.below(5000), edit rng))
}

test "any short sound is coded as the plain version does it" (seed: u16) {
  var rng = random.new(seed)
  expect_plain_coding(untrained_codec(2, seed), odd_sound(rng.below(400), edit rng))
}

test "a sound that ends near the edge of a batch is coded as the plain version does it" {
  var rng = random.new(1)
  size = each(63 * 64, 63 * 64 + 1, 64 * 64, 64 * 64 + 1, 65 * 64 + 1, 128 * 64 + 1)
  expect_plain_coding(untrained_codec(2), odd_sound(size, edit rng))
}

// Any finite half floats, or only the largest, or only the smallest.
fn strangers_codec(edit rng: random.Rng) -> List<u8> {
  (lowest, highest) = [(0, 0x7bff), (0x7bf0, 0x7bff), (0, 3)][rng.below(3)]
  var bytes = copy "VC1".bytes
  for _ in 0..2 * 3 * 128 * 64 {
    bytes.put_le16(u16(rng.between(lowest, highest) + 0x8000 * rng.below(2)))
  }

  bytes.put_le32(crc.crc32(0, bytes))
  bytes
}

test "a stranger's codec reads back, and codes as the plain version does" (seed: u16) {
  var rng = random.new(seed)
  shared = strangers_codec(edit rng)
  codec = Codec.from_bytes(shared)
  expect codec.to_bytes() == shared
  expect_plain_coding(codec, odd_sound(rng.below(400), edit rng))
}

test "a stranger's note of any loudness plays as the plain version plays it" (seed: u16) {
  var rng = random.new(seed), ranks = List<u8>()
  for _ in 0..rng.below(140) {
    ranks.push(u8(rng.between(128, 255)))
    if rng.chance(0.5) { ranks.push(u8(rng.below(128))) }
  }

  shared = strangers_codec(edit rng)
  codec = Codec.from_bytes(shared)
  var bytes = odd_queues.note_with(ranks, edit rng)
  bytes[3] = u8(rng.below(256))
  bytes.store_le32(4, codec.id)
  bytes.truncate(bytes.size - 4)
  bytes.put_le32(crc.crc32(0, bytes))
  expect codec.decode(Note.from_bytes(bytes)) == plain.decode(shared, bytes)
}
