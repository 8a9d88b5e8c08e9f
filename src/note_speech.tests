import random
import ../tests/plain
import ../tests/sounds { drawn_noise, knock, noise, pause }

test "twice the amplitude is six levels louder" {
  expect loudness_of([]) == 0 and loudness_of([0; 100]) == 0
  expect loudness_of([130; 64]) == 60 and loudness_of([260; 64]) == 66
  expect loudness_of([-32768; 64]) == 108
}

test "one click in minutes of silence still has a level" {
  var samples = List.filled(64 * 40_000, i16(0))
  samples[0] = 30_000
  expect Scale(loudness_of(samples)).gain(127) >= 30_000.0
}

test "a short word keeps its loudness in any silence, or in a second of room noise" {
  // Its blocks straddle two levels, so with some seeds its own fades tip the median by one.
  word = noise(2560, 1000, seed: 5)
  expect loudness_of(pause(64_000) + word + pause(64_000)) == loudness_of(word)
  expect loudness_of(word + noise(7000, 8)) == loudness_of(word)
}

test "a loud sound counts as speech once it lasts half a second" {
  speech = noise(16_000, 1000)
  expect loudness_of(speech + knock(2400)) == loudness_of(speech)
  expect loudness_of(speech + knock(4000)) == loudness_of(knock(4000))
}

test "a knock that's too loud for a level raises the loudness only as far as it has to" {
  samples = noise(16_000, 50) + knock(640)
  lengths = List.filled_by(10, i => vectors.length(blocks.block_at(samples, 16_000 + 64 * i)))
  expect lengths.map(length => Scale(loudness_of(samples)).level_for(length)).max() == 126
}

test "any mix of sounds has the plain version's loudness, and a level for each block" (seed: u16) {
  var rng = random.new(seed), samples = List<i16>()
  for _ in 0..rng.below(8) {
    amplitude = rng.below(1 << rng.below(16))
    samples.extend(drawn_noise(rng.below(6000), amplitude, edit rng))
  }

  loudness = loudness_of(samples)
  expect loudness == plain.loudness_of(samples)
  for start in 0..samples.size by block_size {
    expect vectors.length(blocks.block_at(samples, start)) <= Scale(loudness).gain(127)
  }
}
