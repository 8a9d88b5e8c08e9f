import ../tests/plain
import ../tests/sounds { noise }

fn split(samples: [i16]) -> List<Block> {
  List.filled_by(block_count(samples.size), i => block_at(samples, i * block_size))
}

fn joined(sample_count: Size, blocks: [Block]) -> List<i16> {
  var samples = List.filled(sample_count, i16(0))
  join(blocks, 0, edit samples)
  samples
}

test "joining blocks gives back the samples" (samples: List<i16>) {
  expect joined(samples.size, split(samples)) == samples
}

test "joining gives back the samples when they end near a block's edge" {
  samples = noise(each(0, 1, 63, 64, 65, 96, 127, 128, 129, 1000), 32_768)
  expect joined(samples.size, split(samples)) == samples
}

test "the blocks hold the same energy as the sound" {
  samples = noise(1000, 32_768)
  in_samples = samples.sum(sample => F64(sample) * F64(sample))
  in_blocks = split(samples).sum(block => block.sum(value => F64(value) * F64(value)))
  expect (in_blocks / in_samples).is_near(1.0, 1e-6)
}

test "a steady sound fades around a lost block, with no click" {
  var blocks = split(List.filled(3 * block_size, i16(1000)))
  blocks[1] = silence
  samples = joined(3 * block_size, blocks)
  expect samples[96].abs() < 20

  // Without the fade, there would be two jumps of 1000.
  for i in 1..samples.size { expect (samples[i] - samples[i - 1]).abs() <= 36 }
}

test "sound that's too loud is clipped" {
  expect joined(1, [[1e9; block_size]]) == [32767]
  expect joined(1, [[-1e9; block_size]]) == [-32768]
}

test "a block that begins at any sample is the plain version's" {
  samples = noise(each(1, 64, 65, 200), 32_768)
  for start in 0..samples.size {
    expect block_at(samples, start) == plain.block_at(samples, start)
  }
}
