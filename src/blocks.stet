// Cuts sound into short blocks, and joins blocks back into sound.
//
// Blocks that were coded separately don't quite meet, and a click at every edge is heard as a buzz.
// So each pair of samples that mirror each other across an edge is rotated, which makes one block
// fade into the next when the rotation is undone. This is the folding step of a lapped transform.
// It adds no samples, and a squared error in a block is the same squared error in the sound.

import math { pi }

pub const block_size = 64

pub type Block = [F32; block_size]

pub const silence: Block = [0.0; block_size]

// How far a fade reaches on each side of an edge.
const reach = block_size / 2

type Rotation { cosine: F32, sine: F32 }

// The angle falls from 45 degrees at the edge to nothing at the middle of a block.
const rotations = List.filled_by(reach, distance => {
  angle = pi / 4.0 * (1.0 - (F64(distance) + 0.5) / F64(reach))
  Rotation { cosine: F32(angle.cos()), sine: F32(angle.sin()) }
})

pub fn block_count(sample_count: Size) -> Size {
  claim 64 * (result - 1) < sample_count <= 64 * result

  (sample_count + block_size - 1) / block_size
}

// Returns the block that begins at a sample. The sound's two ends have no neighbor to fade into.
pub fn block_at(samples: [i16], start: Size) -> Block {
  end = start + block_size
  var block = silence
  for i in 0..block_size { block[i] = padded_sample(samples, start + i) }

  for distance, Rotation { cosine, sine } in rotations {
    if start > 0 {
      mirrored = padded_sample(samples, start - 1 - distance)
      block[distance] = cosine * block[distance] + sine * mirrored
    }

    if end < samples.size {
      at = block_size - 1 - distance
      block[at] = cosine * block[at] - sine * padded_sample(samples, end + distance)
    }
  }

  block
}

// There's silence before and after a recording.
fn padded_sample(samples: [i16], at: Int) -> F32 { F32(samples.get(at) else 0) }

// Returns the sound of a series of blocks, calling next_block once for each.
pub inline fn join<E>(sample_count: Size, next_block: fn() -> Block fails E) -> List<i16> fails E {
  var samples = List<i16>()
  if sample_count == 0 { return samples }

  var earlier = next_block()
  for _ in 1..block_count(sample_count) {
    var later = next_block()
    unfold(edit earlier, edit later)
    samples.extend(to_samples(earlier))
    earlier = copy later
  }

  samples.extend(to_samples(earlier))
  samples.truncate(sample_count)
  samples
}

simd fn unfold(edit earlier: Block, edit later: Block) {
  for distance in 0..reach {
    Rotation { cosine, sine } = rotations[distance]
    before = earlier[block_size - 1 - distance]
    after = later[distance]
    earlier[block_size - 1 - distance] = cosine * before + sine * after
    later[distance] = cosine * after - sine * before
  }
}

// A loud block can come back a little louder than a sample can hold, and then it's clipped.
simd fn to_samples(block: Block) -> [i16; block_size] {
  var samples = [i16(0); block_size]
  for i in 0..block_size {
    samples[i] = i16(block[i].round_half_even().to_int_clamped(-32768, 32767))
  }

  samples
}
