// Cuts sound into short blocks, and joins blocks back into sound.
//
// Blocks that were coded separately don't quite meet, and a click at every edge is heard as a buzz.
// So each pair of samples that mirror each other across an edge is rotated, which makes one block
// fade into the next when the rotation is undone. This is the folding step of a lapped transform.
// It adds no samples, and a squared error in a block is the same squared error in the sound.

import math { pi }

pub const block_size = 64

pub type Block = [F32; block_size]

pub const silence: Block = [0.0; block_size]

// How far a fade reaches on each side of an edge.
pub const reach = block_size / 2

type Half = [F32; reach]

// The angle falls from 45 degrees at the edge to nothing at the middle of a block.
fn of_each_angle(function: fn(F64) -> F64) -> Half {
  var values = [F32(0); reach]
  for distance in 0..reach {
    values[distance] = F32(function(pi / 4.0 * (1.0 - (F64(distance) + 0.5) / F64(reach))))
  }

  values
}

const cosines = of_each_angle(angle => angle.cos())
const sines = of_each_angle(angle => angle.sin())
const mirrored_cosines = mirrored(cosines)
const mirrored_sines = mirrored(sines)

pub fn block_count(sample_count: Size) -> Size {
  claim 64 * (result - 1) < sample_count <= 64 * result

  (sample_count + block_size - 1) / block_size
}

// Returns the block that begins at a sample.
pub inline fn block_at(samples: [i16], start: Size) -> Block {
  around = samples.slice(start - reach, start + block_size + reach)
    else return block_near_end(samples, start)
  fold(around)
}

// Takes a block's samples, with those that its fades reach on each side.
inline fn fold(around: [i16]) -> Block {
  require around.size == 2 * block_size

  before = mirrored(half_at(around, 0))
  front = half_at(around, reach)
  back = half_at(around, 2 * reach)
  after = mirrored(half_at(around, 3 * reach))

  var block = silence
  for i in 0..reach { block[i] = cosines[i] * front[i] + sines[i] * before[i] }
  for i in 0..reach {
    block[reach + i] = mirrored_cosines[i] * back[i] - mirrored_sines[i] * after[i]
  }

  block
}

inline fn half_at(samples: [i16], start: Size) -> Half {
  var half = [F32(0); reach]
  for i in 0..reach { half[i] = F32(samples[start + i]) }
  half
}

inline fn mirrored(half: Half) -> Half {
  var turned = [F32(0); reach]
  for i in 0..reach { turned[i] = half[reach - 1 - i] }
  turned
}

// There's silence before and after a recording, and its two ends have no neighbor to fade into.
simd fn block_near_end(samples: [i16], start: Size) -> Block {
  var around = [i16(0); 2 * block_size]
  for at in max(start - reach, 0)..min(start + block_size + reach, samples.size) {
    around[at - start + reach] = samples[at]
  }

  var block = fold(around)
  for i in 0..reach {
    if start == 0 { block[i] = F32(around[reach + i]) }
    if start + block_size >= samples.size { block[reach + i] = F32(around[block_size + i]) }
  }

  block
}

// Fills the samples from a run of blocks. The first `skipped` blocks, and any that are left over at
// the end, are only there for their neighbors to fade into.
pub simd fn join(take blocks: List<Block>, skipped: Size, edit samples: [i16]) {
  require skipped + block_count(samples.size) <= blocks.size

  for i in 1..blocks.size { unfold(edit blocks[i - 1], edit blocks[i]) }

  whole = samples.size / block_size
  for i in 0..whole {
    samples.chunk(i, block_size).copy_from(to_samples(blocks[skipped + i]))
  }

  edit rest = samples[whole * block_size..]
  if rest.size > 0 {
    rest.copy_from(to_samples(blocks[skipped + whole])[..rest.size])
  }
}

inline fn unfold(edit earlier: Block, edit later: Block) {
  var before = [F32(0); reach], after = [F32(0); reach]
  for i in 0..reach { (before[i], after[i]) = (earlier[reach + i], later[i]) }
  (mirrored_before, mirrored_after) = (mirrored(before), mirrored(after))
  for i in 0..reach {
    earlier[reach + i] = mirrored_cosines[i] * before[i] + mirrored_sines[i] * mirrored_after[i]
  }

  for i in 0..reach {
    later[i] = cosines[i] * after[i] - sines[i] * mirrored_before[i]
  }
}

// A loud block can come back a little louder than a sample can hold, and then it's clipped.
inline fn to_samples(block: Block) -> [i16; block_size] {
  var samples = [i16(0); block_size]
  for i in 0..block_size {
    samples[i] = i16(block[i].round_half_even().to_int_clamped(-32768, 32767))
  }

  samples
}
