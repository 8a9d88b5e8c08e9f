// Learns one codebook from examples, by weighted k-means.

import masks
import random
import ./blocks { Block }
import ./codebooks { Codebook, entry_count }
import ./vectors

// Each core searches for this many targets at a time.
const batch_size = 256

// It then moves a share of this many entries at a time.
const share_size = 16

// A share's examples are scattered through memory, so each is asked for this many ahead.
const read_ahead = 32

// An entry that starts as one of the examples tends to keep only that one, in so many dimensions.
// Faint noise divides the examples evenly, and the first round gives the entries their real sizes.
const starting_size = 0.01

pub fn learn(targets: [Block], weights: [F32], rounds: Size, edit rng: random.Rng) -> Codebook {
  var entries = List.filled(entry_count, blocks.silence)
  for edit entry in entries { entry = vectors.noise(starting_size, edit rng) }

  var codebook = Codebook(entries)
  for _ in 0..rounds { codebook = improved(codebook, targets, weights) }
  codebook
}

pub fn nearest_codes(codebook: Codebook, targets: [Block]) -> List<u8> {
  var codes = List.filled(targets.size, u8(0))
  codes.parallel_chunks(batch_size, (start, edit batch) => {
    codebook.find_nearest(targets[start..start + batch.size], edit batch)
  })

  codes
}

// Moves each entry to the weighted mean of the examples that chose it. One core takes all of an
// entry's sums, in order, so the result doesn't depend on the number of cores.
fn improved(codebook: Codebook, targets: [Block], weights: [F32]) -> Codebook {
  codes = nearest_codes(codebook, targets)
  var entries = copy codebook.entries
  entries.parallel_chunks(share_size, (first, edit share) => {
    move_to_means(edit share, examples_of(u8(first / share_size), codes), codes, targets, weights)
  })

  Codebook(entries)
}

// Returns the positions of the codes whose entries are in a share.
simd fn examples_of(share: u8, codes: [u8]) -> List<Size> {
  var examples = List<Size>(), at: Size = 0
  while at + 64 <= codes.size {
    var found = masks.bitmask_x64(k => share_of(codes[at + k]) == share)
    while found != 0 {
      examples.push(at + masks.first_set_bit(found))
      found = masks.clear_first_set_bit(found)
    }

    at += 64
  }

  for i in at..codes.size {
    if share_of(codes[i]) == share { examples.push(i) }
  }

  examples
}

inline fn share_of(code: u8) -> u8 { code % entry_count / share_size }

simd fn move_to_means(
  edit share: [Block],
  examples: [Size],
  codes: [u8],
  targets: [Block],
  weights: [F32],
) {
  var totals = [F32(0); share_size]
  for i in examples { totals[codes[i] % share_size] += weights[i] }

  // An entry that nothing chose stays where it is.
  for index, total in totals {
    if total > 0.0 { share[index] = blocks.silence }
  }

  for n, i in examples {
    if examples.get(n + read_ahead) is some(upcoming) { targets.prefetch(upcoming) }
    if weights[i] == 0.0 { continue }
    index = codes[i] % share_size
    vectors.add_scaled(
      edit share[index],
      targets[i],
      codebooks.sign_of(codes[i]) * weights[i] / totals[index],
    )
  }
}
