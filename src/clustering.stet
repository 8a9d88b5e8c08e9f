// Learns one codebook from examples, by weighted k-means.

import random
import ./blocks { Block }
import ./codebooks { Codebook, entry_count }
import ./vectors

// Each core searches for this many targets at a time.
const batch_size = 256

// An entry that starts as one of the examples tends to keep only that one, in so many dimensions.
// Faint noise divides the examples evenly, and the first round gives the entries their real sizes.
const starting_size = 0.01

pub fn learn(targets: [Block], weights: [F32], rounds: Size, edit rng: random.Rng) -> Codebook {
  var entries = List.filled(entry_count, blocks.silence)
  for edit entry in entries { entry = vectors.noise(starting_size, edit rng) }

  var codebook = Codebook(entries)
  for _ in 0..rounds { codebook = improved(codebook, targets, weights) }
  codebook
}

pub fn nearest_codes(codebook: Codebook, targets: [Block]) -> List<u8> {
  var codes = List.filled(targets.size, u8(0))
  codes.parallel_chunks(batch_size, (start, edit batch) => {
    codebook.find_nearest(targets[start..start + batch.size], edit batch)
  })

  codes
}

// Moves each entry to the weighted mean of the examples that chose it. The sums are taken in order,
// so the result doesn't depend on the number of cores.
fn improved(codebook: Codebook, targets: [Block], weights: [F32]) -> Codebook {
  codes = nearest_codes(codebook, targets)
  var totals = [F32(0); entry_count]
  for i, weight in weights { totals[codebooks.index_of(codes[i])] += weight }

  // An entry that nothing chose stays where it is.
  var entries = copy codebook.entries
  for index, total in totals {
    if total > 0.0 { entries[index] = blocks.silence }
  }

  for i, weight in weights {
    if weight == 0.0 { continue }
    index = codebooks.index_of(codes[i])
    vectors.add_scaled(
      edit entries[index],
      targets[i],
      codebooks.sign_of(codes[i]) * weight / totals[index],
    )
  }

  Codebook(entries)
}
