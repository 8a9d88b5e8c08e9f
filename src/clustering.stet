// Learns one codebook from examples, by weighted k-means.

import parallel
import random
import ./blocks { Block }
import ./codebooks { Codebook, entry_count }
import ./vectors

pub data Example { target: Block, weight: F32 }

// An entry that starts as one of the examples tends to keep only that one, in so many dimensions.
// Faint noise divides the examples evenly, and the first round gives the entries their real sizes.
const starting_size = 0.01

pub fn learn(examples: [Example], rounds: Size, edit rng: random.Rng) -> Codebook {
  var entries = [blocks.silence; entry_count]
  for edit entry in entries { entry = vectors.noise(starting_size, edit rng) }

  var codebook = Codebook(entries)
  for _ in 0..rounds { codebook = improved(codebook, examples) }
  codebook
}

// Moves each entry to the weighted mean of the examples that chose it. The sums are taken in order,
// so the result doesn't depend on the number of cores.
fn improved(codebook: Codebook, examples: [Example]) -> Codebook {
  codes = parallel.map(examples, example => codebook.nearest(example.target))
  var weights = [F32(0); entry_count]
  for i, example in examples { weights[codebooks.index_of(codes[i])] += example.weight }

  // An entry that nothing chose stays where it is.
  var entries = copy codebook.entries
  for index, weight in weights {
    if weight > 0.0 { entries[index] = blocks.silence }
  }

  for i, Example { target, weight } in examples {
    if weight == 0.0 { continue }
    index = codebooks.index_of(codes[i])
    vectors.add_scaled(
      edit entries[index],
      target,
      codebooks.sign_of(codes[i]) * weight / weights[index],
    )
  }

  Codebook(entries)
}
