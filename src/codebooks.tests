import random

// Small whole numbers keep the arithmetic exact, so both searches must find the same distance.
fn random_block(edit rng: random.Rng) -> Block {
  var block = blocks.silence
  for edit value in block { value = F32(rng.below(41) - 20) }
  block
}

fn random_codebook(edit rng: random.Rng) -> Codebook {
  var entries = [blocks.silence; entry_count]
  for edit entry in entries { entry = random_block(edit rng) }
  Codebook(entries)
}

fn plain_distance(codebook: Codebook, code: Int, target: Block) -> F32 {
  var total = F32(0)
  for i in 0..64 {
    value = if code < 128 { codebook.entries[code][i] } else { -codebook.entries[code - 128][i] }
    total += (target[i] - value) * (target[i] - value)
  }

  total
}

test "the search finds as near a code as a plain one does" (seed: u16) {
  var rng = random.new(seed)
  codebook = random_codebook(edit rng)
  target = random_block(edit rng)
  distances = List.filled_by(256, code => plain_distance(codebook, code, target))
  expect distances.min() == distances[codebook.nearest(target)]
}

test "each code is the nearest to its own vector" {
  var rng = random.new(1)
  codebook = random_codebook(edit rng)
  for code in 0..256 {
    var vector = blocks.silence
    codebook.add_to(edit vector, u8(code), 1.0)
    expect codebook.nearest(vector) == code
  }
}
