import random
import ../tests/plain
import ./fixtures { nearest }

// Small whole numbers keep the arithmetic exact, so both searches must find the same distance.
fn random_block(edit rng: random.Rng) -> Block {
  var block = blocks.silence
  for edit value in block { value = F32(rng.below(41) - 20) }
  block
}

fn random_codebook(edit rng: random.Rng) -> Codebook {
  var entries = List.filled(entry_count, blocks.silence)
  for edit entry in entries { entry = random_block(edit rng) }
  Codebook(entries)
}

fn plain_distance(codebook: Codebook, code: Int, target: Block) -> F32 {
  var total = F32(0)
  for i in 0..64 {
    value = if code < 128 { codebook.entries[code][i] } else { -codebook.entries[code - 128][i] }
    total += (target[i] - value) * (target[i] - value)
  }

  total
}

test "the search finds as near a code as a plain one does" (seed: u16) {
  var rng = random.new(seed)
  codebook = random_codebook(edit rng)
  target = random_block(edit rng)
  distances = List.filled_by(256, code => plain_distance(codebook, code, target))
  expect distances.min() == distances[nearest(codebook, target)]
}

test "each code is the nearest to its own vector" {
  var rng = random.new(1)
  codebook = random_codebook(edit rng)
  for code in 0..256 {
    var vector = blocks.silence
    codebook.add_to(edit vector, u8(code), 1.0)
    expect nearest(codebook, vector) == code
  }
}

fn expect_plain_codes(entries: Entries, targets: [Block]) {
  var codes = List.filled(targets.size, u8(0))
  Codebook(entries).find_nearest(targets, edit codes)
  expect codes == targets.map(target => plain.nearest(entries, target))
}

test "the search gives the plain one's codes, however close the entries are" {
  var rng = random.new(2), entries = List.filled(entry_count, blocks.silence)
  spread = each(0.0, 1e-7, 1e-6, 1e-5, 1e-4, 1e-3, 0.1)
  centers = List.filled_by(40, _ => vectors.noise(0.05, edit rng))
  for index in 0..entry_count {
    entries[index] = vectors.noise(spread, edit rng)
    vectors.add_scaled(edit entries[index], centers[index % 40], 1.0)
  }

  expect_plain_codes(entries, List.filled_by(37, _ => vectors.noise(0.1, edit rng)))
}

test "the search gives the plain one's codes, whatever the sizes of the entries and targets" {
  var rng = random.new(3), entries = List.filled(entry_count, blocks.silence)
  sizes = [0.0, 1e-30, 1e-11, 1e-5, 0.1, 10_000.0]
  size = sizes[each(0..6)]
  for edit entry in entries { entry = vectors.noise(size, edit rng) }

  targets = sizes.map(deviation => vectors.noise(deviation, edit rng))
  expect_plain_codes(entries, targets)
  for target in targets { expect_plain_codes(entries, [target]) }

  entries[70] = vectors.noise(100.0, edit rng)
  expect_plain_codes(entries, targets)
}

test "a dot product's error nearly reaches its bound when every value is rounded the same way" {
  var entries = List.filled(entry_count, [F32(3999.49); block_size])
  entries[1] = [4000.0; block_size]  // This one's length is sketch_length, so nothing is scaled.
  rounded = sketch(entries[0], 1.0)
  (dots, _) = Codebook(entries).dots_of_two(rounded, rounded)
  error = 64.0 * F64(entries[0][0]).powi(2) - F64(dots[0][0])
  expect 0.9 * F64(max_error) < error < F64(max_error)
}
