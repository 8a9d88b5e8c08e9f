import random

// The bytes of a note with a right checksum, whatever its ranks are.
fn forged(sample_count: u32, ranks: [u8]) -> List<u8> {
  envelope.seal("VN1", (edit bytes) => {
    bytes.extend([0, 0, 0, 0, 0])
    bytes.put_le32(sample_count)
    for rank in ranks { bytes.extend([rank, 1, 2, 3]) }
  })
}

test "the format, worked by hand" {
  stages: List<Stage> = [
    Stage.first(90, [1, 2, 3]),
    Stage.later(80, [4, 5, 6]),
    Stage.first(0, [7, 8, 9]),
  ]
  note = Note.of(70, 0x0a0b_0c0d, 65, [stages]) else panic("it's well formed")
  bytes = note.to_bytes()
  expect bytes[..12] == ['V', 'N', '1', 70, 0x0d, 0x0c, 0x0b, 0x0a, 65, 0, 0, 0]
  expect bytes[12..24] == [218, 1, 2, 3, 80, 4, 5, 6, 128, 7, 8, 9]
  expect bytes.le32(24) == 0xe291_d316  // zlib gives this checksum.
  expect bytes.size == 28 and note.size() == 28 and note.min_size() == 24
  expect Note.from_bytes(bytes) == note
}

test "a note may be empty" {
  note = Note.from_bytes(forged(0, []))
  expect note.size() == 16 and note.min_size() == 16 and note.to_bytes() == forged(0, [])
}

test "any flipped bit is noticed" {
  bytes = forged(128, [200, 90, 90, 130, 5])
  for bit in 0..8 * bytes.size {
    var flipped = copy bytes
    flipped[bit / 8] ^= u8(1) << (bit % 8)
    if bit < 24 {
      expect Note.from_bytes(flipped) fails :wrong_format
    } else {
      expect Note.from_bytes(flipped) fails :damaged
    }
  }
}

test "a note that's cut short anywhere is refused" {
  bytes = forged(128, [200, 90, 90, 130, 5])
  expect Note.from_bytes(bytes).to_bytes() == bytes
  for size in 0..3 { expect Note.from_bytes(bytes[..size]) fails :wrong_format }
  for size in 3..bytes.size { expect Note.from_bytes(bytes[..size]) fails :damaged }
}

test "a note needs one first stage for each block" {
  expect Note.from_bytes(forged(65, [200, 90])) fails :malformed
  expect Note.from_bytes(forged(64, [200, 200])) fails :malformed
  expect Note.from_bytes(forged(0xffff_ffff, [200])) fails :malformed
}

test "a later stage can't open a note, or outrank the one before it" {
  expect Note.from_bytes(forged(0, [90])) fails :malformed
  expect Note.from_bytes(forged(64, [90, 200])) fails :malformed
  expect Note.from_bytes(forged(64, [200, 90, 91])) fails :malformed
}

test "a note can't end partway through its header or a stage" {
  size = each(0, 8, 10, 12)
  expect Note.from_bytes(
    envelope.seal("VN1", (edit bytes) => bytes.grow_by(size, 0))
  ) fails :malformed
}

// Reads a note a stage at a time, and returns what's wrong with it.
fn plain_problem(bytes: [u8]) -> Unreadable? {
  body = envelope.open("VN1", bytes) catch problem { return problem }
  if body.size < 9 or (body.size - 9) % 4 != 0 { return :malformed }

  ranks = body[9..].chunks(4).map(stage => stage[0])
  for i, rank in ranks {
    if rank < 128 and (i == 0 or rank > ranks[i - 1]) { return :malformed }
  }

  if ranks.count(rank => rank >= 128) != Int(body.load_le32(5)).ceil_div(64) { return :malformed }
  none
}

fn expect_plain_answer(bytes: List<u8>) {
  if plain_problem(bytes) is some(expected) {
    expect Note.from_bytes(bytes) fails problem and problem == expected
    expect Note.from_owned_bytes(bytes) fails problem and problem == expected
  } else {
    expect Note.from_bytes(bytes).to_bytes() == bytes
    expect Note.from_owned_bytes(bytes).into_bytes() == bytes
  }
}

test "reading matches a plain version" (seed: u16) {
  var rng = random.new(seed), ranks = List<u8>()
  for i in 0..rng.below(600) {
    is_first = i == 0 or rng.chance(0.2)
    ranks.push(
      u8(if is_first { rng.between(128, 255) } else { rng.between(0, min(ranks[i - 1], 127)) })
    )
  }

  sample_count = u32(64 * ranks.count(rank => rank >= 128))
  if ranks.size > 0 and rng.chance(0.5) { ranks[rng.below(ranks.size)] = u8(rng.below(256)) }
  var bytes = forged(sample_count, ranks)
  if rng.chance(0.2) { bytes[rng.below(bytes.size)] ^= u8(rng.below(256)) }
  if rng.chance(0.1) { bytes.truncate(rng.below(bytes.size)) }
  expect_plain_answer(bytes)
}

test "a note may end, or break the order, at the edge of a row or a chunk" {
  row_edges: List<Int> = [2, 15, 16, 17, 18, 252, 253, 254, 255, 256, 257, 258]
  chunk_edges = [chunk_size, 2 * chunk_size].flat_map(edge => List.filled_by(7, i => edge - 4 + i))
  edges = row_edges + chunk_edges
  for size in edges {
    ranks = List.filled_by(size, i => if i == 0 { u8(200) } else { 5 })
    expect_plain_answer(forged(64, ranks))
    for at in edges.filter(at => at < size) {
      var risen = copy ranks
      risen[at] = 6
      expect Note.from_bytes(forged(64, risen)) fails :malformed
      expect Note.from_owned_bytes(forged(64, risen)) fails :malformed
    }
  }
}
