import random

// Ranks are close to the level, so that many stages tie with it.
fn stages_around(level: Level, size: Size, edit rng: random.Rng) -> List<u8> {
  var bytes = rng.bytes(4 * size)
  for i in 0..size {
    if rng.chance(0.8) { bytes[4 * i] = u8(max(level + rng.between(-2, 4), 0)) }
  }

  bytes
}

fn plain_keep(bytes: [u8], cutoff: Cutoff) -> List<u8> {
  var left = List<u8>(), ties = cutoff.ties
  for stage in bytes.chunks(4) {
    if stage[0] > cutoff.level or (stage[0] == cutoff.level and ties > 0) { left.extend(stage) }
    if stage[0] == cutoff.level { ties -= 1 }
  }

  left
}

fn expect_plain_keep(original: [u8], cutoff: Cutoff) {
  var bytes = copy original
  size = keep(edit bytes, cutoff)
  expect bytes[..4 * size] == plain_keep(original, cutoff)
}

test "a tally matches a plain count" (level: Level, seed: u16) {
  var rng = random.new(seed)
  bytes = stages_around(level, rng.below(70), edit rng)
  for j, counted in tally(bytes, level) {
    expect counted == bytes.chunks(4).filter(stage => stage[0] >= level + j).size
  }
}

test "keeping matches a plain version" (level: Level, seed: u16) {
  var rng = random.new(seed)
  bytes = stages_around(level, rng.below(120), edit rng)
  expect_plain_keep(bytes, Cutoff { level, ties: rng.between(-2, 20) })
}

test "any choice of eight stages can be kept" {
  for mask in 0..256 {
    var bytes = List<u8>()
    for lane in 0..8 { bytes.extend([u8((mask >> lane) & 1), u8(lane), 2, 3]) }
    expect_plain_keep(bytes, Cutoff { level: 0, ties: 0 })
  }
}

test "skipping blocks matches a plain search" (seed: u16) {
  var rng = random.new(seed)
  bytes = stages_around(125, rng.below(120), edit rng)
  starts = List.filled_by(count(bytes), i => i).filter(i => bytes[4 * i] >= 128)
  for block, start in starts {
    skipped = rng.below(20)
    expect skip_blocks(bytes, start, skipped) == (starts.get(block + skipped) else count(bytes))
  }
}

fn bytes_of(blocks: [List<u32>]) -> List<u8> {
  var bytes = List<u8>()
  for block in blocks { bytes.put_le32s(block, word => word) }
  bytes
}

// There are so few kinds of stage that one often matches another block's. Blocks may span rows.
test "finding the fronts of blocks matches a plain version" (seed: u16) {
  var rng = random.new(seed)
  depth = [2, 8, 50][rng.below(3)]
  blocks = List.filled_by(rng.below(30), _ => [u32(200)] + List.filled(rng.below(depth), u32(9)))
  var fronts = blocks.first_items(rng.below(40)).map(block => copy block)
  for edit front in fronts {
    if rng.chance(0.5) { front.truncate(rng.between(1, depth)) }
  }

  expect has_fronts(bytes_of(blocks), bytes_of(fronts))
  expect not has_fronts(bytes_of(blocks), bytes_of(blocks + [[200]]))
  for n, front in fronts {
    var changed = copy fronts
    changed[n] = blocks[n] + [9]
    expect not has_fronts(bytes_of(blocks), bytes_of(changed))
    changed[n] = front
    changed[n][rng.below(front.size)] ^= 256
    expect not has_fronts(bytes_of(blocks), bytes_of(changed))
  }
}
