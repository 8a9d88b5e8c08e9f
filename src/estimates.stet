// Estimates the entries' scores in 16-bit integers, with a known bound on how wrong they can be.

part of codebooks

// A sketch is a vector that's scaled to at most this length, and rounded. So its values fit in 16
// bits, and a dot product of two, or any part of one, fits in 31.
const sketch_length = 32_000

type Sketch = [i16; block_size]

// Rounding moves a sketch by at most 0.5 * sqrt(64) = 4, and so a dot product by 8 * sketch_length.
// The roundings of floats, here and in the score that it stands for, add under 0.25 to that 8.
const max_error = 33 * sketch_length / 4

// An entry whose estimate is this far behind another's can't be the nearest. Both may be off, and
// the search in floats ignores up to 2^-16 of a score, which is under half of sketch_length.
const clear_lead = 2 * max_error + sketch_length / 2

// Lengths are taken to be at least this, since the squares of a smaller one's values may underflow.
const min_length: F32 = 1e-10

// A number for each of 16 entries, or for each target of a group.
type Lanes = [i32; 16]

// A number for each entry.
type Table = [Lanes; row_count]

// A band has this many pairs of neighboring values from each entry's sketch. AVX2 can't keep all of
// the sums in registers, so it matters that each gets several terms at a time.
const band_pairs = 4
const band_count = block_size / 2 / band_pairs

type Band = [[[i16; 32]; band_pairs]; row_count]

// Unlike max, this takes one instruction.
inline fn larger(a: F32, b: F32) -> F32 {
  if a > b { a } else { b }
}

// Adding 1.5 * 2^23 rounds a float to a whole number, and leaves that in its lowest bits.
inline fn sketch(vector: Block, factor: F32) -> Sketch {
  var values = [i16(0); block_size]
  for i in 0..block_size {
    values[i] = i16.wrap(vector[i].mul_add(factor, 12_582_912.0).bits())
  }

  values
}

inline fn largest_of(row: Row) -> F32 {
  var eight = [F32(0); 8], four = [F32(0); 4]
  for k in 0..8 { eight[k] = larger(row[k], row[k + 8]) }
  for k in 0..4 { four[k] = larger(eight[k], eight[k + 4]) }
  larger(larger(four[0], four[1]), larger(four[2], four[3]))
}

// The half energies, on the scale of the dot products with targets that were sketched by a factor.
// Their lowest seven bits are set so that an estimate ends in its entry's index.
inline fn Codebook.handicaps(self, target_factor: F32) -> Table {
  factor = target_factor * (F32(sketch_length) / @max_length) / 128.0
  var handicaps = [[i32(0); 16]; row_count]
  for row in 0..row_count {
    for k in 0..16 {
      rounded = @half_energies[16 * row + k].mul_add(factor, 8_388_608.0).bits() & 0x007f_ffff
      handicaps[row][k] = i32((rounded << 7) | u32(127 - 16 * row - k))
    }
  }

  handicaps
}

// Two targets share each row that's loaded.
inline fn Codebook.dots_of_two(self, a: Sketch, b: Sketch) -> (Table, Table) {
  var with_a = [[i32(0); 16]; row_count], with_b = [[i32(0); 16]; row_count]
  for number, band in @bands.first_items(band_count) {
    for row in 0..row_count {
      for pair in 0..band_pairs {
        at = 2 * (number * band_pairs + pair)
        add_products(edit with_a[row], band[row][pair], a[at], a[at + 1])
        add_products(edit with_b[row], band[row][pair], b[at], b[at + 1])
      }
    }
  }

  (with_a, with_b)
}

// This is how one instruction (vpdpwssd) is spelled. The sums never do wrap: see sketch_length.
inline fn add_products(edit sums: Lanes, pairs: [i16; 32], first: i16, second: i16) {
  for k in 0..16 {
    sums[k] +%= i32(pairs[2 * k]) * i32(first) +% i32(pairs[2 * k + 1]) * i32(second)
  }
}

inline fn estimates(dots: Lanes, handicaps: Lanes) -> Lanes {
  var scores = [i32(0); 16]
  for k in 0..16 {
    scores[k] = (i32.wrap(Int(dots[k]).abs()) | 127) -% handicaps[k]
  }

  scores
}

// The two highest estimates.
type Leaders { best: Lanes, second: Lanes }

inline fn Leaders.merged(self, other: Leaders) -> Leaders {
  var best = [i32(0); 16], second = [i32(0); 16]
  for k in 0..16 {
    best[k] = max(@best[k], other.best[k])
    second[k] = max(min(@best[k], other.best[k]), max(@second[k], other.second[k]))
  }

  Leaders { best, second }
}

inline fn leaders_by_lane(dots: Table, handicaps: Table) -> Leaders {
  var best = estimates(dots[0], handicaps[0]), second = [i32.min_value(); 16]
  for row in 1..row_count {
    scores = estimates(dots[row], handicaps[row])
    for k in 0..16 {
      second[k] = max(second[k], min(best[k], scores[k]))
      best[k] = max(best[k], scores[k])
    }
  }

  Leaders { best, second }
}

// Merges each target's 16 lanes into one.
inline fn leaders_by_target(by_lane: [Leaders; group_size]) -> Leaders {
  var rows = [by_lane[0]; 8]
  for n in 0..8 {
    rows[n] = merge_halves(by_lane[2 * n], by_lane[2 * n + 1], 8)
  }

  for n in 0..4 { rows[n] = merge_halves(rows[2 * n], rows[2 * n + 1], 4) }
  for n in 0..2 { rows[n] = merge_halves(rows[2 * n], rows[2 * n + 1], 2) }
  merge_halves(rows[0], rows[1], 1)
}

inline fn merge_halves(front: Leaders, back: Leaders, half: Int) -> Leaders {
  best = vectors.halves(front.best, back.best, half)
  second = vectors.halves(front.second, back.second, half)
  Leaders { best: best.0, second: second.0 }.merged(Leaders { best: best.1, second: second.1 })
}

// Returns a bit for each entry whose estimate reaches the floor.
inline fn shortlist(dots: Table, handicaps: Table, floor: Int) -> [u64; 2] {
  lowest = i32(max(floor, Int(i32.min_value())))  // Every estimate reaches a floor below that.
  var words = [u64(0); 2]
  for row in 0..row_count {
    scores = estimates(dots[row], handicaps[row])
    words[row / 4] |= u64(masks.bitmask_x16(k => scores[k] >= lowest)) << (row % 4 * 16)
  }

  words
}
