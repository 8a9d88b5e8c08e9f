// Estimates the entries' scores in 16-bit integers, with a known bound on how wrong they can be.

part of codebooks

// A number for each of 16 entries, or for each target of a group.
type Lanes = [i32; 16]

// A number for each entry.
type Table = [Lanes; row_count]

// A band has this many pairs of neighboring values from each entry's sketch. AVX2 can't keep all of
// the sums in registers, so it matters that each gets several terms at a time.
const band_pairs = 4
const band_count = block_size / 2 / band_pairs

type Band = [[[i16; 32]; band_pairs]; row_count]

// Unlike max, this takes one instruction.
inline fn larger(a: F32, b: F32) -> F32 {
  if a > b { a } else { b }
}

inline fn length_for(energy: F32, at_least: F32) -> F32 {
  claim if is_energy(energy) and is_length(at_least) {
    is_length(result) and result >= at_least and sketches.is_within(energy, result)
  }

  larger(energy.sqrt(), at_least)
}

// Counting the entries' length too keeps their half energies within a dot product's range.
inline fn Codebook.factor_for_targets(self, group: [Block]) -> F32 {
  require group.size <= group_size
  claim if are_moderate(@entries) and are_moderate(group) {
    @suits(result) and every target in group { fits(target, result) }
  }

  energies = vectors.energies(group)
  proof if are_moderate(group) { energies_are_moderate(group) }
  max_energy = largest_of(energies)
  length = length_for(max_energy, at_least: @max_length / 2.0)
  proof if are_moderate(@entries) and are_moderate(group) {
    prove is_length(@max_length / 2.0)
    prove every n, target in group { energy_of(target) <= max_energy }
  }

  factor_for(length)
}

inline fn largest_of(row: Row) -> F32 {
  claim if every energy in row { is_energy(energy) } {
    is_energy(result) and every energy in row { energy <= result }
  }

  var eight = [F32(0); 8], four = [F32(0); 4]
  for k in 0..8 { eight[k] = larger(row[k], row[k + 8]) }
  for k in 0..4 { four[k] = larger(eight[k], eight[k + 4]) }
  larger(larger(four[0], four[1]), larger(four[2], four[3]))
}

inline fn bands_of(entries: [Block], factor: F32) -> List<Band> {
  require entries.size == entry_count
  claim result.size == band_count
  claim hold_sketches(result, entries, factor, entry_count)

  var bands = List.filled(band_count, [[[i16(0); 32]; band_pairs]; row_count])
  var sketched = [[i16(0); block_size]; 16]
  for row in 0..row_count {
    for k in 0..16 {
      invariant every j in 0..k {
        is_sketch(sketched[j], entries[16 * row + j], factor)
          or not fits(entries[16 * row + j], factor)
      }

      sketched[k] = sketch(entries[16 * row + k], factor)
    }

    store_row(edit bands, row, sketched)
  }

  bands
}

inline fn store_row(edit bands: [Band], row: Int, sketched: [Sketch; 16]) {
  require bands.size == band_count, 0 <= row < row_count
  claim is_stored(bands, old bands, row, sketched, block_size)

  for pair in 0..block_size / 2 {
    var pairs = [i16(0); 32]
    for k in 0..32 { pairs[k] = sketched[k / 2][2 * pair + k % 2] }
    bands[pair / band_pairs][row][pair % band_pairs] = pairs
  }
}

// The half energies, on the scale of the dot products with targets that were sketched by a factor.
inline fn Codebook.handicaps(self, factor: F32) -> Table {
  claim if @suits(factor) { @has_handicaps(result, factor, entry_count) }

  entry_factor = factor_for(@max_length)
  var handicaps = [[i32(0); 16]; row_count]
  for row in 0..row_count {
    invariant if @suits(factor) { @has_handicaps(handicaps, factor, 16 * row) }

    for k in 0..16 {
      invariant if @suits(factor) { @has_handicaps(handicaps, factor, 16 * row + k) }

      index = 16 * row + k
      proof if @suits(factor) {
        scores.a_half_energy_fits(@entries[index], entry_factor, factor)
      }

      handicaps[row][k] = handicap_of(@half_energies[index], entry_factor, factor, index)
    }
  }

  handicaps
}

// Its lowest seven bits are set so that an estimate ends in its entry's index.
inline fn handicap_of(
  half_energy: F32,
  entry_factor: F32,
  target_factor: F32,
  index: EntryIndex,
) -> i32 {
  spec scale = sketches.times(entry_factor, target_factor)
  spec is_covered = scores.half_fits(half_energy, entry_factor, target_factor)

  claim if is_covered { is_handicap(result, half_energy, scale, index) }

  units = (half_energy * (target_factor * entry_factor / 128.0)).to_int_clamped(0, 1 << 23)
  handicap = i32(units) * 128 + i32(127 - index)
  proof if is_covered {
    prove scores.is_in_range(half_energy, scale)
    prove 0.0 <= half_energy * (target_factor * entry_factor / 128.0) <= 8_009_000.0
  }

  handicap
}

// Two targets share each row that's loaded.
inline fn Codebook.dots_of_two(self, a: Sketch, b: Sketch) -> (Table, Table) {
  claim are_exact(result.0, @bands, a) and are_exact(result.1, @bands, b)

  var with_a = [[i32(0); 16]; row_count], with_b = [[i32(0); 16]; row_count]
  for number, band in @bands.first_items(band_count) {
    spec done = 2 * number * band_pairs

    invariant are_summed(with_a, @bands, a, done, 0, 0)
      and are_summed(with_b, @bands, b, done, 0, 0)

    for row in 0..row_count {
      invariant are_summed(with_a, @bands, a, done, row, 0)
      invariant are_summed(with_b, @bands, b, done, row, 0)

      for pair in 0..band_pairs {
        invariant are_summed(with_a, @bands, a, done, row, pair)
        invariant are_summed(with_b, @bands, b, done, row, pair)

        at = 2 * (number * band_pairs + pair)
        spec before = (with_a[row], with_b[row])
        add_products(edit with_a[row], band[row][pair], a[at], a[at + 1])
        add_products(edit with_b[row], band[row][pair], b[at], b[at + 1])
        proof sums_never_wrap(with_a[row], before.0, @bands, a, number, row, pair)
        proof sums_never_wrap(with_b[row], before.1, @bands, b, number, row, pair)
      }
    }
  }

  (with_a, with_b)
}

// This is how one instruction (vpdpwssd) is spelled. The sums never do wrap: see sums_never_wrap.
inline fn add_products(edit sums: Lanes, pairs: [i16; 32], first: i16, second: i16) {
  claim are_added(sums, old sums, pairs, first, second, 16)

  for k in 0..16 {
    sums[k] +%= i32(pairs[2 * k]) * i32(first) +% i32(pairs[2 * k + 1]) * i32(second)
  }
}

inline fn estimate(dot: i32, handicap: i32) -> i32 {
  claim if -max_dot <= dot <= max_dot and 0 <= handicap <= max_dot {
    0 <= result - (max(dot, -dot) - handicap) <= 127 and result & 127 == 127 - handicap % 128
  }

  (i32.wrap(Int(dot).abs()) | 127) -% handicap
}

inline fn estimates(dots: Lanes, handicaps: Lanes) -> Lanes {
  claim every k in 0..16 { result[k] == estimate(dots[k], handicaps[k]) }

  var row = [i32(0); 16]
  for k in 0..16 { row[k] = estimate(dots[k], handicaps[k]) }
  row
}

// The two highest estimates.
type Leaders { best: Lanes, second: Lanes }

inline fn Leaders.merged(self, other: Leaders) -> Leaders {
  claim every k in 0..16 { is_merged(result, k, self, k, other, k) }

  var best = [i32(0); 16], second = [i32(0); 16]
  for k in 0..16 {
    best[k] = max(@best[k], other.best[k])
    second[k] = max(min(@best[k], other.best[k]), max(@second[k], other.second[k]))
  }

  Leaders { best, second }
}

inline fn leaders_by_lane(dots: Table, handicaps: Table) -> Leaders {
  claim lead_lanes(result, dots, handicaps, entry_count)

  var leaders = Leaders { best: estimates(dots[0], handicaps[0]), second: [i32.min_value(); 16] }
  for row in 1..row_count {
    spec before = leaders
    estimated = estimates(dots[row], handicaps[row])
    leaders = leaders.joined_by(estimated)
    proof a_row_joins(leaders, before, estimated, dots, handicaps, row)
  }

  leaders
}

inline fn Leaders.joined_by(self, estimated: Lanes) -> Leaders {
  claim are_joined(result, self, estimated)

  var best = [i32(0); 16], second = [i32(0); 16]
  for k in 0..16 {
    second[k] = max(@second[k], min(@best[k], estimated[k]))
    best[k] = max(@best[k], estimated[k])
  }

  Leaders { best, second }
}

// Merges each target's 16 lanes into one.
inline fn leaders_by_target(
  by_lane: [Leaders; group_size],
  contest: ProofOnly<Contest>,
) -> Leaders {
  proved require contest.size <= group_size and every n in 0..contest.size {
    lead_lanes(by_lane[n], contest.dots[n], contest.handicaps, entry_count)
  }

  claim every n in 0..contest.size {
    lead(result.best[n], result.second[n], contest.dots[n], contest.handicaps, 0, 1, entry_count)
  }

  var rows = [by_lane[0]; 8]
  for n in 0..8 {
    invariant every i in 0..n { contest.has_row(rows[i], i, 8) }

    rows[n] = merge_halves(by_lane[2 * n], by_lane[2 * n + 1], 8)
    proof halves_merge(contest, rows[n], by_lane[2 * n], by_lane[2 * n + 1], n, 8)
  }

  for n in 0..4 {
    invariant every i in 0..n { contest.has_row(rows[i], i, 4) }

    spec before = rows
    rows[n] = merge_halves(rows[2 * n], rows[2 * n + 1], 4)
    proof halves_merge(contest, rows[n], before[2 * n], before[2 * n + 1], n, 4)
  }

  for n in 0..2 {
    invariant every i in 0..n { contest.has_row(rows[i], i, 2) }

    spec before = rows
    rows[n] = merge_halves(rows[2 * n], rows[2 * n + 1], 2)
    proof halves_merge(contest, rows[n], before[2 * n], before[2 * n + 1], n, 2)
  }

  merged = merge_halves(rows[0], rows[1], 1)
  proof halves_merge(contest, merged, rows[0], rows[1], 0, 1)
  merged
}

inline fn merge_halves(front: Leaders, back: Leaders, half: Int) -> Leaders {
  proved require half is 1 | 2 | 4 | 8
  claim are_halves_merged(result, front, back, half)

  best = vectors.halves(front.best, back.best, half)
  second = vectors.halves(front.second, back.second, half)
  Leaders { best: best.0, second: second.0 }.merged(Leaders { best: best.1, second: second.1 })
}

// Returns a bit for each entry whose estimate reaches the floor.
inline fn shortlist(dots: Table, handicaps: Table, floor: Int) -> [u64; 2] {
  claim is_shortlist(result, dots, handicaps, floor, entry_count)

  lowest = i32(max(floor, Int(i32.min_value())))  // Every estimate reaches a floor below that.
  var words = [u64(0); 2]
  for row in 0..row_count {
    estimated = estimates(dots[row], handicaps[row])
    mask = masks.bitmask_x16(k => estimated[k] >= lowest)
    prove every index in 16 * row..16 * row + 16 {
      estimate_at(dots, handicaps, index) < floor or has_bit(u64(mask), index - 16 * row)
    }

    add_row(edit words, row, mask)
  }

  words
}

inline fn add_row(edit words: [u64; 2], row: Int, mask: u16) {
  require 0 <= row < row_count
  claim every index in 0..entry_count {
    has_entry(words[0], words[1], index)
      == (has_entry(old words[0], old words[1], index)
        or (index / 16 == row and has_bit(u64(mask), index - 16 * row)))
  }

  words[row / 4] |= u64(mask) << (row % 4 * 16)
}
