// Works on stages where they lie in a note's bytes, a row of them at a time.

part packed_rules

import masks
import cpu/simd512
import ./cutoffs { Cutoff, count_at, count_from, first_stages, kept }
import ./stacks { begins_block, blocks_before }
import ./stages { LeastLevel, Level, Stage, level_count, stage_size }

// This many stages fill a cache line.
pub const row_size = 16

// A queue is far larger than any cache, so a pass over it asks for its bytes this far ahead.
const read_ahead = 4096

pub inline fn count(bytes: [u8]) -> Size { bytes.size / stage_size }

pub inline fn stage_at(bytes: [u8], index: Int) -> Stage {
  require 0 <= index < count(bytes)
  claim result == unpack(bytes)[index]

  Stage { word: bytes.load_le32(stage_size * index) }
}

inline fn row_of_ranks(bytes: [u8], start: Int) -> [i32; row_size] {
  require 0 <= start <= count(bytes) - row_size
  claim every k in 0..row_size { result[k] == unpack(bytes)[start + k].rank() }

  var ranks = [i32(0); row_size]
  for k in 0..row_size { ranks[k] = stage_at(bytes, start + k).rank() }
  ranks
}

// How many first stages were gathered, and whether a later stage outranks the one before it.
pub data Gathered { count: Int, has_rise: Bool }

// Copies the first stages to the front of `firsts`, and looks for a rise on the way, which takes
// far less time than a pass for each. The opening stage is only there to be compared with.
//
// For each row, `meanwhile` gets the offset that's being fetched ahead. A caller can fetch memory
// of its own there, which is slower if it's all asked for at once.
pub simd fn gather_firsts(bytes: [u8], edit firsts: [u8], meanwhile: pure fn(Int)) -> Gathered {
  require 1 <= count(bytes) <= count(firsts) + 1
  claim result.count == count_from(unpack(bytes), level_count) - Int(unpack(bytes)[0].is_first())
  claim result.has_rise == not never_rises(unpack(bytes), count(bytes))
  claim holds_firsts(unpack(firsts), result.count, unpack(bytes)[1..])

  // With only AVX2, gathering the first stages slows reading by twice as much.
  simd512.enable()

  spec stages = unpack(bytes)
  var first_count = 0, rises = u16(0), at: Size = 1
  while at + row_size <= count(bytes) {
    invariant (rises == 0) == never_rises(stages, at)
    invariant holds_firsts(unpack(firsts), first_count, stages[1..at])

    bytes.prefetch(stage_size * at + read_ahead)
    meanwhile(stage_size * at + read_ahead)
    (low, high) = firsts_in_row(bytes, at)
    first_count += copy_firsts(bytes, at, low, edit firsts, first_count)
    first_count += copy_firsts(bytes, at + 8, high, edit firsts, first_count)
    proof cutoffs.counts_at_the_ends(stages[at..at + row_size])
    rises |= rises_in_row(bytes, at)
    at += row_size
  }

  var has_rise = rises != 0
  for i in at..count(bytes) {
    invariant has_rise == not never_rises(stages, i)

    stage = stage_at(bytes, i)
    store(edit firsts, first_count, stage.word)
    first_count += Int(stage.is_first())
    has_rise |= (not stage.is_first()) & (stage.rank() > stage_at(bytes, i - 1).rank())
  }

  Gathered { count: first_count, has_rise }
}

// Returns a mask for each half of the row.
inline fn firsts_in_row(bytes: [u8], start: Size) -> (u8, u8) {
  require start + row_size <= count(bytes)
  claim marks_firsts(result.0, unpack(bytes)[start..start + 8])
  claim marks_firsts(result.1, unpack(bytes)[start + 8..start + 16])

  ranks = row_of_ranks(bytes, start)
  mask = masks.bitmask_x16(k => ranks[k] >= level_count)
  (u8.wrap(mask), u8(mask >> 8))
}

// Adds the first stages among eight to those that were found before, and returns how many they are.
inline fn copy_firsts(bytes: [u8], from: Size, mask: u8, edit firsts: [u8], to: Size) -> Size {
  require from + 8 <= count(bytes), to + 8 <= count(firsts)
  proved require marks_firsts(mask, unpack(bytes)[from..from + 8])
  claim result <= 8
  claim unpack(firsts)[..to + result]
    == unpack(old firsts)[..to] + first_stages(unpack(bytes)[from..from + 8])

  words = eight_at(bytes, from)
  gathered = gather(words, mask)
  store_eight(edit firsts, to, gathered)
  spec eight = unpack(bytes)[from..from + 8]
  proof gathers_in_order(eight, words, mask, gathered, level_count - 1, 8)
  mask.count_ones()
}

inline fn rises_in_row(bytes: [u8], start: Size) -> u16 {
  require 1 <= start <= count(bytes) - row_size
  claim never_rises(unpack(bytes), start + row_size)
    == (never_rises(unpack(bytes), start) and result == 0)

  ranks = row_of_ranks(bytes, start)
  before = row_of_ranks(bytes, start - 1)
  proof rises_by_ranks(unpack(bytes), start, ranks, before, row_size)
  rising_lanes(ranks, before)
}

inline fn rising_lanes(ranks: [i32; row_size], before: [i32; row_size]) -> u16 {
  claim (result == 0) == every k in 0..16 { ranks[k] >= level_count or ranks[k] <= before[k] }

  masks.bitmask_x16(k => ranks[k] > before[k]) & ~masks.bitmask_x16(k => ranks[k] >= level_count)
}

// Returns where the block that's this many after the one at `start` begins, or else the end.
pub simd fn skip_blocks(bytes: [u8], start: Size, blocks: Size) -> Size {
  proved require start <= count(bytes)
  claim never panics
  claim start <= result
  claim begins_block(unpack(bytes), result, blocks_before(unpack(bytes), start) + blocks)

  spec stages = unpack(bytes)
  spec wanted = blocks_before(stages, start) + blocks
  var at = start, left: Int = blocks
  while at + row_size <= count(bytes) {
    invariant start <= at <= count(bytes)
    invariant left >= 0 and left == wanted - blocks_before(stages, at)

    firsts = count_in_row(bytes, at, level_count)
    if firsts > left { break }
    left -= firsts
    at += row_size
  }

  for i in at..count(bytes) {
    invariant left >= 0 and left == wanted - blocks_before(stages, i)

    left -= Int(stage_at(bytes, i).is_first())
    if left < 0 { return i }
  }

  count(bytes)
}

// Whether the blocks of `fronts` are the leading blocks of `bytes`, with none but their last stages
// lost.
pub simd fn has_fronts(bytes: [u8], fronts: [u8]) -> Bool {
  spec stages = unpack(bytes)
  spec sought = unpack(fronts)

  claim never panics
  claim result == stacks.has_fronts(stages, sought)

  if count(fronts) > count(bytes) { return false }

  var at: Size = 0, found: Size = 0
  while at + row_size <= count(bytes) and found + row_size <= count(fronts) {
    invariant stacks.has_fronts(stages, sought) == stacks.has_fronts(stages[at..], sought[found..])
    decreases count(bytes) - at

    bytes.prefetch(stage_size * at + read_ahead)
    fronts.prefetch(stage_size * found + read_ahead)
    own = row_at(bytes, at)
    same = first_difference(own, row_at(fronts, found))
    proof stacks.passes_the_same(stages[at..], sought[found..], same)
    found += same
    if same == row_size {
      at += row_size
      continue
    }

    // They may only differ where a front has ended, and the rest of its block is passed over.
    next = next_block_in(own, same)
    if next == same or not stage_at(fronts, found).is_first() { return false }
    proof stacks.passes_the_end_of_a_block(stages[at + same..], sought[found..], next - same)
    at += next
  }

  while at < count(bytes) and found < count(fronts) {
    invariant stacks.has_fronts(stages, sought) == stacks.has_fronts(stages[at..], sought[found..])

    (own, wanted) = (stage_at(bytes, at), stage_at(fronts, found))
    if own != wanted and (own.is_first() or not wanted.is_first()) { return false }
    found += Int(own == wanted)
    at += 1
  }

  found == count(fronts)
}

inline fn row_at(bytes: [u8], start: Size) -> [u32; row_size] {
  require start + row_size <= count(bytes)
  claim every k in 0..row_size { result[k] == unpack(bytes)[start + k].word }

  var words = [u32(0); row_size]
  for k in 0..row_size { words[k] = stage_at(bytes, start + k).word }
  words
}

inline fn first_difference(a: [u32; row_size], b: [u32; row_size]) -> Size {
  claim result <= row_size and every k in 0..16 { k >= result or a[k] == b[k] }
  claim result == row_size or a[result] != b[result]

  masks.bitmask_x16(k => a[k] != b[k]).trailing_zeros()
}

// The lane of the next first stage, or else the row's end.
inline fn next_block_in(words: [u32; row_size], from: Size) -> Size {
  require from < row_size
  claim from <= result <= row_size
  claim every k in 0..16 { k < from or k >= result or words[k] % 256 < level_count }
  claim result == row_size or words[result] % 256 >= level_count

  firsts = masks.bitmask_x16(k => words[k] % 256 >= level_count)
  (firsts >> from << from).trailing_zeros()
}

// Returns how many leading stages can be taken, if only `limit` of them may rank as high as a
// level.
pub simd fn count_within(bytes: [u8], level: LeastLevel, limit: Size) -> Size {
  spec stages = unpack(bytes)

  claim never panics
  claim result <= stages.size and count_from(stages[..result], level) <= limit
  claim result == stages.size or count_from(stages[..result + 1], level) > limit

  var at: Size = 0, left: Int = limit
  while at + row_size <= count(bytes) {
    invariant at <= count(bytes) and left >= 0 and left == limit - count_from(stages[..at], level)

    bytes.prefetch(stage_size * at + read_ahead)
    found = count_in_row(bytes, at, i32(level))
    if found > left { break }
    left -= found
    at += row_size
  }

  for i in at..count(bytes) {
    left -= Int(stage_at(bytes, i).rank() >= level)
    if left < 0 { return i }
  }

  count(bytes)
}

pub const tally_size = 4

// How many stages rank at least as high as a level, and as each of the next few.
pub type Tally = [Int; tally_size]

pub simd fn tally(bytes: [u8], level: LeastLevel) -> Tally {
  claim every j in 0..tally_size { result[j] == count_from(unpack(bytes), level + j) }

  // As an array, these would be moved into a vector on every pass.
  var first = 0, second = 0, third = 0, fourth = 0, at: Size = 0
  while at + row_size <= count(bytes) {
    invariant first == count_from(unpack(bytes)[..at], level)
    invariant second == count_from(unpack(bytes)[..at], level + 1)
    invariant third == count_from(unpack(bytes)[..at], level + 2)
    invariant fourth == count_from(unpack(bytes)[..at], level + 3)

    bytes.prefetch(stage_size * at + read_ahead)
    first += count_in_row(bytes, at, i32(level))
    second += count_in_row(bytes, at, i32(level + 1))
    third += count_in_row(bytes, at, i32(level + 2))
    fourth += count_in_row(bytes, at, i32(level + 3))
    at += row_size
  }

  var counts: Tally = [first, second, third, fourth]
  for i in at..count(bytes) {
    invariant every j in 0..tally_size { counts[j] == count_from(unpack(bytes)[..i], level + j) }

    for j in 0..tally_size { counts[j] += Int(stage_at(bytes, i).rank() >= level + j) }
  }

  counts
}

inline fn count_in_row(bytes: [u8], start: Size, lowest: i32) -> Int {
  require start + row_size <= count(bytes)
  claim count_from(unpack(bytes)[..start + row_size], lowest)
    == count_from(unpack(bytes)[..start], lowest) + result

  ranks = row_of_ranks(bytes, start)
  count_lanes(ranks, lowest)
}

inline fn count_lanes(ranks: [i32; row_size], lowest: i32) -> Int {
  claim result == ranks.count(rank => rank >= lowest)

  masks.bitmask_x16(k => ranks[k] >= lowest).count_ones()
}

type Lane = u32 where it < 8

// For each mask of eight lanes, the lanes that it has, in order.
const lanes_in = List.filled_by(256, mask => {
  var lanes = [Lane(0); 8], size = 0
  for lane in 0..8 {
    if (mask >> lane) & 1 == 0 { continue }
    lanes[size] = Lane(lane)
    size += 1
  }

  lanes
})

// Moves the stages that the cutoff keeps to the front, and returns how many they are.
pub simd fn keep(edit bytes: [u8], cutoff: Cutoff) -> Size {
  claim result <= count(bytes)
  claim unpack(bytes)[..result] == kept(unpack(old bytes), cutoff.level, cutoff.ties)

  spec original = unpack(bytes)
  level = cutoff.level
  var size: Size = 0, at: Size = 0, ties = cutoff.ties
  while at + 8 <= count(bytes) and ties >= 8 {
    invariant is_kept_up_to(at, size, unpack(bytes), original, cutoff)
    invariant ties == cutoff.ties - count_at(original[..at], level)

    spec before = unpack(bytes)
    ties -= ties_in_eight(bytes, at, level)
    added = keep_eight(edit bytes, at, size, level - 1)
    proof keeps_more(at, size, before, original, cutoff, 8, added, unpack(bytes), level - 1)
    size += added
    at += 8
  }

  while at < count(bytes) and ties > 0 {
    invariant is_kept_up_to(at, size, unpack(bytes), original, cutoff)
    invariant ties == cutoff.ties - count_at(original[..at], level)

    spec before = unpack(bytes)
    ties -= Int(stage_at(bytes, at).rank() == level)
    added = keep_one(edit bytes, at, size, level - 1)
    proof keeps_more(at, size, before, original, cutoff, 1, added, unpack(bytes), level - 1)
    size += added
    at += 1
  }

  while at + 8 <= count(bytes) {
    invariant is_kept_up_to(at, size, unpack(bytes), original, cutoff)
    invariant at == original.size or cutoff.ties <= count_at(original[..at], level)

    spec before = unpack(bytes)
    added = keep_eight(edit bytes, at, size, level)
    proof keeps_more(at, size, before, original, cutoff, 8, added, unpack(bytes), level)
    size += added
    at += 8
  }

  while at < count(bytes) {
    invariant is_kept_up_to(at, size, unpack(bytes), original, cutoff)

    added = keep_one(edit bytes, at, size, level)
    size += added
    at += 1
  }

  size
}

type Threshold = Int where -1 <= it < level_count

// The stage is copied whether or not it stays, since a branch here would be hard to predict.
inline fn keep_one(edit bytes: [u8], from: Size, to: Size, above: Threshold) -> Size {
  require to <= from < count(bytes)
  claim is_moved(unpack(bytes), unpack(old bytes), from, 1, to, result, above)

  stage = stage_at(bytes, from)
  store(edit bytes, to, stage.word)
  Int(stage.rank() > above)
}

inline fn store(edit bytes: [u8], index: Size, word: u32) {
  require index < count(bytes)
  claim unpack(bytes) == unpack(old bytes).with_item_at(index, Stage { word })

  bytes.store_le32(stage_size * index, word)
}

// One shuffle brings the stages that stay together. What's stored after them is overwritten later.
inline fn keep_eight(edit bytes: [u8], from: Size, to: Size, above: Threshold) -> Size {
  require to <= from, from + 8 <= count(bytes)
  claim is_moved(unpack(bytes), unpack(old bytes), from, 8, to, result, above)

  spec before = unpack(bytes)
  bytes.prefetch(stage_size * from + read_ahead)
  words = eight_at(bytes, from)
  mask = mask_above(words, i32(above))
  gathered = gather(words, mask)
  store_eight(edit bytes, to, gathered)
  proof gathers_in_order(before[from..from + 8], words, mask, gathered, above, 8)
  mask.count_ones()
}

inline fn gather(words: [u32; 8], mask: u8) -> [u32; 8] {
  claim every k in 0..8 { result[k] == words[lanes_in[mask][k]] }

  var gathered = [u32(0); 8]
  for k in 0..8 { gathered[k] = words[lanes_in[mask][k]] }
  gathered
}

inline fn store_eight(edit bytes: [u8], to: Size, words: [u32; 8]) {
  require to + 8 <= count(bytes)
  claim is_stored(unpack(bytes), unpack(old bytes), to, words, 8)

  for k in 0..8 { store(edit bytes, to + k, words[k]) }
}

inline fn eight_at(bytes: [u8], start: Size) -> [u32; 8] {
  require start + 8 <= count(bytes)
  claim every k in 0..8 { result[k] == unpack(bytes)[start + k].word }

  var words = [u32(0); 8]
  for k in 0..8 { words[k] = stage_at(bytes, start + k).word }
  words
}

inline fn ties_in_eight(bytes: [u8], start: Size, level: Level) -> Int {
  require start + 8 <= count(bytes)
  claim result == count_at(unpack(bytes)[start..start + 8], level)

  spec stages = unpack(bytes)[start..start + 8]
  words = eight_at(bytes, start)
  (from_level, above_level) = (mask_above(words, i32(level - 1)), mask_above(words, i32(level)))
  proof counts_the_ties(stages, words, from_level, above_level, level, 8)
  from_level.count_ones() - above_level.count_ones()
}

inline fn mask_above(words: [u32; 8], above: i32) -> u8 {
  claim is_mask_above(result, words, above)

  var mask = u32(0)
  for k in 0..8 {
    mask |= if i32(Stage { word: words[k] }.rank()) > above { u32(1) << k } else { 0 }
  }

  u8(mask)
}
