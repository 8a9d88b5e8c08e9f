// Works on stages where they lie in a note's bytes, a row of them at a time.

import masks
import ./cutoffs { Cutoff, kept }
import ./stages { Level, Stage, level_count, stage_size }

// This many stages fill a cache line.
pub const row_size = 16

// A queue is far larger than any cache, so a pass over it asks for its bytes this far ahead.
const read_ahead = 4096

pub inline fn count(bytes: [u8]) -> Size { bytes.size / stage_size }

pub inline fn stage_at(bytes: [u8], index: Int) -> Stage {
  Stage { word: bytes.load_le32(stage_size * index) }
}

pub fn unpack(bytes: [u8]) -> List<Stage> {
  List.filled_by(count(bytes), index => stage_at(bytes, index))
}

inline fn row_of_ranks(bytes: [u8], start: Int) -> [i32; row_size] {
  var ranks = [i32(0); row_size]
  for k in 0..row_size { ranks[k] = stage_at(bytes, start + k).rank() }
  ranks
}

// What decides whether stages make up a note. A rise is a later stage that outranks the one before.
pub data Survey { first_count: Int, has_rise: Bool }

// Surveys all but the opening stage, which is only there for the next to be compared with.
// Meanwhile it fetches the memory after the destination's end, for a caller that's copying to it.
pub simd fn survey(bytes: [u8], destination: [u8]) -> Survey {
  var first_count = 0, rises = u16(0), at: Size = 1
  while at + row_size <= count(bytes) {
    bytes.prefetch(stage_size * at + read_ahead)
    destination.prefetch(destination.size + stage_size * at + read_ahead)
    ranks = row_of_ranks(bytes, at)
    before = row_of_ranks(bytes, at - 1)
    firsts = masks.bitmask_x16(k => ranks[k] >= level_count)
    first_count += firsts.count_ones()
    rises |= masks.bitmask_x16(k => ranks[k] > before[k]) & ~firsts
    at += row_size
  }

  var has_rise = rises != 0
  for i in at..count(bytes) {
    stage = stage_at(bytes, i)
    first_count += Int(stage.is_first())
    has_rise |= (not stage.is_first()) & (stage.rank() > stage_at(bytes, i - 1).rank())
  }

  Survey { first_count, has_rise }
}

// Returns where the block that's this many after the one at `start` begins, or else the end.
pub simd fn skip_blocks(bytes: [u8], start: Size, blocks: Size) -> Size {
  var at = start, left: Int = blocks
  while at + row_size <= count(bytes) {
    firsts = count_in_row(row_of_ranks(bytes, at), level_count)
    if firsts > left { break }
    left -= firsts
    at += row_size
  }

  for i in at..count(bytes) {
    left -= Int(stage_at(bytes, i).is_first())
    if left < 0 { return i }
  }

  count(bytes)
}

pub const tally_size = 4

// How many stages rank at least as high as a level, and as each of the next few.
pub type Tally = [Int; tally_size]

pub simd fn tally(bytes: [u8], level: Level) -> Tally {
  tested claim every j in 0..tally_size {
    result[j] == unpack(bytes).count(stage => stage.rank() >= level + j)
  }

  // As an array, these would be moved into a vector on every pass.
  var first = 0, second = 0, third = 0, fourth = 0, at: Size = 0
  while at + row_size <= count(bytes) {
    bytes.prefetch(stage_size * at + read_ahead)
    ranks = row_of_ranks(bytes, at)
    first += count_in_row(ranks, i32(level))
    second += count_in_row(ranks, i32(level + 1))
    third += count_in_row(ranks, i32(level + 2))
    fourth += count_in_row(ranks, i32(level + 3))
    at += row_size
  }

  var counts: Tally = [first, second, third, fourth]
  for i in at..count(bytes) {
    for j in 0..tally_size { counts[j] += Int(stage_at(bytes, i).rank() >= level + j) }
  }

  counts
}

inline fn count_in_row(ranks: [i32; row_size], lowest: i32) -> Int {
  masks.bitmask_x16(k => ranks[k] >= lowest).count_ones()
}

type Lane = u32 where it < 8

// For each mask of eight lanes, the lanes that it has, in order.
const lanes_in = List.filled_by(256, mask => {
  var lanes = [Lane(0); 8], size = 0
  for lane in 0..8 {
    if (mask >> lane) & 1 == 0 { continue }
    lanes[size] = Lane(lane)
    size += 1
  }

  lanes
})

// Moves the stages that the cutoff keeps to the front, and returns how many they are.
pub simd fn keep(edit bytes: [u8], cutoff: Cutoff) -> Size {
  tested claim unpack(bytes)[..result] == kept(unpack(old bytes), cutoff.level, cutoff.ties)

  level = cutoff.level
  var size: Size = 0, at: Size = 0, ties = cutoff.ties
  while at + 8 <= count(bytes) and ties >= 8 {
    ties -= mask_of(eight_at(bytes, at), rank => rank == i32(level)).count_ones()
    size += keep_eight(edit bytes, at, size, level - 1)
    at += 8
  }

  while at < count(bytes) and ties > 0 {
    size += keep_one(edit bytes, at, size, level - 1)
    ties -= Int(stage_at(bytes, at).rank() == level)
    at += 1
  }

  while at + 8 <= count(bytes) {
    size += keep_eight(edit bytes, at, size, level)
    at += 8
  }

  for i in at..count(bytes) { size += keep_one(edit bytes, i, size, level) }
  size
}

// The stage is copied whether or not it stays, since a branch here would be hard to predict.
inline fn keep_one(edit bytes: [u8], from: Size, to: Size, above: Int) -> Size {
  stage = stage_at(bytes, from)
  bytes.store_le32(stage_size * to, stage.word)
  Int(stage.rank() > above)
}

// One shuffle brings the stages that stay together. What's stored after them is overwritten later.
inline fn keep_eight(edit bytes: [u8], from: Size, to: Size, above: Int) -> Size {
  bytes.prefetch(stage_size * from + read_ahead)
  words = eight_at(bytes, from)
  mask = mask_of(words, rank => rank > i32(above))
  var gathered = [u32(0); 8]
  for k in 0..8 { gathered[k] = words[lanes_in[mask][k]] }
  for k in 0..8 { bytes.store_le32(stage_size * (to + k), gathered[k]) }
  mask.count_ones()
}

inline fn eight_at(bytes: [u8], start: Size) -> [u32; 8] {
  var words = [u32(0); 8]
  for k in 0..8 { words[k] = stage_at(bytes, start + k).word }
  words
}

inline fn mask_of(words: [u32; 8], is_wanted: fn(i32) -> Bool) -> u8 {
  var mask = u32(0)
  for k in 0..8 {
    mask |= if is_wanted(Stage { word: words[k] }.rank()) { u32(1) << k } else { 0 }
  }

  u8(mask)
}
