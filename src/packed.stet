// Works on stages where they lie in a note's bytes, a row of them at a time.

import masks
import ./cutoffs { Cutoff, count_at, kept }
import ./stages { Stage, level_count, stage_size }

pub const rank_count = 256

pub type RankCounts = [Int; rank_count]

// This many stages fill a cache line.
const row_size = 16

// A queue is far larger than any cache, so a pass over it asks for its bytes this far ahead.
const read_ahead = 2048

pub inline fn count(bytes: [u8]) -> Size { bytes.size / stage_size }

pub inline fn stage_at(bytes: [u8], index: Int) -> Stage {
  Stage { word: bytes.load_le32(stage_size * index) }
}

pub fn unpack(bytes: [u8]) -> List<Stage> {
  List.filled_by(count(bytes), index => stage_at(bytes, index))
}

inline fn row_of_ranks(bytes: [u8], start: Int) -> [i32; row_size] {
  var ranks = [i32(0); row_size]
  for k in 0..row_size { ranks[k] = stage_at(bytes, start + k).rank() }
  ranks
}

// What decides whether stages make up a note. A rise is a later stage that outranks the one before.
pub data Survey { first_count: Int, has_rise: Bool }

// Surveys all but the opening stage, which is only there for the next to be compared with.
// Meanwhile it fetches the memory after the destination's end, for a caller that's copying to it.
pub simd fn survey(bytes: [u8], destination: [u8]) -> Survey {
  var first_count = 0, rises = u16(0), at: Size = 1
  while at + row_size <= count(bytes) {
    bytes.prefetch(stage_size * at + read_ahead)
    destination.prefetch(destination.size + stage_size * at + read_ahead)
    ranks = row_of_ranks(bytes, at)
    before = row_of_ranks(bytes, at - 1)
    firsts = masks.bitmask_x16(k => ranks[k] >= level_count)
    first_count += firsts.count_ones()
    rises |= masks.bitmask_x16(k => ranks[k] > before[k]) & ~firsts
    at += row_size
  }

  var has_rise = rises != 0
  for i in at..count(bytes) {
    stage = stage_at(bytes, i)
    first_count += Int(stage.is_first())
    has_rise |= (not stage.is_first()) & (stage.rank() > stage_at(bytes, i - 1).rank())
  }

  Survey { first_count, has_rise }
}

pub fn count_ranks(bytes: [u8], edit counts: RankCounts) {
  tested claim every rank in 0..rank_count {
    counts[rank] == old counts[rank] + count_at(unpack(bytes), rank)
  }

  for at in 0..count(bytes) { counts[stage_at(bytes, at).rank()] += 1 }
}

// Moves the stages that the cutoff keeps to the front, and returns how many they are. It counts
// the cutoff's ties down, so that it can go on to the next note.
pub fn keep(edit bytes: [u8], edit cutoff: Cutoff) -> Size {
  tested claim unpack(bytes)[..result] == kept(unpack(old bytes), cutoff.level, old cutoff.ties)

  var size: Size = 0, ties = cutoff.ties
  for at in 0..count(bytes) {
    // Each stage is copied whether or not it stays, since a branch here would be hard to predict.
    stage = stage_at(bytes, at)
    bytes.store_le32(stage_size * size, stage.word)
    size += Int(Int(stage.rank()) + Int(ties > 0) > cutoff.level)
    ties -= Int(stage.rank() == cutoff.level)
  }

  cutoff.ties = ties
  size
}
