// Queues that no recording would make, each large enough to be trimmed from a guess and on several
// cores, and a plain trimmer to compare with. The tests and the scripts both use them.

import crc
import random

// The bytes of each note.
pub type Waiting = List<List<u8>>

pub type OddQueue =
  | all_ties
  | all_at_the_lowest_level
  | all_at_the_highest_level
  | one_long_note
  | one_long_block
  | one_stage_to_cut
  | nearly_all_empty
  | empty_and_tiny_notes
  | looks_too_helpful
  | looks_too_unhelpful

pub fn OddQueue.waiting(self) -> Waiting {
  var rng = random.new(1)
  ranks: List<List<u8>> = match self {
    :all_ties => List.filled_by(50, n => blocks_at(60, count: 200 + n, size: 7))
    :all_at_the_lowest_level => List.filled(9, blocks_at(0, count: 1500, size: 5))
    :all_at_the_highest_level => List.filled(9, blocks_at(127, count: 1500, size: 5))
    :one_long_note => [random_ranks(70_001, 0, 127, edit rng)]
    :one_long_block => [blocks_at(3, count: 1, size: 70_001)]
    :one_stage_to_cut => [blocks_at(0, count: 70_001, size: 1), [128, 90], [255]]
    :nearly_all_empty => List.filled_by(17_000, n => blocks_at(9, Int(n % 5000 == 1), size: 3))
    :empty_and_tiny_notes => List.filled_by(6000, n => random_ranks(n % 19, 50, 55, edit rng))
    :looks_too_helpful => misleading(sampled: 127, others: 1)
    :looks_too_unhelpful => misleading(sampled: 0, others: 126)
  }

  ranks.map(note => note_with(note, edit rng))
}

// The ranks of blocks that have `size` stages each, with the later ones all at one level.
fn blocks_at(level: u8, count: Size, size: Size) -> List<u8> {
  List.filled_by(count * size, i => if i % size == 0 { u8(128) } else { level })
}

// In a queue of this size, the guess looks at one row of 16 stages in every 17.
fn misleading(sampled: u8, others: u8) -> List<List<u8>> {
  List.filled(250, blocks_at(sampled, count: 1, size: 16) + blocks_at(others, count: 16, size: 16))
}

// The ranks of a note's stages, with the later ones' levels from lowest to highest.
pub fn random_ranks(size: Size, lowest: Int, highest: Int, edit rng: random.Rng) -> List<u8> {
  var ranks = List<u8>()
  for i in 0..size {
    if i == 0 or rng.chance(0.25) {
      ranks.push(u8(rng.between(128, 255)))
    } else {
      ranks.push(u8(rng.between(lowest, min(Int(ranks[i - 1]), highest))))
    }
  }

  ranks
}

// The codes are random, so that stages of the same rank can be told apart.
pub fn note_with(ranks: [u8], edit rng: random.Rng) -> List<u8> {
  var bytes: List<u8> = ['V', 'N', '1', 70, 1, 2, 3, 4]
  bytes.put_le32(u32(64 * ranks.count(rank => rank >= 128)))
  for rank in ranks { bytes.put_le32(u32(256 * rng.below(1 << 24) + rank)) }
  bytes.put_le32(crc.crc32(0, bytes))
  bytes
}

// Sizes to trim a queue to, from the smallest that it can be to a byte less than it is.
pub fn sizes_to_try(smallest: Int, whole: Int) -> List<Int> {
  spare = whole - smallest
  [0, 5, spare / 10, spare / 3, spare * 9 / 10, spare - 1].map(extra => smallest + extra)
}

// Trims notes' bytes on one core, a stage at a time.
pub fn plain_trim(waiting: [List<u8>], max_size: Int) -> Waiting {
  var counts = [0; 256]
  for bytes in waiting {
    for at in 12..bytes.size - 4 by 4 { counts[bytes[at]] += 1 }
  }

  var allowed = [0; 256], room = (max_size - 16 * waiting.size) / 4
  for rank in reverse 0..256 {
    allowed[rank] = min(counts[rank], room)
    room -= allowed[rank]
  }

  waiting.map(bytes => {
    var left = copy bytes[..12]
    for stage in bytes[12..bytes.size - 4].chunks(4) {
      if allowed[stage[0]] > 0 { left.extend(stage) }
      allowed[stage[0]] -= 1
    }

    left.put_le32(crc.crc32(0, left))
    left
  })
}
