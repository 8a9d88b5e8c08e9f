// A stage is four bytes that describe what a block's earlier stages missed.
//
// Three codes give its shape, and a level gives its gain, in steps of a decibel. Playing it takes
// at least the square of that gain off the block's squared error. So the level that the receiver
// needs anyway also tells a relay how much the stage helps.

pub const stage_size = 4
pub const codes_per_stage = 3
pub const level_count = 128

pub type Level = Int where 0 <= it < level_count
pub type Codes = [u8; codes_per_stage]

// A block needs the stages that rank this high. At level_count, that's only its first.
pub type LeastLevel = Int where 0 <= it <= level_count

// The lowest byte is the rank, and the others are the codes. As one number, stages can be read,
// checked and written a vector at a time.
pub data Stage { word: u32 }

pub fn Stage.new(rank: u8, codes: Codes) -> Stage {
  Stage { word: [rank, codes[0], codes[1], codes[2]].load_le32(0) }
}

pub fn Stage.first(level: Level, codes: Codes) -> Stage { Stage(u8(level_count + level), codes) }

pub fn Stage.later(level: Level, codes: Codes) -> Stage { Stage(u8(level), codes) }

// A later stage's rank is its level. A first stage's is level_count more, so it outranks them all.
pub fn Stage.rank(self) -> u8 { u8(@word % 256) }

pub fn Stage.is_first(self) -> Bool { @rank() >= level_count }

pub fn Stage.level(self) -> Level { @rank() % level_count }

pub fn Stage.codes(self) -> Codes {
  [_, a, b, c] = @word.le_bytes()
  [a, b, c]
}

pub fn Stage.with_rank(self, rank: u8) -> Stage {
  claim result.rank() == rank

  Stage { word: (@word & ~u32(255)) | u32(rank) }
}

pub fn Stage.with_code(self, position: Int, code: u8) -> Stage {
  require 0 <= position < codes_per_stage

  shift = 8 * (position + 1)
  Stage { word: (@word & ~(u32(255) << shift)) | (u32(code) << shift) }
}
