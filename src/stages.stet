// A stage is four bytes that describe what a block's earlier stages missed.
//
// Three codes give its shape, and a level gives its gain, in steps of a decibel. Playing it takes
// at least the square of that gain off the block's squared error. So the level that the receiver
// needs anyway also tells a relay how much the stage helps.

pub const stage_size = 4
pub const codes_per_stage = 3
pub const level_count = 128

pub type Level = Int where 0 <= it < level_count
pub type Codes = [u8; codes_per_stage]

// A later stage's rank is its level. A first stage's is level_count more, so it outranks them all.
pub data Stage { rank: u8, codes: Codes }

pub fn Stage.first(level: Level, codes: Codes) -> Stage {
  Stage { rank: u8(level_count + level), codes }
}

pub fn Stage.later(level: Level, codes: Codes) -> Stage { Stage { rank: u8(level), codes } }

pub fn Stage.is_first(self) -> Bool { @rank >= level_count }

pub fn Stage.level(self) -> Level { @rank % level_count }
