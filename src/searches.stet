// Finds the cutoff that keeps a given number of stages.
//
// Counting the stages of every rank takes a store for each one, but a tally of four ranks goes as
// fast as memory. So a search tallies the levels around a guess, and bisects if that was wrong.

import ./cutoffs { Cutoff, count_from }
import ./packed { Tally, tally_size }
import ./stages { Level, Stage, level_count }

// The cutoff's level is from low to high, and the next tally should start at `level`.
pub data Search { room: Int, low: Level, high: Level, level: Level }

pub spec fn Search.surrounds_cutoff_of(self, stages: [Stage]) -> Bool {
  @low <= @level <= @high and count_from(stages, @high + 1) <= @room < count_from(stages, @low)
}

pub proof fn counts_fall(stages: [Stage], lower: Int, higher: Int) {
  claim if lower <= higher { count_from(stages, higher) <= count_from(stages, lower) }

  if stages.size > 0 { counts_fall(stages[..stages.size - 1], lower, higher) }
}

// There has to be room for all of the first stages, and not for all of the others.
pub fn Search.new(room: Int, guess: Level = level_count / 2) -> Search {
  Search { room, low: 0, high: level_count - 1, level: max(guess - 1, 0) }
}

// Returns the cutoff if the tally shows it, and otherwise chooses where to tally next.
pub inline fn Search.narrow(edit self, tally: Tally) -> Cutoff? {
  for j in 1..tally_size {
    if tally[j] <= @room < tally[j - 1] {
      return Cutoff { level: @level + j - 1, ties: @room - tally[j] }
    }
  }

  if tally[0] <= @room { @high = @level - 1 } else { @low = @level + tally_size - 1 }
  @level = max((@low + @high) / 2 - 1, @low)
  none
}
