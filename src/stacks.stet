// Says how a note's stages stack up into blocks. The decoder's claims are in these terms.

import ./cutoffs { count_from }
import ./stages { Stage, level_count }

pub spec fn blocks_in(stages: [Stage]) -> Int { count_from(stages, level_count) }

pub spec fn blocks_before(stages: [Stage], at: Int) -> Int {
  if 0 <= at <= stages.size { blocks_in(stages[..at]) } else { 0 }
}

// Whether the block of that number begins at the position. Those past the last begin at the end.
pub spec fn begins_block(stages: [Stage], at: Int, block: Int) -> Bool {
  0 <= at <= stages.size
    and (at == stages.size or stages[at].is_first())
    and blocks_before(stages, at) == min(block, blocks_in(stages))
}

pub proof fn blocks_between(stages: [Stage], start: Int, end: Int) {
  require 0 <= start <= end <= stages.size
  claim blocks_in(stages[start..end]) == blocks_before(stages, end) - blocks_before(stages, start)
}
