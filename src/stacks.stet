// Says how a note's stages stack up into blocks. Claims on trimming and decoding use these terms.

import ./cutoffs { count_from, first_stages, in_order, is_cut_from, kept, Cutoff }
import ./stages { Level, Stage, level_count }

pub spec fn blocks_in(stages: [Stage]) -> Int { count_from(stages, level_count) }

pub spec fn blocks_before(stages: [Stage], at: Int) -> Int {
  if 0 <= at <= stages.size { blocks_in(stages[..at]) } else { 0 }
}

// Whether the block of that number begins at the position. Those past the last begin at the end.
pub spec fn begins_block(stages: [Stage], at: Int, block: Int) -> Bool {
  0 <= at <= stages.size
    and (at == stages.size or stages[at].is_first())
    and blocks_before(stages, at) == min(block, blocks_in(stages))
}

pub proof fn blocks_between(stages: [Stage], start: Int, end: Int) {
  require 0 <= start <= end <= stages.size
  claim blocks_in(stages[start..end]) == blocks_before(stages, end) - blocks_before(stages, start)
}

pub proof fn splits_into_blocks(stages: [Stage], at: Int) {
  require in_order(stages), 0 < at < stages.size, stages[at].is_first()
  claim in_order(stages[..at]) and in_order(stages[at..])
  claim 0 < blocks_in(stages[..at]) < first_stages(stages).size
  claim first_stages(stages[..at]).size == blocks_in(stages[..at])
  claim first_stages(stages[at..]).size == first_stages(stages).size - blocks_in(stages[..at])

  cutoffs.counts_at_the_ends(stages[..at])
  prove stages[0].is_first()
}

// The stages of the block of that number.
pub spec fn block_of(stages: [Stage], block: Int) -> [Stage] {
  claim if block >= blocks_in(stages) { result.size == 0 }
  claim if 0 <= block < blocks_in(stages) { result.size > 0 }

  last = stages.last() else return []
  earlier = block_of(stages[..stages.size - 1], block)
  if block == blocks_in(stages) - 1 { earlier + [last] } else { earlier }
}

pub spec fn is_front_of(front: [Stage], whole: [Stage]) -> Bool {
  front.size <= whole.size and front == whole[..front.size]
}

pub spec fn is_one_block(stages: [Stage]) -> Bool { in_order(stages) and blocks_in(stages) == 1 }

pub proof fn the_only_block(stages: [Stage]) {
  require is_one_block(stages)
  claim block_of(stages, 0) == stages

  if stages.size > 1 { the_only_block(stages[..stages.size - 1]) }
}

pub proof fn block_of_a_join(front: [Stage], back: [Stage], block: Int) {
  require back.size == 0 or back[0].is_first()
  claim block_of(front + back, block)
    == if block < blocks_in(front) {
      block_of(front, block)
    } else {
      block_of(back, block - blocks_in(front))
    }

  if back.size > 0 { block_of_a_join(front, back[..back.size - 1], block) }
}

pub proof fn a_block_ends_at_the_next(stages: [Stage], start: Int, end: Int, block: Int) {
  require in_order(stages), 0 <= block < blocks_in(stages), start <= end
  require begins_block(stages, start, block), begins_block(stages, end, block + 1)
  claim block_of(stages, block) == stages[start..end] and is_one_block(stages[start..end])

  the_only_block(stages[start..end])
  block_of_a_join(stages[..start], stages[start..end], block)
  block_of_a_join(stages[..end], stages[end..], block)
}

pub proof fn blocks_decide_the_stages(a: [Stage], b: [Stage]) {
  require in_order(a), in_order(b), blocks_in(a) == blocks_in(b)
  require every block in 0..blocks_in(a) { block_of(a, block) == block_of(b, block) }
  claim a == b

  if a.size > 0 { blocks_decide_the_stages(a[..a.size - 1], b[..b.size - 1]) }
}

// Whether no block has kept a stage without those before it. It doesn't rest on `kept` or on the
// order of ranks, so it would catch a slip in either.
pub spec fn lost_only_the_last(trimmed: [Stage], original: [Stage]) -> Bool {
  every block in 0..blocks_in(trimmed) {
    is_front_of(block_of(trimmed, block), block_of(original, block))
  }
}

// Whether the fronts are what's left of the leading stages, once the ends of some blocks are passed
// over. It goes a stage at a time, so both lists may begin inside a block.
pub spec fn has_fronts(stages: [Stage], fronts: [Stage]) -> Bool {
  claim if result { fronts.size <= stages.size }

  wanted = fronts.first() else return true
  own = stages.first() else return false
  if own == wanted { return has_fronts(stages[1..], fronts[1..]) }
  wanted.is_first() and not own.is_first() and has_fronts(stages[1..], fronts)
}

pub proof fn passes_the_same(stages: [Stage], fronts: [Stage], count: Int) {
  require 0 <= count <= min(stages.size, fronts.size),
    every k in 0..count { stages[k] == fronts[k] }
  claim has_fronts(stages, fronts) == has_fronts(stages[count..], fronts[count..])

  if count > 0 { passes_the_same(stages[1..], fronts[1..], count - 1) }
}

pub proof fn passes_the_end_of_a_block(stages: [Stage], fronts: [Stage], count: Int) {
  require fronts.size > 0, fronts[0].is_first()
  require 0 <= count <= stages.size, every k in 0..count { not stages[k].is_first() }
  claim has_fronts(stages, fronts) == has_fronts(stages[count..], fronts)

  if count > 0 { passes_the_end_of_a_block(stages[1..], fronts, count - 1) }
}

// Any stages ahead of the opening block count as block -1.
proof fn blocks_after_one_stage(stages: [Stage], block: Int) {
  require stages.size > 0

  spec shift = Int(stages[0].is_first())
  claim block_of(stages, block)
    == (if block == shift - 1 { [stages[0]] } else { [] }) + block_of(stages[1..], block - shift)
  claim if block < shift - 1 { block_of(stages, block).size == 0 }

  if stages.size > 1 { blocks_after_one_stage(stages[..stages.size - 1], block) }
}

spec fn has_front_of_each(stages: [Stage], fronts: [Stage]) -> Bool {
  every block in -1..blocks_in(fronts) {
    is_front_of(block_of(fronts, block), block_of(stages, block))
  }
}

proof fn fronts_go_by_blocks(stages: [Stage], fronts: [Stage]) {
  claim has_fronts(stages, fronts) == has_front_of_each(stages, fronts)

  if fronts.size > 0 {
    blocks_after_one_stage(fronts, -1)
    blocks_after_one_stage(fronts, 0)
    if stages.size > 0 {
      blocks_after_one_stage(stages, -1)
      blocks_after_one_stage(stages, 0)
      if stages[0] == fronts[0] {
        fronts_go_by_blocks(stages[1..], fronts[1..])
        one_stage_in_common(stages, fronts)
      } else if fronts[0].is_first() and not stages[0].is_first() {
        fronts_go_by_blocks(stages[1..], fronts)
        prove every block in 0..blocks_in(fronts) {
          block_of(stages, block) == block_of(stages[1..], block)
        } by {
          blocks_after_one_stage(stages, block)
        }
      }
    }
  }
}

proof fn one_stage_in_common(stages: [Stage], fronts: [Stage]) {
  require stages.size > 0, fronts.size > 0, stages[0] == fronts[0]
  claim has_front_of_each(stages, fronts) == has_front_of_each(stages[1..], fronts[1..])

  shift = Int(stages[0].is_first())
  prove every block in -1..blocks_in(fronts[1..]) {
    is_front_of(block_of(fronts[1..], block), block_of(stages[1..], block))
      == is_front_of(block_of(fronts, block + shift), block_of(stages, block + shift))
  } by {
    blocks_after_one_stage(stages, block + shift)
    blocks_after_one_stage(fronts, block + shift)
  }

  blocks_after_one_stage(fronts, -1)
}

pub proof fn finds_the_fronts(stages: [Stage], at: Int, first: Int, fronts: [Stage]) {
  require in_order(fronts), begins_block(stages, at, first), 0 <= first <= blocks_in(stages)
  claim has_fronts(stages[at..], fronts) == every block in 0..blocks_in(fronts) {
    is_front_of(block_of(fronts, block), block_of(stages, first + block))
  }

  fronts_go_by_blocks(stages[at..], fronts)
  if fronts.size > 0 { blocks_after_one_stage(fronts, -1) }
  prove every block in 0..blocks_in(fronts) {
    block_of(stages, first + block) == block_of(stages[at..], block)
  } by {
    block_of_a_join(stages[..at], stages[at..], first + block)
  }
}

pub proof fn a_cut_loses_the_last(trimmed: [Stage], original: [Stage]) {
  require in_order(original), is_cut_from(trimmed, original)
  claim lost_only_the_last(trimmed, original)

  prove every x: Cutoff {
    if trimmed == kept(original, x.level, x.ties) { lost_only_the_last(trimmed, original) }
  } by {
    prove every block in 0..blocks_in(trimmed) {
      is_front_of(block_of(kept(original, x.level, x.ties), block), block_of(original, block))
    } by {
      keeps_the_front(original, x.level, x.ties, block)
    }
  }
}

proof fn keeps_the_front(stages: [Stage], level: Level, ties: Int, block: Int) {
  spec left = kept(stages, level, ties)

  require in_order(stages)

  claim blocks_in(left) == blocks_in(stages)
  claim is_front_of(block_of(left, block), block_of(stages, block))
  claim if block == blocks_in(stages) - 1 and cutoffs.stays(stages, stages.size - 1, level, ties) {
    block_of(left, block) == block_of(stages, block)
  }

  if stages.last() is some(last) {
    keeps_the_front(stages[..stages.size - 1], level, ties, block)

    // A later stage only stays if the one before it did, so its block has lost nothing yet.
    if not last.is_first() {
      cutoffs.keeps_the_stage_before(stages, stages.size - 1, level, ties)
    }
  }
}

// How many stages the last block has.
pub spec fn last_depth(stages: [Stage]) -> Int {
  claim 0 <= result <= stages.size

  last = stages.last() else return 0
  if last.is_first() { 1 } else { last_depth(stages[..stages.size - 1]) + 1 }
}

// The most stages that any block has.
pub spec fn max_depth_of(stages: [Stage]) -> Int {
  claim last_depth(stages) <= result <= stages.size

  if stages.size == 0 { return 0 }
  max(max_depth_of(stages[..stages.size - 1]), last_depth(stages))
}

pub proof fn a_part_is_no_deeper(stages: [Stage], start: Int, end: Int) {
  require 0 <= start <= end <= stages.size
  claim max_depth_of(stages[start..end]) <= max_depth_of(stages)
  claim if end == stages.size { last_depth(stages[start..end]) <= last_depth(stages) }

  if start < stages.size {
    a_part_is_no_deeper(stages[..stages.size - 1], start, min(end, stages.size - 1))
  }
}

pub proof fn depth_of_a_join(front: [Stage], back: [Stage]) {
  require back.size == 0 or back[0].is_first()
  claim max_depth_of(front + back) == max(max_depth_of(front), max_depth_of(back))
  claim back.size == 0 or last_depth(front + back) == last_depth(back)

  if back.size > 0 { depth_of_a_join(front, back[..back.size - 1]) }
}

pub proof fn a_cut_is_no_deeper(trimmed: [Stage], original: [Stage]) {
  require is_cut_from(trimmed, original)
  claim max_depth_of(trimmed) <= max_depth_of(original)

  prove every x: Cutoff {
    max_depth_of(kept(original, x.level, x.ties)) <= max_depth_of(original)
  } by {
    kept_is_no_deeper(original, x.level, x.ties)
  }
}

proof fn kept_is_no_deeper(stages: [Stage], level: Level, ties: Int) {
  claim last_depth(kept(stages, level, ties)) <= last_depth(stages)
  claim max_depth_of(kept(stages, level, ties)) <= max_depth_of(stages)

  if stages.size > 0 { kept_is_no_deeper(stages[..stages.size - 1], level, ties) }
}

// Whether the stages are whole blocks, with no more than `depth` in any.
pub spec fn are_blocks(stages: [Stage], depth: Int) -> Bool {
  (stages.size == 0 or stages[0].is_first()) and max_depth_of(stages) <= depth
}

pub proof fn batches_join_up(batches: [List<Stage>], depth: Size) {
  require every batch in batches { are_blocks(batch, depth) }
  claim max_depth_of(batches.flat_map(stages => stages)) <= depth

  if batches.last() is some(last) {
    earlier = batches[..batches.size - 1]
    batches_join_up(earlier, depth)
    depth_of_a_join(earlier.flat_map(stages => stages), last)
  }
}

// The encoder gives each block `depth` slots in a row.
pub spec fn is_first_slot(slot: Int, depth: Int) -> Bool {
  opaque

  depth > 0 and slot % depth == 0
}

pub proof fn first_slots_are_apart(slot: Int, depth: Int) {
  require slot >= 0, is_first_slot(slot, depth)
  claim is_first_slot(slot + depth, depth)
  claim every other in slot + 1..slot + depth { not is_first_slot(other, depth) }
}

pub spec fn used_slots(slots: [Stage]) -> [Stage] { slots.filter(stage => stage.rank() > 0) }

pub proof fn slots_make_blocks(slots: [Stage], depth: Int) {
  require depth > 0, every i, stage in slots { stage.is_first() or not is_first_slot(i, depth) }
  claim are_blocks(used_slots(slots), depth)
  claim if slots.size > 0 {
    used_slots(slots).size > 0 and last_depth(used_slots(slots)) <= (slots.size - 1) % depth + 1
  }

  if slots.size > 0 { slots_make_blocks(slots[..slots.size - 1], depth) }
}
