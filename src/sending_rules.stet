// The terms that sending's claims use, and the lemmas that prove them.

part of notes

pub spec fn needed_in(queue: [Note], level: Int) -> [Stage] {
  cutoffs.ranked_from(all_stages(queue), level)
}

// The bytes that it takes with only its needed stages.
spec fn Note.need(self, level: Int) -> Int { @overhead() + 4 * count_from(@stages(), level) }

spec fn total_need(queue: [Note], level: Int) -> Int { queue.sum(note => note.need(level)) }

proof fn needs_add_up(queue: [Note], level: LeastLevel) {
  claim total_need(queue, level) == total_overhead(queue) + 4 * count_from(all_stages(queue), level)
  claim total_min_size(queue) <= total_need(queue, level) <= total_size(queue)

  if queue.last() is some(last) {
    needs_add_up(queue[..queue.size - 1], level)
    searches.counts_fall(last.stages(), level, level_count)
    cutoffs.counts_at_the_ends(last.stages())
  }
}

pub spec fn is_end_of(end: [Stage], whole: [Stage]) -> Bool {
  end.size <= whole.size and end == whole[whole.size - end.size..]
}

pub spec fn has_every_stage(sent: [Note], waiting: [Note], queue: [Note]) -> Bool {
  all_stages(sent).size + all_stages(waiting).size == all_stages(queue).size
}

// Whether something waits, and any one block of it would fit the link as a piece.
spec fn has_room_for_a_block(queue: [Note], link_bytes: Int) -> Bool {
  queue.size > 0 and link_bytes >= 28 + 4 * stacks.max_depth_of(queue[0].stages())
}

// Whether the queue was divided between two notes, or else by cutting one in two.
spec fn is_divided(queue: [Note], taken: [Note], waiting: [Note]) -> Bool {
  if taken.size + waiting.size == queue.size { return identical(taken + waiting, queue) }

  cut = taken.size - 1
  0 <= cut < queue.size
    and waiting.size == queue.size - cut
    and identical(taken[..cut], queue[..cut])
    and is_cut_in_two(queue[cut], taken[cut], waiting[0])
    and identical(waiting[1..], queue[cut + 1..])
}

proof fn stages_of_two_queues(front: [Note], back: [Note]) {
  claim all_stages(front + back) == all_stages(front) + all_stages(back)

  if back.size > 0 { stages_of_two_queues(front, back[..back.size - 1]) }
}

proof fn dividing_loses_nothing(queue: [Note], taken: [Note], waiting: [Note]) {
  require is_divided(queue, taken, waiting)
  claim all_stages(taken) + all_stages(waiting) == all_stages(queue)
  claim make_up(taken + waiting, queue, true)

  if taken.size + waiting.size == queue.size {
    stages_of_two_queues(taken, waiting)
    order_and_repeats_change_nothing(queue, queue)
  } else {
    stages_of_two_queues(queue[..taken.size], queue[taken.size..])

    cut = taken.size - 1
    (ahead, behind) = (queue[..cut], queue[cut + 1..])
    order_and_repeats_change_nothing(ahead, ahead)
    two_pieces_make_up_a_note(queue[cut], taken[cut], waiting[0])
    parts_side_by_side(ahead + [taken[cut], waiting[0]], ahead + [queue[cut]], behind, behind, true)
  }
}
