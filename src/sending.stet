// Chooses what crosses a link now, and what waits.
//
// A needed stage outranks every stage that isn't needed. So once the needed stages of what's taken
// fit the link, trimming it to the link can't cut one.

part of notes

import ./stages { LeastLevel }

pub fn send(edit queue: List<Note>, link_bytes: Int, level: LeastLevel) -> List<Note> {
  spec original = without_repeats(old queue)

  claim never panics except [exceeds_any_memory]
  claim terminates
  claim result.is_empty() or total_size(result) <= link_bytes
  claim every lowest in level..level_count + 1 {
    needed_in(result, lowest) + needed_in(queue, lowest) == needed_in(original, lowest)
  }

  claim is_end_of(all_stages(queue), all_stages(original))
  claim make_up(result + queue, original, has_every_stage(result, queue, original))
  claim if has_room_for_a_block(old queue, link_bytes) { result.size > 0 }

  drop_repeats(edit queue)
  var sent = take_what_fits(edit queue, link_bytes, level)
  spec taken = sent
  proof dividing_loses_nothing(original, taken, queue)
  if sent.is_empty() { return sent }

  proof sizes_add_up(taken)
  proof needs_add_up(taken, level)
  trim_queue(edit sent, link_bytes) catch _ { panic("every first stage is needed, so they fit") }
  proof sizes_add_up(sent)
  prove every lowest in level..level_count + 1 {
    needed_in(sent, lowest) == needed_in(taken, lowest)
  } by {
    searches.counts_fall(all_stages(taken), level, lowest)
    cutoffs.a_cut_keeps_what_fits(all_stages(sent), all_stages(taken), lowest)
  }

  proof trims_make_up_a_queue(sent, taken)
  spec is_exact = all_stages(sent).size == all_stages(taken).size
  proof parts_side_by_side(sent, taken, queue, queue, is_exact)
  proof parts_of_parts(sent + queue, taken + queue, original, is_exact, true)
  sent
}

fn take_what_fits(edit queue: List<Note>, link_bytes: Int, level: LeastLevel) -> List<Note> {
  claim never panics except [exceeds_any_memory]
  claim is_divided(old queue, result, queue)
  claim result.is_empty() or total_need(result, level) <= link_bytes
  claim if has_room_for_a_block(old queue, link_bytes) { result.size > 0 }

  if totals_of(queue).size <= link_bytes { return queue.take() }

  (count, room) = count_that_fit(queue, link_bytes, level)
  var taken = queue.take()
  queue = taken.split_off(count)
  if edit queue.first() is some(next) {
    stage_count = next.stages_that_fit(room, level)
    if stage_count > 0 { taken.push(next.split_off_front(stage_count)) }
  }

  taken
}

// Returns how many notes at the front fit as they are, and the room that their needs leave.
fn count_that_fit(queue: [Note], link_bytes: Int, level: LeastLevel) -> (Size, Int) {
  claim never panics except [exceeds_any_memory]
  claim result.0 <= queue.size and result.1 == link_bytes - total_need(queue[..result.0], level)
  claim result.0 == queue.size or queue[result.0].need(level) > result.1

  candidates = queue[..count_that_might_fit(queue, link_bytes)]
  tallies = tally_each(candidates, level, Workload.of_bytes(totals_of(candidates).size))
  var room = link_bytes
  for i, note in candidates {
    invariant room == link_bytes - total_need(queue[..i], level)

    needed = note.overhead() + stage_size * tallies[i][0]
    if needed > room { return (i, room) }
    room -= needed
  }

  proof if candidates.size < queue.size { needs_add_up(queue[..candidates.size + 1], level) }
  (candidates.size, room)
}

// This goes by first stages alone, so that a narrow link doesn't cost a pass over a long queue.
fn count_that_might_fit(queue: [Note], link_bytes: Int) -> Size {
  claim result <= queue.size
  claim result == queue.size or total_min_size(queue[..result + 1]) > link_bytes

  var room = link_bytes
  for i, note in queue {
    if note.min_size() > room { return i }
    room -= note.min_size()
  }

  queue.size
}

// How many stages are in the leading blocks that fit as a piece, of a note that doesn't all fit.
fn Note.stages_that_fit(self, room: Int, level: LeastLevel) -> Size {
  proved require @need(level) > room
  claim never panics
  claim result == 0 or (result < @stages().size and @stages()[result].is_first())
  claim result == 0 or 28 + 4 * count_from(@stages()[..result], level) <= room
  claim if room >= 28 + 4 * stacks.max_depth_of(@stages()) { result > 0 }

  overhead = piece_header_size + checksum_size
  if room < overhead { return 0 }

  stages = @packed_stages()
  fitting = packed.count_within(stages, level, (room - overhead) / stage_size)
  proof stacks.a_part_is_no_deeper(@stages(), 0, fitting + 1)

  // The next stage doesn't fit, so all of its block waits.
  var count = fitting
  while not packed.stage_at(stages, count).is_first() {
    invariant 0 <= count <= fitting
    invariant stacks.last_depth(@stages()[..count + 1]) + fitting - count
      == stacks.last_depth(@stages()[..fitting + 1])
    decreases count

    count -= 1
  }

  count
}
