// Chooses what crosses a link now, and what waits.
//
// A needed stage outranks every stage that isn't needed. So once the needed stages of what's taken
// fit the link, trimming it to the link can't cut one.

part of notes

import ./stages { LeastLevel }

pub fn send(edit queue: List<Note>, link_bytes: Int, level: LeastLevel) -> List<Note> {
  if totals_of(queue).size <= link_bytes { return queue.take() }

  (count, room) = count_that_fit(queue, link_bytes, level)
  var sent = queue.take()
  queue = sent.split_off(count)
  if edit queue.first() is some(next) {
    stage_count = next.stages_that_fit(room, level)
    if stage_count > 0 { sent.push(next.split_off_front(stage_count)) }
  }

  if sent.size > 0 {
    trim_queue(edit sent, link_bytes) catch _ { panic("every first stage is needed, so they fit") }
  }

  sent
}

// Returns how many notes at the front fit as they are, and the room that their needs leave.
fn count_that_fit(queue: [Note], link_bytes: Int, level: LeastLevel) -> (Size, Int) {
  candidates = queue[..count_that_might_fit(queue, link_bytes)]
  tallies = tally_each(candidates, level, totals_of(candidates).size >= large_queue_size)
  var room = link_bytes
  for i, note in candidates {
    needed = note.overhead() + stage_size * tallies[i][0]
    if needed > room { return (i, room) }
    room -= needed
  }

  (candidates.size, room)
}

// This goes by first stages alone, so that a narrow link doesn't cost a pass over a long queue.
fn count_that_might_fit(queue: [Note], link_bytes: Int) -> Size {
  var room = link_bytes
  for i, note in queue {
    if note.min_size() > room { return i }
    room -= note.min_size()
  }

  queue.size
}

// How many stages are in the leading blocks that fit as a piece, of a note that doesn't all fit.
fn Note.stages_that_fit(self, room: Int, level: LeastLevel) -> Size {
  claim result == 0 or (result < @stages().size and @stages()[result].is_first())

  overhead = piece_header_size + checksum_size
  if room < overhead { return 0 }

  stages = @packed_stages()
  var count = packed.count_within(stages, level, (room - overhead) / stage_size)
  while not packed.stage_at(stages, count).is_first() { count -= 1 }
  count
}
