// Rules about several calls, as functions that make them. Nothing imports this file.

import ./src/codecs { Codec }
import ./src/cutoffs
import ./src/joining
import ./src/notes { Note, all_stages, make_up, total_min_size, total_size }
import ./src/stacks { is_front_of }
import ./voicetrim { LeastLevel }

pub fn trimming_twice_is_trimming_once(note: Note, first_size: Int, second_size: Int) -> Bool {
  claim fails == (min(first_size, second_size) < note.min_size())
  claim if succeeds { result }

  var once = copy note, twice = copy note
  once.trim(min(first_size, second_size))
  twice.trim(first_size)
  spec halfway = twice
  twice.trim(second_size)

  proof notes.two_trims_are_a_trim(note, halfway, twice)
  proof notes.size_decides_the_trim(note, once, twice)
  twice.to_bytes() == once.to_bytes()
}

pub fn trimming_a_queue_twice_is_trimming_once(
  queue: [Note],
  first_size: Int,
  second_size: Int,
) -> Bool {
  claim fails == (min(first_size, second_size) < total_min_size(queue))
  claim if succeeds { result }

  var once = copy queue, twice = copy queue
  voicetrim.trim_queue(edit once, min(first_size, second_size))
  voicetrim.trim_queue(edit twice, first_size)
  spec halfway = twice
  voicetrim.trim_queue(edit twice, second_size)

  proof notes.two_queue_trims_are_a_trim(queue, halfway, twice)
  proof notes.size_decides_the_queue(queue, once, twice)
  twice == once
}

// The bytes that a link has room for, and whether each end uses the call that copies.
pub data Link { max_size: Int, writer_copies: Bool, reader_copies: Bool }

pub fn a_note_crosses_a_link(note: Note, link: Link) -> Note {
  claim never panics
  claim succeeds and identical(result, note)

  bytes = if link.writer_copies { note.to_bytes() } else { (copy note).into_bytes() }
  if link.reader_copies { Note.from_bytes(bytes) } else { Note.from_owned_bytes(bytes) }
}

fn sent_over(link: Link, queue: [Note]) -> List<Note> {
  claim succeeds and identical(result, queue)

  var arrived = List<Note>()
  for note in queue { arrived.push(a_note_crosses_a_link(note, link)) }

  arrived
}

// Each relay trims the queue for its link, and sends the bytes to the next.
pub fn a_journey_is_one_trim_for_its_narrowest_link(sent: [Note], links: [Link]) -> Bool {
  require links.size > 0
  claim never panics except [notes.exceeds_any_memory]
  claim fails == any link in links { link.max_size < total_min_size(sent) }
  claim if succeeds { result }

  var queue = copy sent, narrowest = links[0].max_size
  for i, link in links {
    invariant if i == 0 {
      identical(queue, sent) and narrowest == links[0].max_size
    } else {
      notes.are_trimmed_from(queue, sent)
        and total_size(queue) == min(total_size(sent), narrowest - narrowest % 4)
        and narrowest >= total_min_size(sent)
    }

    invariant total_min_size(queue) == total_min_size(sent)
    invariant every k in 0..i { links[k].max_size >= total_min_size(sent) }

    spec waiting = queue
    voicetrim.trim_queue(edit queue, link.max_size)
    proof if i > 0 { notes.two_queue_trims_are_a_trim(sent, waiting, queue) }
    queue = sent_over(link, queue)
    narrowest = min(narrowest, link.max_size)
  }

  var once = copy sent
  voicetrim.trim_queue(edit once, narrowest)
  proof notes.size_decides_the_queue(sent, once, queue)
  queue == once
}

// Where a note waits among others, which differ from one relay to the next.
pub data Relay { ahead: List<Note>, behind: List<Note>, link: Link }

spec fn Relay.has_room_for(self, sample_count: Int, is_piece: Bool) -> Bool {
  needed = (if is_piece { 28 } else { 16 }) + 4 * ((sample_count + 63) / 64)
  total_min_size(@ahead) + needed + total_min_size(@behind) <= @link.max_size
}

fn relayed(sent: Note, relays: [Relay]) -> Note {
  claim succeeds == every relay in relays { relay.has_room_for(sent.sample_count, sent.is_piece) }
  claim if succeeds { result.is_trimmed_from(sent) }

  proof cutoffs.cutting_nothing_is_a_cut(notes.all_stages([sent]))
  var note = copy sent
  for relay in relays {
    invariant note.is_trimmed_from(sent)

    spec received = note
    var queue = copy relay.ahead
    queue.push(note)
    queue.extend(relay.behind)
    prove total_min_size(queue)
      == total_min_size(relay.ahead) + sent.min_size() + total_min_size(relay.behind)
    voicetrim.trim_queue(edit queue, relay.link.max_size)
    proof notes.two_trims_are_a_trim(sent, received, queue[relay.ahead.size])
    note = a_note_crosses_a_link(queue[relay.ahead.size], relay.link)
  }

  note
}

pub fn a_note_arrives_as_if_trimmed_once(sent: Note, relays: [Relay]) -> Bool {
  claim never panics except [notes.exceeds_any_memory]
  claim succeeds == every relay in relays { relay.has_room_for(sent.sample_count, sent.is_piece) }
  claim if succeeds { result }

  arrived = relayed(sent, relays)

  // This is why a trim to the size that arrived leaves exactly that size.
  prove arrived.size() <= sent.size() and arrived.size() % 4 == 0
  var once = copy sent
  once.trim(arrived.size())

  proof notes.size_decides_the_trim(sent, once, arrived)
  arrived.to_bytes() == once.to_bytes()
}

pub fn what_arrives_is_played(codec: Codec, samples: [i16], relays: [Relay]) -> List<i16> {
  claim succeeds
    == (samples.size < 1 << 32
      and every relay in relays { relay.has_room_for(samples.size, is_piece: false) })
  claim if succeeds { result.size == samples.size }

  sent = codec.encode(samples)
  arrived = relayed(sent, relays)
  proof codecs.a_trimmed_note_still_plays(codec, sent, arrived)
  codec.decode(arrived)
}

// What may happen to the notes and pieces in a valley. A relay's queue is the first `count` of
// them, and swaps can make that any of them, in any order.
pub type Event =
  | swap(Size, Size)
  | resend(Size)
  | trim(count: Size, max_size: Int)
  | send(count: Size, link_bytes: Int, least_level: LeastLevel)

// Returns whether every stage is still there.
fn apply(event: Event, edit all: List<Note>) -> Bool {
  claim make_up(all, old all, result)

  match event {
    :swap(i, j) => if i < all.size and j < all.size { all.swap(i, j) }
    :resend(i) => if i < all.size { all.push(all[i]) }
    :trim(count, max_size) => return trim_some(edit all, min(count, all.size), max_size)
    :send(count, link_bytes, level) =>
      return send_some(edit all, min(count, all.size), link_bytes, level)
  }

  proof notes.order_and_repeats_change_nothing(all, old all)
  true
}

fn stage_count(queue: [Note]) -> Int {
  claim result == all_stages(queue).size

  var count = 0
  for note in queue {
    count += (note.size() - if note.is_piece { 28 } else { 16 }) / 4
  }

  count
}

fn trim_some(edit all: List<Note>, count: Size, max_size: Int) -> Bool {
  require count <= all.size
  claim make_up(all, old all, result)

  elsewhere = all.split_off(count)
  queue = copy all
  voicetrim.trim_queue(edit all, max_size) catch _ {}
  is_exact = stage_count(all) == stage_count(queue)

  proof notes.trims_make_up_a_queue(all, queue)
  all.extend(elsewhere)
  is_exact
}

fn send_some(edit all: List<Note>, count: Size, link_bytes: Int, level: LeastLevel) -> Bool {
  require count <= all.size
  claim make_up(all, old all, result)

  elsewhere = all.split_off(count)
  var waiting = copy all
  sent = voicetrim.send(edit waiting, link_bytes, level)

  // Dropping a repeat doesn't count as cutting a stage.
  var distinct = copy all
  notes.drop_repeats(edit distinct)
  is_exact = stage_count(sent) + stage_count(waiting) == stage_count(distinct)

  proof notes.parts_side_by_side(sent + waiting, all, elsewhere, elsewhere, is_exact)
  all = sent + waiting + elsewhere
  is_exact
}

fn after_events(notes_sent: [Note], events: [Event]) -> (List<Note>, Bool) {
  claim make_up(result.0, notes_sent, result.1)

  var all = copy notes_sent, is_exact = true
  for event in events {
    spec before = all
    cut_no_stage = apply(event, edit all)
    proof notes.parts_of_parts(all, before, notes_sent, cut_no_stage, is_exact)
    is_exact = cut_no_stage and is_exact
  }

  (all, is_exact)
}

pub data Arrival { note: Note, no_stage_was_cut: Bool }

// The note travels among any others, so long as none has its id by accident.
pub fn pieces_join_up_after_any_journey(sent: Note, others: [Note], events: [Event]) -> Arrival {
  require not sent.is_piece
  claim succeeds and not result.note.is_piece and result.note.sample_count == sent.sample_count
  claim succeeds and every n in 0..sent.end_block() {
    result.note.block(n).size > 0 and is_front_of(result.note.block(n), sent.block(n))
  }

  claim if succeeds and result.no_stage_was_cut { identical(result.note, sent) }

  id = sent.id()
  valley = [sent] + others.filter(other => other.id() != id)
  (all, is_exact) = after_events(valley, events)
  pieces = all.filter(piece => piece.id() == id)
  prove every other in valley { other == sent or other.whole_id() != id }
  prove every piece in pieces { all.has(piece) and piece.whole_id() == sent.whole_id() }
  prove valley[0] == sent and notes.has_all_of(all, sent)

  // Grouping by id finds all of the note's pieces, and nothing else.
  prove notes.has_all_of(pieces, sent)
    and every piece in pieces { piece.is_part_of(sent, is_exact) }
  Arrival { note: joined_again(sent, pieces, is_exact), no_stage_was_cut: is_exact }
}

fn joined_again(sent: Note, pieces: [Note], is_exact: Bool) -> Note {
  proved require not sent.is_piece, notes.has_all_of(pieces, sent)
  proved require every piece in pieces { piece.is_part_of(sent, is_exact) }
  claim succeeds and not result.is_piece and result.sample_count == sent.sample_count
  claim succeeds and every n in 0..sent.end_block() {
    result.block(n).size > 0 and is_front_of(result.block(n), sent.block(n))
  }

  claim if succeeds and is_exact { identical(result, sent) }

  prove every a in pieces {
    every b in pieces { joining.overlaps_agree(a, b) }
  }

  prove joining.belong_together(pieces)
  note = voicetrim.join(pieces)
  proof joining.parts_join_into_a_part(note, pieces, sent, is_exact)
  proof if is_exact { notes.blocks_decide_the_note(note, sent) }
  note
}
