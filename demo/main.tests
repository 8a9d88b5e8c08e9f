import random
import ../tests/helpers { to_note }
import ../tests/odd_queues { note_with }
import ../tests/plain_pieces { random_copy, random_note }

// Sends over one link, and returns the notes that it completes.
fn cross(edit queue: List<Note>, edit inbox: Inbox, link_bytes: Int) -> List<Note> {
  sent = relay(edit queue, link_bytes)
  expect sent.sum(bytes => bytes.size) <= link_bytes
  sent.filter_map(bytes => inbox.receive(Note.from_bytes(bytes)))
}

test "a note that's too long for the link crosses in pieces, and then those behind it do" {
  var rng = random.new(1)
  long = Note.from_bytes(note_with(List.filled(100, u8(200)), edit rng))
  short = Note.from_bytes(note_with([200, 50], edit rng))
  var queue: List<Note> = [long, short], inbox = Inbox {}
  for _ in 0..5 { expect cross(edit queue, edit inbox, 100).is_empty() }
  expect cross(edit queue, edit inbox, 100) == [long, short]
}

test "every note arrives once, in order and with its needed stages, in any weather" (seed: u16) {
  var rng = random.new(seed)
  notes = List.filled_by(
    rng.below(8),
    _ => Note.from_bytes(note_with([u8(200), least_level].repeat(rng.below(40)), edit rng)),
  )

  var queue = copy notes, inbox = Inbox {}, arrived = List<Note>()
  while queue.size > 0 {
    arrived.append(cross(edit queue, edit inbox, rng.below(600)))
  }

  // Two notes of no samples are the same note, so the second is a repeat.
  var distinct = List<Note>()
  for note in notes { distinct.push_unique(note) }
  expect arrived == distinct and inbox.pieces.is_empty()
}

test "a note that crosses twice is played once, when its first crossing ends" {
  var rng = random.new(1), inbox = Inbox {}
  minute = Note.from_bytes(
    note_with([u8(200), least_level].repeat(7000) + [u8(200)].repeat(500), edit rng)
  )
  short = Note.from_bytes(note_with([200, 50], edit rng))
  var queue: List<Note> = [minute]
  for _ in 0..9 { expect cross(edit queue, edit inbox, 6000).is_empty() }
  expect cross(edit queue, edit inbox, 6000) == [minute]

  queue.push(minute)
  for _ in 0..10 { expect cross(edit queue, edit inbox, 6000).is_empty() }
  queue.push(short)
  expect cross(edit queue, edit inbox, 6000) == [short]
  queue.push(short)
  expect cross(edit queue, edit inbox, 6000).is_empty() and queue.is_empty()
}

test "however pieces repeat and overlap, a note plays just as its last block arrives" (seed: u16) {
  var rng = random.new(seed), inbox = Inbox {}
  notes = List.filled_by(3, _ => random_note(rng.between(1, 6), 8, edit rng))
  var arrived = List.filled(notes.size, Set<Int>())
  for _ in 0..rng.below(60) {
    i = rng.below(notes.size)
    piece = random_copy(notes[i], edit rng)
    was_whole = arrived[i].size == notes[i].blocks.size
    for n in 0..piece.blocks.size { arrived[i].add(piece.first_block + n) }
    is_whole = arrived[i].size == notes[i].blocks.size

    played = inbox.receive(to_note(piece))
    expect (played is not none) == (is_whole and not was_whole)
    expect inbox.pieces.has(piece.id) == not is_whole
  }
}

const demo_source: [u8] = embed "main.stet"
const readme: [u8] = embed "../README.md"

test "README.md shows this receiver, word for word" {
  start = demo_source.find_bytes("type Inbox") else panic("the demo has no Inbox")
  end = demo_source.find_bytes("fn main") else panic("the demo has no main")
  expect readme.contains(demo_source[start..end])
}
