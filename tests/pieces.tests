// Cases of sending and joining that are small enough to work by hand, through the calls that
// another program has.

import random
import voicetrim { Codec, Mismatched, Missing, NoRoom, Note, join, send }
import ../src/fixtures { untrained_codec }
import ./helpers { send_all, to_note }
import ./plain_pieces { PlainNote }

// Each stage's codes are its block's number.
fn planned(sample_count: u32, levels: [u32]) -> PlainNote {
  blocks = List.filled_by(
    Int(sample_count).ceil_div(64),
    block => ([u32(212)] + levels).map(rank => u32(256 * block + rank)),
  )
  PlainNote(blocks, sample_count)
}

// Ten blocks of four stages, in 176 bytes.
fn plain_long() -> PlainNote { planned(600, [80, 70, 60]) }

fn long() -> Note { to_note(plain_long()) }

// Two blocks of three stages, in 40 bytes.
fn short() -> Note { to_note(planned(128, [75, 50])) }

// The long note with one first stage changed, which gives it another id.
fn edited() -> Note {
  var plain = plain_long()
  plain.blocks[9][0] += 256
  to_note(plain)
}

// The long note with each block's last stage changed, which leaves it the same id.
fn other_ending() -> Note { to_note(planned(600, [80, 70, 61])) }

fn sizes(notes: [Note]) -> List<Int> { notes.map(note => note.to_bytes().size) }

// A piece's size, and its first and last samples.
fn extent(piece: Note) -> (Int, Int, Int) {
  expect piece.is_piece
  (piece.size(), piece.start(), Int(piece.start()) + piece.sample_count - 1)
}

// How many stages each block has.
fn depths(note: Note) -> List<Int> {
  var counts = List<Int>()
  bytes = note.to_bytes()
  for stage in bytes[(if note.is_piece { 24 } else { 12 })..bytes.size - 4].chunks(4) {
    if stage[0] >= 128 { counts.push(0) }
    counts[counts.size - 1] += 1
  }

  counts
}

// Each link has to carry one note or piece.
fn one_at_a_time(queue: [Note], link_bytes: Int, least_level: Int) -> List<Note> {
  links = send_all(queue, link_bytes, least_level)
  expect links.all(sent => sent.size == 1)
  links.flatten()
}

fn halves(note: Note, link_bytes: Int, least_level: Int) -> (Note, Note) {
  pieces = one_at_a_time([note], link_bytes, least_level)
  expect pieces.size == 2
  (pieces[0], pieces[1])
}

test "notes whose needed stages fit are sent whole, and share the bytes that are left" {
  (link_bytes, expected, deep_blocks) = each((168, [136, 32], 0), (180, [148, 32], 3))
  var queue: List<Note> = [long(), short()]
  sent = send(edit queue, link_bytes, 70)
  expect sizes(sent) == expected and not sent.any(note => note.is_piece) and queue.is_empty()
  expect depths(sent[0]) == List.filled(deep_blocks, 4) + List.filled(10 - deep_blocks, 3)
}

test "a note with no block that fits waits unchanged" {
  var queue: List<Note> = [long(), short()]
  sent = send(edit queue, 167, 70)
  expect sizes(sent) == [164] and not sent[0].is_piece and queue == [short()]
}

test "a note crosses in pieces, ahead of the note behind it" {
  sent = one_at_a_time([long(), short()], 100, 70)
  expect extent(sent[0]) == (100, 0, 383) and depths(sent[0]) == [3; 6]
  expect extent(sent[1]) == (92, 384, 599) and depths(sent[1]) == [4; 4]
  expect sent[2..] == [short()] and sizes([long(), short()]) == [176, 40]
  for piece in sent[..2] {
    expect piece.whole_sample_count() == 600
      and piece.id() == long().id()
      and piece.id() != short().id()
  }
}

test "a piece gets the bytes that are left, and the rest keeps every stage" {
  var queue: List<Note> = [long(), short()]
  sent = send(edit queue, 135, 70)
  expect sent.map(extent) == [(132, 0, 511)] and depths(sent[0]) == [4, 4, 3, 3, 3, 3, 3, 3]
  expect extent(queue[0]) == (60, 512, 599) and queue[1..] == [short()]
}

test "the narrowest link sends one block" {
  (link_bytes, least_level) = each((40, 70), (32, 128))
  var queue: List<Note> = [long(), short()]
  expect send(edit queue, each(link_bytes - 1, -1), least_level).is_empty()
    and queue == [long(), short()]
  expect send(edit queue, link_bytes, least_level).map(extent) == [(link_bytes, 0, 63)]
}

test "a second relay cuts a piece again" {
  (front, _) = halves(long(), 100, 70)
  (opening, middle) = halves(front, 60, 80)
  expect extent(opening) == (60, 0, 255) and extent(middle) == (52, 256, 383)
  expect opening.id() == long().id() and middle.id() == long().id()
}

test "a piece can be trimmed to its first stages, and no further" {
  var front = halves(long(), 100, 70).0
  expect front.trim(51) fails NoRoom { min_size: 52 }
  front.trim(52)
  expect extent(front) == (52, 0, 383) and depths(front) == [1; 6]
}

test "a piece with a flipped bit, or with its end missing, is unreadable" {
  bytes = halves(long(), 100, 70).0.to_bytes()
  for at in 0..bytes.size {
    expected: voicetrim.Unreadable = if at < 3 { :wrong_format } else { :damaged }
    expect Note.from_bytes(bytes[..at]) fails problem and problem == expected
    for bit in 0..8 {
      var flipped = copy bytes
      flipped[at] ^= u8(1) << bit
      expect Note.from_bytes(flipped) fails problem and problem == expected
    }
  }
}

test "a note of no samples is sent whole, and joins into itself" {
  empty = to_note(planned(0, []))
  var queue: List<Note> = [empty]
  expect send(edit queue, 15, 70).is_empty() and queue == [empty]
  expect send(edit queue, 16, 70) == [empty] and queue.is_empty()
  expect join([empty]) == empty
}

test "pieces that lost no stage join, in any order, into the bytes that were sent" (seed: u16) {
  var pieces = one_at_a_time([long()], 60, 0), rng = random.new(seed)
  expect sizes(pieces) == [60; 5]
  rng.shuffle(edit pieces)
  expect join(pieces).to_bytes() == long().to_bytes()
}

test "pieces play the samples that they cover, and their note plays them all" {
  codec = untrained_codec(4)
  (front, back) = halves(to_note(PlainNote(plain_long().blocks, 600, codec.id)), 100, 70)
  joined = join([back, front])
  expect joined.size() == 152 and not joined.is_piece and joined.id() == front.id()
  expect [front, back, joined].map(note => codec.decode(note).size) == [384, 216, 600]
}

test "pieces may repeat or overlap, and each block gets the most stages of any copy" {
  (front, back) = halves(long(), 100, 70)
  (opening, middle) = halves(front, 60, 80)
  expect join([opening, middle, back]).size() == 136
  expect join([opening, middle, back, front, opening]) == join([back, front])
  expect join([opening, long()]) == long()
}

test "a join that lacks a block gives the first missing sample" {
  (front, back) = halves(long(), 100, 70)
  (opening, _) = halves(front, 60, 80)
  expect join([opening, back]) fails Missing { sample: 256 }
  expect join([front]) fails Missing { sample: 384 }
  expect join([back]) fails Missing { sample: 0 }
  expect join([]) fails Missing { sample: 0 }
}

test "a piece of a trimmed note joins those of the original" {
  var queue: List<Note> = [long()]
  queue[0].trim(96)
  sent = send(edit queue, 76, 70)
  expect sent.map(extent) == [(76, 0, 383)]
  expect join([sent[0], halves(long(), 100, 70).1]).size() == 128
}

test "pieces of notes that differ in one first stage don't belong together" {
  (front, _) = halves(long(), 100, 70)
  (edited_front, edited_back) = halves(edited(), 100, 70)
  expect join([front, edited_back]) fails Mismatched {}
  expect join([front, edited_front]) fails Mismatched {}
}

// A trim of the long note, and some pieces of it.
data Copies {
  trimmed: Note,  // All ten blocks, with two stages each.
  front: Note,    // Blocks 0 to 5, with three stages each.
  back: Note,     // Blocks 6 to 9, with every stage.
  opening: Note,  // Blocks 0 to 3 of the front, with two stages each.
  middle: Note,   // The rest of the front.
  late: Note,     // Blocks 4 to 9, with every stage.
}

fn copies_of_long() -> Copies {
  var trimmed = long()
  trimmed.trim(96)
  (front, back) = halves(long(), 100, 70)
  (opening, middle) = halves(front, 60, 80)
  late = to_note(plain_long().piece(4, 10))
  expect sizes([trimmed, front, back, opening, middle, late]) == [96, 100, 92, 60, 52, 124]
  Copies { trimmed, front, back, opening, middle, late }
}

// Returns what's sent at level 70, and what waits.
fn after_link(take queue: List<Note>, link_bytes: Int) -> (List<Note>, List<Note>) {
  sent = send(edit queue, link_bytes, 70)
  (sent, queue)
}

test "a repeat isn't sent, and takes none of the link's room" {
  expect after_link([long(), short(), long(), short()], 1000) == ([long(), short()], [])
  (sent, waiting) = after_link([long(), short(), long(), short()], 168)
  expect sizes(sent) == [136, 32] and waiting.is_empty()
}

test "a repeat isn't left waiting, even if the link has no room" {
  Copies { front, back, .. } = copies_of_long()
  expect after_link([long(), short(), long()], 100) == ([front], [back, short()])
  expect after_link([long(), short(), long()], -1) == ([], [long(), short()])
}

test "a note's trims and pieces are repeats of it" {
  Copies { trimmed, front, back, .. } = copies_of_long()
  expect after_link([long(), front, trimmed, back], 1000) == ([long()], [])
}

test "a piece that one ahead of it covers is a repeat, and the rest still join" {
  Copies { front, back, opening, middle, .. } = copies_of_long()
  (sent, waiting) = after_link([front, back, opening, front, middle], 1000)
  expect sent == [front, back] and waiting.is_empty()
  expect join(sent).size() == 152 and join(sent).sample_count == 600
}

test "what's covered only in part, by several, from behind or by another note is sent" {
  Copies { trimmed, front, back, opening, middle, late } = copies_of_long()
  queues: List<List<Note>> = [
    [front, long()],
    [opening, middle, front],
    [front, back, trimmed],
    [front, late],
    [long(), edited()],
  ]
  for queue in queues { expect after_link(queue, 1000) == (queue, []) }
}

test "a note of no samples that's queued twice is sent once" {
  empty = to_note(planned(0, []))
  expect after_link([empty, empty], 1000) == ([empty], []) and empty.size() == 16
}

test "a note that's queued again after it was sent is sent again" {
  var queue = List<Note>()
  for _ in 0..2 {
    queue.push(long())
    expect send(edit queue, 1000, 70) == [long()] and queue.is_empty()
  }
}

test "trimming a queue drops no repeat" {
  var queue: List<Note> = [long(), long()]
  voicetrim.trim_queue(edit queue, 352)
  expect queue == [long(), long()]
}

test "a covered copy stays if it has a stage that the one ahead of it lacks" {
  Copies { trimmed, front, back, .. } = copies_of_long()
  var nearly_whole = long()
  nearly_whole.trim(172)
  expect other_ending().id() == long().id()
  queues: List<List<Note>> = [
    [trimmed, long()],
    [trimmed, front],
    [trimmed, back],
    [nearly_whole, long()],
    [long(), other_ending()],
  ]
  for queue in queues {
    expect after_link(queue, 1000) == (queue, [])
    expect after_link(queue, -1) == ([], queue)
  }
}

test "a note has one id, however it's trimmed or read, and wherever a chunk of it ends" {
  (sample_count, id) = each(
    (600, 0x926f_e966),
    (64 * 512, 0xed5b_50a9),
    (64 * 513, 0xd792_72c7),
    (64 * 514, 0x88bc_2bcd),
    (64 * 1025, 0x0454_bf37),
    (64 * 1026, 0xe25d_ef86),
  )
  for plain in [planned(u32(sample_count), [80, 70, 60]), planned(u32(sample_count), [])] {
    expect Note.from_bytes(plain.to_bytes()).id() == id
    expect Note.from_owned_bytes(plain.to_bytes()).id() == id
  }
}

test "at the highest level, a block needs only its first stage" {
  var queue: List<Note> = [long(), short()]
  expect send(edit queue, 55, 128).map(extent) == [(52, 0, 383)]
  expect extent(queue[0]) == (92, 384, 599) and queue[1..] == [short()]

  queue = [long(), short()]
  sent = send(edit queue, 79, 128)
  expect sizes(sent) == [76] and not sent[0].is_piece and queue == [short()]
  expect depths(sent[0]) == [2, 2, 2, 2, 2, 1, 1, 1, 1, 1]

  queue = [long(), short()]
  both = send(edit queue, 80, 128)
  expect sizes(both) == [56, 24] and not both.any(note => note.is_piece) and queue.is_empty()
}

test "notes with one id join only if they agree on the stages that both have" {
  expect other_ending().id() == long().id()
  expect join([long(), other_ending()]) fails Mismatched {}

  var trimmed = long()
  trimmed.trim(136)
  expect join([other_ending(), trimmed]) == other_ending()
}

test "notes and codecs aren't taken for each other" {
  expect Note.from_bytes(untrained_codec(1).to_bytes()) fails :wrong_format
  expect Codec.from_bytes(long().to_bytes()) fails :wrong_format
  expect Note.from_bytes("VP") fails :wrong_format
  expect Note.from_bytes("VP1") fails :damaged
}

test "each failure is shown in plain words" {
  var note = long()
  expect note.trim(55) fails e and "{e}" == "can't trim to fewer than 56 bytes"
  expect join([halves(long(), 100, 70).0]) fails e and "{e}" == "no piece has sample 384"
  expect join([long(), short()]) fails e and "{e}" == "the pieces don't belong together"
  expect untrained_codec(4).decode(long()) fails e
    and "{e}" == "the note was made with another codec"
  expect voicetrim.train([[0, 0, 0]]) fails e and "{e}" == "found only silence to train on"
  expect voicetrim.Unreadable.all.map(problem => "{problem}") == [
    "the bytes are in another format",
    "the bytes are damaged or incomplete",
    "the bytes break the format's rules",
  ]
}
