// The owner's cases for sending and joining, through the calls that another program has.

import random
import voicetrim { Mismatched, Missing, NoRoom, Note, join, send }
import ../src/fixtures { untrained_codec }
import ./plain_pieces { PlainNote }

// Each stage's codes are its block's number.
fn planned(sample_count: u32, levels: [u32]) -> PlainNote {
  blocks = List.filled_by(
    Int(sample_count).ceil_div(64),
    block => ([u32(212)] + levels).map(rank => u32(256 * block + rank)),
  )
  PlainNote(blocks, sample_count)
}

fn plain_p() -> PlainNote { planned(600, [80, 70, 60]) }

fn p() -> Note { Note.from_bytes(plain_p().to_bytes()) }

fn q() -> Note { Note.from_bytes(planned(128, [75, 50]).to_bytes()) }

fn sizes(notes: [Note]) -> List<Int> { notes.map(note => note.to_bytes().size) }

// A piece's size, and its first and last samples.
fn extent(piece: Note) -> (Int, Int, Int) {
  expect piece.is_piece
  (piece.size(), piece.start(), Int(piece.start()) + piece.sample_count - 1)
}

// How many stages each block has.
fn depths(note: Note) -> List<Int> {
  var counts = List<Int>()
  bytes = note.to_bytes()
  for stage in bytes[(if note.is_piece { 24 } else { 12 })..bytes.size - 4].chunks(4) {
    if stage[0] >= 128 { counts.push(0) }
    counts[counts.size - 1] += 1
  }

  counts
}

// Sends over links of one size until nothing waits. Each has to carry one note or piece.
fn one_at_a_time(take queue: List<Note>, link_bytes: Int, least_level: Int) -> List<Note> {
  var arrived = List<Note>()
  while queue.size > 0 {
    sent = send(edit queue, link_bytes, least_level)
    expect sent.size == 1
    arrived.push(Note.from_bytes(sent[0].to_bytes()))
  }

  arrived
}

fn halves(note: Note, link_bytes: Int, least_level: Int) -> (Note, Note) {
  pieces = one_at_a_time([note], link_bytes, least_level)
  expect pieces.size == 2
  (pieces[0], pieces[1])
}

test "notes whose needed stages fit are sent whole, and share the bytes that are left" {
  (link_bytes, expected, deep_blocks) = each((168, [136, 32], 0), (180, [148, 32], 3))
  var queue: List<Note> = [p(), q()]
  sent = send(edit queue, link_bytes, 70)
  expect sizes(sent) == expected and not sent.any(note => note.is_piece) and queue.is_empty()
  expect depths(sent[0]) == List.filled(deep_blocks, 4) + List.filled(10 - deep_blocks, 3)
}

test "a note with no block that fits waits unchanged" {
  var queue: List<Note> = [p(), q()]
  sent = send(edit queue, 167, 70)
  expect sizes(sent) == [164] and not sent[0].is_piece and queue == [q()]
}

test "a note crosses in pieces, ahead of the note behind it" {
  sent = one_at_a_time([p(), q()], 100, 70)
  expect extent(sent[0]) == (100, 0, 383) and depths(sent[0]) == [3; 6]
  expect extent(sent[1]) == (92, 384, 599) and depths(sent[1]) == [4; 4]
  expect sent[2..] == [q()] and sizes([p(), q()]) == [176, 40]
  for piece in sent[..2] {
    expect piece.whole_sample_count() == 600 and piece.id() == p().id() and piece.id() != q().id()
  }
}

test "a piece gets the bytes that are left, and the rest keeps every stage" {
  var queue: List<Note> = [p(), q()]
  sent = send(edit queue, 135, 70)
  expect sent.map(extent) == [(132, 0, 511)] and depths(sent[0]) == [4, 4, 3, 3, 3, 3, 3, 3]
  expect extent(queue[0]) == (60, 512, 599) and queue[1..] == [q()]
}

test "the narrowest link sends one block" {
  (link_bytes, least_level) = each((40, 70), (32, 128))
  var queue: List<Note> = [p(), q()]
  expect send(edit queue, each(link_bytes - 1, -1), least_level).is_empty() and queue == [p(), q()]
  expect send(edit queue, link_bytes, least_level).map(extent) == [(link_bytes, 0, 63)]
}

test "a second relay cuts a piece again" {
  (a, _) = halves(p(), 100, 70)
  (c, d) = halves(a, 60, 80)
  expect extent(c) == (60, 0, 255) and extent(d) == (52, 256, 383)
  expect c.id() == p().id() and d.id() == p().id()
}

test "a piece can be trimmed to its first stages, and no further" {
  var a = halves(p(), 100, 70).0
  expect a.trim(51) fails NoRoom { min_size: 52 }
  a.trim(52)
  expect extent(a) == (52, 0, 383) and depths(a) == [1; 6]
}

test "a piece with a flipped bit, or with its end missing, is unreadable" {
  bytes = halves(p(), 100, 70).0.to_bytes()
  for at in 0..bytes.size {
    expected: voicetrim.Unreadable = if at < 3 { :wrong_format } else { :damaged }
    expect Note.from_bytes(bytes[..at]) fails problem and problem == expected
    for bit in 0..8 {
      var flipped = copy bytes
      flipped[at] ^= u8(1) << bit
      expect Note.from_bytes(flipped) fails problem and problem == expected
    }
  }
}

test "a note of no samples is sent whole, and joins into itself" {
  empty = Note.from_bytes(planned(0, []).to_bytes())
  var queue: List<Note> = [empty]
  expect send(edit queue, 15, 70).is_empty() and queue == [empty]
  expect send(edit queue, 16, 70) == [empty] and queue.is_empty()
  expect join([empty]) == empty
}

test "pieces that lost no stage join, in any order, into the bytes that were sent" (seed: u16) {
  var pieces = one_at_a_time([p()], 60, 0), rng = random.new(seed)
  expect sizes(pieces) == [60; 5]
  rng.shuffle(edit pieces)
  expect join(pieces).to_bytes() == p().to_bytes()
}

test "pieces play the samples that they cover, and their note plays them all" {
  codec = untrained_codec(4)
  (a, b) = halves(Note.from_bytes(PlainNote(plain_p().blocks, 600, codec.id).to_bytes()), 100, 70)
  joined = join([b, a])
  expect joined.size() == 152 and not joined.is_piece and joined.id() == a.id()
  expect [a, b, joined].map(note => codec.decode(note).size) == [384, 216, 600]
}

test "pieces may repeat or overlap, and each block gets the most stages of any copy" {
  (a, b) = halves(p(), 100, 70)
  (c, d) = halves(a, 60, 80)
  expect join([c, d, b]).size() == 136
  expect join([c, d, b, a, c]) == join([b, a])
  expect join([c, p()]) == p()
}

test "a join that lacks a block gives the first missing sample" {
  (a, b) = halves(p(), 100, 70)
  (c, _) = halves(a, 60, 80)
  expect join([c, b]) fails Missing { sample: 256 }
  expect join([a]) fails Missing { sample: 384 }
  expect join([b]) fails Missing { sample: 0 }
  expect join([]) fails Missing { sample: 0 }
}

test "a piece of a trimmed note joins those of the original" {
  var queue: List<Note> = [p()]
  queue[0].trim(96)
  sent = send(edit queue, 76, 70)
  expect sent.map(extent) == [(76, 0, 383)]
  expect join([sent[0], halves(p(), 100, 70).1]).size() == 128
}

test "pieces of notes that differ in one first stage don't belong together" {
  var r = plain_p()
  r.blocks[9][0] += 256
  (a, _) = halves(p(), 100, 70)
  (first, second) = halves(Note.from_bytes(r.to_bytes()), 100, 70)
  expect join([a, second]) fails Mismatched {}
  expect join([a, first]) fails Mismatched {}
}
