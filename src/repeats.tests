import random
import ../tests/helpers { to_note, to_notes }
import ../tests/plain_pieces { PlainNote, plain_drop_repeats, random_copy, random_note }

fn expect_plain_drops(take plain: List<PlainNote>) {
  var queue = to_notes(plain)
  drop_repeats(edit queue)
  plain_drop_repeats(edit plain)
  expect queue.map(note => note.to_bytes()) == plain.map(note => note.to_bytes())
}

// A note, and copies of it and of each other, in nearly the order that they were made.
fn random_family(max_blocks: Int, edit rng: random.Rng) -> List<PlainNote> {
  var family: List<PlainNote> = [random_note(rng.between(1, max_blocks), 8, edit rng)]
  for _ in 0..rng.below(12) {
    parent = family[rng.below(family.size)]
    var child = if rng.chance(0.2) { parent } else { random_copy(parent, edit rng) }
    if rng.chance(0.2) {
      edit block = child.blocks[rng.below(child.blocks.size)]
      if child.is_piece or block.size > 1 { block[block.size - 1] ^= 256 }
    }

    family.push(child)
  }

  for _ in 0..rng.below(4) { family.swap(rng.below(family.size), rng.below(family.size)) }
  family
}

test "dropping repeats matches a plain version" (seed: u16) {
  var rng = random.new(seed), queue = List<PlainNote>()
  for _ in 0..rng.below(4) {
    var at = 0
    for note in random_family([2, 6, 40, 300][rng.below(4)], edit rng) {
      at = rng.between(at, queue.size)
      queue.insert(at, note)
      at += 1
    }
  }

  expect_plain_drops(queue)
}

test "the same blocks are no repeat under another id, codec, loudness or whole length" {
  piece = PlainNote([[200, 70], [201], [202]], 192).piece(0, 2)
  other = each(
    PlainNote { ..piece, id: piece.id ^ 1 },
    PlainNote { ..piece, codec_id: 8 },
    PlainNote { ..piece, loudness: 71 },
    PlainNote { ..piece, whole_count: 191 },
  )
  (a, b) = (to_note(piece), to_note(other))
  var queue: List<Note> = [a, b, a, b]
  drop_repeats(edit queue)
  expect queue == [a, b]
}

test "a piece is found wherever it starts in a long one, and only there" {
  var rng = random.new(1)
  note = random_note(3 * blocks_per_mark + 5, 8, edit rng)
  long = note.piece(3, note.blocks.size)
  var queue: List<PlainNote> = [long]
  for first in 0..note.blocks.size - 2 {
    piece = note.piece(first, first + 1)
    queue.extend([piece, PlainNote { ..piece, first_block: first + 1 }])
  }

  expect_plain_drops(queue)
}
