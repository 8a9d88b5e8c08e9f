import random
import ../tests/helpers { to_note, to_notes }
import ../tests/plain_pieces { PlainNote, plain_send, random_note }

fn random_queue(edit rng: random.Rng) -> List<PlainNote> {
  List.filled_by(rng.below(5), _ => random_note(rng.below([2, 5, 30][rng.below(3)]), 8, edit rng))
}

fn random_level(edit rng: random.Rng) -> LeastLevel { [0, 1, 2, 60, 61, 127, 128][rng.below(7)] }

test "sending matches a plain version, link after link" (seed: u16) {
  var rng = random.new(seed)
  var plain = random_queue(edit rng)
  var queue = to_notes(plain)
  for _ in 0..6 {
    link_bytes = rng.between(-2, [70, 300, 900][rng.below(3)])
    level = random_level(edit rng)
    expected = plain_send(edit plain, link_bytes, level)
    sent = send(edit queue, link_bytes, level)
    expect sent == to_notes(expected)
    expect queue == to_notes(plain)

    // This puts pieces behind the front, as at a second relay.
    if rng.chance(0.5) {
      plain.extend(expected)
      queue.extend(sent)
    }
  }
}

test "with eight stages, links of 60 bytes empty any queue" (seed: u16) {
  var rng = random.new(seed)
  var queue = to_notes(random_queue(edit rng))
  while queue.size > 0 { expect send(edit queue, 60, random_level(edit rng)).size > 0 }
}

test "any link will do, even for an empty queue" {
  var rng = random.new(1), empty = List<Note>()
  link_bytes = each(Int.min_value(), -1, 0, Int.max_value())
  expect send(edit empty, link_bytes, 70).is_empty() and empty.is_empty()

  note = to_note(random_note(3, 8, edit rng))
  var queue: List<Note> = [note]
  sent = send(edit queue, link_bytes, 70)
  expect sent.size == Int(link_bytes > 0) and sent + queue == [note]
}

test "a block that needs more than the link has waits, and so does all that's behind it" {
  deep = [u32(200)] + List.filled(100, u32(90))
  var queue = to_notes([PlainNote([[200], deep, [200]], 192), PlainNote([], 0)])
  expect send(edit queue, 427, 90).map(piece => piece.sample_count) == [64]
  expect send(edit queue, 427, 90).is_empty() and queue.size == 2
  expect send(edit queue, 427, 91).map(note => note.size()) == [408, 16]
}
