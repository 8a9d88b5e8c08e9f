import random
import ../tests/odd_queues { note_with }

test "a note that's too long for the link doesn't hold up those behind it" {
  var rng = random.new(1)
  long = note_with(List.filled(100, u8(200)), edit rng)
  short = note_with([200, 50], edit rng)
  expect relay([long, short], link_bytes: 100) == [short]
}

test "a note waits only if the older notes that are sent leave no room for it" (seed: u16) {
  var rng = random.new(seed)

  // Each has a different length, which tells them apart once they're trimmed.
  var block_counts = List.filled_by(rng.below(8), n => 5 * n)
  rng.shuffle(edit block_counts)
  waiting = block_counts.map(count => note_with([u8(200), 50].repeat(count), edit rng))
  link_bytes = rng.below(600)
  sent = relay(waiting, link_bytes).map(bytes => Note.from_bytes(bytes))
  expect sent.sum(note => note.size()) <= link_bytes

  var older: Size = 0
  for count in block_counts {
    room = link_bytes - sent[..older].sum(note => note.min_size())
    is_sent = sent.get(older) is some(note) and note.sample_count == 64 * count
    expect is_sent == (16 + 4 * count <= room)
    older += Int(is_sent)
  }

  expect older == sent.size
}
