import random
import ../tests/odd_queues { note_with }

test "a note that's too long for the link doesn't hold up those behind it" {
  var rng = random.new(1)
  long = note_with(List.filled(100, u8(200)), edit rng)
  short = note_with([200, 50], edit rng)
  expect relay([long, short], link_bytes: 100) == Map.of_pairs([(1, short)])
}

test "a note waits only if the older notes that are sent leave no room for it" (seed: u16) {
  var rng = random.new(seed)
  waiting =
    List.filled_by(rng.below(8), _ => note_with([u8(200), 50].repeat(rng.below(40)), edit rng))
  link_bytes = rng.below(600)
  sent = relay(waiting, link_bytes)
  expect sent.values().sum(bytes => bytes.size) <= link_bytes

  var room = link_bytes
  for position, bytes in waiting {
    var note = Note.from_bytes(bytes)
    expect sent.has(position) == (note.min_size() <= room)
    arrived = sent.get(position) else continue
    note.trim(arrived.size)
    expect arrived == note.to_bytes()
    room -= note.min_size()
  }
}
