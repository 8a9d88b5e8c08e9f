import random
import ../tests/odd_queues { note_with }

test "a note that's too long for the link doesn't hold up those behind it" {
  var rng = random.new(1)
  long = note_with(List.filled(100, u8(200)), edit rng)
  short = note_with([200, 50], edit rng)
  expect relay([long, short], link_bytes: 100) == [short]
}
