// Sends a minute of speech through a blizzard, and an hour of it through three relays.

import error
import voicetrim { LeastLevel, Note, TrainingOptions }
import ../demo/voices
import ../tests/plain_pieces { PlainNote }

fn ensure(holds: Bool, rule: Str) {
  if not holds { fail error.other("broken rule: {rule}") }
}

// Sends over links of one size until nothing waits, and returns all that arrives.
fn relayed(take queue: List<Note>, link_bytes: Int, least_level: LeastLevel) -> List<Note> {
  var arrived = List<Note>()
  while queue.size > 0 {
    sent = voicetrim.send(edit queue, link_bytes, least_level).map(note => note.to_bytes())
    ensure(0 < sent.sum(bytes => bytes.size) <= link_bytes, "something is sent, and it fits")
    for bytes in sent { arrived.push(Note.from_bytes(bytes)) }
  }

  arrived
}

fn main() {
  // This is the demo's codec.
  recordings = List.filled_by(30, speaker => voices.babble(speaker, seconds: 10))
  codec = voicetrim.train(recordings, TrainingOptions { max_blocks: 30_000 })
  speech = voices.babble(101, seconds: 60)
  minute = codec.encode(speech)
  ensure(minute.size() == 240_016, "a minute takes 240,016 bytes")

  clear = relayed([minute], 6000, 70)
  ensure(clear.size == 9, "it crosses in nine sends at level 70")
  played = codec.decode(voicetrim.join(clear))
  ensure(played.size == 480_000, "it keeps its length")
  ensure(voices.signal_to_noise(speech, played) >= 16.0, "it arrives at 16 dB or better")

  exact = relayed([minute], 6000, 0)
  ensure(exact.size == 41, "it crosses in 41 sends at level 0")
  ensure(voicetrim.join(exact).to_bytes() == minute.to_bytes(), "level 0 cuts nothing")

  blocks = PlainNote.from_bytes(minute.to_bytes()).blocks.repeat(60)
  hour = Note.from_bytes(PlainNote(blocks, 60 * minute.sample_count).to_bytes())
  pieces = relayed(relayed(relayed([hour], 1_000_000, 0), 64_000, 0), 6000, 0)
  ensure(voicetrim.join(pieces.reversed() + pieces) == hour, "an hour arrives as it was sent")
}
