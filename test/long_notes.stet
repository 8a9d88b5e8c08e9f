// Sends a minute of speech through a blizzard, and an hour of it through three relays.

import voicetrim { Note }
import ../demo/training { demo_codec }
import ../demo/voices
import ../tests/helpers { ensure, send_all, to_note, to_plain }
import ../tests/plain_pieces { PlainNote }

fn main() {
  codec = demo_codec()
  speech = voices.babble(101, seconds: 60)
  minute = codec.encode(speech)
  ensure(minute.size() == 240_016, "a minute takes 240,016 bytes")

  clear = send_all([minute], 6000, 70).flatten()
  ensure(clear.size == 9, "it crosses in nine sends at level 70")
  played = codec.decode(voicetrim.join(clear))
  ensure(played.size == 480_000, "it keeps its length")
  ensure(voices.signal_to_noise(speech, played) >= 16.0, "it arrives at 16 dB or better")

  exact = send_all([minute], 6000, 0).flatten()
  ensure(exact.size == 41, "it crosses in 41 sends at level 0")
  ensure(voicetrim.join(exact).to_bytes() == minute.to_bytes(), "level 0 cuts nothing")

  blocks = to_plain(minute).blocks.repeat(60)
  hour = to_note(PlainNote(blocks, 60 * minute.sample_count))
  var pieces: List<Note> = [hour]
  for link_bytes in [1_000_000, 64_000, 6000] { pieces = send_all(pieces, link_bytes, 0).flatten() }
  ensure(voicetrim.join(pieces.reversed() + pieces) == hour, "an hour arrives as it was sent")
}
