// Empties queues of 3,000 notes of speech, which the gate hasn't time to encode.
//
//   stet build slow/long_queues.stet -o tmp/long_queues && tmp/long_queues

import voicetrim { Codec, Note }
import ../demo/training { demo_codec }
import ../demo/voices { babble }
import ../test/long_queues { ensure_as_quick, time_to_send }
import ../tests/sounds { pause }

// Each note is `step` samples shorter than the last, and opens and closes with some zeros.
fn notes_of(codec: Codec, speech: [i16], step: Size, zeros: Size) -> List<Note> {
  var notes = List<Note>()
  for i in 0..3000 {
    said = speech[1000 * i..][..240_000 - step * i - 2 * zeros]
    notes.push(codec.encode(pause(zeros) + said + pause(zeros)))
  }

  notes
}

fn main() {
  codec = demo_codec()
  speech = babble(101, seconds: 410, peak: 2500.0)
  for zeros in [0, 800] {
    ensure_as_quick(
      "notes of one length, with {zeros} zeros at each end",
      time_to_send(notes_of(codec, speech, 0, zeros), max_links: Int.max_value()),
      time_to_send(notes_of(codec, speech, 1, zeros), max_links: Int.max_value()),
    )
  }
}
