// Checks that how long a queue takes to send doesn't depend on what its notes have in common.

import error
import random
import voicetrim { Note }
import ../tests/helpers { to_notes }
import ../tests/plain_pieces { PlainNote, random_copy, random_note }

const note_count = 1000
const block_count = 1250

// Takes the best of a few runs, since other scripts share the machine.
pub fn time_to_send(waiting: [Note], max_links: Int) -> Duration {
  times = List.filled_by(5, _ => {
    var queue = copy waiting
    start = Clock.monotonic()
    for _ in 0..max_links {
      if voicetrim.send(edit queue, 6000, 70).is_empty() { break }
    }

    Clock.monotonic() - start
  })

  times.sorted()[0]
}

pub fn ensure_as_quick(name: Str, spent: Duration, baseline: Duration) {
  Console.print("{name}: {spent.ms()} ms, against {baseline.ms()} for different lengths")
  if spent > baseline * 5 {
    fail error.other("{name} took over five times as long to send")
  }
}

fn time_of(notes: [PlainNote]) -> Duration { time_to_send(to_notes(notes), max_links: 20) }

fn whole(blocks: [List<u32>], sample_count: Int = 64 * block_count) -> PlainNote {
  PlainNote(copy blocks[..sample_count.ceil_div(64)], u32(sample_count))
}

// slow/long_queues.stet empties queues of 3,000 notes of speech.
fn main() {
  var rng = random.new(1)
  blocks = random_note(note_count + block_count, 8, edit rng).blocks
  baseline = time_of(List.filled_by(note_count, i => whole(blocks[i..], 64 * block_count - i)))
  alike = List.filled_by(note_count, i => whole(blocks[i..]))
  ensure_as_quick("notes of one length", time_of(alike), baseline)

  // No sample of their blocks could tell these apart.
  lookalikes = List.filled_by(note_count, i => {
    var edited = copy blocks[..block_count]
    edited[rng.below(block_count)] = blocks[block_count + i]
    whole(edited)
  })

  ensure_as_quick("notes that differ in one block", time_of(lookalikes), baseline)

  // Only its id can say which of the whole notes ahead of it a piece is from.
  mixed = lookalikes.map(note => if rng.chance(0.3) { random_copy(note, edit rng) } else { note })
  ensure_as_quick("those, with some cut or trimmed", time_of(mixed), baseline)
}
