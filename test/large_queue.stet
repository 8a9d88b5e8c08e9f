// Checks the rules on ten hours of notes, which is far more than the other tests can hold.

import crc
import error
import voicetrim { Note, TrainingOptions }
import ../demo/voices

fn ensure(holds: Bool, rule: Str) {
  if not holds { fail error.other("broken rule: {rule}") }
}

// Trims notes' bytes on one core, a stage at a time.
fn plain_trim(waiting: [List<u8>], max_size: Int) -> List<List<u8>> {
  var counts = [0; 256]
  for bytes in waiting {
    for at in 12..bytes.size - 4 by 4 { counts[bytes[at]] += 1 }
  }

  var allowed = [0; 256], room = (max_size - 16 * waiting.size) / 4
  for rank in reverse 0..256 {
    allowed[rank] = min(counts[rank], room)
    room -= allowed[rank]
  }

  waiting.map(bytes => {
    var left = copy bytes[..12]
    for stage in bytes[12..bytes.size - 4].chunks(4) {
      if allowed[stage[0]] > 0 { left.extend(stage) }
      allowed[stage[0]] -= 1
    }

    left.put_le32(crc.crc32(0, left))
    left
  })
}

fn compare_with_plain(notes: [Note]) {
  smallest = notes.sum(note => note.min_size())
  spare = notes.sum(note => note.size()) - smallest
  waiting = notes.map(note => note.to_bytes())
  for extra in [0, 5, spare / 10, spare / 3, spare * 9 / 10, spare - 1] {
    var queue = copy notes
    voicetrim.trim_queue(edit queue, smallest + extra)
    sent = queue.map(note => note.to_bytes())
    ensure(sent == plain_trim(waiting, smallest + extra), "several cores trim as one would")
  }
}

fn main() {
  recordings = List.filled_by(10, speaker => voices.babble(speaker, seconds: 2))
  codec = voicetrim.train(recordings, TrainingOptions { max_blocks: 4000, rounds: 3 })
  messages = List.filled_by(4, speaker => voices.babble(100 + speaker, seconds: 30))
  notes = messages.map(samples => codec.encode(samples))
  compare_with_plain(notes.repeat(10))

  // Ten hours at 8 kbit/s.
  link_bytes = 36_000_000
  var once = List.filled_by(1200, i => notes[i % notes.size])
  var twice = copy once
  voicetrim.trim_queue(edit once, link_bytes)
  voicetrim.trim_queue(edit twice, 2 * link_bytes)
  twice = twice.map(note => Note.from_bytes(note.to_bytes()))
  voicetrim.trim_queue(edit twice, link_bytes)

  sent = once.map(note => note.to_bytes())
  ensure(sent == twice.map(note => note.to_bytes()), "twice is the same as once")
  ensure(sent.sum(bytes => bytes.size) == link_bytes, "the queue just fits")
  for i, samples in messages {
    played = codec.decode(Note.from_bytes(sent.last_items(messages.size)[i]))
    ensure(played.size == samples.size, "a note keeps its length")
    ensure(voices.signal_to_noise(samples, played) > 12.0, "the last notes are still clear")
  }
}
