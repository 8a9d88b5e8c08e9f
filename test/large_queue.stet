// Checks the rules with real cores and vectors, on odd queues and on ten hours of notes.

import random
import voicetrim { Note, TrainingOptions }
import ../demo/voices
import ../tests/helpers { ensure, to_notes }
import ../tests/odd_queues { OddQueue, plain_trim, sizes_to_try }
import ../tests/plain_pieces { PlainNote, plain_send, random_copy, random_note }

fn compare_with_plain(waiting: [List<u8>], name: Str) {
  notes = waiting.map(bytes => Note.from_bytes(bytes))
  for size in sizes_to_try(notes.sum(note => note.min_size()), notes.sum(note => note.size())) {
    var queue = copy notes
    voicetrim.trim_queue(edit queue, size)
    sent = queue.map(note => note.to_bytes())
    ensure(sent == plain_trim(waiting, size), "several cores trim as one would ({name}, {size})")
  }

  compare_sending(waiting.map(bytes => PlainNote.from_bytes(bytes)), name)
}

fn compare_sending(notes: [PlainNote], name: Str) {
  for level in [0, 55, 128] {
    needed = notes.sum(note => note.needed_size(level))
    for size in [needed / 2, needed - 1, needed] {
      var queue = to_notes(notes), plain = copy notes
      sent = voicetrim.send(edit queue, size, level).map(note => note.to_bytes())
      expected = plain_send(edit plain, size, level).map(note => note.to_bytes())
      rule = "several cores send as one would ({name}, {size}, {level})"
      ensure(sent == expected, rule)
      ensure(queue.map(note => note.to_bytes()) == plain.map(note => note.to_bytes()), rule)
    }
  }
}

// Twenty notes of one length, in thousands of copies that overlap in every way.
fn resent_copies() -> List<PlainNote> {
  var rng = random.new(1), queue = List.filled_by(20, _ => random_note(200, 8, edit rng))
  for _ in 0..3000 {
    queue.push(random_copy(queue[rng.below(min(queue.size, 60))], edit rng))
  }

  rng.shuffle(edit queue)
  queue
}

fn main() {
  recordings = List.filled_by(10, speaker => voices.babble(speaker, seconds: 2))
  codec = voicetrim.train(recordings, TrainingOptions { max_blocks: 4000, rounds: 3 })
  messages = List.filled_by(4, speaker => voices.babble(100 + speaker, seconds: 30))
  notes = messages.map(samples => codec.encode(samples))
  compare_with_plain(notes.map(note => note.to_bytes()).repeat(10), "speech")
  for odd in OddQueue.all { compare_with_plain(odd.waiting(), odd.name) }
  compare_sending(resent_copies(), "resent copies")

  // Ten hours at 8 kbit/s.
  link_bytes = 36_000_000
  var once = List.filled_by(1200, i => notes[i % notes.size])
  var twice = copy once
  voicetrim.trim_queue(edit once, link_bytes)
  voicetrim.trim_queue(edit twice, 2 * link_bytes)
  twice = twice.map(note => Note.from_bytes(note.to_bytes()))
  voicetrim.trim_queue(edit twice, link_bytes)

  sent = once.map(note => note.to_bytes())
  ensure(sent == twice.map(note => note.to_bytes()), "twice is the same as once")
  ensure(sent.sum(bytes => bytes.size) == link_bytes, "the queue just fits")
  for i, samples in messages {
    played = codec.decode(Note.from_bytes(sent.last_items(messages.size)[i]))
    ensure(played.size == samples.size, "a note keeps its length")
    ensure(voices.signal_to_noise(samples, played) > 12.0, "the last notes are still clear")
  }
}
