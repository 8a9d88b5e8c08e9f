// Checks the rules on ten hours of notes, which is far more than the other tests can hold.

import error
import voicetrim { Note, TrainingOptions }
import ../demo/voices

fn ensure(holds: Bool, rule: Str) {
  if not holds { fail error.other("broken rule: {rule}") }
}

fn main() {
  recordings = List.filled_by(10, speaker => voices.babble(speaker, seconds: 2))
  codec = voicetrim.train(recordings, TrainingOptions { max_blocks: 4000, rounds: 3 })
  messages = List.filled_by(4, speaker => voices.babble(100 + speaker, seconds: 30))
  notes = messages.map(samples => codec.encode(samples))

  // Ten hours at 8 kbit/s.
  link_bytes = 36_000_000
  var once = List.filled_by(1200, i => notes[i % notes.size])
  var twice = copy once
  voicetrim.trim_queue(edit once, link_bytes)
  voicetrim.trim_queue(edit twice, 2 * link_bytes)
  twice = twice.map(note => Note.from_bytes(note.to_bytes()))
  voicetrim.trim_queue(edit twice, link_bytes)

  sent = once.map(note => note.to_bytes())
  ensure(sent == twice.map(note => note.to_bytes()), "twice is the same as once")
  ensure(sent.sum(bytes => bytes.size) == link_bytes, "the queue just fits")
  for i, samples in messages {
    played = codec.decode(Note.from_bytes(sent.last_items(messages.size)[i]))
    ensure(played.size == samples.size, "a note keeps its length")
    ensure(voices.signal_to_noise(samples, played) > 12.0, "the last notes are still clear")
  }
}
