// Times each of the package's jobs: training on ten minutes of speech, coding an hour of it, and
// trimming a queue that holds a whole day.

import voicetrim { Note }
import ../demo/voices
import ../tests/helpers { send_all }

inline fn timed<T, E>(job: Str, work: fn() -> T fails E) -> T fails E {
  start = Clock.monotonic()
  answer = work()
  Console.print("{job}: {(Clock.monotonic() - start).ms()} ms")
  answer
}

fn main() {
  recordings = List.filled_by(60, speaker => voices.babble(speaker, seconds: 10))
  codec = timed("train on 10 minutes", () => voicetrim.train(recordings))

  messages = List.filled_by(120, speaker => voices.babble(1000 + speaker, seconds: 30))
  notes = timed("encode an hour", () => messages.map(samples => codec.encode(samples)))
  _ = timed("decode an hour", () => notes.map(note => codec.decode(note)))

  waiting = timed(
    "write a day",
    () => List.filled_by(24 * notes.size, i => notes[i % notes.size].to_bytes()),
  )
  var queue = timed("read a day", () => waiting.map(bytes => Note.from_bytes(bytes)))
  size = queue.sum(note => note.size())
  timed(
    "trim a day's {size / 1_000_000} MB to half",
    () => voicetrim.trim_queue(edit queue, size / 2),
  )

  var hour = copy notes
  for kilobits in [33, 16, 12, 8, 6, 5] {
    voicetrim.trim_queue(edit hour, kilobits * 1000 / 8 * 3600)
    var total = 0.0
    for i, note in hour {
      total += voices.signal_to_noise(messages[i], codec.decode(note))
    }

    Console.print("at most {kilobits} kbit/s: {(total / F64(hour.size)).to_fixed(1)} dB")
  }

  for least_level in [128, 80, 75, 70, 65, 60, 50, 0] {
    arrived = send_all(copy notes, 6000, least_level).flatten()
    var total = 0.0
    for i, note in notes {
      id = note.id()
      joined = voicetrim.join(arrived.filter(piece => piece.id() == id))
      total += voices.signal_to_noise(messages[i], codec.decode(joined))
    }

    rate = arrived.sum(piece => piece.size()) / 3600
    quality = (total / F64(notes.size)).to_fixed(1)
    Console.print("sent at level {least_level}: {rate} bytes a second, {quality} dB")
  }
}
