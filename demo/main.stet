// Three voice notes wait at a relay, and cross its link in four kinds of weather.

import voicetrim { Codec, Note, TrainingOptions }
import ./voices

table Weather | link_bytes: Int {
  clear       | 64_000
  cloud       | 24_000
  rain        | 12_000
  blizzard    | 6_000
}

// A relay has no codec. Oldest first, it sends each note whose first stages still fit, and the rest
// wait. Returns the notes that it sends, by their positions among those that were waiting.
fn relay(waiting: [List<u8>], link_bytes: Int) -> Map<Int, List<u8>> {
  var queue = List<Note>(), positions = List<Int>(), room = link_bytes
  for position, bytes in waiting {
    note = Note.from_bytes(bytes) catch problem {
      Log.line("skipped a note: {problem}")
      continue
    }

    if note.min_size() > room { continue }
    room -= note.min_size()
    queue.push(note)
    positions.push(position)
  }

  voicetrim.trim_queue(edit queue, link_bytes)
  var sent = Map<Int, List<u8>>()
  for n, note in queue { sent[positions[n]] = note.to_bytes() }
  sent
}

fn main() {
  recordings = List.filled_by(30, speaker => voices.babble(speaker, seconds: 10))
  sender = voicetrim.train(recordings, TrainingOptions { max_blocks: 30_000 })
  receiver = Codec.from_bytes(sender.to_bytes())

  // These speakers weren't in the recordings, and the second speaks very softly.
  messages = [
    voices.babble(101, seconds: 5),
    voices.babble(102, seconds: 4, peak: 1500.0),
    voices.babble(103, seconds: 6),
  ]

  waiting = messages.map(samples => sender.encode(samples).to_bytes())
  for weather in Weather.all {
    sent = relay(waiting, weather.link_bytes)
    Console.print(
      "{weather.name}: {sent.size} of {waiting.size} notes fit in {weather.link_bytes} bytes"
    )
    for i, bytes in sent {
      played = receiver.decode(Note.from_bytes(bytes))
      quality = voices.signal_to_noise(messages[i], played).to_fixed(1)
      Console.print("  {played.size} samples in {bytes.size} bytes, {quality} dB above the noise")
    }
  }
}
