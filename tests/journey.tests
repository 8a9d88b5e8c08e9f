// Uses the package as another program would.

import voicetrim { Codec, Note, TrainingOptions }
import ../demo/voices { babble, signal_to_noise }

fn relayed(waiting: [List<u8>], link_bytes: Int) -> List<List<u8>> {
  var queue = waiting.map(bytes => Note.from_bytes(bytes))
  voicetrim.trim_queue(edit queue, link_bytes)
  queue.map(note => note.to_bytes())
}

test "notes cross three relays, and arrive as if only the narrowest link had been there" {
  options = TrainingOptions { stages: 3, max_blocks: 500, rounds: 1 }
  sender = voicetrim.train([babble(1, seconds: 1), babble(2, seconds: 1)], options)
  receiver = Codec.from_bytes(sender.to_bytes())
  messages = [copy babble(3, seconds: 1)[..3001], copy babble(4, seconds: 1)[..2000]]
  sent = messages.map(samples => sender.encode(samples).to_bytes())

  arrived = relayed(relayed(relayed(sent, 800), 602), 700)
  expect arrived == relayed(sent, 602)
  expect arrived.sum(bytes => bytes.size) == 600
  for i, bytes in arrived {
    played = receiver.decode(Note.from_bytes(bytes))
    expect played.size == messages[i].size
    expect signal_to_noise(messages[i], played) > 6.0
  }

  expect relayed(arrived, 347) fails voicetrim.NoRoom { min_size: 348 }
}
