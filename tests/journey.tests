// Uses the package as another program would.

import random
import voicetrim { Codec, Note, TrainingOptions }
import ../demo/voices { babble, signal_to_noise }
import ./helpers { to_notes }
import ./plain_pieces { PlainNote, random_note }

fn relayed(waiting: [List<u8>], link_bytes: Int) -> List<List<u8>> {
  var queue = waiting.map(bytes => Note.from_bytes(bytes))
  voicetrim.trim_queue(edit queue, link_bytes)
  queue.map(note => note.to_bytes())
}

test "notes cross three relays, and arrive as if only the narrowest link had been there" {
  options = TrainingOptions { stages: 3, max_blocks: 500, rounds: 1 }
  sender = voicetrim.train([babble(1, seconds: 1), babble(2, seconds: 1)], options)
  receiver = Codec.from_bytes(sender.to_bytes())
  messages = [copy babble(3, seconds: 1)[..3001], copy babble(4, seconds: 1)[..2000]]
  sent = messages.map(samples => sender.encode(samples).to_bytes())

  arrived = relayed(relayed(relayed(sent, 800), 602), 700)
  expect arrived == relayed(sent, 602)
  expect arrived.sum(bytes => bytes.size) == 600
  for i, bytes in arrived {
    played = receiver.decode(Note.from_bytes(bytes))
    expect played.size == messages[i].size
    expect signal_to_noise(messages[i], played) > 6.0
  }

  expect relayed(arrived, 347) fails voicetrim.NoRoom { min_size: 348 }
}

test "however many relays cut, trim and resend a note, its pieces join up again" (seed: u16) {
  var rng = random.new(seed)
  notes = List.filled_by(3, n => random_note(rng.below(40), 8, edit rng, codec_id: u32(n)))
  var queue = to_notes(notes), highest_level = 0
  for _ in 0..rng.between(1, 4) {
    level = [0, 0, 1, 61, 128][rng.below(5)]
    highest_level = max(highest_level, level)
    var arrived = List<Note>()
    while queue.size > 0 {
      for piece in voicetrim.send(edit queue, rng.below(400), level) {
        arrived.grow_by(if rng.chance(0.2) { 2 } else { 1 }, Note.from_bytes(piece.to_bytes()))
      }
    }

    rng.shuffle(edit arrived)
    queue = arrived
  }

  for note in notes {
    joined = voicetrim.join(queue.filter(piece => piece.id() == note.id)).to_bytes()
    expect joined[..12] == note.to_bytes()[..12]
    if highest_level == 0 { expect joined == note.to_bytes() }
    for n, block in PlainNote.from_bytes(joined).blocks {
      expect block == note.blocks[n][..block.size]
      expect note.blocks[n][block.size..].all(stage => stage % 256 < highest_level)
    }
  }
}
