// Three voice notes wait at a relay, and cross its link as a blizzard clears.

import voicetrim { Codec, Missing, Note }
import ./training { demo_codec }
import ./voices

table Weather | link_bytes: Int {
  blizzard    | 6_000
  rain        | 12_000
  cloud       | 24_000
  clear       | 64_000
}

// README.md has a table to choose this from.
const least_level = 70

// A relay has no codec. It sends what fits clearly, and the queue keeps the rest.
fn relay(edit queue: List<Note>, link_bytes: Int) -> List<List<u8>> {
  voicetrim.send(edit queue, link_bytes, least_level).map(note => note.to_bytes())
}

type Inbox {
  pieces: Map<u32, List<Note>> = Map(),  // Of the notes that haven't all arrived, by their ids.
  finished: Set<u32> = Set(),  // The ids of the others, whose pieces may still be sent again.
}

// Returns the whole note, if this was the last piece that it lacked.
fn Inbox.receive(edit self, take piece: Note) -> Note? {
  id = piece.id()
  if @finished.has(id) { return none }
  edit group = @pieces.get_or_insert(id, [])
  group.push(piece)
  note = voicetrim.join(group) catch Missing(_) { return none }
  _ = @pieces.swap_remove(id)
  @finished.add(id)
  note
}

fn main() {
  sender = demo_codec()
  receiver = Codec.from_bytes(sender.to_bytes())

  // These speakers weren't in the recordings, and the second speaks very softly.
  messages = [
    voices.babble(101, seconds: 60),
    voices.babble(102, seconds: 4, peak: 1500.0),
    voices.babble(103, seconds: 6),
  ]

  var queue = messages.map(samples => sender.encode(samples)), inbox = Inbox {}
  ids = queue.map(note => note.id())
  for weather in Weather.all {
    sent = relay(edit queue, weather.link_bytes)
    Console.print(
      "{weather.name}, {weather.link_bytes} bytes: {sent.size} sent, {queue.size} waiting"
    )
    for bytes in sent {
      piece = Note.from_bytes(bytes)
      i = ids.find(piece.id()) else panic("a piece has its note's id")
      end = piece.start() + piece.sample_count
      Console.print("  note {i + 1}: samples {piece.start()} to {end - 1} in {bytes.size} bytes")

      note = inbox.receive(piece) else continue
      played = receiver.decode(note)
      quality = voices.signal_to_noise(messages[i], played).to_fixed(1)
      Console.print("    all {played.size} samples are here, {quality} dB above the noise")
    }
  }
}
