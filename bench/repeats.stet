// Times sending against trimming, on queues of thousands with and without repeats.

import parallel
import random
import voicetrim { Note }
import ../demo/training { demo_codec }
import ../demo/voices
import ../tests/helpers { send_all, to_note, to_plain }
import ../tests/plain_pieces { PlainNote }

const rounds = 9

fn median_ms(queue: [Note], work: fn(edit List<Note>) -> List<Note>) -> F64 {
  times = List.filled_by(rounds, _ => {
    var fresh = copy queue
    start = Clock.monotonic()
    sent = work(edit fresh)
    spent = Clock.monotonic() - start
    if sent.size > queue.size { panic("more was sent than waited") }
    1000.0 * spent.float_seconds()
  })

  times.sorted()[rounds / 2]
}

// The link has room for half of the later stages.
fn compare(name: Str, queue: [Note]) {
  link_bytes = queue.sum(note => note.size() + note.min_size()) / 2
  trimming = median_ms(queue, (edit fresh) => {
    voicetrim.trim_queue(edit fresh, link_bytes) catch _ { panic("the first stages fit") }
    []
  })

  var line = "{name} ({queue.size}): trimmed in {trimming.to_fixed(2)} ms, sent in"
  for (size, level) in [(link_bytes, 0), (link_bytes, 70), (6000, 70)] {
    sending = median_ms(queue, (edit fresh) => voicetrim.send(edit fresh, size, level))
    line.add(" {(sending / trimming).to_fixed(1)}")
  }

  Console.print("{line} times that")
}

// Each is a stretch of the speech that starts at another block. Those that follow each other are
// far apart, or the processor would learn to predict their branches.
fn notes_of(speech: PlainNote, count: Size, blocks_in: pure fn(Int) -> Int) -> List<Note> {
  parallel.filled_by(count, i => {
    start = i * 7919 % (speech.blocks.size - blocks_in(i) + 1)
    blocks = copy speech.blocks[start..start + blocks_in(i)]
    to_note(PlainNote(blocks, u32(64 * blocks.size))) catch _ { panic("any blocks make a note") }
  })
}

fn halved(notes: [Note]) -> List<Note> {
  var trimmed = copy notes
  for edit note in trimmed { note.trim((note.size() + note.min_size()) / 2) }
  trimmed
}

fn main() {
  codec = demo_codec()
  speech = to_plain(codec.encode(voices.babble(101, seconds: 600)))
  Console.print("Sending is timed at levels 0 and 70, and then over a link of 6,000 bytes.")

  varied = notes_of(speech, 3000, i => 250 + i * 193 % 4001)
  compare("notes of 2 to 34 s", varied)
  compare("each of them twice", varied[..1500] + varied[..1500])
  compare("each, and then trimmed", varied[..1500] + halved(varied[..1500]))
  compare("each trimmed, and then whole", halved(varied[..1500]) + varied[..1500])
  compare("notes that all last 10 s", notes_of(speech, 3000, _ => 1250))
  compare("one of them over and over", notes_of(speech, 1, _ => 1250).repeat(3000))
  compare("notes of ten blocks", notes_of(speech, 5000, _ => 10))
  compare("each of them twice", notes_of(speech, 2500, _ => 10).repeat(2))

  long = notes_of(speech, 1, _ => speech.blocks.size)[0]
  pieces = varied[..400].flat_map(note => send_all([note], 6000, 0).flatten())
  var small = send_all([long], 600, 0).flatten(), rng = random.new(1)
  compare("pieces of 6,000 bytes", pieces)
  compare("each of them twice", pieces + pieces)
  compare("small pieces of one note", small)
  rng.shuffle(edit small)
  compare("shuffled", small)
  compare("behind their note", [long] + small)
  compare("ahead of their note", small + [long])
}
