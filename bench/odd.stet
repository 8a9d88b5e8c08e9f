// Times tiny and unusual inputs, which a change that speeds up bench/week.stet could make slower.

import crc
import random
import voicetrim { Codec, Note, TrainingOptions }
import ../demo/voices

// Runs the work for each number below the count, and prints its mean time and its answers' sum.
inline fn timed<E>(job: Str, count: Size, work: fn(Int) -> Int fails E) fails E {
  start = Clock.monotonic()
  var total = 0
  for i in 0..count { total += work(i) }
  micros = 1e6 * (Clock.monotonic() - start).float_seconds() / F64(count)
  Console.print("{job}: {micros.to_fixed(2)} us ({total})")
}

fn checksum(bytes: [u8]) -> Int { crc.crc32c(0, bytes) }

// Cuts half of the later stages, and returns the last note's checksum.
fn relay(waiting: [List<u8>]) -> Int {
  var queue = waiting.map(bytes => Note.from_bytes(bytes))
  voicetrim.trim_queue(edit queue, queue.sum(note => note.size() + note.min_size()) / 2)
  checksum(queue.map(note => note.to_bytes())[waiting.size - 1])
}

fn main() {
  speech = voices.babble(1, seconds: 30)
  codec = voicetrim.train([speech], TrainingOptions { max_blocks: 20_000 })
  timed("train on 100 samples", 20, i => voicetrim.train([copy speech[i..i + 100]]).id)
  timed("encode a block", 5000, i => checksum(codec.encode(speech[i..i + 64]).to_bytes()))

  tiny = List.filled_by(100_000, i => codec.encode(speech[i..i + 64]).to_bytes())
  timed("decode a block", tiny.size, i => codec.decode(Note.from_bytes(tiny[i]))[9])
  timed("relay a block", tiny.size, i => relay(tiny[i..i + 1]))
  timed("relay 100,000 blocks", 10, i => relay(tiny[i..]))

  var rng = random.new(1)
  noise = speech.map(_ => i16(rng.between(-32768, 32767)))
  for (name, samples) in [
    ("silence", speech.map(_ => i16(0))),
    ("a whisper", speech.map(sample => sample / 2000)),
    ("a steady level", speech.map(_ => i16(900))),
    ("loud noise", noise),
  ] {
    timed("encode 30 s of {name}", 10, i => checksum(codec.encode(samples[i..]).to_bytes()))
    hour = codec.encode(samples.repeat(120)).to_bytes()
    timed("relay an hour of it", 1, _ => relay([hour]))
  }

  // Every entry is the same, so no estimate can choose among them.
  var forged = concat(["VC1", [u8(0x2c)].repeat(8 * 48 * 1024)])
  forged.put_le32(crc.crc32(0, forged))
  flat = Codec.from_bytes(forged)
  timed("encode 30 s with a flat codec", 3, i => checksum(flat.encode(noise[i..]).to_bytes()))
}
