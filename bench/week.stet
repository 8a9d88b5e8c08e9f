// Times a valley's busy week, part by part. Each part prints a checksum of all that it made, so two
// builds can be compared for their answers as well as their speed.

import crc
import parallel
import random
import voicetrim { Codec, LeastLevel, Note }
import ../demo/voices { sample_rate }

const days = 7
const notes_a_day = 3000

// These last four hours. A day's queue holds each of them six times.
const message_count = 500

type Part { name: Text, spent: Duration = 0s }

inline fn Part.time<T, E>(edit self, work: fn() -> T fails E) -> T fails E {
  start = Clock.monotonic()
  answer = work()
  @spent += Clock.monotonic() - start
  answer
}

fn report(parts: [Part], checksum: u32) {
  for part in parts {
    Console.print("{part.name}: {(1000.0 * part.spent.float_seconds()).to_fixed(1)} ms")
  }

  Console.print("  checksum {checksum.hex(8)}")
}

// From 2 seconds to 2 minutes, with as many notes in each doubling of the length.
fn message(number: Int) -> List<i16> {
  seconds = 2.0 * 60.0.pow((F64(number * 193 % message_count) + 0.5) / F64(message_count))
  size = (seconds * F64(sample_rate)).to_int_clamped(0, 120 * sample_rate)
  copy voices.babble(1000 + number, seconds: size.ceil_div(sample_rate))[..size]
}

fn size_at(note: Note, kilobits: Int) -> Int {
  Int(note.sample_count) * kilobits * 1000 / 8 / sample_rate
}

fn train() -> List<u8> {
  recordings = parallel.filled_by(60, speaker => voices.babble(speaker, seconds: 30))
  var training = Part { name: "train" }
  shared = training.time(() => voicetrim.train(recordings).to_bytes())
  report([training], add_to_checksum(0, shared))
  shared
}

// Each note is coded by another handset, which has to read the codec first.
fn run_handsets(shared: [u8]) -> List<List<u8>> {
  var loading = Part { name: "handsets read the codec" }
  var encoding = Part { name: "handsets encode" }, decoding = Part { name: "handsets decode" }
  var sent = List<List<u8>>(), checksum = u32(0)
  for samples in parallel.filled_by(message_count, message) {
    codec = loading.time(() => Codec.from_bytes(shared))
    bytes = encoding.time(() => codec.encode(samples).to_bytes())
    var note = decoding.time(() => Note.from_bytes(bytes))
    for size in [note.size(), size_at(note, 16), size_at(note, 8)] {
      played = decoding.time(() => {
        note.trim(size)
        codec.decode(note)
      })

      var sound = List<u8>()
      sound.put_le16s(played, sample => u16.wrap(sample))
      checksum = crc.crc32(checksum, sound)
    }

    checksum = add_to_checksum(checksum, bytes)
    sent.push(bytes)
  }

  report([loading, encoding, decoding], checksum)
  sent
}

// A note or a codec ends in its own CRC, which would cancel the rest of it out of another.
fn add_to_checksum(checksum: u32, bytes: [u8]) -> u32 {
  crc.crc32(checksum, bytes[..bytes.size - 4])
}

// An earlier relay has trimmed every third note.
fn arrivals(sent: [List<u8>], edit rng: random.Rng) -> List<List<u8>> {
  List.filled_by(notes_a_day, i => {
    if i % 3 != 0 { return copy sent[i % sent.size] }
    var note = Note.from_bytes(sent[i % sent.size])
    note.trim(size_at(note, rng.between(20, 31)))
    note.to_bytes()
  })
}

fn link_bytes(day: Int, waiting: [List<u8>]) -> Int {
  percent = 20 + 70 * (day * 3 % days) / (days - 1)
  waiting.sum(bytes => bytes.size) * percent / 100
}

fn run_relay(sent: [List<u8>]) {
  var reading = Part { name: "relay reads" }, trimming = Part { name: "relay trims" }
  var writing = Part { name: "relay writes" }, rng = random.new(1), checksum = u32(0)
  for day in 0..days {
    waiting = arrivals(sent, edit rng)
    room = link_bytes(day, waiting)
    var queue = reading.time(() => waiting.map(bytes => Note.from_bytes(bytes)))
    trimming.time(() => voicetrim.trim_queue(edit queue, room))
    forwarded = writing.time(() => queue.map(note => note.to_bytes()))
    for bytes in forwarded { checksum = add_to_checksum(checksum, bytes) }
  }

  report([reading, trimming, writing], checksum)
}

// The same week, for a relay that gives its bytes away so that nothing is copied.
fn run_frugal_relay(sent: [List<u8>]) {
  var relaying = Part { name: "relay without copies" }, rng = random.new(1), checksum = u32(0)
  for day in 0..days {
    var waiting = arrivals(sent, edit rng), queue = List<Note>(), forwarded = List<List<u8>>()
    room = link_bytes(day, waiting)
    relaying.time(() => {
      for bytes in take waiting.take() { queue.push(Note.from_owned_bytes(bytes)) }
      voicetrim.trim_queue(edit queue, room)
      for note in take queue.take() { forwarded.push(note.into_bytes()) }
    })

    for bytes in forwarded { checksum = add_to_checksum(checksum, bytes) }
  }

  report([relaying], checksum)
}

// The same week, for a relay that leaves waiting what wouldn't arrive clearly. It drops most of
// each queue as repeats, so bench/repeats.stet times queues that have none.
fn run_sending_relay(sent: [List<u8>], least_level: LeastLevel) {
  var sending = Part { name: "relay sends at level {least_level}" }
  var rng = random.new(1), checksum = u32(0)
  for day in 0..days {
    waiting = arrivals(sent, edit rng)
    room = link_bytes(day, waiting)
    var queue = waiting.map(bytes => Note.from_bytes(bytes))
    for note in sending.time(() => voicetrim.send(edit queue, room, least_level)) {
      checksum = add_to_checksum(checksum, note.to_bytes())
    }
  }

  report([sending], checksum)
}

fn main() {
  sent = run_handsets(train())
  run_relay(sent)
  run_frugal_relay(sent)
  for least_level in [0, 50, 70] { run_sending_relay(sent, least_level) }
}
