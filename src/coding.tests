import math { pi }
import ../tests/sounds { noise }
import ./fixtures { squared_error, stages_of, untrained_codec }

// Plays a note from its bytes and the codec's, a number at a time, as the formats describe them.
fn plain_decode(codec: [u8], note: [u8]) -> List<F64> {
  var sound = List<F64>(), depth = 0
  for stage in note[12..note.size - 4].chunks(4) {
    depth = if stage[0] >= 128 { 0 } else { depth + 1 }
    if depth == 0 { sound.grow_by(64, 0.0) }

    var shape = [0.0; 64]
    for book, code in stage[1..] {
      for i in 0..64 {
        at = 3 + 2 * (((3 * depth + book) * 128 + code % 128) * 64 + i)
        value = F64(F32.from_half_bits(codec.load_le16(at)))
        shape[i] += if code >= 128 { -value } else { value }
      }
    }

    level = Int(stage[0]) % 128
    gain = if level == 0 { 0.0 } else { (F64(level + note[3] - 84) / 6.0).exp2() }
    length = shape.sum(value => value * value).sqrt()
    for i in 0..64 { sound[sound.size - 64 + i] += gain * shape[i] / length }
  }

  for edge in 64..sound.size by 64 {
    for i in 0..32 {
      angle = pi * (31.5 - F64(i)) / 128.0
      (before, after) = (sound[edge - 1 - i], sound[edge + i])
      sound[edge - 1 - i] = before * angle.cos() + after * angle.sin()
      sound[edge + i] = after * angle.cos() - before * angle.sin()
    }
  }

  copy sound[..note.load_le32(8)]
}

test "decoding matches a plain version, at any size" {
  codec = untrained_codec(3)
  var note = codec.encode(noise(300, 9000))
  note.trim(each(36, 56, 76))
  played = codec.decode(note)
  expected = plain_decode(codec.to_bytes(), note.to_bytes())
  expect played.size == 300
  for i, sample in played { expect (F64(sample) - expected[i]).abs() < 0.51 }
}

test "any sound plays for as long as it was recorded" (samples: List<i16>, spare: u8) {
  codec = untrained_codec(2)
  var note = codec.encode(samples)
  note.trim(note.min_size() + spare)
  expect codec.decode(Note.from_bytes(note.to_bytes())).size == samples.size
}

test "the loudest sound keeps its length at the edges of blocks and batches" {
  codec = untrained_codec(1)
  for size in [0, 1, 63, 64, 65, 256 * 64, 256 * 64 + 1] {
    expect codec.decode(codec.encode(List.filled(size, i16(-32768)))).size == size
  }
}

test "each stage that's cut adds to the error" {
  codec = untrained_codec(4)
  samples = noise(256, 9000) + noise(256, 300)
  var note = codec.encode(samples), error = 0
  expect stages_of(note).size == 4 * 8
  for stage_count in reverse 8..=32 {
    note.trim(16 + 4 * stage_count)
    worse = squared_error(codec.decode(note), samples)
    expect worse > error
    error = worse
  }
}

test "silence takes one stage a block, and plays as silence" {
  codec = untrained_codec(2)
  note = codec.encode([0; 200])
  expect note.size() == note.min_size() and codec.decode(note) == [0; 200]
}

test "a soft speaker keeps as many stages as a loud one" {
  codec = untrained_codec(4)
  soft = noise(640, 500)
  var queue: List<Note> = [codec.encode(soft.map(sample => sample * 32)), codec.encode(soft)]
  expect stages_of(queue[0]) == stages_of(queue[1])

  notes.trim_queue(edit queue, 2 * (16 + 4 * 25))
  expect stages_of(queue[1]).size >= 20
}

test "a note isn't played with another codec" {
  note = untrained_codec(1, seed: 1).encode(noise(100, 500))
  expect untrained_codec(1, seed: 2).decode(note) fails WrongCodec {}
}

test "a block with more stages than the codec has is refused, even under the right id" {
  codec = untrained_codec(1)
  stages: List<Stage> = [Stage.first(9, [0, 0, 0]), Stage.later(9, [0, 0, 0])]
  note = Note.of(0, codec.id, 64, [stages]) else panic("it's well formed")
  expect codec.decode(note) fails WrongCodec {}
}

test "one block that's too deep is refused wherever it is, and plays once it's trimmed" {
  codec = untrained_codec(1)
  var stages = List.filled(130, Stage.first(9, [0, 0, 0]))
  stages.insert(1 + each(0, 62, 63, 64, 65, 127, 128, 129), Stage.later(9, [0, 0, 0]))
  var note = Note.of(0, codec.id, 130 * 64, [stages]) else panic("it's well formed")
  expect codec.decode(note) fails WrongCodec {}
  note.trim(note.min_size())
  expect codec.decode(note).size == 130 * 64
}

test "codebooks of the smallest and largest values can be used" {
  var body = List<u8>()
  value: u16 = each(0x0000, 0x0001, 0x7bff)
  for _ in 0..coder_size / 2 { body.put_le16(value) }
  codec = from_body(body)
  samples = noise(128, 32_768)
  expect squared_error(codec.decode(codec.encode(samples)), samples)
    <= squared_error([0; 128], samples)
}
