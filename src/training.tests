import ../demo/voices { babble, signal_to_noise }
import ../tests/sounds { noise }
import ./fixtures { untrained_codec }

const tiny = TrainingOptions { stages: 1, max_blocks: 50, rounds: 1 }

test "a trained codec codes a new speaker better than an untrained one, and each stage helps" {
  set_time_limit(120s)
  recordings = List.filled_by(4, speaker => babble(speaker, seconds: 1))
  codec = train(recordings, TrainingOptions { stages: 2, max_blocks: 1000, rounds: 2 })
  speech = babble(9, seconds: 1)
  untrained = untrained_codec(2)

  var note = codec.encode(speech)
  whole = signal_to_noise(speech, codec.decode(note))
  note.trim(note.min_size())
  bare = signal_to_noise(speech, codec.decode(note))
  expect whole > bare + 2.0
  expect bare > signal_to_noise(speech, untrained.decode(untrained.encode(speech))) + 2.0
}

test "training depends only on the recordings and the options" {
  recordings = [noise(500, 1000)]
  expect train(recordings, tiny).to_bytes() == train(recordings, tiny).to_bytes()
  expect train(recordings, tiny).id != train(recordings, TrainingOptions { ..tiny, seed: 1 }).id
}

test "silence can't be trained on" {
  expect train([]) fails NoSound {}
  expect train([[], [0, 0, 0]]) fails NoSound {}
}

test "empty and silent recordings change nothing" {
  speech = babble(1, seconds: 1)
  (long_silence, short_silence) = (List.filled(8000, i16(0)), List.filled(64, i16(0)))
  expect train([[], long_silence, speech, short_silence], tiny).to_bytes()
    == train([speech], tiny).to_bytes()
}

test "a short word after a long silence can be trained on" {
  recording = List.filled(80_000, i16(0)) + noise(200, 1000)
  expect train([recording], tiny).stage_count() == 1
}

test "any sound can be trained on, even if none of it is speech" {
  (clap, zeros) = (noise(800, 25_000), List.filled(240_000, i16(0)))
  recordings: List<List<i16>> = [[1], clap, zeros + clap + zeros]
  for recording in recordings { expect train([recording], tiny).stage_count() == 1 }
  expect train([zeros + zeros], tiny) fails NoSound {}
}

test "one sample is enough, even when the first stages leave nothing to learn" {
  sample: i16 = each(1, 1000, -32768)
  codec = train([[], [sample]], TrainingOptions { ..tiny, stages: 6 })
  expect codec.stage_count() == 6
  expect (Int(codec.decode(codec.encode([sample]))[0]) - sample).abs() <= 1
}

test "blocks are chosen from every recording, in proportion to its length" {
  var rng = random.new(1)
  recordings = [noise(3000, 100), noise(0, 100), noise(1000, 100)]
  chosen = Material(recordings, 400, edit rng).places
  expect chosen.size == 400 and 70 < chosen.count(block => block.recording == 2) < 130
  expect Material(recordings[1..], 5000, edit rng).places.size == 1000
}

// Noise that's broken by silences, from far shorter than a block to far longer.
fn with_pauses(edit rng: random.Rng) -> List<i16> {
  var samples = List<i16>()
  for _ in 0..rng.below(6) {
    size = rng.below([3, 140, 600][rng.below(3)])
    if rng.chance(0.6) { samples.grow_by(size, 0) } else { samples.extend(noise(size, 1000)) }
  }

  samples
}

test "as many blocks are chosen as were asked for, from those that have sound" (seed: u16) {
  var rng = random.new(seed), with_sound = Set<Place>()
  recordings = List.filled_by(rng.below(4), _ => with_pauses(edit rng))
  for recording, samples in recordings {
    for start in 0..samples.size {
      if blocks.block_at(samples, start) != blocks.silence {
        with_sound.add(Place { recording, start })
      }
    }
  }

  count = 1 + rng.below(2 * with_sound.size + 1)
  chosen = Material(recordings, count, edit rng).places
  expect chosen.size == min(count, with_sound.size)
  expect Set.of(chosen).intersection(with_sound).size == chosen.size
}

// A steady level, a square wave or some clicks, from the faintest to the loudest. Their blocks
// repeat, so the first stages leave the later ones next to nothing to learn.
fn repetitive_sound(edit rng: random.Rng) -> List<i16> {
  peak = [i16(-1), 100, 32767, -32768][rng.below(4)]
  rest = [peak, 0, 32767][rng.below(3)]
  period = rng.between(2, 130)
  width = [1, period / 2][rng.below(2)]
  List.filled_by(1 + rng.below(300), i => if i % period < width { peak } else { rest })
}

test "a codec that's trained on repetitive sound works on another handset" (seed: u16) {
  var rng = random.new(seed)
  recording = repetitive_sound(edit rng)
  sender =
    train([recording], TrainingOptions { stages: 3, max_blocks: 1 + rng.below(8), rounds: 2 })
  receiver = Codec.from_bytes(sender.to_bytes())
  expect receiver == sender
  for samples in [recording, repetitive_sound(edit rng)] {
    expect receiver.decode(sender.encode(samples)).size == samples.size
  }
}
