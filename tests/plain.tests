// Today's rules for training, encoding and decoding, written plainly: one block and one number at a
// time, in floats. The fast code has to give the same bytes and samples, so each sum here is in the
// order that defines them. It shares no helper with the package, or one slip would change both.

import crc
import math { pi }
import random
import voicetrim { TrainingOptions }

pub type Vector = [F32; 64]
type Book = List<Vector>

const zero: Vector = [0.0; 64]

fn plus(sum: Vector, vector: Vector, factor: F32) -> Vector {
  var total = zero
  for i in 0..64 { total[i] = sum[i] + vector[i] * factor }
  total
}

fn length(vector: Vector) -> F32 { math.dot(vector, vector).sqrt() }

fn direction(vector: Vector) -> Vector {
  if length(vector) > 0.0 { plus(zero, vector, 1.0 / length(vector)) } else { zero }
}

const rotations = List.filled_by(32, distance => {
  angle = pi / 4.0 * (1.0 - (F64(distance) + 0.5) / 32.0)
  (F32(angle.cos()), F32(angle.sin()))
})

fn sample_at(samples: [i16], at: Int) -> F32 { F32(samples.get(at) else 0) }

pub fn block_at(samples: [i16], start: Int) -> Vector {
  var block = zero
  for i in 0..64 { block[i] = sample_at(samples, start + i) }
  for i, (cosine, sine) in rotations {
    if start > 0 {
      block[i] = cosine * block[i] + sine * sample_at(samples, start - 1 - i)
    }

    if start + 64 < samples.size {
      block[63 - i] = cosine * block[63 - i] - sine * sample_at(samples, start + 64 + i)
    }
  }

  block
}

// README.md's rule, step by step.
pub fn loudness_of(samples: [i16]) -> Int {
  var sound = List<Int>()
  for start in 0..samples.size by 64 {
    decibels = level_for(absolute_gains, length(block_at(samples, start)))
    if decibels > 0 { sound.push(decibels) }
  }

  if sound.is_empty() { return 0 }
  loudest_first = sound.sorted().reversed()
  mark = loudest_first[min(48, sound.size / 4)]
  speech = sound.filter(decibels => mark - 20 <= decibels <= mark + 12).sorted()
  max(speech[speech.size / 2], loudest_first[0] - 42)
}

const absolute_gains = gains_at(84)

pub fn gains_at(loudness: Int) -> List<F32> {
  List.filled_by(128, level => if level == 0 {
    F32(0)
  } else {
    F32((F64(level + loudness - 84) / 6.0).exp2())
  })
}

pub fn level_for(gains: [F32], gain: F32) -> Int {
  if gain < 1.0 { 0 } else { gains[1..].count(step => step <= gain) }
}

fn sign_of(code: u8) -> F32 {
  if code < 128 { 1.0 } else { -1.0 }
}

pub fn nearest(book: [Vector], target: Vector) -> u8 {
  var highest = u32(0), code = 0
  for index, entry in book {
    var dot = F32(0)
    for i in 0..64 { dot = entry[i].mul_add(target[i], dot) }
    score = dot.abs() - math.dot(entry, entry) / 2.0
    key = (score.ordered_bits() & ~u32(127)) | u32(index)
    if key >= highest {
      (highest, code) = (key, if dot < 0.0 { 128 + index } else { index })
    }
  }

  u8(code)
}

fn shape_of(books: [Book], codes: [u8]) -> Vector {
  var sum = zero
  for i, code in codes { sum = plus(sum, books[i][code % 128], sign_of(code)) }
  direction(sum)
}

// Returns the stage's four bytes.
fn encode_stage(books: [Book], gains: [F32], rank_before: u8?, edit residual: Vector) -> List<u8> {
  var stage: List<u8> = [0], missed = direction(residual)
  for book in books {
    code = nearest(book, missed)
    missed = plus(missed, book[code % 128], -sign_of(code))
    stage.push(code)
  }

  shape = shape_of(books, stage[1..])
  level = u8(level_for(gains, math.dot(residual, shape)))
  stage[0] = if rank_before is some(limit) { min(level, limit) } else { 128 + level }
  residual = plus(residual, shape, -gains[stage[0] % 128])
  stage
}

fn books_of(codec: [u8]) -> List<Book> {
  codec[3..codec.size - 4].chunks(128 * 128).map(book => book.chunks(128).map(bytes => {
    var entry = zero
    for i in 0..64 { entry[i] = F32.from_half_bits(bytes.load_le16(2 * i)) }
    entry
  }))
}

pub fn encode(codec: [u8], samples: [i16]) -> List<u8> {
  books = books_of(codec)
  var note: List<u8> = ['V', 'N', '1', u8(loudness_of(samples))]
  gains = gains_at(note[3])
  note.put_le32(crc.crc32(0, codec[3..codec.size - 4]))
  note.put_le32(u32(samples.size))
  for start in 0..samples.size by 64 {
    var residual = block_at(samples, start), rank: u8? = none
    for three in books.chunks(3) {
      stage = encode_stage(three, gains, rank, edit residual)
      if stage[0] == 0 { break }
      note.extend(stage)
      rank = stage[0]
    }
  }

  note.put_le32(crc.crc32(0, note))
  note
}

pub fn decode(codec: [u8], note: [u8]) -> List<i16> {
  books = books_of(codec)
  gains = gains_at(note[3])
  var sound = List<F32>(), depth = 0
  for stage in note[12..note.size - 4].chunks(4) {
    depth = if stage[0] >= 128 { 0 } else { depth + 1 }
    if depth == 0 { sound.grow_by(64, 0.0) }
    for i, value in shape_of(books.chunk(depth, 3), stage[1..]) {
      sound[sound.size - 64 + i] += value * gains[stage[0] % 128]
    }
  }

  for edge in 64..sound.size by 64 {
    for i, (cosine, sine) in rotations {
      (before, after) = (sound[edge - 1 - i], sound[edge + i])
      sound[edge - 1 - i] = cosine * before + sine * after
      sound[edge + i] = cosine * after - sine * before
    }
  }

  sound[..note.load_le32(8)].map(x => i16(x.round_half_even().to_int_clamped(-32768, 32767)))
}

fn learn(targets: [Vector], weights: [F32], rounds: Int, edit rng: random.Rng) -> Book {
  var book = List.filled(128, zero)
  for edit entry in book {
    for edit value in entry { value = F32(0.01 * rng.normal()) }
  }

  for _ in 0..rounds {
    codes = targets.map(target => nearest(book, target))
    var totals = [F32(0); 128]
    for i, code in codes { totals[code % 128] += weights[i] }
    for index, total in totals {
      if total > 0.0 { book[index] = zero }
    }

    for i, code in codes {
      if weights[i] == 0.0 { continue }
      index = code % 128
      book[index] = plus(book[index], targets[i], sign_of(code) * weights[i] / totals[index])
    }
  }

  book
}

fn peak_of(samples: [i16]) -> Int { samples.map(sample => Int(sample).abs()).max() else 0 }

fn lasting_peak(samples: [i16]) -> Int {
  sound = samples.chunks(64).map(block => peak_of(block)).filter(peak => peak > 0)
  size = min(sound.size, 500)
  var lasting = 0
  for start in 0..sound.size by 250 {
    window = sound[min(start, sound.size - size)..][..size]
    for peak in window {
      if 6 * window.count(other => other >= peak) >= size { lasting = max(lasting, peak) }
    }
  }

  lasting
}

// Silences the blocks that README.md's rule for training passes over.
fn speech_of(samples: [i16]) -> List<i16> {
  lasting = lasting_peak(samples)
  var speech = copy samples
  for start in 0..samples.size by 64 {
    around = samples[max(start - 12 * 64, 0)..min(start + 13 * 64, samples.size)]
    edit block = speech.chunk_up_to(start / 64, 64)
    if 8 * peak_of(around) < lasting or peak_of(block) > 8 * lasting { block.fill(0) }
  }

  speech
}

fn starts_with_speech(recordings: [List<i16>]) -> List<(Int, Int)> {
  var starts = List<(Int, Int)>()
  for recording, samples in recordings {
    speech = speech_of(samples)
    for start in 0..samples.size {
      reached = speech[max(start - 32, 0)..min(start + 96, samples.size)]
      if reached.any(sample => sample != 0) { starts.push((recording, start)) }
    }
  }

  starts
}

type Pending { residual: Vector, recording: Int, rank: u8? = none }

pub fn train(recordings: [List<i16>], options: TrainingOptions) -> List<u8> {
  var rng = random.new(options.seed), pending = List<Pending>()
  starts = starts_with_speech(recordings)
  for i, (recording, start) in starts {
    if rng.below(starts.size - i) < options.max_blocks - pending.size {
      pending.push(Pending { residual: block_at(recordings[recording], start), recording })
    }
  }

  gains = recordings.map(samples => gains_at(loudness_of(samples)))
  peaks = recordings.map(samples => F32(lasting_peak(samples)))
  var books = List<Book>()
  for _ in 0..options.stages {
    var targets = pending.map(block => direction(block.residual))
    sizes = pending.map(block => length(block.residual) / peaks[block.recording])
    cap = sizes.sorted_by(size => size)[2 * sizes.size / 3]
    weights = sizes.map(size => min(size, cap))
    for _ in 0..3 {
      book = learn(targets, weights, options.rounds, edit rng)
      for edit target in targets {
        code = nearest(book, target)
        target = plus(target, book[code % 128], -sign_of(code))
      }

      books.push(book)
    }

    for edit block in pending {
      stage =
        encode_stage(books.last_items(3), gains[block.recording], block.rank, edit block.residual)
      block.rank = stage[0]
    }
  }

  var codec = copy "VC1".bytes
  for entry in books.flatten() { codec.put_le16s(entry, value => value.half_bits()) }
  codec.put_le32(crc.crc32(0, codec))
  codec
}
