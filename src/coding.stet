// Turns sound into a note, and plays whatever is left of one.

part of codecs

import parallel
import ./blocks { Block }
import ./levels { Scale }
import ./notes { Note }
import ./stages { Stage }
import ./vectors

// A note's length is stored in 32 bits, which is six days at 8 kHz.
pub data TooLong {}

pub TooLong is Shown {
  fn text(self) -> Text { "a note can't have more than {u32.max_value()} samples" }
}

pub data WrongCodec {}

pub WrongCodec is Shown {
  fn text(self) -> Text { "the note was made with another codec" }
}

// Each core takes this many blocks at a time.
const batch_size = 64

// Codes mono sound with every stage that helps. It should have the sample rate of the recordings
// that the codec was trained on.
pub fn Codec.encode(self, samples: [i16]) -> Note fails TooLong {
  claim fails == (samples.size >= 1 << 32)
  claim if succeeds {
    result.sample_count == samples.size and result.codec_id == @id
  }

  sample_count = u32.of(samples.size) else fail TooLong {}
  loudness = levels.loudness_of(samples)
  scale = Scale(loudness)
  block_count = blocks.block_count(sample_count)
  batches = parallel.filled_by(block_count.ceil_div(batch_size), batch => {
    first = batch * batch_size
    @encode_batch(samples, first, min(batch_size, block_count - first), scale)
  })

  Note.of(loudness, @id, sample_count, batches) else panic("stages are coded in order")
}

// Codes the blocks side by side, a stage at a time.
simd fn Codec.encode_batch(
  self,
  samples: [i16],
  first: Size,
  count: Size,
  scale: Scale,
) -> List<Stage> {
  // A block has a slot for each stage. Those that it doesn't need keep a rank of 0.
  var slots = List.filled(count * @coders.size, Stage { word: 0 })
  var residuals = List<Block>(), first_slots = List<Size>()
  residuals.reserve_exact(count)
  first_slots.reserve_exact(count)
  for n in 0..count {
    block = blocks.block_at(samples, (first + n) * block_size)
    if vectors.is_silent(block) {
      slots[n * @coders.size] = @silent_stage
    } else {
      residuals.push(block)
      first_slots.push(n * @coders.size)
    }
  }

  var latest = List.filled(count, Stage { word: 0 })
  var scratch = List.filled(residuals.size, blocks.silence)
  scales = List.filled(count, scale)
  for depth, coder in @coders {
    left = residuals.size
    if left == 0 { break }
    coder.encode(
      edit residuals,
      edit latest[..left],
      depth == 0,
      scales[..left],
      edit scratch[..left],
    )
    for n in reverse 0..left {
      slots[first_slots[n] + depth] = latest[n]
      if latest[n].rank() > 0 { continue }
      residuals.swap_remove(n)
      first_slots.swap_remove(n)
      latest[n] = latest[residuals.size]
    }
  }

  slots.retain(stage => stage.rank() > 0)
  slots.shrink_to_fit()
  slots
}

// Returns as many samples as were encoded, however the note has been trimmed.
pub fn Codec.decode(self, note: Note) -> List<i16> fails WrongCodec {
  claim if succeeds { result.size == note.sample_count }
  claim if note.codec_id != @id { fails }

  if note.codec_id != @id { fail WrongCodec {} }

  scale = Scale(note.loudness())
  stages = note.stages()
  var at: Size = 0
  blocks.join(note.sample_count, () => @decode_block(stages, edit at, scale))
}

// Plays the block that begins at a position in the stages, and moves the position to the next.
fn Codec.decode_block(self, stages: [Stage], edit at: Size, scale: Scale) -> Block {
  var block = blocks.silence
  start = at
  while at < stages.size and (at == start or not stages[at].is_first()) {
    coder = @coders.get(at - start) else fail WrongCodec {}
    coder.play(stages[at], scale, edit block)
    at += 1
  }

  block
}
