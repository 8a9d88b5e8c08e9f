// Turns sound into a note, and plays whatever is left of one.

part of codecs

import parallel
import ./blocks { Block }
import ./levels { Scale }
import ./notes { Note }
import ./stages { Stage }

// A note's length is stored in 32 bits, which is six days at 8 kHz.
pub data TooLong {}

pub TooLong is Shown {
  fn text(self) -> Text { "a note can't have more than {u32.max_value()} samples" }
}

pub data WrongCodec {}

pub WrongCodec is Shown {
  fn text(self) -> Text { "the note was made with another codec" }
}

// Each core takes this many blocks at a time.
const batch_size = 256

// Codes mono sound with every stage that helps. It should have the sample rate of the recordings
// that the codec was trained on.
pub fn Codec.encode(self, samples: [i16]) -> Note fails TooLong {
  claim fails == (samples.size >= 1 << 32)
  claim if succeeds {
    result.sample_count == samples.size and result.codec_id == @id
  }

  sample_count = u32.of(samples.size) else fail TooLong {}
  loudness = levels.loudness_of(samples)
  scale = Scale(loudness)
  block_count = blocks.block_count(sample_count)
  batches = parallel.filled_by(block_count.ceil_div(batch_size), batch => {
    var stages = List<Stage>()
    for index in batch * batch_size..min((batch + 1) * batch_size, block_count) {
      @encode_block(blocks.block_at(samples, index * block_size), scale, edit stages)
    }

    stages
  })

  Note.of(loudness, @id, sample_count, batches.join([])) else panic("stages are coded in order")
}

fn Codec.encode_block(self, block: Block, scale: Scale, edit stages: List<Stage>) {
  var residual = copy block, previous: Stage? = none
  for coder in @coders {
    stage = coder.encode(edit residual, previous, scale)
    if stage.level() == 0 and not stage.is_first() { return }
    stages.push(stage)
    previous = stage
  }
}

// Returns as many samples as were encoded, however the note has been trimmed.
pub fn Codec.decode(self, note: Note) -> List<i16> fails WrongCodec {
  claim if succeeds { result.size == note.sample_count }
  claim if note.codec_id != @id { fails }

  if note.codec_id != @id { fail WrongCodec {} }

  scale = Scale(note.loudness())
  stages = note.stages()
  var at: Size = 0
  blocks.join(note.sample_count, () => @decode_block(stages, edit at, scale))
}

// Plays the block that begins at a position in the stages, and moves the position to the next.
fn Codec.decode_block(self, stages: [Stage], edit at: Size, scale: Scale) -> Block {
  var block = blocks.silence
  start = at
  while at < stages.size and (at == start or not stages[at].is_first()) {
    coder = @coders.get(at - start) else fail WrongCodec {}
    coder.play(stages[at], scale, edit block)
    at += 1
  }

  block
}
