// Turns sound into a note, and plays whatever is left of one.

part of codecs

import parallel
import ./blocks { Block }
import ./cutoffs
import ./levels { Scale }
import ./note_speech
import ./notes { Note }
import ./packed
import ./stacks {
  are_blocks, begins_block, blocks_before, blocks_in, is_first_slot, last_depth, max_depth_of,
}
import ./stages { Stage, level_count, stage_size }
import ./vectors { group_size }

// A note's length is stored in 32 bits, which is six days at 8 kHz.
pub data TooLong {}

pub TooLong is Shown {
  fn text(self) -> Text { "a note can't have more than {u32.max_value()} samples" }
}

pub data WrongCodec {}

pub WrongCodec is Shown {
  fn text(self) -> Text { "the note was made with another codec" }
}

// Each core encodes a batch of blocks at a time, or decodes a span.
const batch_size = 64
const span_size = 64

// Codes mono sound, giving each block stages until one doesn't help. It should have the sample rate
// of the recordings that the codec was trained on.
pub fn Codec.encode(self, samples: [i16]) -> Note fails TooLong {
  claim fails == (samples.size >= 1 << 32)
  claim if succeeds {
    result.sample_count == samples.size and result.codec_id == @id and @can_play(result)
  }

  sample_count = u32.of(samples.size) else fail TooLong {}
  loudness = note_speech.loudness_of(samples)
  scale = Scale(loudness)
  block_count = blocks.block_count(sample_count)
  batches = parallel.filled_by(block_count.ceil_div(batch_size), batch => {
    first = batch * batch_size
    @encode_batch(samples, first, min(batch_size, block_count - first), scale)
  })

  proof stacks.batches_join_up(batches, @coders.size)
  Note.of(loudness, @id, sample_count, batches) else panic("stages are coded in order")
}

// Whether the slot has a first stage, if it's meant for one.
spec fn Codec.is_filled(self, slots: [Stage], at: Int) -> Bool {
  not is_first_slot(at, @coders.size) or (0 <= at < slots.size and slots[at].is_first())
}

// Codes the blocks side by side, a stage at a time.
simd fn Codec.encode_batch(
  self,
  samples: [i16],
  first: Size,
  count: Size,
  scale: Scale,
) -> List<Stage> {
  claim are_blocks(result, @coders.size)

  // A block has a slot for each stage. Those that it doesn't need keep a rank of 0.
  var slots = List.filled(count * @coders.size, Stage { word: 0 })
  var residuals = List<Block>(), first_slots = List<Size>()
  residuals.reserve_exact(count)
  first_slots.reserve_exact(count)
  for n in 0..count {
    // Each block so far either has its first stage, or is waiting to be coded.
    invariant every i in 0..min(n * @coders.size, slots.size) {
      @is_filled(slots, i) or first_slots.has(i)
    }

    block = blocks.block_at(samples, (first + n) * block_size)
    if vectors.is_silent(block) {
      slots[n * @coders.size] = @silent_stage
    } else {
      residuals.push(block)
      first_slots.push(n * @coders.size)
    }
  }

  var latest = List.filled(count, Stage { word: 0 })
  var scratch = List.filled(residuals.size, blocks.silence)
  scales = List.filled(count, scale)
  for depth, coder in @coders {
    invariant first_slots.size == residuals.size
    invariant every slot in first_slots { is_first_slot(slot, @coders.size) }
    invariant every i in 0..slots.size {
      @is_filled(slots, i) or (depth == 0 and first_slots.has(i))
    }

    left = residuals.size
    if left == 0 { break }
    coder.encode(
      edit residuals,
      edit latest[..left],
      depth == 0,
      scales[..left],
      edit scratch[..left],
    )

    // A block is finished once a later stage comes out silent.
    for n in reverse 0..left {
      invariant depth > 0 or every k in 0..n { latest[k].is_first() }
      invariant every i in 0..slots.size {
        @is_filled(slots, i) or (depth == 0 and first_slots[..n].has(i))
      }

      proof stacks.first_slots_are_apart(first_slots[n], @coders.size)
      slots[first_slots[n] + depth] = latest[n]
      if latest[n].rank() > 0 { continue }
      residuals.swap_remove(n)
      first_slots.swap_remove(n)
      latest[n] = latest[residuals.size]
    }
  }

  proof stacks.slots_make_blocks(slots, @coders.size)
  slots.retain(stage => stage.rank() > 0)
  slots.shrink_to_fit()
  slots
}

// Whether the note names this codec, and no block has more stages than there are coders for.
pub spec fn Codec.can_play(self, note: Note) -> Bool {
  note.codec_id == @id and max_depth_of(note.stages()) <= @stage_count()
}

pub proof fn a_trimmed_note_still_plays(codec: Codec, original: Note, trimmed: Note) {
  require codec.can_play(original), trimmed.is_trimmed_from(original)
  claim codec.can_play(trimmed)

  stacks.a_cut_is_no_deeper(trimmed.stages(), original.stages())
}

// Returns as many samples as were encoded, however the note has been trimmed.
pub fn Codec.decode(self, note: Note) -> List<i16> fails WrongCodec {
  claim never panics
  claim terminates
  claim if succeeds { result.size == note.sample_count }
  claim succeeds == @can_play(note)

  if note.codec_id != @id { fail WrongCodec {} }

  starts = span_starts(note)
  var samples = List.filled(note.sample_count, i16(0))

  // The passes don't fail themselves, since a proof couldn't then say when the call does.
  var were_played = List.filled(starts.size - 1, false)
  parallel.each_index(were_played.size, span => {
    invariant if every k in 0..span { were_played[k] } { @can_play_spans(note, starts, span) }

    edit sound = samples.chunk_up_to(span, span_size * block_size)
    were_played[span] = @decode_span(note, starts, span, edit sound)
  })

  if were_played.has(false) { fail WrongCodec {} }
  samples
}

// A span also needs the block on each side of it, which it fades into, so it starts a block early.
spec fn are_span_starts(starts: [Size], stages: [Stage]) -> Bool {
  every span, start in starts { begins_block(stages, start, max(span * span_size - 1, 0)) }
}

fn span_starts(note: Note) -> List<Size> {
  claim never panics
  claim result.size == blocks.block_count(note.sample_count).ceil_div(span_size) + 1
  claim are_span_starts(result, note.stages())

  var starts: List<Size> = [0]
  for span in 0..blocks.block_count(note.sample_count).ceil_div(span_size) {
    invariant starts.size == span + 1 and are_span_starts(starts, note.stages())

    starts.push(packed.skip_blocks(note.packed_stages(), starts[span], span_size - Int(span == 0)))
  }

  starts
}

// Whether no block is too deep for the codec, in the first few spans.
spec fn Codec.can_play_spans(self, note: Note, starts: [Size], count: Int) -> Bool {
  if count * span_size * block_size >= note.sample_count { return @can_play(note) }
  end = min(starts.get(count) else 0, note.stages().size)
  max_depth_of(note.stages()[..end]) <= @coders.size
}

// Returns false if a block is too deep for the codec.
fn Codec.decode_span(self, note: Note, starts: [Size], span: Size, edit sound: [i16]) -> Bool {
  proved require note.codec_id == @id
  proved require span + 1 < starts.size, are_span_starts(starts, note.stages())
  proved require 0 < sound.size <= span_size * block_size
  proved require span * span_size * block_size + sound.size <= note.sample_count
  claim never panics
  claim if @can_play(note) { result }
  claim if result and @can_play_spans(note, starts, span) {
    @can_play_spans(note, starts, span + 1)
  }

  stages = note.packed_stages()
  start = starts[span]
  end = packed.skip_blocks(stages, starts[span + 1], 2)

  // Those stages hold every block that the sound needs.
  proof cutoffs.counts_at_the_ends(note.stages())
  prove blocks_before(note.stages(), start) < blocks_before(note.stages(), end)
  proof if end < start { stacks.blocks_between(note.stages(), end, start) }
  proof stacks.blocks_between(note.stages(), start, end)
  proof packed.unpacks_a_part(stages, start, end)

  // They're too deep only if the note is, and they cover all that's before the next span's.
  proof stacks.a_part_is_no_deeper(note.stages(), start, end)
  proof stacks.depth_of_a_join(note.stages()[..start], note.stages()[start..end])
  proof stacks.a_part_is_no_deeper(note.stages()[..end], 0, starts[span + 1])

  scale = Scale(note.loudness())
  played = @play(stages[stage_size * start..stage_size * end], scale) catch _ { return false }
  blocks.join(played, skipped: Int(span > 0), samples: edit sound)
  true
}

// Returns the blocks that some of a note's stages make up.
simd fn Codec.play(self, stages: [u8], scale: Scale) -> List<Block> {
  proved require stages.size >= stage_size and packed.unpack(stages)[0].is_first()
  claim never panics
  claim succeeds == (max_depth_of(packed.unpack(stages)) <= @coders.size)
  claim if succeeds { result.size == blocks_in(packed.unpack(stages)) }

  spec unpacked = packed.unpack(stages)
  count = packed.count(stages)
  var played = List.filled(packed.tally(stages, level_count)[0], blocks.silence)
  var sums = [blocks.silence; group_size], depth: Size = 0, block = -1
  for start in 0..count by group_size {
    invariant block == blocks_before(unpacked, start) - 1
    invariant start == 0 or depth + 1 == last_depth(unpacked[..start])
    invariant max_depth_of(unpacked[..start]) <= @coders.size

    size = min(group_size, count - start)

    // A trimmed note's blocks have any number of stages, so nothing branches on where one ends.
    for n in 0..size {
      invariant start + n == 0 or depth + 1 == last_depth(unpacked[..start + n])
      invariant max_depth_of(unpacked[..start + n]) <= @coders.size

      stage = packed.stage_at(stages, start + n)
      depth = (depth + 1) * Int(not stage.is_first())
      proof stacks.a_part_is_no_deeper(unpacked, 0, start + n + 1)
      coder = @coders.get(depth) else fail WrongCodec {}
      sums[n] = coder.sum_of(stage.codes())
    }

    factors = vectors.unit_factors(sums)
    for n in 0..size {
      invariant block == blocks_before(unpacked, start + n) - 1

      stage = packed.stage_at(stages, start + n)
      block += Int(stage.is_first())
      shape = vectors.scaled(sums[n], factors[n])
      vectors.add_scaled(edit played[block], shape, scale.gain(stage.level()))
    }
  }

  played
}
