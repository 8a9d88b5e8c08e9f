// Codes speech in stacked stages, so that a relay can shorten a voice note without decoding it.
//
//   Once           train(recordings) gives a Codec. Share codec.to_bytes() with every handset.
//   The sender     codec.encode(samples).to_bytes()
//   Each relay     Note.from_bytes(bytes), then trim_queue(edit queue, max_size) and to_bytes()
//   The receiver   codec.decode(Note.from_bytes(bytes))
//
// A relay may call send(edit queue, link_bytes, least_level) instead of trimming its whole queue.
// Notes then cross in pieces, which the receiver groups by id() and passes to join(pieces).

pub module

import ./src/codecs
import ./src/cutoffs
import ./src/envelope
import ./src/joining
import ./src/notes { all_stages, needed_in, total_min_size, total_size }
import ./src/stacks
import ./src/stages
import ./src/training

pub type Level = stages.Level

pub type Stage = stages.Stage

pub type Codec = codecs.Codec
pub type LeastLevel = stages.LeastLevel
pub type Note = notes.Note
pub type TrainingOptions = training.TrainingOptions

pub type Mismatched = joining.Mismatched
pub type Missing = joining.Missing
pub type NoRoom = notes.NoRoom
pub type NoSound = training.NoSound
pub type TooLong = codecs.TooLong
pub type Unreadable = envelope.Unreadable
pub type WrongCodec = codecs.WrongCodec

// Learns codebooks from mono recordings that all have one sample rate. The same recordings and
// options always give the same codec.
pub fn train(recordings: [List<i16>], options: TrainingOptions = TrainingOptions {}) -> Codec
    fails NoSound {
  claim fails == every samples in recordings {
    every sample in samples { sample == 0 }
  }

  training.train(recordings, options)
}

// Cuts the least helpful stages, whichever notes they're in, until the notes' sizes add up to at
// most max_size bytes. If even their first stages don't fit, it fails and changes nothing.
pub fn trim_queue(edit queue: [Note], max_size: Int) fails NoRoom {
  claim never panics except [notes.exceeds_any_memory]
  claim terminates
  claim fails == (max_size < total_min_size(old queue))
  claim if fails NoRoom { min_size } { min_size == total_min_size(old queue) }
  claim if fails or total_size(old queue) <= max_size { identical(queue, old queue) }

  // It fits, with no room for a stage that was cut.
  claim if succeeds {
    total_size(queue) == min(total_size(old queue), max_size - max_size % 4)
  }

  // Each note keeps its header and its first stages, and one cutoff decides the rest.
  claim notes.are_trimmed_from(queue, old queue)
  claim cutoffs.lost_only_the_lowest(all_stages(queue), all_stages(old queue))
  claim stacks.lost_only_the_last(all_stages(queue), all_stages(old queue))

  spec original = all_stages(queue)
  proof notes.a_queue_is_in_order(queue)
  notes.trim_queue(edit queue, max_size)
  proof cutoffs.a_cut_loses_the_lowest(all_stages(queue), original)
  proof stacks.a_cut_loses_the_last(all_stages(queue), original)
}

// Takes from the front of the queue what fits the link with all of its needed stages, and returns
// that in order, trimmed to the link. A block needs its first stage, and each later stage that
// records at least least_level. The first note that doesn't fit is cut in two, if any of it fits.
//
// Before that, it drops each repeat: a note or piece that a single one ahead of it holds, with all
// of its samples and all of its stages.
pub fn send(edit queue: List<Note>, link_bytes: Int, least_level: LeastLevel) -> List<Note> {
  spec distinct = notes.without_repeats(old queue)

  claim never panics except [notes.exceeds_any_memory]
  claim terminates
  claim result.is_empty() or total_size(result) <= link_bytes

  // No needed stage is lost, repeated or moved. Those needed at 128 are one for each block.
  claim needed_in(result, least_level) + needed_in(queue, least_level)
    == needed_in(distinct, least_level)
  claim needed_in(result, 128) + needed_in(queue, 128) == needed_in(distinct, 128)

  // Each block stays at its place in its note, and loses only its last stages, if any.
  claim notes.make_up(result + queue, distinct, notes.has_every_stage(result, queue, distinct))
  claim notes.make_up(result + queue, old queue, notes.has_every_stage(result, queue, distinct))

  // What waits loses no stage, and doesn't wait for a link that has room for a block.
  claim notes.is_end_of(all_stages(queue), all_stages(distinct))
  claim if (old queue).size > 0 and stacks.max_depth_of(all_stages((old queue)[..1])) <= 8 {
    link_bytes < 60 or result.size > 0
  }

  proof notes.dropping_loses_nothing(queue)
  sent = notes.send(edit queue, link_bytes, least_level)
  spec is_exact = notes.has_every_stage(sent, queue, distinct)
  proof notes.parts_of_parts(sent + queue, distinct, old queue, is_exact, true)
  sent
}

// Makes a whole note of pieces, which may be in any order, and may repeat or overlap. Each block
// gets the most stages that any copy of it has. A whole note counts as a piece that covers it all.
pub fn join(pieces: [Note]) -> Note fails Mismatched | Missing {
  claim never panics
  claim terminates
  claim (fails Mismatched) == not joining.belong_together(pieces)
  claim if fails Missing { sample } { joining.is_first_missing(sample, pieces) }
  claim if succeeds { joining.is_joined_from(result, pieces) }

  joining.join(pieces)
}
