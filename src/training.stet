// Trains a codec one stage at a time, each on what the real encoder leaves after those before it.

import parallel
import random
import sorted
import ./blocks { Block }
import ./clustering
import ./codebooks { Codebook }
import ./codecs { Codec }
import ./levels { Scale }
import ./note_speech
import ./stage_coders { StageCoder }
import ./stages { Stage, codes_per_stage }
import ./training_speech { Speech, Starts }
import ./vectors

type Count = Size where it >= 1

// The time that training takes is roughly proportional to each of the first three.
pub data TrainingOptions {
  stages: Count = 8,            // The most that a block can have. Each is 4 kbit/s at 8 kHz.
  max_blocks: Count = 100_000,  // How many blocks of sound to learn from, at 340 bytes each.
  rounds: Count = 12,           // How many times each codebook is improved.
  seed: Int = 0,
}

pub data NoSound {}

pub NoSound is Shown {
  fn text(self) -> Text { "found only silence to train on" }
}

// Each core takes this many blocks at a time.
const batch_size = 256

type Recording { samples: [i16], scale: Scale, lasting_peak: u16 }

type Place { recording: Size, start: Size }

// One stage of the codec, and how it codes each block that's being learned from.
type Learned { coder: StageCoder, stages: List<Stage> }

// The blocks that are being learned from, partway through being encoded.
type Material { recordings: List<Recording>, places: List<Place>, learned: List<Learned> = [] }

// Learns codebooks from mono recordings that all have one sample rate. The same recordings and
// options always give the same codec.
pub fn train(recordings: [List<i16>], options: TrainingOptions = TrainingOptions {}) -> Codec
    fails NoSound {
  var rng = random.new(options.seed)
  var material = Material(recordings, options.max_blocks, edit rng)
  count = material.places.size
  if count == 0 { fail NoSound {} }

  var targets = parallel.filled_by(count, _ => blocks.silence), weights = List.filled(count, F32(0))
  for _ in 0..options.stages {
    parallel.each_index(count.ceil_div(batch_size), batch => {
      material.make_examples(
        batch,
        edit targets.chunk_up_to(batch, batch_size),
        edit weights.chunk_up_to(batch, batch_size),
      )
    })

    cap_weights(edit weights)
    material.learned.push(material.learn_stage(edit targets, weights, options.rounds, edit rng))
  }

  Codec.of(material.learned.map(stage => stage.coder))
}

fn Material.new(recordings: [List<i16>], max_blocks: Count, edit rng: random.Rng) -> Material {
  claim result.places.is_empty() == every samples in recordings {
    every sample in samples { sample == 0 }
  }

  found = parallel.map(recordings, samples => training_speech.find(samples))
  Material {
    recordings: parallel.filled_by(recordings.size, i => Recording {
      samples: recordings[i],
      scale: Scale(note_speech.loudness_of(recordings[i])),
      lasting_peak: found[i].lasting_peak,
    }),
    places: choose_blocks(found, max_blocks, edit rng),
  }
}

spec fn start_count(runs: [Starts]) -> Int { runs.sum(run => run.end - run.first) }

// Chooses among the blocks of speech, since knocks and pauses would take entries from them.
//
// A block may begin at any sample, which gives 64 times as many to choose from as encoding would.
// Each start is taken with the chance that leaves just enough to take from the rest.
fn choose_blocks(found: [Speech], count: Count, edit rng: random.Rng) -> List<Place> {
  claim result.is_empty() == every speech in found { speech.starts.is_empty() }

  prove every speech in found {
    (start_count(speech.starts) == 0) == speech.starts.is_empty()
  }

  total = found.sum(speech => speech.starts.sum(run => run.end - run.first))
  var chosen = List<Place>(), starts_left = total
  for recording, Speech { starts: runs, .. } in found {
    invariant starts_left == found[recording..].sum(speech => start_count(speech.starts))
    invariant (chosen.size + starts_left == 0) == (total == 0)

    spec after = found[recording + 1..].sum(speech => start_count(speech.starts))
    for n, run in runs {
      invariant starts_left == after + start_count(runs[n..])
      invariant (chosen.size + starts_left == 0) == (total == 0)

      spec later = starts_left - (run.end - run.first)
      for start in run.first..run.end {
        invariant starts_left == later + run.end - start
        invariant chosen.size + starts_left > 0

        if rng.below(starts_left) < count - chosen.size { chosen.push(Place { recording, start }) }

        starts_left -= 1
      }
    }
  }

  chosen
}

// Returns what the stages so far leave of a batch's blocks. Working that out again takes no longer
// than fetching it from memory would, and keeping it would double what training needs.
simd fn Material.residuals(self, batch: Size) -> List<Block> {
  var residuals = @places.chunk_up_to(batch, batch_size)
    .map(place => blocks.block_at(@recordings[place.recording].samples, place.start))
  scales = @scales_of(batch)
  for Learned { coder, stages } in @learned {
    coder.subtract(edit residuals, stages.chunk_up_to(batch, batch_size), scales)
  }

  residuals
}

fn Material.scales_of(self, batch: Size) -> List<Scale> {
  @places.chunk_up_to(batch, batch_size).map(place => @recordings[place.recording].scale)
}

// Without a weight, the faint noise between words would take as many entries as the words do.
simd fn Material.make_examples(self, batch: Size, edit targets: [Block], edit weights: [F32]) {
  places = @places.chunk_up_to(batch, batch_size)
  for n, residual in @residuals(batch) {
    targets[n] = vectors.direction(residual)
    weights[n] = vectors.length(residual) / F32(@recordings[places[n].recording].lasting_peak)
  }
}

// The heaviest third all weigh the same. Stages take little off a clap, so after a few of them, one
// that's soft enough to pass for speech would outweigh all that's left of the real speech.
fn cap_weights(edit weights: [F32]) {
  var ranked = copy weights
  at = 2 * ranked.size / 3
  sorted.select_nth(edit ranked, at, (a, b) => a < b)
  for edit weight in weights { weight = min(weight, ranked[at]) }
}

// The codes that the targets choose here are those that the encoder would find for their blocks.
fn Material.learn_stage(
  self,
  edit targets: [Block],
  weights: [F32],
  rounds: Size,
  edit rng: random.Rng,
) -> Learned {
  batch_count = targets.size.ceil_div(batch_size)
  var stages = copy (@learned.last()?.stages else List.filled(targets.size, Stage { word: 0 }))
  var codebooks = List<Codebook>()
  for position in 0..codes_per_stage {
    codebook = clustering.learn(targets, weights, rounds, edit rng)
    parallel.each_index(batch_count, batch => {
      edit missed = targets.chunk_up_to(batch, batch_size)
      edit latest = stages.chunk_up_to(batch, batch_size)
      stage_coders.set_codes(codebook, position, edit missed, edit latest)
    })

    codebooks.push(codebook)
  }

  coder = StageCoder { codebooks }
  parallel.each_index(batch_count, batch => {
    var residuals = @residuals(batch)
    edit latest = stages.chunk_up_to(batch, batch_size)
    edit scratch = targets.chunk_up_to(batch, batch_size)
    coder.set_levels(
      edit residuals,
      edit latest,
      @learned.is_empty(),
      @scales_of(batch),
      edit scratch,
    )
  })

  Learned { coder, stages }
}
