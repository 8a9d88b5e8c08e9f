// Trains a codec one stage at a time, each on what the real encoder leaves after those before it.

import parallel
import random
import ./blocks { Block }
import ./clustering
import ./codebooks { Codebook }
import ./codecs { Codec }
import ./levels { Scale }
import ./stage_coders { StageCoder }
import ./stages { Stage, codes_per_stage }
import ./vectors

type Count = Size where it >= 1

// The time that training takes is proportional to each of the first three.
pub data TrainingOptions {
  stages: Count = 8,            // The most that a block can have. Each is 4 kbit/s at 8 kHz.
  max_blocks: Count = 100_000,  // How many blocks to learn from. Each takes about 550 bytes.
  rounds: Count = 12,           // How many times each codebook is improved.
  seed: Int = 0,
}

pub data NoSound {}

pub NoSound is Shown {
  fn text(self) -> Text { "found only silence to train on" }
}

// Each core takes this many blocks at a time.
const batch_size = 256

type Place { recording: Size, start: Size }

// Learns codebooks from mono recordings that all have one sample rate. The same recordings and
// options always give the same codec.
pub fn train(recordings: [List<i16>], options: TrainingOptions = TrainingOptions {}) -> Codec
    fails NoSound {
  var rng = random.new(options.seed)
  places = choose_blocks(recordings, options.max_blocks, edit rng)
  loudnesses = recordings.map(recording => levels.loudness_of(recording))
  var residuals = List<Block>(), scales = List<Scale>()
  residuals.reserve_exact(places.size)
  for Place { recording, start } in places {
    block = blocks.block_at(recordings[recording], start)
    if vectors.is_silent(block) { continue }
    residuals.push(block)
    scales.push(Scale(loudnesses[recording]))
  }

  if residuals.is_empty() { fail NoSound {} }
  Codec.of(learn_stages(residuals, scales, options, edit rng))
}

// A block may begin at any sample, which gives 64 times as many to choose from as encoding would.
// Each start is taken with the chance that leaves just enough to take from the rest.
fn choose_blocks(recordings: [List<i16>], count: Size, edit rng: random.Rng) -> List<Place> {
  var chosen = List<Place>(), starts_left = recordings.sum(samples => samples.size)
  for recording, samples in recordings {
    for start in 0..samples.size {
      if rng.below(starts_left) < count - chosen.size { chosen.push(Place { recording, start }) }

      starts_left -= 1
    }
  }

  chosen
}

fn learn_stages(
  take residuals: List<Block>,
  scales: [Scale],
  options: TrainingOptions,
  edit rng: random.Rng,
) -> List<StageCoder> {
  var targets = parallel.filled_by(residuals.size, _ => blocks.silence)
  var weights = List.filled(residuals.size, F32(0))
  var latest = List.filled(residuals.size, Stage { word: 0 }), coders = List<StageCoder>()
  batch_count = residuals.size.ceil_div(batch_size)
  for depth in 0..options.stages {
    parallel.each_index(
      batch_count,
      batch => make_examples(
        residuals.chunk_up_to(batch, batch_size),
        scales.chunk_up_to(batch, batch_size),
        edit targets.chunk_up_to(batch, batch_size),
        edit weights.chunk_up_to(batch, batch_size),
      ),
    )

    coder = learn_stage(edit targets, weights, edit latest, options.rounds, edit rng)
    parallel.each_index(
      batch_count,
      batch => coder.set_levels(
        edit residuals.chunk_up_to(batch, batch_size),
        edit latest.chunk_up_to(batch, batch_size),
        depth == 0,
        scales.chunk_up_to(batch, batch_size),
        edit targets.chunk_up_to(batch, batch_size),
      ),
    )

    coders.push(coder)
  }

  coders
}

// Without a weight, the faint noise between words would take as many entries as the words do.
simd fn make_examples(
  residuals: [Block],
  scales: [Scale],
  edit targets: [Block],
  edit weights: [F32],
) {
  for n, residual in residuals {
    targets[n] = vectors.direction(residual)
    weights[n] = vectors.length(residual) / scales[n].gain(levels.typical_level)
  }
}

// The codes that the targets end up with are the ones that the encoder would find, so it leaves
// them in the stages.
fn learn_stage(
  edit targets: [Block],
  weights: [F32],
  edit stages: [Stage],
  rounds: Size,
  edit rng: random.Rng,
) -> StageCoder {
  var codebooks = List<Codebook>()
  for position in 0..codes_per_stage {
    codebook = clustering.learn(targets, weights, rounds, edit rng)
    parallel.each_index(targets.size.ceil_div(batch_size), batch => {
      stage_coders.set_codes(
        codebook,
        position,
        edit targets.chunk_up_to(batch, batch_size),
        edit stages.chunk_up_to(batch, batch_size),
      )
    })

    codebooks.push(codebook)
  }

  StageCoder { codebooks }
}
