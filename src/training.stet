// Trains a codec one stage at a time, each on what the real encoder leaves after those before it.

import parallel
import random
import ./blocks { Block }
import ./clustering { Example }
import ./codebooks { Codebook }
import ./codecs { Codec }
import ./levels { Scale }
import ./stage_coders { StageCoder }
import ./stages { Stage, codes_per_stage }
import ./vectors

type Count = Size where it >= 1

// The time that training takes is proportional to each of the first three.
pub data TrainingOptions {
  stages: Count = 8,            // The most that a block can have. Each is 4 kbit/s at 8 kHz.
  max_blocks: Count = 100_000,  // How many blocks to learn from. Each takes about 550 bytes.
  rounds: Count = 12,           // How many times each codebook is improved.
  seed: Int = 0,
}

pub data NoSound {}

pub NoSound is Shown {
  fn text(self) -> Text { "found only silence to train on" }
}

// A block partway through being encoded.
type Pending { residual: Block, recording: Size, previous: Stage? = none }

// Learns codebooks from mono recordings that all have one sample rate. The same recordings and
// options always give the same codec.
pub fn train(recordings: [List<i16>], options: TrainingOptions = TrainingOptions {}) -> Codec
    fails NoSound {
  var rng = random.new(options.seed)
  var pending = choose_blocks(recordings, options.max_blocks, edit rng)
  pending.retain(block => block.residual != blocks.silence)
  if pending.is_empty() { fail NoSound {} }

  scales = recordings.map(recording => Scale(levels.loudness_of(recording)))
  var coders = List<StageCoder>()
  for _ in 0..options.stages {
    examples = parallel.map(pending, block => example_of(block.residual, scales[block.recording]))
    coder = learn_stage(examples, options.rounds, edit rng)
    pending.parallel_each((_, edit block) => {
      block.previous = coder.encode(edit block.residual, block.previous, scales[block.recording])
    })

    coders.push(coder)
  }

  Codec.of(coders)
}

// A block may begin at any sample, which gives 64 times as many to choose from as encoding would.
// Each start is taken with the chance that leaves just enough to take from the rest.
fn choose_blocks(recordings: [List<i16>], count: Size, edit rng: random.Rng) -> List<Pending> {
  var chosen = List<Pending>(), starts_left = recordings.sum(samples => samples.size)
  for recording, samples in recordings {
    for start in 0..samples.size {
      if rng.below(starts_left) < count - chosen.size {
        chosen.push(Pending { residual: blocks.block_at(samples, start), recording })
      }

      starts_left -= 1
    }
  }

  chosen
}

// Without a weight, the faint noise between words would take as many entries as the words do.
fn example_of(residual: Block, scale: Scale) -> Example {
  Example {
    target: vectors.direction(residual),
    weight: vectors.length(residual) / scale.gain(levels.typical_level),
  }
}

fn learn_stage(take examples: List<Example>, rounds: Size, edit rng: random.Rng) -> StageCoder {
  var codebooks = List<Codebook>()
  for _ in 0..codes_per_stage {
    codebook = clustering.learn(examples, rounds, edit rng)
    examples.parallel_each((_, edit example) => {
      _ = codebook.subtract_nearest(edit example.target)
    })

    codebooks.push(codebook)
  }

  StageCoder { codebooks }
}
