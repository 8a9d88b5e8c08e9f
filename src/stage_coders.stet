// Codes one stage of a block, and plays it back.

import math
import ./blocks { Block }
import ./codebooks { Codebook }
import ./levels { Scale }
import ./stages { Codes, Stage, codes_per_stage }
import ./vectors

// Each codebook describes what those before it missed of the stage's shape.
pub data StageCoder { codebooks: List<Codebook> } where codebooks.size == codes_per_stage

// Returns the stage that follows the previous one, and takes what it plays off the residual.
pub simd fn StageCoder.encode(self, edit residual: Block, previous: Stage?, scale: Scale) -> Stage {
  var codes: Codes = [0; codes_per_stage], missed = vectors.direction(residual)
  for i, codebook in @codebooks { codes[i] = codebook.subtract_nearest(edit missed) }

  shape = @shape(codes)
  level = scale.level_for(math.dot(residual, shape))

  // A stage mustn't outrank the one before it, so it's played more softly if it would.
  stage = match previous {
    some(before) => Stage.later(min(level, Int(before.rank())), codes)
    none => Stage.first(level, codes)
  }

  vectors.add_scaled(edit residual, shape, -scale.gain(stage.level()))
  stage
}

pub simd fn StageCoder.play(self, stage: Stage, scale: Scale, edit block: Block) {
  vectors.add_scaled(edit block, @shape(stage.codes()), scale.gain(stage.level()))
}

inline fn StageCoder.shape(self, codes: Codes) -> Block {
  var sum = blocks.silence
  for i, codebook in @codebooks { codebook.add_to(edit sum, codes[i], 1.0) }
  vectors.direction(sum)
}
