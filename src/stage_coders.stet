// Codes one stage of many blocks at once.

import ./blocks { Block }
import ./codebooks { Codebook }
import ./levels { Scale }
import ./stages { Codes, Stage, codes_per_stage, level_count }
import ./vectors { group_size }

// Each codebook describes what those before it missed of the stage's shape.
pub data StageCoder { codebooks: List<Codebook> } where codebooks.size == codes_per_stage

// Replaces each block's latest stage with the next, and takes what that plays off its residual.
// Each codebook searches for all of the blocks in turn, so that it stays in the nearest cache.
pub simd fn StageCoder.encode(
  self,
  edit residuals: [Block],
  edit latest: [Stage],
  is_first: Bool,
  scales: [Scale],
  edit scratch: [Block],
) {
  require latest.size == residuals.size,
    scales.size == residuals.size,
    scratch.size == residuals.size
  claim if is_first {
    every stage in latest { stage.is_first() }
  }

  for start in 0..residuals.size by group_size {
    group = residuals[start..].first_items(group_size)
    factors = vectors.unit_factors(group)
    for n, residual in group { scratch[start + n] = vectors.scaled(residual, factors[n]) }
  }

  for position, codebook in @codebooks { set_codes(codebook, position, edit scratch, edit latest) }
  @set_levels(edit residuals, edit latest, is_first, scales, edit scratch)
}

pub fn StageCoder.encode_silence(self) -> Stage {
  claim result.is_first()

  var residuals = [blocks.silence], latest = [Stage { word: 0 }], scratch = [blocks.silence]
  @encode(edit residuals, edit latest, true, [Scale(0)], edit scratch)
  latest[0]
}

// Gives each stage its target's nearest code. If another codebook follows, it leaves in the target
// what that code misses.
pub simd fn set_codes(
  codebook: Codebook,
  position: Int,
  edit targets: [Block],
  edit stages: [Stage],
) {
  require stages.size == targets.size, 0 <= position < codes_per_stage

  var codes = List.filled(targets.size, u8(0))
  codebook.find_nearest(targets, edit codes, should_fetch: true)
  for n, code in codes { stages[n] = stages[n].with_code(position, code) }
  if position + 1 < codes_per_stage { codebook.subtract_from(edit targets, codes) }
}

// Finishes stages that have their codes, but still have the rank of the stage before.
pub simd fn StageCoder.set_levels(
  self,
  edit residuals: [Block],
  edit latest: [Stage],
  is_first: Bool,
  scales: [Scale],
  edit scratch: [Block],
) {
  require latest.size == residuals.size,
    scales.size == residuals.size,
    scratch.size == residuals.size
  claim if is_first {
    every stage in latest { stage.is_first() }
  }

  for start in 0..residuals.size by group_size {
    invariant if is_first {
      every i in 0..start { latest[i].is_first() }
    }

    size = min(group_size, residuals.size - start)
    edit shapes = scratch[..size]
    for n in 0..size { shapes[n] = @sum_of(latest[start + n].codes()) }
    factors = vectors.unit_factors(shapes)
    for n in 0..size { shapes[n] = vectors.scaled(shapes[n], factors[n]) }

    best_gains = vectors.dots(residuals[start..start + size], shapes)
    for n in 0..size {
      invariant if is_first {
        every i in 0..start + n { latest[i].is_first() }
      }

      edit stage = latest[start + n]
      level = scales[start + n].level_for(best_gains[n])

      // A stage mustn't outrank the one before it, so it's played more softly if it would.
      stage = stage.with_rank(
        u8(if is_first { level_count + level } else { min(level, Int(stage.rank())) })
      )
    }

    for n in 0..size {
      gain = scales[start + n].gain(latest[start + n].level())
      vectors.add_scaled(edit residuals[start + n], shapes[n], -gain)
    }
  }
}

// Takes what finished stages play off their blocks' residuals.
pub simd fn StageCoder.subtract(self, edit residuals: [Block], stages: [Stage], scales: [Scale]) {
  require stages.size == residuals.size, scales.size == residuals.size

  var sums = [blocks.silence; group_size]
  for start in 0..stages.size by group_size {
    group = stages[start..].first_items(group_size)
    for n, stage in group { sums[n] = @sum_of(stage.codes()) }
    factors = vectors.unit_factors(sums)
    for n, stage in group {
      shape = vectors.scaled(sums[n], factors[n])
      vectors.add_scaled(edit residuals[start + n], shape, -scales[start + n].gain(stage.level()))
    }
  }
}

// A stage's shape is the direction of this.
pub inline fn StageCoder.sum_of(self, codes: Codes) -> Block {
  var sum = blocks.silence
  for i in 0..codes_per_stage { @codebooks[i].add_to(edit sum, codes[i], 1.0) }
  sum
}
