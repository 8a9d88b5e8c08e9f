import random
import ./fixtures { untrained_coder }

fn squared_error(played: Block, original: Block) -> F32 {
  var total = F32(0)
  for i in 0..64 { total += (played[i] - original[i]).powi(2) }
  total
}

fn StageCoder.encode_one(self, edit residual: Block, previous: Stage?, scale: Scale) -> Stage {
  var residuals = [residual], latest = [previous else Stage { word: 0 }], scratch = [blocks.silence]
  @encode(edit residuals, edit latest, previous is none, [scale], edit scratch)
  residual = residuals[0]
  latest[0]
}

test "a stage helps by at least the square of its gain, and seldom by much more" (seed: u16) {
  var rng = random.new(seed)
  original = vectors.noise(500.0, edit rng)
  scale = Scale(70)
  var residual = copy original, played = blocks.silence, previous: Stage? = none
  for _ in 0..4 {
    coder = untrained_coder(edit rng)
    stage = coder.encode_one(edit residual, previous, scale)
    expect stage.is_first() == (previous is none)

    error_before = squared_error(played, original)
    shape = vectors.direction(coder.sum_of(stage.codes()))
    vectors.add_scaled(edit played, shape, scale.gain(stage.level()))
    help = error_before - squared_error(played, original)
    recorded = scale.gain(stage.level()).powi(2)

    // The level was rounded down, and only one that's held back by the stage before is any lower.
    expect help >= 0.999 * recorded
    expect help <= 1.25 * recorded or previous?.rank() == stage.rank()
    previous = stage
  }
}

test "a stage is held to the level of the one before it" {
  var rng = random.new(1)
  var residual = vectors.noise(500.0, edit rng)
  coder = untrained_coder(edit rng)
  expect coder.encode_one(edit residual, Stage.later(20, [0, 0, 0]), Scale(70)).rank() == 20
  expect coder.encode_one(edit residual, Stage.first(20, [0, 0, 0]), Scale(70)).rank() > 60
}
