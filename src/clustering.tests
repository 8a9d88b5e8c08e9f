fn spike(at: Size, height: F32) -> Block {
  var block = blocks.silence
  block[at] = height
  block
}

fn coded(codebook: Codebook, target: Block) -> Block {
  var vector = blocks.silence
  codebook.add_to(edit vector, nearest_codes(codebook, [target])[0], 1.0)
  vector
}

test "an entry moves to the weighted mean of its examples, whichever way up they are" {
  var rng = random.new(1)
  codebook = learn([spike(3, 1.0), spike(3, -2.0)], [3.0, 1.0], 1, edit rng)
  expect coded(codebook, spike(3, 1.0)) == spike(3, 1.25)
}

test "no round makes the error worse" {
  var rng = random.new(2)
  targets = List.filled_by(600, _ => vectors.direction(vectors.noise(1.0, edit rng)))
  weights = List.filled_by(600, i => F32(1 + i % 3))

  var codebook = learn(targets, weights, 0, edit rng), errors = List<F32>()
  for _ in 0..4 {
    errors.push(
      List
        .filled_by(600, i => {
          var missed = coded(codebook, targets[i])
          vectors.add_scaled(edit missed, targets[i], -1.0)
          weights[i] * vectors.length(missed).powi(2)
        })
        .sum()
    )

    codebook = improved(codebook, targets, weights)
  }

  for i in 1..errors.size { expect errors[i] <= errors[i - 1] }
  expect errors[3] < 0.8 * errors[0]
}

test "examples with no weight leave every entry usable" {
  var rng = random.new(3)
  codebook = learn([blocks.silence], [0.0], 2, edit rng)
  expect codebook.entries.all(entry => 0.0 < vectors.length(entry) < 1.0)
}
