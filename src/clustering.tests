fn spike(at: Size, height: F32) -> Block {
  var block = blocks.silence
  block[at] = height
  block
}

fn coded(codebook: Codebook, target: Block) -> Block {
  var vector = blocks.silence
  codebook.add_to(edit vector, codebook.nearest(target), 1.0)
  vector
}

test "an entry moves to the weighted mean of its examples, whichever way up they are" {
  var rng = random.new(1)
  examples = [
    Example { target: spike(3, 1.0), weight: 3.0 },
    Example { target: spike(3, -2.0), weight: 1.0 },
  ]

  expect coded(learn(examples, 1, edit rng), spike(3, 1.0)) == spike(3, 1.25)
}

test "no round makes the error worse" {
  var rng = random.new(2)
  examples = List.filled_by(600, i => {
    target = vectors.noise(1.0, edit rng)
    Example { target: vectors.direction(target), weight: F32(1 + i % 3) }
  })

  var codebook = learn(examples, 0, edit rng), errors = List<F32>()
  for _ in 0..4 {
    errors.push(examples.sum(example => {
      var missed = coded(codebook, example.target)
      vectors.add_scaled(edit missed, example.target, -1.0)
      example.weight * vectors.length(missed).powi(2)
    }))

    codebook = improved(codebook, examples)
  }

  for i in 1..errors.size { expect errors[i] <= errors[i - 1] }
  expect errors[3] < 0.8 * errors[0]
}

test "examples with no weight leave every entry usable" {
  var rng = random.new(3)
  codebook = learn([Example { target: blocks.silence, weight: 0.0 }], 2, edit rng)
  expect codebook.entries.all(entry => 0.0 < vectors.length(entry) < 1.0)
}
