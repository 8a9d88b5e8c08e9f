test "a group's dot products are those of math.dot, to the last bit" (seed: u16) {
  var rng = random.new(seed)
  size = each(0, 1, 15, 16)
  a = List.filled_by(size, _ => noise(100.0, edit rng))
  b = List.filled_by(size, _ => noise(1.0, edit rng))
  expect dots(a, b)[..size] == List.filled_by(size, n => math.dot(a[n], b[n]))
}
