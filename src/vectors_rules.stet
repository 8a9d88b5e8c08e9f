// Says exactly how a dot product is rounded, which the search's error bound depends on.

part of vectors

// The sum of the products at `start` and at every `stride` after it, rounded as `dots` rounds it.
pub spec fn partial_dot(a: Block, b: Block, start: Int, stride: Int) -> F32 {
  decreases 2 * block_size - stride

  if not (0 <= start < stride <= block_size) { return 0.0 }
  if stride == block_size { return a[start] * b[start] }
  partial_dot(a, b, start, 2 * stride) + partial_dot(a, b, start + stride, 2 * stride)
}

pub spec fn energy_of(vector: Block) -> F32 { partial_dot(vector, vector, 0, 1) }

// Whether the row is the nth of those that hold `width` partial sums for each pair in turn.
spec fn is_row(row: Row, n: Int, width: Int, a: [Block], b: [Block]) -> Bool {
  opaque

  width > 0 and every k in 0..group_size {
    pair = n * (group_size / width) + k / width
    0 <= pair < min(a.size, b.size)
      and identical(row[k], partial_dot(a[pair], b[pair], k % width, width))
  }
}

spec fn are_halves_added(sums: Row, front: Row, back: Row, half: Int) -> Bool {
  opaque

  half > 0 and every k in 0..group_size {
    at = (k / half * 2 * half + k % half) % group_size
    0 <= at < group_size - half
      and identical(
        sums[k],
        if k < 8 { front[at] + front[at + half] } else { back[at] + back[at + half] },
      )
  }
}

proof fn halves_add_up(
  sums: Row,
  front: Row,
  back: Row,
  n: Int,
  half: Int,
  a: [Block],
  b: [Block],
) {
  require half is 1 | 2 | 4 | 8, are_halves_added(sums, front, back, half)
  require is_row(front, 2 * n, 2 * half, a, b), is_row(back, 2 * n + 1, 2 * half, a, b)
  claim is_row(sums, n, half, a, b)
}
