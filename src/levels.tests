import ../tests/plain

test "a gain is rounded down, by less than a decibel" (tenths: u16) {
  gain = 1.0 + F32(tenths) / 10.0
  scale = Scale(60)
  expect 0.89 * gain < scale.gain(scale.level_for(gain)) <= gain
}

test "a gain that rounding would lose is silence" {
  expect Scale(0).level_for(each(-5.0, 0.0, 0.99)) == 0
  expect Scale(each(0, 255)).gain(0) == 0.0
}

test "every level has the plain version's gain, and begins exactly there" {
  for loudness in 0..256 {
    scale = Scale(u8(loudness))
    expected = plain.gains_at(loudness)
    for level, gain in expected {
      expect scale.gain(level) == gain
      for near in [gain.nextafter(-1.0), gain, 3.0 * gain] {
        expect scale.level_for(near) == plain.level_for(expected, near)
      }
    }
  }
}
