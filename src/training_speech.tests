import ../tests/sounds { pause }

fn steady(count: Size, peak: i16) -> List<i16> { List.filled(count * block_size, peak) }

fn lasting_peak(samples: [i16]) -> u16 { find(samples).lasting_peak }

fn starts_in(samples: [i16]) -> List<Starts> { find(samples).starts }

test "the lasting peak is the speech's, however many knocks and pauses there are" {
  speech = steady(417, -1000) + steady(83, 30_000)
  expect lasting_peak(speech.repeat(3) + steady(5000, 10) + pause(100_000)) == 1000
}

test "a loud sound counts as speech once it fills a sixth of four seconds, or of all the sound" {
  expect lasting_peak(steady(1000, 1000) + steady(84, -32768)) == 32768
  expect lasting_peak(steady(50, 1000) + pause(6400) + steady(10, 30_000)) == 30_000
  expect lasting_peak(steady(51, 1000) + pause(6400) + steady(9, 30_000)) == 1000
}

test "sound under an eighth of the lasting peak is learned from only beside louder sound" {
  expect starts_in(steady(100, 124) + steady(100, 1000) + steady(100, 124))
    == [Starts { first: 88 * 64 - 95, end: 212 * 64 + 32 }]
  expect starts_in(steady(100, 125) + steady(100, 1000)) == [Starts { first: 0, end: 200 * 64 }]
}

test "sound over eight times the lasting peak isn't learned from" {
  expect starts_in(steady(100, 1000) + steady(9, 8001)) == [Starts { first: 0, end: 100 * 64 + 32 }]
  expect starts_in(steady(100, 1000) + steady(9, 8000)) == [Starts { first: 0, end: 109 * 64 }]
}

test "zeros aren't learned from, even beside speech" {
  expect starts_in(steady(100, 1000) + pause(6400)) == [Starts { first: 0, end: 100 * 64 + 32 }]
}
