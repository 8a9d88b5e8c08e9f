// There are ten first stages, and two later ones at each level.
fn tally_from(level: Level) -> Tally {
  var tally: Tally = [0; tally_size]
  for j in 0..tally_size { tally[j] = 10 + 2 * max(level_count - level - j, 0) }
  tally
}

fn tallies_to_find(level: Level, guess: Level) -> Int {
  var search = Search(tally_from(level)[0] - 1, guess), tallies = 0
  loop {
    tallies += 1
    cutoff = search.narrow(tally_from(search.level)) else continue
    expect cutoff == Cutoff { level, ties: 1 }
    return tallies
  }
}

test "a close guess takes one tally, and the worst takes seven" {
  for level in 0..level_count {
    for guess in 0..level_count {
      expect tallies_to_find(level, guess) <= if (guess - level).abs() <= 1 { 1 } else { 7 }
    }
  }
}
