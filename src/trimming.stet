// Shortens notes without decoding them, and without their codebooks.
//
// The later stages that stay are those of the highest level, and the earlier ones where levels are
// equal. That order doesn't depend on the size asked for or on what was cut before, which is why
// trimming twice is the same as trimming once. Nothing is sorted: one pass counts the stages of
// each rank, and a second closes the gaps in place.

part of notes

import ./stages { Level, level_count }

// Even the first stages don't fit. They need min_size bytes, with their notes' headers.
pub data NoRoom { min_size: Int }

pub NoRoom is Shown {
  fn text(self) -> Text { "can't trim to fewer than {@min_size} bytes" }
}

const rank_count = 256

type RankCounts = [Int; rank_count]

// Every stage that ranks above the level stays, and so do the first few ties, which are those at
// it.
type Cutoff { level: Level, ties: Int }

// Cuts the least helpful stages until the note fits in max_size bytes. If even its first stages
// don't fit, it fails and changes nothing.
pub fn Note.trim(edit self, max_size: Int) fails NoRoom {
  if max_size < @min_size() { fail NoRoom { min_size: @min_size() } }
  if @size() <= max_size { return }

  var counts: RankCounts = [0; rank_count]
  count_ranks(@stages, edit counts)
  var cutoff = find_cutoff(counts, (max_size - @min_size()) / stage_size)
  @cut(edit cutoff)
}

pub fn trim_queue(edit queue: [Note], max_size: Int) fails NoRoom {
  min_size = queue.sum(note => note.min_size())
  if max_size < min_size { fail NoRoom { min_size } }
  if queue.sum(note => note.size()) <= max_size { return }

  var counts: RankCounts = [0; rank_count]
  for note in queue { count_ranks(note.stages, edit counts) }
  var cutoff = find_cutoff(counts, (max_size - min_size) / stage_size)
  for edit note in queue { note.cut(edit cutoff) }
}

fn count_ranks(stages: [Stage], edit counts: RankCounts) {
  for stage in stages { counts[stage.rank()] += 1 }
}

// Returns the cutoff that keeps as many of the later stages as there's room for.
fn find_cutoff(counts: RankCounts, room: Int) -> Cutoff {
  var left = room
  for level in reverse 1..level_count {
    if counts[level] > left { return Cutoff { level, ties: left } }
    left -= counts[level]
  }

  Cutoff { level: 0, ties: left }
}

// Applies the cutoff, and counts its ties down so that it can go on to the next note.
fn Note.cut(edit self, edit cutoff: Cutoff) {
  var size = 0, ties = cutoff.ties
  for at in 0..@stages.size {
    // Each stage is copied whether or not it stays, since a branch here would be hard to predict.
    stage = @stages[at]
    @stages[size] = stage
    size += Int(Int(stage.rank()) + Int(ties > 0) > cutoff.level)
    ties -= Int(stage.rank() == cutoff.level)
  }

  @stages.truncate(size)
  cutoff.ties = ties
}
