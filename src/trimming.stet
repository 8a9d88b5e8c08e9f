// Shortens notes without decoding them, and without their codebooks.
//
// The stages that stay are those of the highest rank, and the earlier ones where ranks are equal.
// That order doesn't depend on the size asked for or on what was cut before, which is why trimming
// twice is the same as trimming once. Nothing is sorted: one pass counts the stages of each rank,
// and a second closes the gaps in place.

part of notes

// Even the first stages don't fit. They need min_size bytes, with their notes' headers.
pub data NoRoom { min_size: Int }

pub NoRoom is Shown {
  fn text(self) -> Text { "can't trim to fewer than {@min_size} bytes" }
}

const rank_count = 256

type RankCounts = [Int; rank_count]

// Every stage above the rank stays, and so do the first few ties, which are the stages at it.
type Cutoff { rank: u8, ties: Int }

// Cuts the least helpful stages until the note fits in max_size bytes.
pub fn Note.trim(edit self, max_size: Int) fails NoRoom {
  if max_size < @min_size() { fail NoRoom { min_size: @min_size() } }
  if @size() <= max_size { return }

  var counts: RankCounts = [0; rank_count]
  count_ranks(@stages, edit counts)
  var cutoff = find_cutoff(counts, (max_size - overhead) / stage_size)
  cut(edit @stages, edit cutoff)
}

// Cuts the least helpful stages, whichever notes they're in, until the notes' sizes add up to at
// most max_size bytes.
pub fn trim_queue(edit queue: [Note], max_size: Int) fails NoRoom {
  min_size = queue.sum(note => note.min_size())
  if max_size < min_size { fail NoRoom { min_size } }
  if queue.sum(note => note.size()) <= max_size { return }

  var counts: RankCounts = [0; rank_count]
  for note in queue { count_ranks(note.stages, edit counts) }
  var cutoff = find_cutoff(counts, (max_size - overhead * queue.size) / stage_size)
  for edit note in queue { cut(edit note.stages, edit cutoff) }
}

fn count_ranks(stages: [Stage], edit counts: RankCounts) {
  for stage in stages { counts[stage.rank()] += 1 }
}

// Returns the cutoff that keeps as many of the counted stages as there's room for.
fn find_cutoff(counts: RankCounts, room: Int) -> Cutoff {
  var left = room
  for rank in reverse 1..rank_count {
    if counts[rank] > left { return Cutoff { rank: u8(rank), ties: left } }
    left -= counts[rank]
  }

  Cutoff { rank: 0, ties: left }
}

// Applies the cutoff, and counts its ties down so that it can go on to the next note.
fn cut(edit stages: List<Stage>, edit cutoff: Cutoff) {
  var size = 0, ties = cutoff.ties
  for at in 0..stages.size {
    // Each stage is copied whether or not it stays, since a branch here would be hard to predict.
    stage = stages[at]
    stages[size] = stage
    size += Int(Int(stage.rank()) + Int(ties > 0) > cutoff.rank)
    ties -= Int(stage.rank() == cutoff.rank)
  }

  stages.truncate(size)
  cutoff.ties = ties
}
