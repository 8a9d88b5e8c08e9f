// Shortens notes without decoding them, and without their codebooks.
//
// The later stages that stay are those of the highest level, and the earlier ones where levels are
// equal. That order doesn't depend on the size asked for or on what was cut before, which is why
// trimming twice is the same as trimming once. Nothing is sorted: one pass counts the stages of
// each rank, and a second closes the gaps in place.

part of notes

import ./cutoffs { Cutoff, count_at, count_from, first_stages, in_order, is_cut_from, kept }
import ./stages { level_count }

// Even the first stages don't fit. They need min_size bytes, with their notes' headers.
pub data NoRoom { min_size: Int }

pub NoRoom is Shown {
  fn text(self) -> Text { "can't trim to fewer than {@min_size} bytes" }
}

const rank_count = 256

type RankCounts = [Int; rank_count]

// Cuts the least helpful stages until the note fits in max_size bytes. If even its first stages
// don't fit, it fails and changes nothing.
pub fn Note.trim(edit self, max_size: Int) fails NoRoom {
  claim fails == (max_size < (old self).min_size())
  claim if fails { identical(self, old self) }
  claim @is_trimmed_from(old self)
  claim if succeeds { @size() == min((old self).size(), max_size - max_size % 4) }

  proof cutoffs.cutting_nothing_is_a_cut(@stages)
  if max_size < @min_size() { fail NoRoom { min_size: @min_size() } }
  if @size() <= max_size { return }

  var counts: RankCounts = [0; rank_count]
  count_ranks(@stages, edit counts)
  var cutoff = find_cutoff(counts, (max_size - @min_size()) / stage_size)
  proof counts_add_up(@stages, counts, cutoff.level + 1)
  proof cutoffs.kept_size(@stages, cutoff.level, cutoff.ties)
  @cut(edit cutoff)
}

// Whether this is the original, with its header and first stages, after some cutoff was applied.
pub spec fn Note.is_trimmed_from(self, original: Note) -> Bool {
  @sample_count == original.sample_count
    and @loudness == original.loudness
    and @codec_id == original.codec_id
    and first_stages(@stages) == first_stages(original.stages)
    and is_cut_from(@stages, original.stages)
}

// What's left of a note depends only on its size, and not on how it got there.
pub proof fn size_decides_the_trim(original: Note, a: Note, b: Note) {
  require a.is_trimmed_from(original), b.is_trimmed_from(original), a.size() == b.size()
  claim identical(a, b)

  cutoffs.size_decides_the_cut(original.stages, a.stages, b.stages)
}

pub proof fn two_trims_are_a_trim(original: Note, once: Note, twice: Note) {
  require once.is_trimmed_from(original), twice.is_trimmed_from(once)
  claim twice.is_trimmed_from(original)

  cutoffs.two_cuts_are_a_cut(original.stages, once.stages, twice.stages)
}

proof fn counts_add_up(stages: [Stage], counts: [Int], from: Int) {
  require 0 <= from <= level_count <= counts.size
  require every level in 0..level_count { counts[level] == count_at(stages, level) }
  claim counts[from..level_count].sum() == count_from(stages, from)
  decreases level_count - from

  if from < level_count {
    counts_add_up(stages, counts, from + 1)
    cutoffs.kept_size(stages, from, 0)
  }
}

pub fn trim_queue(edit queue: [Note], max_size: Int) fails NoRoom {
  min_size = queue.sum(note => note.min_size())
  if max_size < min_size { fail NoRoom { min_size } }
  if queue.sum(note => note.size()) <= max_size { return }

  var counts: RankCounts = [0; rank_count]
  for note in queue { count_ranks(note.stages, edit counts) }
  var cutoff = find_cutoff(counts, (max_size - min_size) / stage_size)
  for edit note in queue { note.cut(edit cutoff) }
}

fn count_ranks(stages: [Stage], edit counts: RankCounts) {
  claim every rank in 0..rank_count { counts[rank] == old counts[rank] + count_at(stages, rank) }

  for stage in stages { counts[stage.rank()] += 1 }
}

// Returns the cutoff that keeps as many of the later stages as there's room for.
fn find_cutoff(counts: RankCounts, room: Int) -> Cutoff {
  require room >= 0
  claim result.ties == room - counts[result.level + 1..level_count].sum()
  claim result.ties >= 0 and (result.ties < counts[result.level] or result.level == 0)

  var left = room
  for level in reverse 1..level_count {
    invariant left >= 0 and left == room - counts[level..level_count].sum()

    if counts[level] > left { return Cutoff { level, ties: left } }
    left -= counts[level]
  }

  Cutoff { level: 0, ties: left }
}

// Applies the cutoff, and counts its ties down so that it can go on to the next note.
fn Note.cut(edit self, edit cutoff: Cutoff) {
  claim @stages == kept(old @stages, cutoff.level, old cutoff.ties)
  claim @is_trimmed_from(old self)
  claim cutoff.level == old cutoff.level
  claim cutoff.ties == old cutoff.ties - count_at(old @stages, cutoff.level)

  proof cutoffs.keeps_first_stages(@stages, cutoff.level, cutoff.ties)
  proof cutoffs.keeps_the_order(@stages, cutoff.level, cutoff.ties)
  spec original = @stages
  var size = 0, ties = cutoff.ties
  for at in 0..@stages.size {
    invariant 0 <= size <= at and @stages.size == original.size
    invariant every i in at..original.size { @stages[i] == original[i] }
    invariant ties == cutoff.ties - count_at(original[..at], cutoff.level)
    invariant @stages[..size] == kept(original[..at], cutoff.level, cutoff.ties)

    // Each stage is copied whether or not it stays, since a branch here would be hard to predict.
    stage = @stages[at]
    @stages[size] = stage
    size += Int(Int(stage.rank()) + Int(ties > 0) > cutoff.level)
    ties -= Int(stage.rank() == cutoff.level)
  }

  @stages.truncate(size)
  cutoff.ties = ties
}
