// Shortens notes without decoding them, and without their codebooks.
//
// The later stages that stay are those of the highest level, and the earlier ones where levels are
// equal. That order doesn't depend on the size asked for or on what was cut before, which is why
// trimming twice is the same as trimming once. Nothing is sorted: one pass counts the stages of
// each rank, and a second closes the gaps in place.

part of notes

import ./cutoffs { Cutoff, count_at, count_from, first_stages, in_order, is_cut_from, kept }
import ./packed { RankCounts, rank_count }
import ./stages { level_count }

// Even the first stages don't fit. They need min_size bytes, with their notes' headers.
pub data NoRoom { min_size: Int }

pub NoRoom is Shown {
  fn text(self) -> Text { "can't trim to fewer than {@min_size} bytes" }
}

// Cuts the least helpful stages until the note fits in max_size bytes. If even its first stages
// don't fit, it fails and changes nothing.
pub fn Note.trim(edit self, max_size: Int) fails NoRoom {
  tested claim never panics
  tested claim fails == (max_size < (old self).min_size())
  tested claim if fails { identical(self, old self) }
  tested claim @is_trimmed_from(old self)
  tested claim if succeeds { @size() == min((old self).size(), max_size - max_size % 4) }

  proof cutoffs.cutting_nothing_is_a_cut(@stages())
  if max_size < @min_size() { fail NoRoom { min_size: @min_size() } }
  if @size() <= max_size { return }

  var counts: RankCounts = [0; rank_count]
  packed.count_ranks(@packed_stages(), edit counts)
  var cutoff = find_cutoff(counts, (max_size - @min_size()) / stage_size)
  proof counts_add_up(@stages(), counts, cutoff.level + 1)
  proof cutoffs.kept_size(@stages(), cutoff.level, cutoff.ties)
  @cut(edit cutoff)
}

pub fn trim_queue(edit queue: [Note], max_size: Int) fails NoRoom {
  tested claim fails == (max_size < total_min_size(old queue))
  tested claim if fails or total_size(old queue) <= max_size { identical(queue, old queue) }
  tested claim every i, note in queue { note.is_trimmed_from(old queue[i]) }

  // It fits, with no room for another stage.
  tested claim if succeeds and total_size(old queue) > max_size {
    max_size - 4 < total_size(queue) <= max_size
  }

  // One cutoff serves the whole queue, so no stage goes while one of a lower level stays.
  tested claim identical(queue, old queue) or is_cut_from(all_stages(queue), all_stages(old queue))

  prove every note in queue { note.is_trimmed_from(note) } by {
    cutoffs.cutting_nothing_is_a_cut(note.stages())
  }

  min_size = queue.sum(note => note.min_size())
  if max_size < min_size { fail NoRoom { min_size } }
  if queue.sum(note => note.size()) <= max_size { return }

  var counts: RankCounts = [0; rank_count]
  for i, note in queue {
    invariant every rank in 0..rank_count { counts[rank] == count_at(all_stages(queue[..i]), rank) }

    packed.count_ranks(note.packed_stages(), edit counts)
  }

  cutoff = find_cutoff(counts, (max_size - min_size) / stage_size)
  proof counts_add_up(all_stages(queue), counts, cutoff.level + 1)
  proof cutoffs.kept_size(all_stages(queue), cutoff.level, cutoff.ties)
  proof sizes_add_up(queue)
  cut_all(edit queue, cutoff)
  proof sizes_add_up(queue)
}

fn cut_all(edit queue: [Note], cutoff: Cutoff) {
  tested claim all_stages(queue) == kept(all_stages(old queue), cutoff.level, cutoff.ties)
  tested claim every i, note in queue { note.is_trimmed_from(old queue[i]) }

  spec original = queue
  var remaining = copy cutoff
  for i in 0..queue.size {
    // Cutting the notes in turn is the same as cutting all of their stages as one list.
    invariant all_stages(queue[..i]) == kept(all_stages(original[..i]), cutoff.level, cutoff.ties)
    invariant remaining.ties == cutoff.ties - count_at(all_stages(original[..i]), cutoff.level)

    proof cutoffs.kept_join(
      all_stages(original[..i]),
      original[i].stages(),
      cutoff.level,
      cutoff.ties,
    )
    queue[i].cut(edit remaining)
  }
}

// Returns the cutoff that keeps as many of the later stages as there's room for.
fn find_cutoff(counts: RankCounts, room: Int) -> Cutoff {
  require room >= 0
  tested claim result.ties == room - counts[result.level + 1..level_count].sum()
  tested claim result.ties >= 0 and (result.ties < counts[result.level] or result.level == 0)

  var left = room
  for level in reverse 1..level_count {
    invariant left >= 0 and left == room - counts[level..level_count].sum()

    if counts[level] > left { return Cutoff { level, ties: left } }
    left -= counts[level]
  }

  Cutoff { level: 0, ties: left }
}

// Applies the cutoff, and counts its ties down so that it can go on to the next note.
fn Note.cut(edit self, edit cutoff: Cutoff) {
  tested claim @stages() == kept((old self).stages(), cutoff.level, old cutoff.ties)
  tested claim @is_trimmed_from(old self)
  tested claim cutoff.level == old cutoff.level
  tested claim cutoff.ties == old cutoff.ties - count_at((old self).stages(), cutoff.level)

  count = packed.keep(edit @bytes[header_size..@bytes.size - checksum_size], edit cutoff)
  @bytes.truncate(header_size + stage_size * count)
  @bytes.put_le32(crc.crc32(0, @bytes))
}
