// Shortens notes without decoding them, and without their codebooks.
//
// The later stages that stay are those of the highest level, and the earlier ones where levels are
// equal. That order doesn't depend on the size asked for or on what was cut before, which is why
// trimming twice is the same as trimming once. Nothing is sorted: a search counts stages to find
// the cutoff, and one more pass closes the gaps in place.

part of notes

import ./cutoffs { Cutoff, count_at, count_from, first_stages, in_order, is_cut_from, kept }
import ./packed { Tally, row_size, tally_size }
import ./searches { Search }
import ./stacks
import ./stages { Level, level_count }
import ./workloads { Workload }

// Even the first stages don't fit. They need min_size bytes, with their notes' headers.
pub data NoRoom { min_size: Int }

pub NoRoom is Shown {
  fn text(self) -> Text { "can't trim to fewer than {@min_size} bytes" }
}

// No machine can address more bytes than this. A proof has to be told so, or a queue's sizes and
// counts might overflow.
const max_queue_size = 1 << 56

// Cuts the least helpful stages until the note fits in max_size bytes. If even its first stages
// don't fit, it fails and changes nothing.
pub fn Note.trim(edit self, max_size: Int) fails NoRoom {
  claim never panics
  claim terminates
  claim fails == (max_size < (old self).min_size())
  claim if fails NoRoom { min_size } { min_size == (old self).min_size() }
  claim if fails { identical(self, old self) }
  claim @is_trimmed_from(old self)
  claim cutoffs.lost_only_the_lowest(@stages(), (old self).stages())
  claim stacks.lost_only_the_last(@stages(), (old self).stages())
  claim if succeeds { @size() == min((old self).size(), max_size - max_size % 4) }

  proof cutoffs.cutting_nothing_is_a_cut(@stages())
  if max_size < @min_size() { fail NoRoom { min_size: @min_size() } }
  if @size() <= max_size { return }

  var search = Search((max_size - @overhead()) / stage_size)
  proof cutoffs.counts_at_the_ends(@stages())
  loop {
    invariant search.surrounds_cutoff_of(@stages())
    decreases search.high - search.low

    proof searches.counts_fall(@stages(), search.high + 1, search.level + tally_size - 1)
    cutoff = search.narrow(packed.tally(@packed_stages(), search.level)) else continue
    proof cutoffs.kept_size(@stages(), cutoff.level, cutoff.ties)
    spec original = @stages()
    @cut(cutoff)
    proof cutoffs.a_cut_loses_the_lowest(@stages(), original)
    proof stacks.a_cut_loses_the_last(@stages(), original)
    return
  }
}

pub fn trim_queue(edit queue: [Note], max_size: Int) fails NoRoom {
  claim never panics except [exceeds_any_memory]
  claim terminates
  claim fails == (max_size < total_min_size(old queue))
  claim if fails NoRoom { min_size: needed } { needed == total_min_size(old queue) }
  claim if fails or total_size(old queue) <= max_size { identical(queue, old queue) }
  claim are_trimmed_from(queue, old queue)
  claim if succeeds {
    total_size(queue) == min(total_size(old queue), max_size - max_size % 4)
  }

  prove every note in queue { note.is_trimmed_from(note) } by {
    cutoffs.cutting_nothing_is_a_cut(note.stages())
  }

  Totals { size, min_size, overhead } = totals_of(queue)
  proof sizes_add_up(queue)
  prove total_min_size(queue) <= size
  proof cutoffs.cutting_nothing_is_a_cut(all_stages(queue))
  if max_size < min_size { fail NoRoom { min_size } }
  if size <= max_size { return }

  room = (max_size - overhead) / stage_size
  workload = Workload.of_bytes(size)
  var search = match workload {
    :small => Search(room)
    :large => Search(room, guess_level(queue, room))
  }

  proof cutoffs.counts_at_the_ends(all_stages(queue))
  loop {
    invariant search.surrounds_cutoff_of(all_stages(queue))
    decreases search.high - search.low

    level = search.level
    tallies = tally_each(queue, level, workload)
    prove every j in 0..tally_size {
      total_at(tallies, j) == count_from(all_stages(queue), level + j)
    } by {
      tallies_add_up(queue, tallies, level, j)
    }

    proof tallies_can_be_added(queue, tallies, level)
    cutoff = search.narrow(total_of(tallies)) else continue
    spec original = queue
    proof cutoffs.kept_size(all_stages(queue), cutoff.level, cutoff.ties)
    shares = share_out(cutoff, tallies, level)
    cut_each(edit queue, shares, workload)
    proof shares_make_one_cut(original, queue, tallies, shares, level, cutoff)
    proof sizes_add_up(queue)
    return
  }
}

data Totals { size: Int, min_size: Int, overhead: Int }

// A pass for each of these would slow down a queue of tiny notes.
fn totals_of(queue: [Note]) -> Totals {
  claim never panics except [exceeds_any_memory]
  claim result.size == total_size(queue) and result.size <= max_queue_size
  claim result.min_size == total_min_size(queue)
  claim result.overhead == total_overhead(queue)

  var size = 0, min_size = 0, overhead = 0
  for note in queue {
    invariant 0 <= overhead <= min_size <= size <= max_queue_size

    size += note.size()
    min_size += note.min_size()
    overhead += note.overhead()
    if size > max_queue_size { exceeds_any_memory(queue) }
  }

  Totals { size, min_size, overhead }
}

// This is trimming's only panic, and a caller has to prove that no real queue leads here.
pub fn exceeds_any_memory(queue: [Note]) -> never {
  proved require total_size(queue) > 1 << 56

  panic("{queue.size} notes can't take more bytes than a machine can address")
}

// Estimates the cutoff's level from evenly spaced rows. A bad guess only costs time.
fn guess_level(queue: [Note], room: Int) -> Level {
  proved require total_size(queue) <= max_queue_size
  claim never panics

  proof sizes_add_up(queue)
  overhead = queue.sum(note => note.overhead())
  stage_count = (queue.sum(note => note.size()) - overhead) / stage_size
  spacing = 1 + stage_count.isqrt() / row_size

  // The last count is of the first stages.
  var counts = [0; level_count + 1], at = 0
  for n, note in queue {
    invariant every count in counts { count >= 0 }
    invariant counts.sum() <= total_size(queue[..n])
    invariant -row_size <= at <= spacing * row_size

    bytes = note.packed_stages()
    count = packed.count(bytes)
    prove total_size(queue[..n]) + count <= total_size(queue[..n + 1]) <= total_size(queue)
    while at < count {
      invariant every each in counts { each >= 0 }
      invariant counts.sum() <= total_size(queue[..n]) + min(max(at, 0), count)
      invariant -row_size <= at <= count + spacing * row_size

      for i in max(at, 0)..min(at + row_size, count) {
        invariant every each in counts { each >= 0 }
        invariant counts.sum() <= total_size(queue[..n]) + i

        counts[min(Int(packed.stage_at(bytes, i).rank()), level_count)] += 1
      }

      if at + row_size > count { break }  // The rest of the row is in the next note.
      at += spacing * row_size
    }

    at -= count
  }

  // Each stage that was counted stands for `spacing` of them.
  var counted = counts[level_count]
  for level in reverse 0..level_count {
    invariant counted == counts[level..].sum()

    counted += counts[level]
    if counted > room / spacing { return level }
  }

  0
}

fn tally_each(queue: [Note], level: LeastLevel, workload: Workload) -> List<Tally> {
  claim are_tallies_of(queue, result, level)

  workload.filled_by(queue.size, i => packed.tally(queue[i].packed_stages(), level))
}

fn total_of(tallies: [Tally]) -> Tally {
  proved require can_be_added(tallies)
  claim never panics
  claim every j in 0..tally_size { result[j] == total_at(tallies, j) }

  var total: Tally = [0; tally_size]
  for tally in tallies {
    for j in 0..tally_size { total[j] += tally[j] }
  }

  total
}

// Gives each note the ties that those before it leave.
fn share_out(cutoff: Cutoff, tallies: [Tally], tallied_from: Level) -> List<Cutoff> {
  require 0 <= cutoff.level - tallied_from < tally_size - 1
  proved require can_be_added(tallies), 0 <= cutoff.ties <= max_queue_size
  claim never panics
  claim are_shares_of(cutoff, result, tallies, tallied_from)

  j = cutoff.level - tallied_from
  var shares = List<Cutoff>(), ties = cutoff.ties
  for i, tally in tallies {
    // The stages at the level are those that reach it, less those that reach the next.
    invariant ties == cutoff.ties - total_at(tallies[..i], j) + total_at(tallies[..i], j + 1)

    shares.push(Cutoff { level: cutoff.level, ties })
    ties -= tally[j] - tally[j + 1]
  }

  shares
}

fn cut_each(edit queue: [Note], shares: [Cutoff], workload: Workload) {
  require shares.size == queue.size
  claim are_cut_by(shares, queue, old queue)
  claim every i, note in queue { note.is_trimmed_from(old queue[i]) }

  workload.edit_each(edit queue, (i, edit note) => note.cut(shares[i]))
}

fn Note.cut(edit self, cutoff: Cutoff) {
  claim @stages() == kept((old self).stages(), cutoff.level, cutoff.ties)
  claim @is_trimmed_from(old self)

  proof cutoffs.keeps_first_stages(@stages(), cutoff.level, cutoff.ties)
  proof cutoffs.keeps_the_order(@stages(), cutoff.level, cutoff.ties)
  cut_bytes(edit @bytes, header_size_for(@is_piece), cutoff)
}

fn cut_bytes(edit bytes: List<u8>, start: Size, cutoff: Cutoff) {
  proved require is_sealed(bytes), start == header_size_in(bytes)
  claim never panics
  claim is_sealed(bytes) and every i in 0..start { bytes[i] == old bytes[i] }
  claim stages_in(bytes) == kept(stages_in(old bytes), cutoff.level, cutoff.ties)

  old_end = bytes.size - checksum_size
  spec original = bytes[start..old_end]
  count = packed.keep(edit bytes[start..old_end], cutoff)
  spec compacted = bytes[start..old_end]
  end = start + stage_size * count
  if end == old_end {
    proof cutoffs.shorter_or_same(packed.unpack(original), cutoff.level, cutoff.ties)
    proof packed.stages_decide_the_bytes(compacted, original)
    return
  }

  bytes.truncate(end)
  bytes.put_le32(crc.crc32(0, bytes))
}
