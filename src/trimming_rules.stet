// The terms that trimming's claims use, and the lemmas that prove them.

part of notes

pub spec fn total_size(queue: [Note]) -> Int { queue.sum(note => note.size()) }

pub spec fn total_min_size(queue: [Note]) -> Int { queue.sum(note => note.min_size()) }

pub spec fn all_stages(queue: [Note]) -> [Stage] {
  last = queue.last() else return []
  all_stages(queue[..queue.size - 1]) + last.stages()
}

pub proof fn a_queue_is_in_order(queue: [Note]) {
  claim in_order(all_stages(queue))

  if queue.size > 0 { a_queue_is_in_order(queue[..queue.size - 1]) }
}

spec fn Note.header(self) -> [u8] { @bytes[..header_size_for(@is_piece)] }

// Whether this is the original, with its header and first stages, after some cutoff was applied.
pub spec fn Note.is_trimmed_from(self, original: Note) -> Bool {
  @sample_count == original.sample_count
    and @loudness() == original.loudness()
    and @codec_id == original.codec_id
    and @is_piece == original.is_piece
    and @header() == original.header()
    and first_stages(@stages()) == first_stages(original.stages())
    and is_cut_from(@stages(), original.stages())
}

// What's left of a note depends only on its size, and not on how it got there.
pub proof fn size_decides_the_trim(original: Note, a: Note, b: Note) {
  require a.is_trimmed_from(original), b.is_trimmed_from(original), a.size() == b.size()
  claim identical(a, b)

  cutoffs.size_decides_the_cut(original.stages(), a.stages(), b.stages())
  packed.stages_decide_the_bytes(a.packed_stages(), b.packed_stages())
}

pub proof fn two_trims_are_a_trim(original: Note, once: Note, twice: Note) {
  require once.is_trimmed_from(original), twice.is_trimmed_from(once)
  claim twice.is_trimmed_from(original)

  cutoffs.two_cuts_are_a_cut(original.stages(), once.stages(), twice.stages())
}

// Whether each note is trimmed from its original, and one cutoff served them all.
pub spec fn are_trimmed_from(queue: [Note], original: [Note]) -> Bool {
  each_is_trimmed_from(queue, original) and is_cut_from(all_stages(queue), all_stages(original))
}

spec fn each_is_trimmed_from(queue: [Note], original: [Note]) -> Bool {
  queue.size == original.size and every i, note in queue { note.is_trimmed_from(original[i]) }
}

pub proof fn two_queue_trims_are_a_trim(original: [Note], once: [Note], twice: [Note]) {
  require are_trimmed_from(once, original), are_trimmed_from(twice, once)
  claim are_trimmed_from(twice, original)

  prove every i, note in twice { note.is_trimmed_from(original[i]) } by {
    two_trims_are_a_trim(original[i], once[i], note)
  }

  cutoffs.two_cuts_are_a_cut(all_stages(original), all_stages(once), all_stages(twice))
}

pub proof fn size_decides_the_queue(original: [Note], a: [Note], b: [Note]) {
  require are_trimmed_from(a, original), are_trimmed_from(b, original)
  require total_size(a) == total_size(b)
  claim identical(a, b)

  sizes_add_up(a)
  sizes_add_up(b)
  cutoffs.size_decides_the_cut(all_stages(original), all_stages(a), all_stages(b))
  stages_decide_the_queue(original, a, b)
}

// Each note has a known number of blocks, so there's only one way to divide the stages among them.
proof fn stages_decide_the_queue(original: [Note], a: [Note], b: [Note]) {
  require each_is_trimmed_from(a, original), each_is_trimmed_from(b, original)
  require all_stages(a) == all_stages(b)
  claim identical(a, b)

  if original.size > 0 {
    last = original.size - 1
    (front_a, front_b) = (all_stages(a[..last]), all_stages(b[..last]))
    cutoffs.as_many_blocks_reach_as_far(front_a, a[last].stages(), front_b, b[last].stages())
    cutoffs.as_many_blocks_reach_as_far(front_b, b[last].stages(), front_a, a[last].stages())
    size_decides_the_trim(original[last], a[last], b[last])
    stages_decide_the_queue(original[..last], a[..last], b[..last])
  }
}

spec fn total_overhead(queue: [Note]) -> Int { queue.sum(note => note.overhead()) }

proof fn sizes_add_up(queue: [Note]) {
  claim total_overhead(queue) % stage_size == 0
  claim total_size(queue) == total_overhead(queue) + stage_size * all_stages(queue).size
  claim total_min_size(queue)
    == total_overhead(queue) + stage_size * first_stages(all_stages(queue)).size

  if queue.size > 0 { sizes_add_up(queue[..queue.size - 1]) }
}

spec fn are_tallies_of(queue: [Note], tallies: [Tally], level: Int) -> Bool {
  tallies.size == queue.size and every i, note in queue {
    every j in 0..tally_size { tallies[i][j] == count_from(note.stages(), level + j) }
  }
}

spec fn total_at(tallies: [Tally], j: Int) -> Int {
  last = tallies.last() else return 0
  total_at(tallies[..tallies.size - 1], j) + (last.get(j) else 0)
}

spec fn can_be_added(tallies: [Tally]) -> Bool {
  every n in 0..tallies.size + 1 {
    every j in 0..tally_size { 0 <= total_at(tallies[..n], j) <= max_queue_size }
  }
}

proof fn tallies_can_be_added(queue: [Note], tallies: [Tally], level: Int) {
  require are_tallies_of(queue, tallies, level), total_size(queue) <= max_queue_size
  claim can_be_added(tallies)

  sizes_add_up(queue)
  prove every j in 0..tally_size { 0 <= total_at(tallies, j) <= max_queue_size } by {
    tallies_add_up(queue, tallies, level, j)
  }

  if queue.size > 0 {
    tallies_can_be_added(queue[..queue.size - 1], tallies[..queue.size - 1], level)
  }
}

proof fn tallies_add_up(queue: [Note], tallies: [Tally], level: Int, j: Int) {
  require are_tallies_of(queue, tallies, level), 0 <= j < tally_size
  claim total_at(tallies, j) == count_from(all_stages(queue), level + j)

  if queue.size > 0 {
    tallies_add_up(queue[..queue.size - 1], tallies[..queue.size - 1], level, j)
  }
}

// Whether each share has the cutoff's level, and the ties that the notes before it leave.
spec fn are_shares_of(cutoff: Cutoff, shares: [Cutoff], tallies: [Tally], level: Int) -> Bool {
  if shares.size != tallies.size { return false }
  last = shares.last() else return true
  earlier = tallies[..tallies.size - 1]
  j = cutoff.level - level
  are_shares_of(cutoff, shares[..shares.size - 1], earlier, level)
    and last.level == cutoff.level
    and last.ties == cutoff.ties - total_at(earlier, j) + total_at(earlier, j + 1)
}

spec fn are_cut_by(shares: [Cutoff], trimmed: [Note], original: [Note]) -> Bool {
  shares.size == trimmed.size and trimmed.size == original.size and every i, note in trimmed {
    note.stages() == kept(original[i].stages(), shares[i].level, shares[i].ties)
  }
}

// Cutting each note by its share is the same as cutting all of their stages as one list.
proof fn shares_make_one_cut(
  original: [Note],
  trimmed: [Note],
  tallies: [Tally],
  shares: [Cutoff],
  level: Int,
  cutoff: Cutoff,
) {
  require are_tallies_of(original, tallies, level), 0 <= cutoff.level - level < tally_size - 1
  require are_shares_of(cutoff, shares, tallies, level), are_cut_by(shares, trimmed, original)
  claim all_stages(trimmed) == kept(all_stages(original), cutoff.level, cutoff.ties)

  if original.size > 0 {
    last = original.size - 1
    earlier = original[..last]
    shares_make_one_cut(earlier, trimmed[..last], tallies[..last], shares[..last], level, cutoff)
    tallies_add_up(earlier, tallies[..last], level, cutoff.level - level)
    tallies_add_up(earlier, tallies[..last], level, cutoff.level - level + 1)
    cutoffs.kept_size(all_stages(earlier), cutoff.level, cutoff.ties)
    cutoffs.kept_join(all_stages(earlier), original[last].stages(), cutoff.level, cutoff.ties)
  }
}
