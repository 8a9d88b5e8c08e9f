// The terms that trimming's claims use, and the lemmas that prove them.

part of notes

spec fn total_size(queue: [Note]) -> Int { queue.sum(note => note.size()) }

spec fn total_min_size(queue: [Note]) -> Int { queue.sum(note => note.min_size()) }

spec fn all_stages(queue: [Note]) -> [Stage] {
  last = queue.last() else return []
  all_stages(queue[..queue.size - 1]) + last.stages()
}

// Whether this is the original, with its header and first stages, after some cutoff was applied.
pub spec fn Note.is_trimmed_from(self, original: Note) -> Bool {
  @sample_count == original.sample_count
    and @loudness() == original.loudness()
    and @codec_id == original.codec_id
    and first_stages(@stages()) == first_stages(original.stages())
    and is_cut_from(@stages(), original.stages())
}

// What's left of a note depends only on its size, and not on how it got there.
pub proof fn size_decides_the_trim(original: Note, a: Note, b: Note) {
  require a.is_trimmed_from(original), b.is_trimmed_from(original), a.size() == b.size()
  claim identical(a, b)

  cutoffs.size_decides_the_cut(original.stages(), a.stages(), b.stages())
}

pub proof fn two_trims_are_a_trim(original: Note, once: Note, twice: Note) {
  require once.is_trimmed_from(original), twice.is_trimmed_from(once)
  claim twice.is_trimmed_from(original)

  cutoffs.two_cuts_are_a_cut(original.stages(), once.stages(), twice.stages())
}

pub proof fn sizes_add_up(queue: [Note]) {
  claim total_size(queue) == overhead * queue.size + stage_size * all_stages(queue).size
  claim total_min_size(queue)
    == overhead * queue.size + stage_size * first_stages(all_stages(queue)).size

  if queue.size > 0 { sizes_add_up(queue[..queue.size - 1]) }
}
