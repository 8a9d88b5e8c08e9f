// Drops the notes and pieces that one ahead of them in a queue already holds.
//
// Each is a span of blocks on one line, which has a stretch for every id. With the spans sorted by
// where they start, all that cover one come before it, and only those are compared with it.

part of notes

// This is more blocks than any note has.
const blocks_per_id = 1 << 27

// Where pieces start deep inside a note, it's marked at every so many blocks, so that it isn't
// searched from its start for each of them.
const blocks_per_mark = 64

data Span { index: Size, start: Int, end: Int }

pub fn drop_repeats(edit queue: List<Note>) {
  claim never panics except [exceeds_any_memory]
  claim identical(queue, without_repeats(old queue))
  claim if has_no_repeats(old queue) { identical(queue, old queue) }

  // Every stage that's dropped is still in one that stays.
  claim every note in old queue { is_part_of_one(note, queue, false) }

  proof dropping_loses_nothing(queue)
  is_repeat = find_repeats(queue, Workload.of_bytes(totals_of(queue).size))
  for i, note in take queue.take() {
    invariant identical(queue, without_repeats((old queue)[..i]))

    if not is_repeat[i] { queue.push(note) }
  }
}

fn find_repeats(queue: [Note], workload: Workload) -> List<Bool> {
  claim never panics
  claim result.size == queue.size
    and every i in 0..queue.size { result[i] == is_repeat_at(queue, i) }

  spans = sorted_spans(queue, workload)
  skips = skips_for(spans)
  marks = workload.filled_by(spans.size, at => {
    marks_in(queue[spans[at].index].packed_stages(), marks_needed(at, spans))
  })

  is_held = workload.filled_by(spans.size, at => is_held_at(at, spans, skips, marks, queue))
  prove every at, span in spans { is_held[at] == is_repeat_at(queue, span.index) } by {
    covers_come_first(at, spans, queue)
  }

  var is_repeat = List.filled(queue.size, false)
  for at, span in spans {
    invariant is_repeat.size == queue.size
    invariant every i in 0..queue.size { not is_repeat[i] or is_repeat_at(queue, i) }
    invariant every k in 0..at {
      is_repeat[spans[k].index] == is_repeat_at(queue, spans[k].index)
    }

    is_repeat[span.index] = is_held[at]
  }

  is_repeat
}

fn sorted_spans(queue: [Note], workload: Workload) -> List<Span> {
  claim never panics
  claim are_sorted_in(result, queue) and has_each_suspect(result, queue)

  suspects = suspects_in(queue)
  var spans = workload.filled_by(suspects.size, i => span_of(queue, suspects[i]))
  prove every i, span in spans { span.index == suspects[i] and span.is_in(queue) }
  prove has_each_suspect(spans, queue)
  spans.sort_by_int(span => span.start)
  spans
}

// The indexes of those that share their id with another. Only these need sorting.
fn suspects_in(queue: [Note]) -> List<Size> {
  claim never panics
  claim are_suspects_in(result, queue)

  var counts = Map<u32, Int>()
  for at, note in queue {
    invariant every _, count in counts { count >= 1 }
    invariant every i in 0..at {
      counts.has(queue[i].id())
        and every j in 0..i { queue[i].id() != queue[j].id() or counts[queue[i].id()] > 1 }
    }

    counts.increment(note.id())
  }

  var suspects = List<Size>()
  for i, note in queue {
    invariant every at, index in suspects {
      index < i and every k in 0..at { suspects[k] < index }
    }

    invariant every j in 0..i { counts[queue[j].id()] <= 1 or suspects.has(j) }

    if counts[note.id()] > 1 { suspects.push(i) }
  }

  suspects
}

fn span_of(queue: [Note], index: Size) -> Span {
  proved require index < queue.size
  claim never panics
  claim result.index == index and result.is_in(queue)

  note = queue[index]
  start = blocks_per_id * Int(note.id()) + Int(note.start()) / block_size
  Span { index, start, end: start + block_count(note.sample_count) }
}

// For each span, how far back a search may skip, since all in between end sooner than it does.
fn skips_for(spans: [Span]) -> List<Size> {
  claim never panics
  claim result.size == spans.size and are_skips_for(result, spans)

  var skips = List<Size>()
  for at, span in spans { skips.push(skip_back(at, span.end, spans, skips)) }
  skips
}

// Goes back from a position over the spans that end before `end`.
fn skip_back(from: Size, end: Int, spans: [Span], skips: [Size]) -> Size {
  proved require from <= skips.size, are_skips_for(skips, spans)
  claim never panics
  claim result <= from and every k in result..from { spans[k].end < end }
  claim result == 0 or spans[result - 1].end >= end

  var at = from
  while at > 0 and spans[at - 1].end < end { at = skips[at - 1] }
  at
}

// Enough to reach the last of the spans that start inside this one.
fn marks_needed(position: Size, spans: [Span]) -> Int {
  span = spans[position]
  if span.end - span.start <= blocks_per_mark { return 0 }
  last = spans[position + spans[position + 1..].partition_point(other => other.start < span.end)]
  (last.start - span.start) / blocks_per_mark
}

// The stages that the marked blocks begin at. The opening block needs no mark.
fn marks_in(stages: [u8], count: Int) -> List<Size> {
  claim are_marks_in(result, packed.unpack(stages))

  var marks = List<Size>()
  for _ in 0..count {
    marks.push(packed.skip_blocks(stages, marks.last() else 0, blocks_per_mark))
  }

  marks
}

// Tries the spans that cover this one, nearest first, since a repeat is usually next to its twin.
fn is_held_at(
  position: Size,
  spans: [Span],
  skips: [Size],
  marks: [List<Size>],
  queue: [Note],
) -> Bool {
  proved require position < spans.size, are_sorted_in(spans, queue)
  proved require skips.size == spans.size, are_skips_for(skips, spans)
  proved require are_marks_for(marks, spans, queue)
  claim never panics
  claim result == any k in 0..position { spans[position].repeats(spans[k], queue) }

  span = spans[position]
  var at = skip_back(position, span.end, spans, skips)
  while at > 0 {
    invariant at <= position and (at == 0 or spans[at - 1].end >= span.end)
    invariant every k in at..position { not span.repeats(spans[k], queue) }
    decreases at

    cover = spans[at - 1]
    proof spans_nest_as_notes_do(span, cover, queue)
    if cover.index < span.index and queue[cover.index].holds(queue[span.index], marks[at - 1]) {
      return true
    }

    at = skip_back(at - 1, span.end, spans, skips)
  }

  false
}

// A copy that's covered may still have stages that the one ahead lacks, and those mustn't be lost.
fn Note.holds(self, covered: Note, marks: [Size]) -> Bool {
  proved require covered.lies_within(self), are_marks_in(marks, @stages())
  claim never panics
  claim result == covered.is_part_of(self, false)

  if @origin() != covered.origin() { return false }
  stages = @packed_stages()
  block = Int(covered.start()) / block_size - Int(@start()) / block_size
  passed = marks.first_items(block / blocks_per_mark)
  at = packed.skip_blocks(stages, passed.last() else 0, block - blocks_per_mark * passed.size)
  proof cutoffs.counts_at_the_ends(@stages())
  proof cutoffs.counts_at_the_ends(covered.stages())
  proof packed.unpacks_a_part(stages, at, @stages().size)
  proof stacks.finds_the_fronts(@stages(), at, block, covered.stages())
  packed.has_fronts(stages[stage_size * at..], covered.packed_stages())
}
