// The terms that the claims on repeats use, and the lemmas that prove them.

part of notes

// Whether a single one ahead of it is from the same note, and has all of its blocks and stages.
spec fn is_repeat_at(queue: [Note], index: Int) -> Bool {
  0 <= index < queue.size and any ahead in 0..index { queue[index].is_part_of(queue[ahead], false) }
}

spec fn has_no_repeats(queue: [Note]) -> Bool {
  every i in 0..queue.size { not is_repeat_at(queue, i) }
}

pub spec fn without_repeats(queue: [Note]) -> [Note] {
  claim result.size <= queue.size
  claim queue.size == 0 or (result.size > 0 and identical(result[0], queue[0]))

  last = queue.last() else return []
  ahead = without_repeats(queue[..queue.size - 1])
  if is_repeat_at(queue, queue.size - 1) { ahead } else { ahead + [last] }
}

proof fn what_stays_holds_the_rest(queue: [Note]) {
  claim every note in without_repeats(queue) { queue.has(note) }
  claim every note in queue { is_part_of_one(note, without_repeats(queue), false) }

  if queue.last() is some(last) {
    ahead = queue[..queue.size - 1]
    what_stays_holds_the_rest(ahead)
    if ahead.first_where(note => last.is_part_of(note, false)) is some(cover)
        and without_repeats(ahead).first_where(note => cover.is_part_of(note, false))
          is some(kept) {
      prove last.is_part_of(kept, false)
    } else {
      prove last.is_part_of(last, false)
    }
  }
}

pub proof fn dropping_loses_nothing(queue: [Note]) {
  claim every note in queue { is_part_of_one(note, without_repeats(queue), false) }
  claim make_up(without_repeats(queue), queue, true)

  what_stays_holds_the_rest(queue)
}

// Whether the indexes rise, and include both of any two notes that have one id.
spec fn are_suspects_in(indexes: [Size], queue: [Note]) -> Bool {
  every at, index in indexes {
    index < queue.size and every k in 0..at { indexes[k] < index }
  }
    and every i, note in queue {
      every j in 0..i {
        note.id() != queue[j].id() or (indexes.has(i) and indexes.has(j))
      }
    }
}

spec fn Span.is_in(self, queue: [Note]) -> Bool {
  @index < queue.size
    and @start == blocks_per_id * Int(queue[@index].whole_id()) + queue[@index].first_block()
    and @end == blocks_per_id * Int(queue[@index].whole_id()) + queue[@index].end_block()
}

// Whether the spans are sorted by their starts, and else as in the queue.
spec fn are_sorted_in(spans: [Span], queue: [Note]) -> Bool {
  every span in spans { span.is_in(queue) } and every at, span in spans {
    every k in 0..at {
      spans[k].start < span.start or (spans[k].start == span.start and spans[k].index < span.index)
    }
  }
}

spec fn has_span_at(spans: [Span], index: Int) -> Bool {
  any span in spans { span.index == index }
}

spec fn has_each_suspect(spans: [Span], queue: [Note]) -> Bool {
  every i, note in queue {
    every j in 0..i {
      note.id() != queue[j].id() or (has_span_at(spans, i) and has_span_at(spans, j))
    }
  }
}

spec fn are_skips_for(skips: [Size], spans: [Span]) -> Bool {
  skips.size <= spans.size and every at, skip in skips {
    skip <= at and every k in skip..at { spans[k].end < spans[at].end }
  }
}

spec fn are_marks_in(marks: [Size], stages: [Stage]) -> Bool {
  every k, mark in marks { stacks.begins_block(stages, mark, blocks_per_mark * (k + 1)) }
}

spec fn are_marks_for(marks: [List<Size>], spans: [Span], queue: [Note]) -> Bool {
  marks.size == spans.size and every at, span in spans {
    span.index < queue.size and are_marks_in(marks[at], queue[span.index].stages())
  }
}

spec fn Note.lies_within(self, cover: Note) -> Bool {
  @whole_id() == cover.whole_id()
    and cover.first_block() <= @first_block()
    and @end_block() <= cover.end_block()
}

spec fn Span.repeats(self, cover: Span, queue: [Note]) -> Bool {
  cover.index < @index < queue.size and queue[@index].is_part_of(queue[cover.index], false)
}

proof fn spans_nest_as_notes_do(span: Span, cover: Span, queue: [Note]) {
  require span.is_in(queue), cover.is_in(queue)
  claim (cover.start <= span.start and span.end <= cover.end)
    == queue[span.index].lies_within(queue[cover.index])
}

// Whatever holds a note is among the spans before its own.
proof fn covers_come_first(position: Int, spans: [Span], queue: [Note]) {
  require are_sorted_in(spans, queue), has_each_suspect(spans, queue), 0 <= position < spans.size

  spec span = spans[position]
  claim is_repeat_at(queue, span.index) == any k in 0..position { span.repeats(spans[k], queue) }
}
