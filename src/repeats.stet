// Drops the notes and pieces that one ahead of them in a queue already holds.
//
// Each is a span of blocks on one line, which has a stretch for every id. With the spans sorted by
// where they start, all that cover one come before it, and only those are compared with it.

part of notes

// This is more blocks than any note has.
const blocks_per_id = 1 << 27

// Where pieces start deep inside a note, it's marked at every so many blocks, so that it isn't
// searched from its start for each of them.
const blocks_per_mark = 64

data Span { index: Size, start: Int, end: Int }

fn drop_repeats(edit queue: List<Note>) {
  is_repeat = find_repeats(queue)
  for i, note in take queue.take() {
    if not is_repeat[i] { queue.push(note) }
  }
}

fn find_repeats(queue: [Note]) -> List<Bool> {
  is_large = totals_of(queue).size >= large_queue_size
  suspects = suspects_in(queue)
  var spans = make_each(suspects.size, is_large, i => span_of(queue, suspects[i]))
  spans.sort_by_int(span => span.start)
  skips = skips_for(spans)
  marks = make_each(spans.size, is_large, at => {
    marks_in(queue[spans[at].index].packed_stages(), marks_needed(spans[at], spans))
  })

  is_held = make_each(spans.size, is_large, at => is_held_at(at, spans, skips, marks, queue))

  var is_repeat = List.filled(queue.size, false)
  for at, span in spans { is_repeat[span.index] = is_held[at] }
  is_repeat
}

inline fn make_each<T>(count: Size, in_parallel: Bool, make: pure fn(Int) -> T) -> List<T> {
  if in_parallel { parallel.filled_by(count, make) } else { List.filled_by(count, make) }
}

// The indexes of those that share their loudness and whole length with another. A whole note's id
// takes a pass over it, and this spares most notes that.
fn suspects_in(queue: [Note]) -> List<Size> {
  var counts = Map<(u8, u32), Int>()
  for note in queue {
    counts.increment((note.loudness(), note.whole_sample_count()))
  }

  var suspects = List<Size>()
  for i, note in queue {
    if counts[(note.loudness(), note.whole_sample_count())] > 1 { suspects.push(i) }
  }

  suspects
}

fn span_of(queue: [Note], index: Size) -> Span {
  note = queue[index]
  start = blocks_per_id * Int(note.id()) + Int(note.start()) / block_size
  Span { index, start, end: start + block_count(note.sample_count) }
}

// For each span, where the run begins of those just before it that all end sooner than it does.
fn skips_for(spans: [Span]) -> List<Size> {
  var skips = List<Size>()
  for at, span in spans { skips.push(skip_back(at, span.end, spans, skips)) }
  skips
}

// Goes back from a position over the spans that end before `end`.
fn skip_back(from: Size, end: Int, spans: [Span], skips: [Size]) -> Size {
  var at = from
  while at > 0 and spans[at - 1].end < end { at = skips[at - 1] }
  at
}

// Enough to reach the last of the spans that start inside this one.
fn marks_needed(span: Span, spans: [Span]) -> Int {
  if span.end - span.start <= blocks_per_mark { return 0 }
  last = spans[spans.partition_point(other => other.start < span.end) - 1]
  (last.start - span.start) / blocks_per_mark
}

// The stages that the marked blocks begin at. The opening block needs no mark.
fn marks_in(stages: [u8], count: Int) -> List<Size> {
  var marks = List<Size>()
  for _ in 0..count {
    marks.push(packed.skip_blocks(stages, marks.last() else 0, blocks_per_mark))
  }

  marks
}

fn is_held_at(
  position: Size,
  spans: [Span],
  skips: [Size],
  marks: [List<Size>],
  queue: [Note],
) -> Bool {
  span = spans[position]
  var at = skips[position]
  while at > 0 {
    cover = spans[at - 1]
    if cover.index < span.index and queue[cover.index].holds(queue[span.index], marks[at - 1]) {
      return true
    }

    at = skip_back(at - 1, span.end, spans, skips)
  }

  false
}

// A copy that's covered may still have stages that the one ahead lacks, and those mustn't be lost.
fn Note.holds(self, covered: Note, marks: [Size]) -> Bool {
  if @codec_id != covered.codec_id or @loudness() != covered.loudness() { return false }
  if @whole_sample_count() != covered.whole_sample_count() { return false }
  stages = @packed_stages()
  block = Int(covered.start() - @start()) / block_size
  passed = marks.first_items(block / blocks_per_mark)
  at = packed.skip_blocks(stages, passed.last() else 0, block - blocks_per_mark * passed.size)
  packed.has_fronts(stages[stage_size * at..], covered.packed_stages())
}
