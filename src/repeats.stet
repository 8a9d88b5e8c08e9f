// Finds the notes and pieces that one ahead of them in a queue already holds.

part of notes

pub fn drop_repeats(edit queue: List<Note>) {
  for note in take queue.take() {
    if not queue.any(ahead => ahead.holds(note)) { queue.push(note) }
  }
}

// A copy that's covered may still have stages that the one ahead lacks, and those mustn't be lost.
fn Note.holds(self, note: Note) -> Bool {
  if @origin() != note.origin() or @start() > note.start() { return false }
  stages = @packed_stages()
  at = packed.skip_blocks(stages, 0, Int(note.start() - @start()) / block_size)
  packed.has_fronts(stages[stage_size * at..], note.packed_stages())
}
