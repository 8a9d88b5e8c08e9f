// Rules about several calls, as functions that make them. Nothing imports this file.

import ./src/notes { Note }

pub fn trimming_twice_is_trimming_once(note: Note, first_size: Int, second_size: Int) -> Bool {
  claim fails == (min(first_size, second_size) < note.min_size())
  claim if succeeds { result }

  var once = copy note, twice = copy note
  once.trim(min(first_size, second_size))
  twice.trim(first_size)
  spec halfway = twice
  twice.trim(second_size)

  proof notes.two_trims_are_a_trim(note, halfway, twice)
  proof notes.size_decides_the_trim(note, once, twice)
  twice.to_bytes() == once.to_bytes()
}

pub fn a_note_reads_back(note: Note) -> Note {
  claim succeeds and identical(result, note)

  Note.from_bytes(note.to_bytes())
}
