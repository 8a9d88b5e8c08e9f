// What the tests, the scripts and the benchmarks share for handling notes.

import error
import voicetrim { LeastLevel, Note }
import ./plain_pieces { PlainNote }

// A script has this in place of `expect`.
pub fn ensure(holds: Bool, rule: Str) {
  if not holds { fail error.other("broken rule: {rule}") }
}

// A plain note shares no code with the package, so these go through its bytes.
pub fn to_note(plain: PlainNote) -> Note { Note.from_bytes(plain.to_bytes()) }

pub fn to_notes(plain: [PlainNote]) -> List<Note> { plain.map(note => to_note(note)) }

pub fn to_plain(whole: Note) -> PlainNote { PlainNote.from_bytes(whole.to_bytes()) }

// Sends over links of one size until nothing waits, and returns what arrives over each link.
pub fn send_all(take queue: List<Note>, link_bytes: Int, level: LeastLevel) -> List<List<Note>> {
  var links = List<List<Note>>()
  while queue.size > 0 {
    sent = voicetrim.send(edit queue, link_bytes, level).map(note => note.to_bytes())
    ensure(0 < sent.sum(bytes => bytes.size) <= link_bytes, "something is sent, and it fits")
    links.push(sent.map(bytes => Note.from_bytes(bytes)))
  }

  links
}
