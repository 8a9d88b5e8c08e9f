// Checks that several cores and real vector instructions give the answers that the plain versions
// in tests/plain.tests give. The checksums are from those.

import crc
import error
import voicetrim { TrainingOptions }
import ../demo/voices

fn ensure_checksum(what: Str, bytes: [u8], expected: u32) {
  found = crc.crc32c(0, bytes)
  if found != expected {
    fail error.other("{what} changed: the checksum is {found.hex(8)}")
  }
}

// Speech with a silent pause in it. Each speaker is a quarter as loud as the last.
fn recording(speaker: Int, seconds: Size) -> List<i16> {
  speech = voices.babble(speaker, seconds, peak: 50_000.0 / 4.0.powi(speaker % 8))
  speech + List.filled(3001, i16(0)) + speech[..777]
}

fn main() {
  recordings = List.filled_by(8, speaker => recording(speaker, seconds: 2))
  codec = voicetrim.train(recordings, TrainingOptions { max_blocks: 5000, rounds: 3 })
  ensure_checksum("the codec", codec.to_bytes(), 0x33cf_7523)

  var sent = List<u8>(), played = List<u8>()
  for speaker in 8..16 {
    var note = codec.encode(recording(speaker, seconds: if speaker == 8 { 120 } else { 3 }))
    for size in [note.size(), (note.size() + note.min_size()) / 2] {
      note.trim(size)
      sent.extend(note.to_bytes())
      played.put_le16s(codec.decode(note), sample => u16.wrap(sample))
    }
  }

  ensure_checksum("the notes", sent, 0xa832_e23a)
  ensure_checksum("the sound", played, 0x201a_7f7a)
}
