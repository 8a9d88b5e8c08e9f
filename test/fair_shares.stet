// Checks how two notes share a link, with the demo's codec, when one has a knock or a pause in it.

import error
import voicetrim { Codec, Note, TrainingOptions }
import ../demo/voices { babble, sample_rate, signal_to_noise }
import ../tests/mishaps { knock, pause }

const seconds = 10
const margin = 200

data Case { name: Text, samples: List<i16>, speech_start: Size = 0, link_bytes: Int = 20_000 }

fn quality(codec: Codec, note: Note, samples: [i16], speech_start: Size) -> F64 {
  (start, end) = (speech_start + margin, speech_start + seconds * sample_rate - margin)
  signal_to_noise(samples[start..end], codec.decode(note)[start..end])
}

// How well each note's speech arrives, when the case's note waits behind one of plain speech.
fn qualities(codec: Codec, speech: [i16], case: Case) -> [F64; 2] {
  var queue: List<Note> = [codec.encode(speech), codec.encode(case.samples)]
  voicetrim.trim_queue(edit queue, case.link_bytes)
  [quality(codec, queue[0], speech, 0), quality(codec, queue[1], case.samples, case.speech_start)]
}

// Each case comes with the decibels by which it may change either note.
fn cases(speaker: Int, speech: List<i16>) -> List<(Case, F64)> {
  between_knocks = knock(1024) + speech + knock(1024)
  [
    (Case { name: "a short knock", samples: speech + knock(800) }, 2.0),
    (Case { name: "a long knock", samples: speech + knock(2400) }, 2.0),
    (Case { name: "two knocks", samples: between_knocks, speech_start: 1024 }, 2.0),
    (Case { name: "silence", samples: speech + pause(480_000), link_bytes: 50_000 }, 1.0),
    (Case { name: "room noise", samples: speech + pause(480_000, 8), link_bytes: 50_000 }, 1.0),
    (Case { name: "a loud voice", samples: babble(speaker, seconds, peak: 25_000.0) }, 1.0),
  ]
}

fn main() {
  recordings = List.filled_by(30, speaker => babble(speaker, seconds: 10))
  codec = voicetrim.train(recordings, TrainingOptions { max_blocks: 30_000 })

  var unfair_count = 0
  for speaker in [101, 102] {
    speech = babble(speaker, seconds, peak: 2500.0)
    baseline = qualities(codec, speech, Case { name: "a copy", samples: speech })
    for (case, tolerance) in cases(speaker, speech) {
      for i, arrived in qualities(codec, speech, case) {
        change = arrived - baseline[i]
        if change.abs() <= tolerance { continue }
        Log.line("speaker {speaker}: {case.name} changes note {i + 1} by {change.to_fixed(1)} dB")
        unfair_count += 1
      }
    }
  }

  if unfair_count > 0 { fail error.other("{unfair_count} notes got an unfair share") }
}
