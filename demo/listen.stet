// Lets you hear what trimming does to your own voice.

import cli
import error
import io
import voicetrim
import ./voices
import ./wav { Sound }

// Trains on some recordings, then codes a message, trims it and saves what the receiver would hear.
// The files are 16-bit mono WAV, all at one sample rate.
data Listen {
  message: cli.File,           // the sound to send
  bytes: Size,                 // the size to trim it to
  out: cli.File,               // where to save what arrives
  recordings: List<cli.File>,  // speech to train on
}

Listen is cli.Cli { recordings as "RECORDING" }

fn read_sound(file: cli.File) -> Sound {
  bytes = io.read(file.path())
  wav.decode(bytes) catch problem { fail error.other("can't use {file.path()}: {problem}") }
}

// There's no ratio to give unless there's both a signal and some noise.
fn describe_quality(sent: [i16], played: [i16]) -> Text {
  if sent.all(sample => sample == 0) { return "the message is silent" }
  if played == sent { return "the message arrives exactly" }
  "{voices.signal_to_noise(sent, played).to_fixed(1)} dB above the noise"
}

fn main() -> u8 {
  options = cli.read<Listen>("listen") catch e { return cli.report(e) }
  Sound { sample_rate, samples } = read_sound(options.message)
  recordings = options.recordings.map(file => {
    recording = read_sound(file)
    if recording.sample_rate != sample_rate {
      fail error.other("{file.path()} isn't at the message's rate of {sample_rate} Hz")
    }

    recording.samples
  })

  codec = voicetrim.train(recordings)
  var note = codec.encode(samples)
  whole_size = note.size()
  note.trim(options.bytes)
  played = codec.decode(note)

  io.save(options.out.path(), wav.encode(Sound { sample_rate, samples: played }))
  Console.print("kept {note.size()} of {whole_size} bytes, {describe_quality(samples, played)}")
  0
}
