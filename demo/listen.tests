import server/scenarios { CommandResult, read_file_bytes, run_command }

fn wav_of(samples: List<i16>) -> List<u8> { wav.encode(Sound { sample_rate: 8000, samples }) }

// Runs the demo on a simulated machine, and returns how it ended and the sound that it saved.
fn listen(message: List<i16>) -> (CommandResult, List<i16>) {
  var ended = CommandResult {}, saved = List<u8>()
  (sent, recording) = (wav_of(message), wav_of([1000]))
  scenarios.run(main, autostart: false, files: [("sent", sent), ("recording", recording)], () => {
    ended = run_command("--message sent --bytes 4000 --out heard recording")
    saved = read_file_bytes("heard") else panic("the demo saved nothing")
  })

  (ended, wav.decode(saved).samples)
}

test "a silent message is called silent, and is still saved" with scenarios {
  (ended, heard) = listen(List.filled(8000, i16(0)))
  expect ended == CommandResult { stdout: "kept 516 of 516 bytes, the message is silent\n" }
  expect heard == List.filled(8000, i16(0))
}

test "an empty message is called silent, and is still saved" with scenarios {
  (ended, heard) = listen([])
  expect ended == CommandResult { stdout: "kept 16 of 16 bytes, the message is silent\n" }
  expect heard.is_empty()
}

test "what the demo says of a message is true of the sound that it saves" with scenarios {
  amplitude = each(0, 1, 1000, -32768)
  message = List.filled_by(each(1, 2, 65), i => i16(amplitude / (1 + i % 5)))
  (ended, heard) = listen(message)
  (_, said) = ended.stdout.cut_text(" bytes, ")

  if message.all(sample => sample == 0) {
    expect said == "the message is silent\n" and heard == message
  } else if heard == message {
    expect said == "the message arrives exactly\n"
  } else {
    figure = said?.strip_suffix(" dB above the noise\n")?.to_float()
    expect figure is some(decibels)
      and (decibels - voices.signal_to_noise(message, heard)).abs() <= 0.05
  }
}
