// A codec and a note that were written when a note's loudness was the mean of all its blocks. They
// stand for those that handsets and relays already hold, so never write them again.

import crc
import voicetrim { Codec, Note }
import ../demo/voices { babble, signal_to_noise }
import ./sounds { knock, noise, pause }

// The first two stages of the codec that demo/main.stet trained.
const old_codec: [u8] = embed "old_files/codec.bin"

// Ten seconds of soft speech, and then a knock.
const old_note: [u8] = embed "old_files/note.bin"

test "an old note trims and plays exactly as it did" {
  codec = Codec.from_bytes(old_codec)
  for (size, bytes_checksum, sound_checksum) in [
    (old_note.size, 0x2643_0075, 0x4184_29d9),
    (10_000, 0x8947_5aa7, 0x2625_aed4),
    (7000, 0x24e6_1d5b, 0x8c71_0204),
  ] {
    var note = Note.from_bytes(old_note), played = List<u8>()
    note.trim(size)
    played.put_le16s(codec.decode(note), sample => u16.wrap(sample))
    expect crc.crc32c(0, note.to_bytes()) == bytes_checksum
    expect crc.crc32c(0, played) == sound_checksum
  }
}

test "an old codec codes a knock as well as it did" {
  codec = Codec.from_bytes(old_codec)
  for (samples, old_quality) in [
    (babble(101, seconds: 10, peak: 2500.0) + knock(800), 13.14),
    (babble(101, seconds: 10, peak: 100.0) + knock(800), 13.15),
    (knock(800), 13.13),
    (pause(5000) + [32767], 2.34),
  ] {
    expect signal_to_noise(samples, codec.decode(codec.encode(samples))) >= old_quality - 0.5
  }
}

test "an old codec encodes and plays exactly as it did" {
  codec = Codec.from_bytes(old_codec)
  note = codec.encode(babble(101, seconds: 2, peak: 2500.0) + noise(8000, 25) + knock(800))
  var played = List<u8>()
  played.put_le16s(codec.decode(note), sample => u16.wrap(sample))
  expect crc.crc32c(0, note.to_bytes()) == 0x5061_cab8
  expect crc.crc32c(0, played) == 0x1aef_b255
}
