# voicetrim

A Stet package that codes speech in stacked codebook stages, so that a relay can shorten a waiting voice note without decoding it.

Sound is cut into blocks of 64 samples. Each stage of a block takes four bytes, describes what the stages before it missed, and records how much it helps. A relay trims its whole queue to the bytes that the link has today by cutting the least helpful stages, and the receiver plays whatever remains. Relays need no codebooks.

## Using it

Add the package with `stet add PATH/TO/voicetrim valley/voicetrim`.

```stet
import valley/voicetrim { Codec, Note }

fn main() {
  // This stands in for two seconds of 16-bit mono speech at 8 kHz.
  speech = List.filled_by(16_000, i => i16(i % 50 * 300 - i % 73 * 200))

  // Train once, on some minutes of many voices, and give these bytes to every handset.
  shared = voicetrim.train([speech]).to_bytes()
  codec = Codec.from_bytes(shared)

  // The sender
  sent = codec.encode(speech).to_bytes()

  // A relay, with two notes waiting and room for 3,000 bytes
  var queue = [sent, sent].map(bytes => Note.from_bytes(bytes))
  voicetrim.trim_queue(edit queue, 3000)
  forwarded = queue.map(note => note.to_bytes())

  // The receiver
  played = codec.decode(Note.from_bytes(forwarded[0]))
  Console.print("{played.size} samples")  // 16000 samples
}
```

| Call | What it does | It fails with |
|-|-|-|
| `train(recordings, options)` | Learns a `Codec`. `TrainingOptions` sets the number of stages (8) and the effort. | `NoSound` |
| `codec.encode(samples)` | Makes a `Note`. | `TooLong`, at 2^32 samples |
| `codec.decode(note)` | Plays what's left of a note. | `WrongCodec` |
| `note.trim(max_size)` | Trims one note to at most that many bytes. | `NoRoom`, and changes nothing |
| `trim_queue(edit notes, max_size)` | Trims several notes to that total. | `NoRoom`, and changes nothing |
| `note.size()`, `note.min_size()` | Its bytes now, and with only its first stages. | |
| `note.sample_count`, `note.codec_id`, `codec.id` | Its length, and which codec plays it. | |
| `to_bytes()`, `from_bytes(bytes)` | Writes or reads a `Note` or a `Codec`, with a checksum. | `Unreadable` |
| `Note.from_owned_bytes(bytes)`, `note.into_bytes()` | The same with no copy, for a relay that's finished with the list or the note, as in `for bytes in take waiting`. | `Unreadable` |

Train on every kind of sound that notes will hold, including the hiss of an "s". One weak stage may mute the rest of its block, so a sound that the recordings lack, such as a whistle, may arrive as near silence. Leave out recordings of nothing but room noise, since each counts as much as one of speech.

Neither a codec nor a note records a sample rate, so all who share a codec must use the rate that it was trained at. Sound at another rate is coded with no warning.

Nothing here stops a dishonest sender. The checksums and a codec's id catch accidents, but they're easy to forge, and a note may then play as noise. A relay also trusts the help that a note records, so one that overstates it can push the others down to their first stages.

The formats are described at the top of src/notes.stet and src/codecs.stet.

## How notes share a link

A stage's help is measured against the loudness of its note's speech, so a soft speaker gets about the same share as a loud one. The encoder finds that loudness by one rule:

1. Of the blocks that aren't silent, pass over the loudest 48 (0.38 s at 8 kHz), or the loudest quarter if that's fewer. The next is the note's loudest lasting sound.
2. Speech is every block from 20 dB below that sound to 12 dB above it. What's softer is a pause, and what's louder is a knock.
3. The note's loudness is that of the median block of speech.

A knock or a pause is still coded and played like any other sound. Within the limits below, a pause changes how well anyone's speech arrives by up to about 1 dB, and a knock by up to about 2 dB. That was measured on pairs of synthetic notes at 8 kbit/s, each with 2 to 20 s of speech.

- **Knocks may last 0.3 s in all, or 3% of the speech if that's less.** A knock keeps its own stages, at 400 bytes for each 0.1 s, and a short note feels that. A loud sound of over 0.38 s counts as speech, and softer speech in that note may be left with only its first stages.
- **A knock may be 42 dB above the speech's loudness,** which is about 12 times the speech's peak. A note has no level for a block that's any louder, so its loudness is raised by the excess, and its speech loses about half as many decibels.
- **A pause may be of any length,** if the link has room for its first stages, which take 500 bytes a second.
- **The noise in a pause must be over 20 dB below the loudest lasting sound.** With two seconds of speech or more, a hundredth of its peak is soft enough. Louder noise counts as speech, and a long stretch of it takes bytes from the other notes.
- **A note that's mostly room noise needs half a second of speech,** not counting the gaps between words. One shorter word is taken for a knock, and the noise for speech.

A note that was encoded before this rule keeps the loudness that it recorded, which is the mean of all its blocks.

## Demos

The first sends three made-up voices through a relay in four kinds of weather, and shows what to do when not every note fits. The second lets you hear your own WAV file trimmed.

    stet build demo/main.stet -o tmp/demo && tmp/demo

    stet build demo/listen.stet -o tmp/listen
    tmp/listen --message hello.wav --bytes 4000 --out heard.wav recordings/*.wav

## Quality and speed

At 8 kHz, a note takes from 4 kbit/s with only its first stages to 32 kbit/s with all eight. These figures are from bench/main.stet, for synthetic speakers that the codec wasn't trained on.

| kbit/s | 5 | 6 | 8 | 12 | 16 | 32 |
|-|-|-|-|-|-|-|
| Signal to noise, in dB | 14 | 16 | 20 | 25 | 28 | 30 |

Real speech is harder, and has hardly been tried. One second of it, with a codec trained on two more, gave 7 dB at 8 kbit/s and 14 dB at 16.

bench/week.stet times a valley's busy week. These are medians on a shared server with four cores and AVX-512, and runs vary by a fifth or more. Tuning changed no byte or sample.

| Job | Before tuning | Now |
|-|-|-|
| A relay reads 7 queues, each of 3,000 notes that last 24 hours | 630 ms | 300 ms |
| It trims them | 950 ms | 110 ms, or 290 on one core |
| It writes them | 200 ms | 130 ms |
| All three, with `from_owned_bytes` and `into_bytes` | | 250 ms, in about half the memory |
| 500 handsets read the codec | 260 ms | 85 ms |
| They encode four hours | 4,500 ms | 860 ms |
| They decode it whole, at 16 kbit/s and at 8 | 930 ms | 210 ms |
| Training on 30 minutes | 2,400 ms | 770 ms |

A note takes as much memory as its bytes did before it was trimmed. A codec takes 1.2 MB, and training takes about 37 MB beside its recordings. Without AVX-512, encoding takes about twice as long.

bench/odd.stet times tiny and unusual inputs. One is slower than before tuning: a made-up codec whose entries are all alike encodes 12 times more slowly, which is still 700 times faster than speech.

## What's proved

Trimming (the claims are on `trim_queue` in voicetrim.stet, and on `Note.trim`):

- Trimming a note or a queue leaves every first stage, and every note's length in samples, as they were.
- A stage is never kept without those before it.
- What's trimmed fits the bytes given, with no room for a stage that was cut.
- A trim fails exactly when the headers and first stages don't fit. It then changes nothing, and `NoRoom.min_size` is the smallest size that would succeed.
- No stage is cut while a later stage that records less help stays anywhere in the queue.

Several calls in a row (proved.stet):

- Trimming a note or a queue twice gives the same bytes as trimming it once to the smaller size.
- A note reads back exactly as it was written, with either call for writing and either for reading.
- A queue that crosses any number of relays arrives as if it had been trimmed once, for the narrowest link. A note that waits among different notes at each relay arrives as if it had been trimmed once, to the size that it arrives at.
- If every relay has room for the first stages, the codec that encoded a note plays what arrives, for as many samples as were recorded. That a handset's copy of the codec is the same as the sender's is only tested.

A stranger's bytes:

- Reading a note or a codec, trimming a note or a queue, and decoding can't panic. The one exception is a queue of over 2^56 bytes, which no machine can hold. No proof covers running out of memory.
- Reading a note or a codec, trimming and decoding never run forever.
- Bytes are accepted as a note exactly when their format, checksum, order of stages and number of blocks are right. They're accepted as a codec exactly when their format, checksum and size are right and every value is finite.
- `decode` refuses exactly the notes that name another codec, or have a block with more stages than the codec has. A codec's id is a 32-bit checksum, so two codecs can share one.

Training fails with `NoSound` exactly when every sample of every recording is 0.

The search for the nearest code, if no value in its vectors is beyond a million:

- Its integer sums never wrap, and each estimate is within `max_error` of the score that it stands for.
- It finds the code that trying every entry in floats would, where scores that agree to about five digits count as equal.

That the encoder and the trainer stay within that limit isn't proved. A codec's values stop at 65,504, and the tests include codecs of the largest.

## What's only tested

- Codecs read back as they were written. The checksum catches flipped bits and missing bytes, and `Unreadable` gives the right reason.
- The bytes are laid out as the formats describe.
- What a note sounds like. Training, encoding and decoding give exactly what the plain versions in tests/plain.tests do, and so do a stranger's codecs and notes.
- A stage helps its block at least as much as it records. What's played may gain less, or even lose a little, where it's clipped or the note ends partway through a block.
- A soft speaker's share of a link, and all that's said above about knocks and pauses. slow/fair_shares.stet tries more cases than `stet test --scripts` does.
- A note and a codec that an earlier version wrote still trim and play as they did.
- Training learns from as many blocks of sound as were asked for, if there are that many, and improves the sound.
- Training and encoding don't panic, and come to an end.

That the encoder writes one first stage for each block, and its stages in a valid order, is checked on every call.
