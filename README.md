# voicetrim

A Stet package that codes speech in stacked codebook stages, so that a relay can shorten a waiting voice note without decoding it.

Sound is cut into blocks of 64 samples. Each stage of a block takes four bytes, describes what the stages before it missed, and records how much it helps. A relay trims its whole queue to the bytes that the link has today by cutting the least helpful stages, and the receiver plays whatever remains. Or it sends only what fits clearly now, and the rest later in pieces. Relays need no codebooks.

## Using it

Add the package with `stet add PATH/TO/voicetrim valley/voicetrim`.

```stet
import valley/voicetrim { Codec, Note }

fn main() {
  // This stands in for two seconds of 16-bit mono speech at 8 kHz.
  speech = List.filled_by(16_000, i => i16(i % 50 * 300 - i % 73 * 200))

  // Train once, on some minutes of many voices, and give these bytes to every handset.
  shared = voicetrim.train([speech]).to_bytes()
  codec = Codec.from_bytes(shared)

  // The sender
  sent = codec.encode(speech).to_bytes()

  // A relay, with two notes waiting and room for 3,000 bytes
  var queue = [sent, sent].map(bytes => Note.from_bytes(bytes))
  voicetrim.trim_queue(edit queue, 3000)
  forwarded = queue.map(note => note.to_bytes())

  // The receiver
  played = codec.decode(Note.from_bytes(forwarded[0]))
  Console.print("{played.size} samples")  // 16000 samples
}
```

| Call | What it does | It fails with |
|-|-|-|
| `train(recordings, options)` | Learns a `Codec`. `TrainingOptions` sets the number of stages (8) and the effort. | `NoSound` |
| `codec.encode(samples)` | Makes a `Note`. | `TooLong`, at 2^32 samples |
| `codec.decode(note)` | Plays what's left of a note. | `WrongCodec` |
| `note.trim(max_size)` | Trims one note to at most that many bytes. | `NoRoom`, and changes nothing |
| `trim_queue(edit notes, max_size)` | Trims several notes to that total. | `NoRoom`, and changes nothing |
| `send(edit queue, link_bytes, least_level)` | Drops repeats, returns what to send now, and leaves the rest in the queue. | |
| `join(pieces)` | Makes a whole `Note` of its pieces. | `Mismatched` or `Missing` |
| `note.is_piece`, `note.start()`, `note.whole_sample_count()` | Whether it's a piece, the sample that it starts at, and the whole note's length. | |
| `note.id()` | The id that a note, its trims and all their pieces share. | |
| `note.size()`, `note.min_size()` | Its bytes now, and with only its first stages. | |
| `note.sample_count`, `note.codec_id`, `codec.id` | Its length, and which codec plays it. | |
| `to_bytes()`, `from_bytes(bytes)` | Writes or reads a `Note` or a `Codec`, with a checksum. | `Unreadable` |
| `Note.from_owned_bytes(bytes)`, `note.into_bytes()` | The same with no copy, for a relay that's finished with the list or the note, as in `for bytes in take waiting`. | `Unreadable` |

Neither a codec nor a note records a sample rate, so all who share a codec must use the rate that it was trained at. Sound at another rate is coded with no warning.

Nothing here stops a dishonest sender. The checksums and the ids catch accidents, but they're easy to forge, and a note may then play as noise. A relay also trusts the help that a note records, so one that overstates it can push the others down to their first stages, or keep them waiting.

The formats are described at the top of src/notes.stet and src/codecs.stet.

## Training

Train on every kind of sound that notes will hold, including the hiss of an "s". One weak stage may mute the rest of its block, so a sound that the recordings lack, such as a whistle, may arrive as near silence.

**Training learns only from sound that's about as loud as its recording's speech, or softer and right beside it.**

- A recording's *lasting peak* is the highest that a sixth of its blocks reach, in its loudest four seconds. Blocks of zeros don't count.
- A block that peaks at over eight times that is a knock, and is passed over. So is a pause, where nothing within 0.1 s reaches an eighth of it. An "s" stays, since it's beside a vowel.
- A block weighs as much as the stages so far have left of it, against its recording's lasting peak. But the heaviest third all weigh the same, so a softer knock counts for no more than a vowel.

A loud clap after every ten seconds of speech costs the codec up to 0.2 dB, and leaving the recorder on for an hour after the speech, in a quiet room, costs nothing. Within these limits, knocks and pauses of any kind together cost it at most 2 dB, at 8 kbit/s and above. That was measured on five minutes of synthetic speech at 8 kHz, with the default options. Fewer blocks or rounds can double the loss.

- **Knocks may last a third of a second in any ten seconds of speech,** or a thirtieth of the speech in a shorter recording. Count each as 25 ms longer than it is. They may be of any loudness.
- **No sample in a pause may be over a hundredth of the speech's peak,** which is its largest sample. A pause may be of any length.
- **A recording needs three seconds of speech with no pause in them,** and may have one pause for every two seconds of speech. A gap of under half a second is part of the speech, and a knock in a pause makes it two.

Beyond those limits there's no warning, so cut such sound out before you train:

- A sound that's much louder than the speech and lasts over 0.6 s is taken for the speech, and the rest of that recording may be passed over. In one recording of thirty that cost 0.1 dB. In all thirty it cost 16.
- Louder noise is learned from, and so is the noise in a recording with little or no speech. A lone word in room noise is taken for a knock. Beside five minutes of speech, a minute of nothing but room noise cost 3 dB, and an hour of it 13.

## Sending in pieces

A minute's note needs 30,016 bytes for its first stages alone, and those play at about 9 dB. With `send`, a relay chooses how clear speech has to be, and a note takes as many links as it needs.

```stet
import valley/voicetrim { Missing, Note }

type Inbox {
  pieces: Map<u32, List<Note>> = Map(),  // Of the notes that haven't all arrived, by their ids.
  finished: Set<u32> = Set(),  // The ids of the others, whose pieces may still be sent again.
}

// Returns the whole note, if this was the last piece that it lacked.
fn Inbox.receive(edit self, take piece: Note) -> Note? {
  id = piece.id()
  if @finished.has(id) { return none }
  edit group = @pieces.get_or_insert(id, [])
  group.push(piece)
  note = voicetrim.join(group) catch Missing(_) { return none }
  _ = @pieces.swap_remove(id)
  @finished.add(id)
  note
}

fn main() {
  speech = List.filled_by(160_000, i => i16(i % 50 * 300 - i % 73 * 200))
  codec = voicetrim.train([speech])
  var queue: List<Note> = [codec.encode(speech)], inbox = Inbox {}

  while queue.size > 0 {
    // The relay, each time that its link has room for 6,000 bytes
    sent = voicetrim.send(edit queue, 6000, least_level: 70).map(piece => piece.to_bytes())

    // The receiver
    for bytes in sent {
      note = inbox.receive(Note.from_bytes(bytes)) else continue
      Console.print("{codec.decode(note).size} samples")  // 160000 samples
    }
  }
}
```

That receiver plays each note once, when the last of its blocks arrives, and passes over any later piece with its id.

**A piece** is one or more consecutive blocks of a note. It's a `Note` too, so the same calls read, write, trim, send and play it. It takes 28 bytes beside its stages, where a whole note takes 16. It plays just the `sample_count` samples that it covers. They're those that the joined note would play with the same stages, except within 32 samples of a cut. Older versions refuse a piece as `Unreadable`.

**Sending** takes a least level from 0 to 128. A block *needs* its first stage, and each later stage that records at least that level. Once any repeats are dropped, as described below:

1. From the front of the queue, each note or piece is taken as it is, while the needed stages of all that's taken fit the link, with 16 or 28 bytes for each.
2. The first that doesn't fit is cut in two. As many of its leading blocks as fit are taken as a piece, and the rest waits as a piece. If no block fits, it waits uncut.
3. Everything behind it waits too, even what would fit.
4. What's taken is trimmed together to the link's bytes. What waits loses no stage.

| Least level | 128 | 80 | 75 | 70 | 65 | 60 | 50 | 0 |
|-|-|-|-|-|-|-|-|-|
| Bytes a second of speech | 503 | 538 | 631 | 810 | 1,083 | 1,453 | 2,363 | 4,019 |
| Signal to noise, in dB | 9 | 11 | 14 | 17 | 21 | 25 | 30 | 30 |

Those figures are from bench/main.stet, for an hour of synthetic speech over full links of 6,000 bytes. A link with bytes to spare gives better sound.

With eight stages, a link of 60 bytes always sends something. But a block that needs more than the link has holds up the whole queue, and a forged note can have a block of any size. So if `send` returns nothing while notes wait, trim the first of them or drop it.

**Sending drops repeats,** such as those that arrive when an acknowledgement was lost. A note or piece is a *repeat* if a single one ahead of it in the queue, however far ahead, is from the same note, covers all of its samples and has all of its stages. As in joining, the same note means the same id, codec, loudness and whole length. So a note's copies, trims and pieces are all repeats if they're behind it.

- A repeat is neither sent nor left waiting, and takes none of the link's room. It goes even if the link has no room for anything. The rest keeps its order.
- What's only partly covered stays as it is. So does what's covered only by several together, or only by one behind it.
- A copy also stays if it has any stage that the one ahead lacks, as a full note does behind its own trim. Dropping it would lose that stage, so both cross the link.
- Sending remembers nothing, so a note that's queued again after it was sent is sent again. `trim_queue` drops nothing.

**Joining** takes pieces in any order, and they may repeat or overlap. A whole note counts as a piece that covers everything. Each block gets the most stages that any copy of it has. It fails with `Mismatched` if the pieces are from different notes, or two copies of a block disagree on a stage that both have. Otherwise, if a block is missing, it fails with `Missing`, whose `sample` is the first that's missing.

## How notes share a link

A stage's help is measured against the loudness of its note's speech, so a soft speaker gets about the same share as a loud one. The encoder finds that loudness by one rule:

1. Of the blocks that aren't silent, pass over the loudest 48 (0.38 s at 8 kHz), or the loudest quarter if that's fewer. The next is the note's loudest lasting sound.
2. Speech is every block from 20 dB below that sound to 12 dB above it. What's softer is a pause, and what's louder is a knock.
3. The note's loudness is that of the median block of speech.

A knock or a pause is still coded and played like any other sound. A recording can't say for certain which sound is speech, so the rule has limits.

### The limits

Take the speech alone, without its knocks and pauses, and measure its length, its peak (the largest sample) and its RMS, as any sound editor can. A gap of under half a second may count as part of the speech. The demo's voices have an RMS of about 300 at a peak of 2,500. Times are for 8 kHz.

- **The speech lasts two seconds or more, and reaches half of its peak in at least six different tenths of a second.** If one shout or click stands out more than that, count it as a knock.
- **Knocks last a third of a second in all, or a thirtieth of the speech if that's less. Count each as 25 ms longer than it is,** since even the shortest reaches into two or three blocks. So ten seconds of speech may have one knock of 0.3 s, two of 0.14 s or nine taps of 10 ms.
- **No sample of a knock is over 80 times the speech's RMS** (38 dB above it).
- **No sample in a pause is over a 35th of the speech's RMS** (31 dB below it). That goes for hiss, hum, a microphone's constant offset or any other noise. A pause may be of any length, and there may be one for each second of speech.
- **The link has 1,000 to 1,500 bytes for each second of speech** (8 to 12 kbit/s), and another 500 for each second of pause, which pay for its first stages.

If every note in a queue is within them, this is the most that anyone's speech loses, against the same speech with no knocks or pauses:

| | A note alone, or beside one with as much speech | Any other queue |
|-|-|-|
| Pauses | 1 dB, or 1.5 for under one note in a hundred | 2 dB |
| Knocks, with or without pauses | 2 dB, or 2.5 for under one note in a hundred | 3 dB |

Those cover the worst of 25,000 synthetic notes, drawn up to the edges of the limits with eight kinds of knock and noise. With `send`, the last column is also the most that a note's own knocks and pauses take from its needed stages, on any link. Other notes' can only delay it, or take the spare bytes.

### Beyond the limits

**Speech can lose all but its first stages, with no warning.** It then plays at about 8 dB, which is a loss of about 10 dB at 8 kbit/s and 20 at 16.

- **More knocks, or longer ones, are taken for the speech,** and the note's real speech for a pause. Thirty taps of 10 ms cost their note 10 dB, and forty of 5 ms cost it up to 5. One knock of half a second does as much harm as the thirty.
- **A louder knock** may have no level, so the note's loudness is raised. Its speech then loses up to another decibel for each one that the knock is over the limit.
- **Louder noise takes bytes from everyone's speech, and may be taken for speech itself.** A hum is far worse than a hiss. A minute of 50 Hz at a seventh of the speech's RMS cost the other note 10 dB, and a minute of 3,100 Hz at a quarter cost it up to 6.
- **In shorter or less even speech,** a lone word may be taken for a knock, and the room's noise for speech. That robs the other notes as louder noise does.
- **On a narrower link, knocks take most of the later stages,** at 400 bytes for each 0.1 s. At 5 kbit/s they may take nearly all, which costs about 7 dB. If the link has nothing extra for a pause, its first stages come out of everyone's speech.
- **On a better link, even faint noise is worth later stages.** Speech sounds no worse than at 12 kbit/s, but noise within the limit may cost it up to 6 dB of what it would have gained. At 16 kbit/s, a minute of hum at a twelfth of the speech's RMS cost both notes up to 4 dB.

A note that was encoded before this rule keeps the loudness that it recorded, which is the mean of all its blocks.

## Demos

The first sends three made-up voices through a relay in four kinds of weather, keeps what waits from one to the next, and joins what arrives. The second lets you hear your own WAV file trimmed.

    stet build demo/main.stet -o tmp/demo && tmp/demo

    stet build demo/listen.stet -o tmp/listen
    tmp/listen --message hello.wav --bytes 4000 --out heard.wav recordings/*.wav

## Quality and speed

At 8 kHz, a note takes from 4 kbit/s with only its first stages to 32 kbit/s with all eight. These figures are from bench/main.stet, for synthetic speakers that the codec wasn't trained on.

| kbit/s | 5 | 6 | 8 | 12 | 16 | 32 |
|-|-|-|-|-|-|-|
| Signal to noise, in dB | 14 | 16 | 20 | 25 | 28 | 30 |

Real speech is harder, and has hardly been tried. One second of it, with a codec trained on two more, gave 7 dB at 8 kbit/s and 14 dB at 16.

bench/week.stet times a valley's busy week. These are medians on a shared server with four cores and AVX-512, and runs vary by a fifth or more. Tuning changed no byte or sample.

| Job | Before tuning | Now |
|-|-|-|
| A relay reads 7 queues, each of 3,000 notes that last 24 hours | 630 ms | 300 ms |
| It trims them | 950 ms | 110 ms, or 290 on one core |
| It writes them | 200 ms | 130 ms |
| All three, with `from_owned_bytes` and `into_bytes` | | 250 ms, in about half the memory |
| 500 handsets read the codec | 260 ms | 85 ms |
| They encode four hours | 4,500 ms | 860 ms |
| They decode it whole, at 16 kbit/s and at 8 | 930 ms | 210 ms |
| Training on 30 minutes | 2,400 ms | 770 ms |

A whole note's id is worked out as it's read. That adds up to a sixth to those times for reading, or about 20 ns for a tiny note.

Those queues hold each note six times, and sending one is quicker than trimming it. bench/repeats.stet compares the two on other queues of thousands. At level 70, sending takes about 1.5 times as long, and up to 2.5 times if the queue is full of tiny repeats. Each call looks at every note's id, however narrow the link. So emptying a queue of 3,000 notes of 30 s, over 12,000 links of 6,000 bytes, takes about a second, whether or not they have one length.

Copies that cover the same samples under one id, and aren't repeats, are each compared with all the others, so 3,000 forged ones of 6,000 bytes can take a second. Cutting a note in two takes a copy and a few more passes over it. That only shows if one note is most of the queue: an hour's note takes up to 20 ms to send, and 2 or 3 to trim. Joining it takes 30 ms.

A note takes as much memory as its bytes did before it was trimmed, and so does the piece of it that waits. Joining takes up to about three times its pieces' bytes, or ten times if they have only first stages. A codec takes 1.2 MB, and training takes about 37 MB beside its recordings. Without AVX-512, encoding takes about twice as long.

bench/odd.stet times tiny and unusual inputs. One is slower than before tuning: a made-up codec whose entries are all alike encodes 12 times more slowly, which is still 700 times faster than speech.

## What's proved

What's said here of reading, writing, trimming and decoding a note holds for a piece too.

Trimming (the claims are on `trim_queue` in voicetrim.stet, and on `Note.trim`):

- Trimming a note or a queue leaves every first stage, and every note's length in samples, as they were.
- A stage is never kept without those before it.
- What's trimmed fits the bytes given, with no room for a stage that was cut.
- A trim fails exactly when the headers and first stages don't fit. It then changes nothing, and `NoRoom.min_size` is the smallest size that would succeed.
- Apart from first stages, those that record the least help are cut first, wherever they are in the queue.

Sending (the claims are on `send` in voicetrim.stet, and on `drop_repeats` in src/repeats.stet):

- Every repeat is dropped, and no other note or piece. The rest keeps its order. Dropping loses no stage, since a copy that stays has them all.
- What's sent fits the link, and has lost no needed stage. What waits loses no stage.
- Apart from the repeats, no block is lost, repeated or reordered. Each keeps its note's id and its place in that note, and loses only its last stages.
- If no block of the first note has over eight stages, a link of 60 bytes sends something.

Joining (the claims are on `join`):

- It fails with `Mismatched` exactly when the pieces differ in their id, codec, loudness or whole length, or two copies of a block disagree on a stage that both have. An id has 32 bits and doesn't cover later stages, so two notes can share one.
- Otherwise, if a block is missing, it fails with `Missing` and the first missing sample. If none is, it gives a whole note, in which each block has the most stages that any copy of it has.

Several calls in a row (proved.stet):

- Trimming a note or a queue twice gives the same bytes as trimming it once to the smaller size.
- A note reads back exactly as it was written, with either call for writing and either for reading.

Any number of relays that only call `trim_queue` (proved.stet):

- A queue arrives as if it had been trimmed once, for the narrowest link. A note that waits among different notes at each relay arrives as if it had been trimmed once, to the size that it arrives at.
- If every relay has room for the first stages, the codec that encoded a note plays what arrives, for as many samples as were recorded. That a handset's copy of the codec is the same as the sender's is only tested.

Any number of relays that may also call `send`, resend and reorder (proved.stet):

- If all of a note's pieces arrive, and no other note has its id, they join into a note of the same length. It has every first stage, and no stage without those before it.
- If no relay cut any stage, it has exactly the bytes that were sent, whatever repeats were dropped.

That the codec plays those pieces, and the note that they join into, is only tested. Each piece is trimmed for its own link, so that note may sound worse than one that was trimmed once to the same size.

A stranger's bytes:

- Reading a note or a codec, trimming a note or a queue, sending, joining and decoding can't panic. The one exception is a queue of over 2^56 bytes, which no machine can hold. No proof covers running out of memory.
- Reading a note or a codec, trimming, sending, joining and decoding never run forever.
- Bytes are accepted as a note exactly when their format, checksum, order of stages and number of blocks are right, and a piece covers one or more whole blocks of its note. They're accepted as a codec exactly when their format, checksum and size are right and every value is finite.
- `decode` refuses exactly the notes that name another codec, or have a block with more stages than the codec has. A codec's id is a 32-bit checksum, so two codecs can share one.

Training fails with `NoSound` exactly when every sample of every recording is 0.

Encoding and training search a codebook for the entry that best matches a block, and do so in integers for speed. If no value in the block or the codebook is beyond a million:

- The integer sums never overflow.
- The search finds the entry that trying every one in floats would. Matches whose scores agree to about five digits count as equal.

That the encoder and the trainer stay within that limit isn't proved. A codec's values stop at 65,504, and the tests include codecs of the largest.

## What's only tested

- Codecs read back as they were written. The checksum catches flipped bits and missing bytes, and `Unreadable` gives the right reason.
- The bytes are laid out as the formats describe.
- Sending takes as much as its four rules say, and shares out the spare bytes as a trim does. It gives exactly what the plain version in tests/plain_pieces.stet does.
- Notes of one length are sent about as quickly as others. slow/long_queues.stet tries 3,000 of them.
- A piece plays the same samples as its note, except within 32 of a cut.
- The receiver that's shown above, which is the demo's, plays each note once.
- What a note sounds like. Training, encoding and decoding give exactly what the plain versions in tests/plain.tests do, and so do a stranger's codecs and notes.
- A stage helps its block at least as much as it records. What's played may gain less, or even lose a little, where it's clipped or the note ends partway through a block.
- A soft speaker's share of a link, and all that's said above about knocks and pauses. slow/fair_shares.stet tries more cases than `stet test --scripts` does.
- A note and a codec that an earlier version wrote still trim and play as they did.
- Training learns from as many blocks of speech as were asked for, if there are that many, and improves the sound.
- Training's rule for knocks and pauses, and its limits. slow/untidy_recordings.stet tries more cases than `stet test --scripts` does.
- Training and encoding don't panic, and come to an end.

That the encoder writes one first stage for each block, and its stages in a valid order, is checked on every call.
