# voicetrim

This Stet package is for voice notes that cross relays whose links change with the weather. It codes speech so that a relay can shorten a waiting note without decoding it, and the receiver plays whatever remains.

A *codec* is a set of codebooks that you train once and give to every handset. It cuts sound into *blocks* of 64 samples, and codes each block as a stack of four-byte *stages*. Each stage describes what those before it missed, and records a *level* that says how much it helps. A relay needs no codec, because it just cuts the least helpful stages.

At 8 kHz, a note takes from 4 kbit/s with only its first stages to 32 kbit/s with all eight. Nearly all of the figures here are for synthetic speech. Real speech is harder, and has hardly been tried. Knocks, pauses and noise are only handled within limits, so read [the fine print](#the-fine-print) before you train a codec for real use.

## Trimming a queue

Add the package with `stet add PATH/TO/voicetrim valley/voicetrim`. This program trains a codec, records a note, trims it at a relay and plays it.

```stet
import valley/voicetrim { Codec, Note }

fn main() {
  // This stands in for two seconds of 16-bit mono speech at 8 kHz.
  speech = List.filled_by(16_000, i => i16(i % 50 * 300 - i % 73 * 200))

  // Train once, on some minutes of many voices, and give these bytes to every handset.
  shared = voicetrim.train([speech]).to_bytes()
  codec = Codec.from_bytes(shared)

  // The sender
  sent = codec.encode(speech).to_bytes()

  // A relay, with two notes waiting and room for 3,000 bytes
  var queue = [sent, sent].map(bytes => Note.from_bytes(bytes))
  voicetrim.trim_queue(edit queue, 3000)
  forwarded = queue.map(note => note.to_bytes())

  // The receiver
  played = codec.decode(Note.from_bytes(forwarded[0]))
  Console.print("{played.size} samples")  // 16000 samples
}
```

## Sending in pieces

A minute's note needs 30,016 bytes for its first stages alone, and those sound poor. So a relay can call `send` instead, with a *least level* that says how clear speech has to be. A block *needs* its first stage, and each later stage of at least that level.

`send` returns what fits the link with all of its needed stages, and leaves the rest in the queue. It may cut a note into *pieces*, which are runs of blocks that the receiver joins again. It also drops *repeats*, which are copies of what's already ahead in the queue.

```stet
import valley/voicetrim { Missing, Note }

type Inbox {
  pieces: Map<u32, List<Note>> = Map(),  // Of the notes that haven't all arrived, by their ids.
  finished: Set<u32> = Set(),  // The ids of the others, whose pieces may still be sent again.
}

// Returns the whole note, if this was the last piece that it lacked.
fn Inbox.receive(edit self, take piece: Note) -> Note? {
  id = piece.id()
  if @finished.has(id) { return none }
  edit group = @pieces.get_or_insert(id, [])
  group.push(piece)
  note = voicetrim.join(group) catch Missing(_) { return none }
  _ = @pieces.swap_remove(id)
  @finished.add(id)
  note
}

fn main() {
  speech = List.filled_by(160_000, i => i16(i % 50 * 300 - i % 73 * 200))
  codec = voicetrim.train([speech])
  var queue: List<Note> = [codec.encode(speech)], inbox = Inbox {}

  while queue.size > 0 {
    // The relay, each time that its link has room for 6,000 bytes
    sent = voicetrim.send(edit queue, 6000, least_level: 70).map(piece => piece.to_bytes())

    // The receiver
    for bytes in sent {
      note = inbox.receive(Note.from_bytes(bytes)) else continue
      Console.print("{codec.decode(note).size} samples")  // 160000 samples
    }
  }
}
```

That receiver plays each note once, when the last of its blocks arrives. It's only an example, and a real one has more to do:

- It doesn't catch `Mismatched`. A slightly edited recording can keep its id, and joining the two may fail in that way.
- It tries a join after every piece, which is slow for a long note in small pieces.
- It never forgets an id, so its memory keeps growing. It also passes over a later copy with more stages, and another note that has the same id.

## What's proved

The compiler proves these for every input. The claims are in voicetrim.stet and proved.stet, and on the functions in src/. What's said of reading, writing, trimming and decoding a note holds for a piece too.

**Trimming**

- Trimming a note or a queue leaves every first stage, and every note's length in samples, as they were. A stage is never kept without those before it.
- What's trimmed fits the bytes given, with no room for a stage that was cut. Apart from first stages, those that record the least help are cut first, wherever they are in the queue.
- A trim fails exactly when the headers and first stages don't fit. It then changes nothing, and `NoRoom.min_size` is the smallest size that would succeed.
- Trimming twice gives the same bytes as trimming once to the smaller size.

**Sending**

- Every repeat is dropped, and no other note or piece. Dropping loses no stage, since a copy that stays has them all.
- What's sent fits the link, and has lost no needed stage. What waits loses no stage.
- Apart from the repeats, no block is lost, repeated or reordered. Each keeps its note's id and its place in that note, and loses only its last stages.
- If no block of the first note has over eight stages, a link of 60 bytes sends something.

**Joining**

- A join fails with `Mismatched` exactly when the pieces differ in their id, codec, loudness or whole length, or two copies of a block disagree on a stage that both have.
- Otherwise, if a block is missing, it fails with `Missing` and the first missing sample. If none is, it gives a whole note, in which each block has the most stages that any copy of it has.

**A journey through any number of relays**

- A note reads back exactly as it was written, with either call for writing and either for reading.
- If the relays only call `trim_queue`, a queue arrives as if it had been trimmed once, for the narrowest link. A note that waits among different notes at each relay arrives as if it had been trimmed once, to the size that it arrives at.
- If each of those relays has room for the first stages, the codec that encoded a note plays what arrives, for as many samples as were recorded.
- If the relays may also call `send`, resend and reorder, a note's pieces still join, so long as they all arrive and no other note has its id. The result has the same length, every first stage, and no stage without those before it. If no relay cut any stage, it has exactly the bytes that were sent.

**A stranger's bytes**

- Reading a note or a codec, trimming, sending, joining and decoding can't panic or run forever. The one exception is a queue of over 2^56 bytes, which no machine can hold. No proof covers running out of memory.
- Bytes are accepted as a note exactly when their format, checksum, order of stages and number of blocks are right, and a piece covers one or more whole blocks of its note. They're accepted as a codec exactly when their format, checksum and size are right and every value is finite.
- `decode` refuses exactly the notes that name another codec, or have a block with more stages than the codec has.

**Training and encoding**

- Training fails with `NoSound` exactly when every sample of every recording is 0.
- Both search a codebook in integers, for speed. If no value in the block or the codebook is beyond a million, the sums never overflow, and the search finds the entry that trying every one in floats would. Scores that agree to about five digits count as equal.

## What's only tested

- How a note sounds is only tested. Training, encoding and decoding give exactly what the plain versions in tests/plain.tests do, even for a stranger's codecs and notes.
- A stage helps its block at least as much as it records. What's played may gain less, or even lose a little, where it's clipped or the note ends partway through a block.
- The bytes are laid out as their formats describe, and a handset's copy of a codec is the same as the sender's. The checksum catches flipped bits and missing bytes, and `Unreadable` gives the right reason.
- A note and a codec that an earlier version wrote still trim and play as they did.
- Sending takes as much as its four rules say, and shares out spare bytes as a trim does. Notes of one length are sent about as quickly as others.
- The codec plays a note's pieces, and the note that they join into. A piece plays the same samples as its note, except within 32 of a cut.
- The receiver above, which is also the demo's, plays each note once.
- A soft speaker gets a fair share of a link, and knocks and pauses do as little harm as the limits below say, both in notes and in training.
- Training learns from as many blocks of speech as were asked for, if there are that many, and improves the sound.
- Training and encoding don't panic, come to an end, and keep their values within the million that the search is proved for. A codec's values stop at 65,504, and the tests include codecs of the largest.

That the encoder writes one first stage for each block, and its stages in a valid order, is checked on every call.

`stet prove` checks the proofs, and `stet test --scripts` runs the tests. The scripts in slow/ try more cases, and each says how to run it.

## Demos

The first demo sends three made-up voices through a relay in four kinds of weather, and joins what arrives. The second lets you hear your own WAV file trimmed.

    stet build demo/main.stet -o tmp/demo && tmp/demo

    stet build demo/listen.stet -o tmp/listen
    tmp/listen --message hello.wav --bytes 4000 --out heard.wav recordings/*.wav

## The fine print

### The calls

| Call | What it does | It fails with |
|-|-|-|
| `train(recordings, options)` | Learns a `Codec`. `TrainingOptions` sets the number of stages (8) and the effort. | `NoSound` |
| `codec.encode(samples)` | Makes a `Note`. | `TooLong`, at 2^32 samples |
| `codec.decode(note)` | Plays what's left of a note. | `WrongCodec` |
| `note.trim(max_size)` | Trims one note to at most that many bytes. | `NoRoom`, and changes nothing |
| `trim_queue(edit notes, max_size)` | Trims several notes to that total. | `NoRoom`, and changes nothing |
| `send(edit queue, link_bytes, least_level)` | Drops repeats, returns what to send now, and leaves the rest in the queue. | |
| `join(pieces)` | Makes a whole `Note` of its pieces. | `Mismatched` or `Missing` |
| `note.is_piece`, `note.start()`, `note.whole_sample_count()` | Whether it's a piece, the sample that it starts at, and the whole note's length. | |
| `note.id()` | The id that a note, its trims and all their pieces share. | |
| `note.size()`, `note.min_size()` | Its bytes now, and with only its first stages. | |
| `note.sample_count`, `note.codec_id`, `codec.id` | Its length, and which codec plays it. | |
| `to_bytes()`, `from_bytes(bytes)` | Writes or reads a `Note` or a `Codec`, with a checksum. | `Unreadable` |
| `Note.from_owned_bytes(bytes)`, `note.into_bytes()` | The same with no copy, for a relay that's finished with the list or the note, as in `for bytes in take waiting`. | `Unreadable` |

The formats are described at the top of src/notes.stet and src/codecs.stet. Neither records a sample rate, so all who share a codec must use the rate that it was trained at. Sound at another rate is coded with no warning. The times below are for 8 kHz.

Checksums and ids have 32 bits, so two notes or two codecs can share an id. A note's id doesn't cover its later stages.

Nothing here stops a dishonest sender. The checksums and ids catch accidents, but they're easy to forge, and a note may then play as noise. A relay also trusts the help that a note records, so one that overstates it can push the others down to their first stages, or keep them waiting.

### Pieces, sending and repeats

A piece is a `Note` too, so the same calls read, write, trim, send and play it. It takes 28 bytes beside its stages, where a whole note takes 16, and plays just the samples that it covers. Older versions refuse a piece as `Unreadable`.

`join` takes pieces in any order, and they may repeat or overlap. A whole note counts as a piece that covers everything. Each piece was trimmed for its own link, so the result may sound worse than a note that was trimmed once to the same size.

Once it has dropped any repeats, `send` follows four rules:

1. From the front of the queue, each note or piece is taken as it is, while the needed stages of all that's taken fit the link, with 16 or 28 bytes for each.
2. The first that doesn't fit is cut in two. As many of its leading blocks as fit are taken as a piece, and the rest waits as a piece. If no block fits, it waits uncut.
3. Everything behind it waits too, even what would fit.
4. What's taken is trimmed together to the link's bytes.

The least level may be from 0 to 128. This table is for full links of 6,000 bytes, and a link with bytes to spare gives better sound.

| Least level | 128 | 80 | 75 | 70 | 65 | 60 | 50 | 0 |
|-|-|-|-|-|-|-|-|-|
| Bytes a second of speech | 503 | 538 | 631 | 810 | 1,083 | 1,453 | 2,363 | 4,019 |
| Signal to noise, in dB | 9 | 11 | 14 | 17 | 21 | 25 | 30 | 30 |

A block that needs more than the link has holds up the whole queue, and a forged note can have a block of any size. So if `send` returns nothing while notes wait, trim the first of them or drop it.

A note or piece is a repeat if a single one anywhere ahead of it in the queue is from the same note, covers all of its samples and has all of its stages. As in joining, the same note means the same id, codec, loudness and whole length. So a note's copies, trims and pieces are all repeats if they're behind it.

- A repeat is neither sent nor left waiting, even if the link has no room for anything.
- A copy stays as it is if it's covered only in part, only by several together, or only by one behind it. It also stays if it has any stage that the one ahead lacks, as a full note does behind its own trim.
- Sending remembers nothing, so a note that's queued again after it was sent is sent again. `trim_queue` drops nothing.

### What to train on

Train on every kind of sound that notes will hold, including the hiss of an "s". One weak stage may mute the rest of its block, so a sound that the recordings lack, such as a whistle, may arrive as near silence.

Training learns only from sound that's about as loud as its recording's speech, or softer and right beside it:

- A recording's *lasting peak* is the highest that a sixth of its blocks reach, in its loudest four seconds. Blocks of zeros don't count.
- A block that peaks at over eight times that is a knock, and is passed over. So is a pause, where nothing within 0.1 s reaches an eighth of it. An "s" stays, since it's beside a vowel.
- A block weighs as much as the stages so far have left of it, against its recording's lasting peak. But the heaviest third all weigh the same, so a softer knock counts for no more than a vowel.

Within the following limits, knocks and pauses together cost the codec at most 2 dB, at 8 kbit/s and above. A loud clap every ten seconds costs up to 0.2 dB, and an hour of a quiet room after the speech costs nothing. That was measured on five minutes of speech, with the default options. Fewer blocks or rounds can double the loss.

- **Knocks may last a third of a second in any ten seconds of speech,** or a thirtieth of the speech in a shorter recording. Count each as 25 ms longer than it is. They may be of any loudness.
- **No sample in a pause may be over a hundredth of the speech's peak,** which is its largest sample. A pause may be of any length.
- **A recording needs three seconds of speech with no pause in them,** and may have one pause for every two seconds of speech. A gap of under half a second is part of the speech, and a knock in a pause makes it two.

Beyond those limits there's no warning, so cut such sound out before you train:

- Training on single words, each in seconds of room noise, is poor, because a lone word is taken for a knock. It cost made-up voices 7 dB, and 0.6 with the pauses cut out.
- A sound that's much louder than the speech and lasts over 0.6 s is taken for the speech, and the rest of that recording may be passed over. That cost 0.1 dB in one recording of thirty, and 16 in all of them.
- Louder noise is learned from, and so is the noise in a recording with little or no speech. Beside five minutes of speech, a minute of nothing but room noise cost 3 dB, and an hour of it 13.

### How notes share a link

A stage's help is measured against the loudness of its note's speech, so a soft speaker gets about the same share as a loud one. The encoder finds that loudness by one rule:

1. Of the blocks that aren't silent, pass over the loudest 48 (0.38 s at 8 kHz), or the loudest quarter if that's fewer. The next is the note's loudest lasting sound.
2. Speech is every block from 20 dB below that sound to 12 dB above it. What's softer is a pause, and what's louder is a knock.
3. The note's loudness is that of the median block of speech.

A knock or a pause is still coded and played like any other sound. A note from a version without this rule keeps the loudness that it recorded, which is the mean of all its blocks.

The rule has limits. To check them, take the speech alone, and measure its length, its peak (the largest sample) and its RMS, as any sound editor can. A gap of under half a second may count as part of the speech. The demo's voices have an RMS of about 300 at a peak of 2,500.

- **The speech lasts two seconds or more, and reaches half of its peak in at least six different tenths of a second.** If one shout or click stands out more than that, count it as a knock.
- **Knocks last a third of a second in all, or a thirtieth of the speech if that's less. Count each as 25 ms longer than it is,** since even the shortest reaches into two or three blocks. So ten seconds of speech may have one knock of 0.3 s, two of 0.14 s or nine taps of 10 ms.
- **No sample of a knock is over 80 times the speech's RMS** (38 dB above it).
- **No sample in a pause is over a 35th of the speech's RMS** (31 dB below it). That goes for hiss, hum, a microphone's constant offset or any other noise. A pause may be of any length, and there may be one for each second of speech.
- **The link has 1,000 to 1,500 bytes for each second of speech** (8 to 12 kbit/s), and another 500 for each second of pause, which pay for its first stages.

If every note in a queue is within them, this is the most that anyone's speech loses, against the same speech with no knocks or pauses:

| | A note alone, or beside one with as much speech | Any other queue |
|-|-|-|
| Pauses | 1 dB, or 1.5 for under one note in a hundred | 2 dB |
| Knocks, with or without pauses | 2 dB, or 2.5 for under one note in a hundred | 3 dB |

Those cover the worst of 25,000 notes that were drawn up to the edges of the limits. With `send`, the last column is also the most that a note's own knocks and pauses take from its needed stages, on any link. Those in other notes can only delay it, or take the spare bytes.

Beyond the limits, speech can lose all but its first stages, with no warning. It then plays at about 8 dB, which is a loss of about 10 dB at 8 kbit/s and 20 at 16.

- **Noise under the speech, or a microphone's constant offset, counts as speech and takes more of the link.** An offset of 10, on a peak of 300, cost the other note 3.5 dB.
- **More knocks, or longer ones, are taken for the speech,** and the note's real speech for a pause. Thirty taps of 10 ms cost their note 10 dB, and forty of 5 ms cost it up to 5. One knock of half a second does as much harm as the thirty.
- **A louder knock** may have no level, so the note's loudness is raised. Its speech then loses up to another decibel for each one that the knock is over the limit.
- **Louder noise in a pause takes bytes from everyone's speech, and may be taken for speech itself.** A hum is far worse than a hiss. A minute of 50 Hz at a seventh of the speech's RMS cost the other note 10 dB, and a minute of 3,100 Hz at a quarter cost it up to 6.
- **In shorter or less even speech,** a lone word may be taken for a knock, and the room's noise for speech. That robs the other notes as louder noise does.
- **On a narrower link, knocks take most of the later stages,** at 400 bytes for each 0.1 s. At 5 kbit/s they may take nearly all, which costs about 7 dB. If the link has nothing extra for a pause, its first stages come out of everyone's speech.
- **On a better link, even faint noise is worth later stages.** Speech sounds no worse than at 12 kbit/s, but noise within the limit may cost it up to 6 dB of what it would have gained. At 16 kbit/s, a minute of hum at a twelfth of the speech's RMS cost both notes up to 4 dB.

### Quality and speed

This table and the one of least levels are from bench/main.stet, for synthetic speakers that the codec wasn't trained on. One second of real speech, with a codec trained on two more, gave 7 dB at 8 kbit/s and 14 dB at 16.

| kbit/s | 5 | 6 | 8 | 12 | 16 | 32 |
|-|-|-|-|-|-|-|
| Signal to noise, in dB | 14 | 16 | 20 | 25 | 28 | 30 |

bench/week.stet times a valley's busy week. These times are from a shared server with four cores and AVX-512, and runs vary by a fifth or more. Without AVX-512, encoding takes about twice as long.

| Job | Time |
|-|-|
| A relay reads 7 queues, each of 3,000 notes that last 24 hours in all | 300 to 350 ms |
| It trims them | 110 ms, or 290 on one core |
| It writes them | 130 ms |
| It does all three with `from_owned_bytes` and `into_bytes` | About 250 ms, in half the memory |
| 500 handsets read the codec | 85 ms |
| They encode four hours | 860 ms |
| They decode it whole, at 16 kbit/s and at 8 | 210 ms |
| A codec is trained on 30 minutes | 770 ms |

bench/repeats.stet and bench/odd.stet time less usual inputs.

- At level 70, sending takes about 1.5 times as long as trimming, or up to 2.5 times if the queue is full of tiny repeats.
- Each `send` looks at every note's id, however narrow the link. Emptying a queue of 3,000 notes of 30 s, over 12,000 links of 6,000 bytes, takes about a second.
- Copies that cover the same samples under one id, and aren't repeats, are each compared with all the others. So 3,000 forged ones of 6,000 bytes can make one call take a second.
- An hour's note takes 2 or 3 ms to trim, up to 20 to send if it's cut in two, and 30 to join.
- A made-up codec whose entries are all alike encodes slowly, though still 700 times faster than speech.

A note takes as much memory as its bytes did before it was trimmed, and so does the piece of it that waits. Joining takes up to about three times its pieces' bytes, or ten times if they have only first stages. A codec takes 1.2 MB, and training takes about 37 MB beside its recordings.
