# Reviews

## 2027-01-08, at cd1f214

Two bugs, both in how notes share a link. These showed nothing wrong:

- 20,000 sends of drawn queues with repeats, overlaps and ties, against the plain version, over links from the smallest Int to the largest.
- 96 codecs trained on constant, clipped, faint and one-sample sound, with extreme options. Each was written, read back, and used on 40 such sounds.
- A minute's pieces played against their note, an hour's note sent and joined, and both demos, with empty, cut and oddly chunked WAV files.

**Setup for the figures.** The codec is the one that demo/main.stet trains. `babble` is from demo/voices.stet, and `knock` and `pause` are from tests/mishaps.stet. Unless a case says otherwise, A is `babble(101, seconds: 10, peak: 2500.0)`. B is A and then some other sound. The queue A, B is given to `trim_queue`. Quality is signal to noise over the speech alone, less 200 samples at each end. It's compared with the queue A, A at 8 kbit/s a note, which is 20,000 bytes. A larger link pays for the first stages of B's pauses.

### Bug 1: several short knocks, within README.md's limits, strip a note to its first stages

- **Input:** B is A and then `(pause(800) + knock(80, 25_000.0)).repeat(30)`, as when a handset rattles. The link has 21,500 bytes.
- **Right answer:** both notes within about 2 dB of their 18.0 and 17.4 dB, by rule 8 and README.md. The knocks last 0.3 s in all, which is 3% of the speech, and are 10 times its peak. README.md allows both, and sets no limit on their number.
- **What it did:** B's speech arrived at **8.2 dB**, as with only its first stages, and A's at 21.7. Sent alone at level 70 over links of 2,000 bytes, B also arrived at 8.2 dB, against 16.7 with silence in place of the knocks.

One knock of the same total length costs 0.7 dB. Fifteen of 160 samples (link 20,750) leave B at 13.8 dB, and cost over 4 dB for 69 of the speakers 101 to 200. Forty of 40 samples, only 0.2 s in all (link 22,000), leave it at 13.0.

### Bug 2: a faint hum in a pause, within README.md's limits, robs the other notes

- **Input:** A is `babble(102, seconds: 2, peak: 2500.0)`. B is A and then a minute of 50 Hz hum, `knock(480_000, 45.0, 50.0)`. The link has 34,000 bytes: 4,000 for the speech, and 30,000 for the pause.
- **Right answer:** both notes within about 1 dB of their 21.1 and 20.8 dB, by rule 8 and README.md, which asks for noise "over 20 dB below the loudest lasting sound". By the RMS of each 64 samples, the hum's loudest block is 21.8 dB below that sound.
- **What it did:** A, the note with no hum, arrived at **11.3 dB**.

With the usual A, `knock(480_000, 81.0, 3100.0)` is 22.0 dB below, and takes A from 18.0 to 12.9 dB (link 50,000). Ten seconds of speaker 102 lose 2.8 dB to a hum of amplitude 75, which is 21.1 dB below.

On a better link, even the hundredth of the peak that README.md calls soft enough is too loud. At 16 kbit/s a note (link 70,000 against 40,000), a hum of amplitude 25 takes both of those ten-second notes from about 26.6 to 23.6 dB. At 8 kbit/s, an amplitude of 24 cost none of 100 speakers over 2 dB.

### Named gaps, for the owner to decide

- **A covered copy with one more stage crosses in full,** though TICKET.md calls it a repeat (the open question in NOTES.md). A minute's note, behind itself trimmed by four bytes, took 19 links of 6,000 at level 70. Alone, or queued twice, it takes 10.
- **So does a note that's resent after its first piece has left,** as the ticket asks. That also took 19 links. A lost acknowledgement for a long note could well come this way.
- **Forged copies can keep a relay busy.** With 3,000 pieces of 6,012 bytes that differ only in their last block, a `send` over a link of 60 bytes took 1.1 s. With 12,000 it took 25 s. Every call searches the queue again.
- **Forged pieces can spoil someone else's note.** One that overlaps it makes `join` fail with `Mismatched`, even beside the whole note. One that fills a gap is joined with no warning: the result played at 2.8 dB, and had another id than its pieces.
- **Sound beyond README.md's limits hurts with no warning.** A knock of 0.5 s left its own note at 8.2 dB. A minute of noise up to 150 took the other note from 18.0 to 11.4 dB. A minute of faint noise after only 0.3 s of speech also left the other at 11.4.
- **Sending can take over twice as long as trimming.** The worst in bench/repeats.stet was 2.4 times.

The owner has already settled these, and they behave as README.md says. A note that overstates its help left the other at 8.2 dB. A forged block of 1,600 stages held up a link of 6,000 bytes. A whistle of 3,500 Hz arrived at 1.0 dB untrimmed. Speech at half the codec's rate arrived at 17 dB in place of 28.

## 2027-01-08, at 9c4b871

A second look at the same code, so the two bugs above still stand. It found two more, both in how speech sounds, and no panic or lost data. These showed nothing wrong:

- README.md's two examples, in a new project that added the package with `stet add`.
- 2,000 encoded notes, with lengths around 0, 64, 128, 4,096, 8,192 and 32,768, through four relays that cut, repeat and shuffle. All joined and played. Where no stage was cut, each had the bytes that were sent, and its pieces played as README.md says.
- The longest note, of 2^32 - 1 samples and silent but for its last second. It was queued twice, sent, joined and played.
- 1.8 million damaged copies of a note and a piece: every change to one byte, every cut, and padding. All were refused.
- 200 of today's notes in the versions at 20ff9a0 and c34cbe2. Both trim and play them as today's does, and refuse a piece.
- Training, encoding, trimming and playing on one, three and four cores, and under valgrind. The bytes and samples were the same.
- Training on soft, repeated or joined recordings, with whistles among them, or with up to 64 stages. Joining's memory. The listening demo with a pipe, and saving over its own input through a link.

`babble`, `knock` and `pause` are as above. All speech was synthetic.

### Bug 3: short claps in the training recordings make everyone's speech worse

- **Input:** `train`, with the default options, on 30 recordings. Recording i, from 0, is `babble(i, seconds: 10, peak: 2500.0)` and then a clap of 0.1 s, `pause(24_000, 25_000)[800 * i..800 * i + 800]`. Then encode `babble(s, seconds: 10)` for s from 101 to 110, trim each alone, and take the mean signal to noise.
- **Right answer:** about what the same speech trains with no claps. They're 1% of the sound, and within README.md's limits for a knock. In a note, one costs 0.4 dB. Rule 8 speaks only of notes, so no written rule covers this. But README.md says to train on every kind of sound that notes will hold, and warns only against recordings of nothing but room noise.
- **What it did:** speech lost **7.5 dB** untrimmed, and 4.1 at 8 kbit/s, with no warning. Every handset shares that codec. Three other seeds gave the same within 0.2 dB, and ten times the `max_blocks` won back only 2 dB.

| Added to the 30 recordings | Untrimmed | 16 kbit/s | 8 kbit/s |
|-|-|-|-|
| Nothing | 30.0 | 27.3 | 19.3 |
| A clap of 0.1 s after each | **22.5** | **21.1** | **15.2** |
| A clap of 0.3 s after each | 20.5 | 19.3 | 13.7 |
| `pause(2400, 25_000)`, one clap of 0.3 s, after only the first | 28.0 | 25.9 | 18.5 |
| `pause(480_000, 25)`, a minute of faint room noise, after each | 25.5 | 23.8 | 17.2 |
| `pause(28_800_000, 8)` after only the first, as if the recorder was left on for an hour | 25.4 | 23.6 | 17.1 |

The last two rows show that long pauses with room noise hurt too. Pauses of zeros, and thuds of 100 Hz, cost at most 0.2 dB.

### Bug 4: on a narrow link, one allowed knock takes nearly all of a note's later stages

- **Input:** with the demo's codec, encode `babble(101, seconds: 10, peak: 2500.0) + knock(2400, 25_000.0)`, and call `note.trim(6250)`. That's 5 kbit/s of speech, the first rate in README.md's table. Quality is over the speech alone, as in the first review.
- **Right answer:** within about 2 dB of the 12.0 that it has with no knock, by rule 8. The knock meets each of README.md's limits, and none of those is on the link. README.md does say that it measured pairs at 8 kbit/s, so this is the lesser bug, and the owner may prefer to add a limit.
- **What it did:** the speech arrived at **8.6 dB**, where its first stages alone give 8.2. Of the speakers 101 to 200, 99 lost over 3 dB. With two seconds of speech, a knock of 480 samples and 1,250 bytes, speaker 194 lost 6.6 dB. At 8 kbit/s, no ten-second note lost over 1.8.

### Gaps, for the owner to decide

- **Notes of one length take minutes to send.** Handsets that stop recording at 30 s would make such a queue. Emptying one of 3,000 different notes of 240,000 samples, over 12,242 links of 6,000 bytes at level 70, took 138 s on four cores. With each note a sample shorter than the last, it took 1.7 s. README.md says that each call searches the whole queue, but its 1.3 and 2 times a trim don't suggest a difference of 80 times.
- **README.md's receiver plays a note again for each repeated piece.** With its way of joining, a minute's note that crossed twice, in ten pieces each time, played 11 times. It also joins after every piece. For an hour's note over links of 240 bytes that took 63 s, where one join takes 15 ms.
- **A microphone's constant offset counts as speech.** Take speaker 101 for 10 s at peaks of 25,000 and 300, and add 10 to every sample of both. Of 20,000 bytes they get 7,488 and 12,512, in place of about half each, and the loud one falls from 17.6 to 14.3 dB. That's past README.md's hundredth of the peak, but nobody can hear an offset, and README.md doesn't mention one.
- **A slightly edited recording can keep its id.** Adding 100 to one sample of the first review's A did so at 51 of 100 places, such as sample 800. Joining the two notes then fails with `Mismatched`, which neither README.md's receiver nor the demo's catches.
- **A note from before the loudness rule still robs newer ones.** A and then a minute of zeros, encoded at 20ff9a0, took today's A from 18.0 to 14.5 dB (link 50,000).
- **The listening demo calls an unfinished WAV file silent.** Given two seconds of sound after a data size of 0, it saves an empty file and exits with 0.
