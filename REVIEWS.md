# Reviews

## 2027-01-08, at cd1f214

Two bugs, both in how notes share a link. These showed nothing wrong:

- 20,000 sends of drawn queues with repeats, overlaps and ties, against the plain version, over links from the smallest Int to the largest.
- 96 codecs trained on constant, clipped, faint and one-sample sound, with extreme options. Each was written, read back, and used on 40 such sounds.
- A minute's pieces played against their note, an hour's note sent and joined, and both demos, with empty, cut and oddly chunked WAV files.

**Setup for the figures.** The codec is the one that demo/main.stet trains. `babble` is from demo/voices.stet, and `knock` and `pause` are from tests/mishaps.stet. Unless a case says otherwise, A is `babble(101, seconds: 10, peak: 2500.0)`. B is A and then some other sound. The queue A, B is given to `trim_queue`. Quality is signal to noise over the speech alone, less 200 samples at each end. It's compared with the queue A, A at 8 kbit/s a note, which is 20,000 bytes. A larger link pays for the first stages of B's pauses.

### Bug 1: several short knocks, within README.md's limits, strip a note to its first stages

- **Input:** B is A and then `(pause(800) + knock(80, 25_000.0)).repeat(30)`, as when a handset rattles. The link has 21,500 bytes.
- **Right answer:** both notes within about 2 dB of their 18.0 and 17.4 dB, by rule 8 and README.md. The knocks last 0.3 s in all, which is 3% of the speech, and are 10 times its peak. README.md allows both, and sets no limit on their number.
- **What it did:** B's speech arrived at **8.2 dB**, as with only its first stages, and A's at 21.7. Sent alone at level 70 over links of 2,000 bytes, B also arrived at 8.2 dB, against 16.7 with silence in place of the knocks.

One knock of the same total length costs 0.7 dB. Fifteen of 160 samples (link 20,750) leave B at 13.8 dB, and cost over 4 dB for 69 of the speakers 101 to 200. Forty of 40 samples, only 0.2 s in all (link 22,000), leave it at 13.0.

### Bug 2: a faint hum in a pause, within README.md's limits, robs the other notes

- **Input:** A is `babble(102, seconds: 2, peak: 2500.0)`. B is A and then a minute of 50 Hz hum, `knock(480_000, 45.0, 50.0)`. The link has 34,000 bytes: 4,000 for the speech, and 30,000 for the pause.
- **Right answer:** both notes within about 1 dB of their 21.1 and 20.8 dB, by rule 8 and README.md, which asks for noise "over 20 dB below the loudest lasting sound". By the RMS of each 64 samples, the hum's loudest block is 21.8 dB below that sound.
- **What it did:** A, the note with no hum, arrived at **11.3 dB**.

With the usual A, `knock(480_000, 81.0, 3100.0)` is 22.0 dB below, and takes A from 18.0 to 12.9 dB (link 50,000). Ten seconds of speaker 102 lose 2.8 dB to a hum of amplitude 75, which is 21.1 dB below.

On a better link, even the hundredth of the peak that README.md calls soft enough is too loud. At 16 kbit/s a note (link 70,000 against 40,000), a hum of amplitude 25 takes both of those ten-second notes from about 26.6 to 23.6 dB. At 8 kbit/s, an amplitude of 24 cost none of 100 speakers over 2 dB.

### Named gaps, for the owner to decide

- **A covered copy with one more stage crosses in full,** though TICKET.md calls it a repeat (the open question in NOTES.md). A minute's note, behind itself trimmed by four bytes, took 19 links of 6,000 at level 70. Alone, or queued twice, it takes 10.
- **So does a note that's resent after its first piece has left,** as the ticket asks. That also took 19 links. A lost acknowledgement for a long note could well come this way.
- **Forged copies can keep a relay busy.** With 3,000 pieces of 6,012 bytes that differ only in their last block, a `send` over a link of 60 bytes took 1.1 s. With 12,000 it took 25 s. Every call searches the queue again.
- **Forged pieces can spoil someone else's note.** One that overlaps it makes `join` fail with `Mismatched`, even beside the whole note. One that fills a gap is joined with no warning: the result played at 2.8 dB, and had another id than its pieces.
- **Sound beyond README.md's limits hurts with no warning.** A knock of 0.5 s left its own note at 8.2 dB. A minute of noise up to 150 took the other note from 18.0 to 11.4 dB. A minute of faint noise after only 0.3 s of speech also left the other at 11.4.
- **Sending can take over twice as long as trimming.** The worst in bench/repeats.stet was 2.4 times.

The owner has already settled these, and they behave as README.md says. A note that overstates its help left the other at 8.2 dB. A forged block of 1,600 stages held up a link of 6,000 bytes. A whistle of 3,500 Hz arrived at 1.0 dB untrimmed. Speech at half the codec's rate arrived at 17 dB in place of 28.
