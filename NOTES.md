# Notes

## Open questions
- Should one weak stage be able to mute the rest of its block? For now it can, because a stage's level is both its gain and its rank for trimming, and ranks can't rise. It costs ordinary synthetic speech 0.01 dB. But a codec that was trained on the demo's voices, which have no "s", plays an untrimmed "s" at 1 dB and a 3 kHz whistle at 0.1 dB, which is next to silence. The same codebooks could give 10 and 14 dB, if a gain were stored apart from the rank and could be negative. That needs a new format for notes.
- What should a relay do when even the first stages don't fit? SPEC.md rules out cutting them. For now the trim fails, changes nothing and says how many bytes are needed, so the relay chooses which notes wait.
- Should a relay trust the help that a note records? For now it does. A sender who overstates it, with no change to the sound, can push every other note down to its first stages. The alternative is a limit on each note's share, which breaks rule 6.
- Is a 32-bit checksum enough to name a codec? For now it is. Two trained codecs share one about once in four billion, but it's easy to forge, and the note then plays as noise. A safer id would make every header longer.
- Should a codec record its sample rate? For now it doesn't, so sound at another rate is coded with no warning.

## Rules that must always hold
1. However hard my note is trimmed, every block keeps its first stage.
2. My note plays for exactly as many samples as I recorded.
3. A stage is never kept without those before it.
4. Trimming my note, or a whole queue, twice gives the same bytes as trimming it once to the smaller size.
5. A trimmed queue fits the bytes available, and loses no stage that there was room for.
6. No stage is cut while a later stage that records less help stays anywhere in the queue.
7. A damaged note, or one made with other codebooks, is refused. It never crashes a relay or plays as noise.
8. Within the limits that README.md gives, a short knock or a long pause in my note hardly changes how well my speech, or anyone else's, arrives.
9. A soft speaker gets about the same share of a link as a loud one.
10. A note or a codec that has been written always reads, trims and plays the same, whichever version wrote it.

## Other rules
- Of stages that help equally, the one that's later in the queue or in its note is cut first.
- A note that has a block with more stages than the codec has is refused as `WrongCodec`, even under the right id.
- Sizes go in steps of four bytes, so a trim may leave up to three unused. A note's header and checksum take 16.
- A note that already fits is left alone, and an empty recording makes a note of no blocks.
- The encoder ends a block at the first later stage whose gain would be below 1, or 84 dB below the note's loudness. So silence takes one stage a block.
- A stage that would help more than the later stage before it is recorded, and played, at that one's level.
- A sample that decodes beyond 16 bits is clipped.
- Training weighs each recording against the loudness of its speech, found as a note's is.
- Training passes over blocks whose samples are all 0, and they don't count toward `max_blocks`.
- The same recordings and options always train the same codec, on any number of cores.
