# Notes

## Open questions
None.

## Rules that must always hold
1. However hard my note is trimmed, every block keeps its first stage.
2. My note plays for exactly as many samples as I recorded.
3. A stage is never kept without those before it.
4. Trimming my note, or a whole queue, twice gives the same bytes as trimming it once to the smaller size.
5. A trimmed queue fits the bytes available, and loses no stage that there was room for.
6. No stage is cut while a later stage that records less help stays anywhere in the queue.
7. A note that's damaged by accident, or made with other codebooks by mistake, is refused and doesn't play as noise. Its checksum and its codec's id have 32 bits each, which guard against accidents and not against forgery. No note, even a forged one, crashes a relay.
8. Within the limits that README.md gives, a short knock or a long pause in my note hardly changes how well my speech, or anyone else's, arrives.
9. A soft speaker gets about the same share of a link as a loud one.
10. A note or a codec that has been written always reads, trims and plays the same, whichever version wrote it.

## Other rules
- Of stages that help equally, the one that's later in the queue or in its note is cut first.
- A note that has a block with more stages than the codec has is refused as `WrongCodec`, even under the right id.
- Sizes go in steps of four bytes, so a trim may leave up to three unused. A note's header and checksum take 16.
- A note that already fits is left alone, and an empty recording makes a note of no blocks.
- The encoder ends a block at the first later stage whose gain would be below 1, or 84 dB below the note's loudness. So silence takes one stage a block.
- A stage that would help more than the later stage before it is recorded, and played, at that one's level. So one weak stage may mute the rest of its block.
- A trim that can't fit the first stages fails, changes nothing and says how many bytes it needs. The relay chooses which notes wait.
- A relay trusts the help that a note records.
- Neither a codec nor a note records a sample rate. All who share a codec use the rate that it was trained at.
- A sample that decodes beyond 16 bits is clipped.
- Training weighs each recording against the loudness of its speech, found as a note's is.
- Training passes over blocks whose samples are all 0, and they don't count toward `max_blocks`.
- The same recordings and options always train the same codec, on any number of cores.
