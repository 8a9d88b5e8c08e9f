# Notes

## Open questions
None.

## Rules that must always hold
1. However hard my note is trimmed, every block keeps its first stage, and no stage is kept without those before it.
2. My note plays for exactly as many samples as I recorded.
3. Trimming my note, or a whole queue, twice gives the same bytes as trimming it once to the smaller size.
4. What's trimmed fits the bytes available, and loses no stage that there was room for. No stage is cut while a later stage that records less help stays anywhere in it.
5. A note that's damaged by accident, or made with other codebooks by mistake, is refused and doesn't play as noise. Its checksum, its own id and its codec's id have 32 bits each, which guard against accidents and not against forgery. No note or piece, even a forged one, crashes a relay.
6. Within the limits that README.md gives, a knock or a pause hardly changes how well anyone's speech arrives, whether it's in a note or in a training recording.
7. A soft speaker gets about the same share of a link as a loud one.
8. A note or a codec that has been written always reads, trims and plays the same, whichever version wrote it. A change to training never changes what such a codec encodes.
9. A piece is read, written, trimmed and played under the same rules as a note, and plays for exactly the samples that it covers. A version from before pieces refuses one as unreadable.
10. However many relays cut and trim my note, its trims and pieces all have its id. All its pieces join into a note of the length that I recorded, with every first stage, and no stage without those before it. If no stage was cut, it has exactly the bytes that I sent.
11. Sending never fails, and what's sent fits the link. It first drops every repeat, even if the link has no room: that's a note or piece for which a single one ahead of it is from the same note, covers all of its samples and has all of its stages. Every other block keeps its order, and is either sent once with all of its needed stages, or waits with every stage. With eight stages, a link of 60 bytes always sends something if anything waits.

## Other rules
- Of stages that help equally, the one that's later in the queue or in its note is cut first.
- Sizes go in steps of four bytes, so a trim may leave up to three unused. A note that already fits is left alone.
- An empty recording makes a note of no blocks.
- The encoder ends a block at the first later stage whose gain would be below 1, or 84 dB below the note's loudness. So silence takes one stage a block.
- A stage that would help more than the later stage before it is recorded, and played, at that one's level.
- A note's id comes from its codec's id, its loudness, its length and its first stages. So the same recording sent twice has one id, and so do notes that differ only in later stages.
- A piece is refused as malformed if it has no block, reaches past its note's end, or starts or is cut inside a block.
- A piece stays a piece until it's joined. Sending doesn't merge neighbors, or copies that overlap.
- A sample that decodes beyond 16 bits is clipped.
- Training passes over blocks whose samples are all 0, even beside speech. Neither they nor the knocks and pauses count toward `max_blocks`.
- The same recordings and options always train the same codec, on any number of cores.
