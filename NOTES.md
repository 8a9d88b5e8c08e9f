# Notes

## Open questions
None.

## Rules that must always hold
1. However hard my note is trimmed, every block keeps its first stage.
2. My note plays for exactly as many samples as I recorded, and a piece of it for exactly those that it covers.
3. A stage is never kept without those before it.
4. Trimming my note, or a whole queue, twice gives the same bytes as trimming it once to the smaller size.
5. A trimmed queue fits the bytes available, and loses no stage that there was room for.
6. No stage is cut while a later stage that records less help stays anywhere in what's trimmed with it.
7. A note that's damaged by accident, or made with other codebooks by mistake, is refused and doesn't play as noise. Its checksum, its own id and its codec's id have 32 bits each, which guard against accidents and not against forgery. No note or piece, even a forged one, crashes a relay.
8. Within the limits that README.md gives, a knock or a pause hardly changes how well anyone's speech arrives, whether it's in a note or in a training recording.
9. A soft speaker gets about the same share of a link as a loud one.
10. A note or a codec that has been written always reads, trims and plays the same, whichever version wrote it. A change to training never changes what such a codec encodes.
11. A piece is read, written, trimmed and played under the same rules as a note. A version from before pieces refuses one as unreadable.
12. My note, its trims and all their pieces have one id, whichever relay cut them.
13. However many relays cut and trim my note, all its pieces join into a note of the length that I recorded, with every first stage, and no stage without those before it. If no stage was cut, it has exactly the bytes that I sent.
14. What's sent fits the link, and has lost no needed stage. What waits loses no stage.
15. Sending never fails, and never repeats or reorders a block. It loses none, except for the copies in the repeats that it drops. With eight stages, a link of 60 bytes always sends something if anything waits.
16. A note or piece is a repeat if a single one ahead of it in the queue is from the same note, covers all of its samples and has all of its stages. A covered copy that has a stage which that one lacks isn't a repeat, and stays. Sending drops every repeat before it chooses what to take, even if the link has no room.
17. Looking for repeats changes nothing in how a queue with none is sent. Whatever is dropped, the rest keeps its order.

## Other rules
- Of stages that help equally, the one that's later in the queue or in its note is cut first.
- A note that has a block with more stages than the codec has is refused as `WrongCodec`, even under the right id.
- Sizes go in steps of four bytes, so a trim may leave up to three unused. A note's header and checksum take 16, and a piece's take 28.
- A note that already fits is left alone, and an empty recording makes a note of no blocks.
- The encoder ends a block at the first later stage whose gain would be below 1, or 84 dB below the note's loudness. So silence takes one stage a block.
- A stage that would help more than the later stage before it is recorded, and played, at that one's level. So one weak stage may mute the rest of its block.
- A trim that can't fit the first stages fails, changes nothing and says how many bytes it needs.
- A relay trusts the help that a note records.
- A note's id comes from its codec's id, its loudness, its length and its first stages. So the same recording sent twice has one id, and so do notes that differ only in later stages.
- Pieces are from different notes if they differ in their id, their codec's id, their loudness or the whole note's length.
- A piece is refused as malformed if it has no block, reaches past its note's end, or starts or is cut inside a block.
- A piece stays a piece until it's joined. Sending doesn't merge neighbors, or copies that overlap.
- The example receivers remember every id that they've played. So they also pass over a later copy with more stages, and another note that has the same id.
- Neither a codec nor a note records a sample rate. All who share a codec use the rate that it was trained at.
- A sample that decodes beyond 16 bits is clipped.
- Training passes over blocks whose samples are all 0, even beside speech. Neither they nor the knocks and pauses count toward `max_blocks`.
- The same recordings and options always train the same codec, on any number of cores.
