# Notes

## Open questions
- What should a relay do when even the first stages don't fit? SPEC.md rules out cutting them. For now the trim fails, changes nothing and says how many bytes are needed, so the relay chooses which notes wait.
- Does a stage of a loud note help more than the same stage of a quiet one? For now it doesn't. Help is measured against the note's own loudness, or a soft speaker would lose every stage before a loud one lost any.

## Rules that must always hold
1. However hard my note is trimmed, every block keeps its first stage.
2. My note plays for exactly as many samples as I recorded.
3. A stage is never kept without those before it.
4. Trimming my note, or a whole queue, twice gives the same bytes as trimming it once to the smaller size.
5. A trimmed queue fits the bytes available, and loses no stage that there was room for.
6. No stage is cut while a less helpful one stays anywhere in the queue.
7. A damaged note, or one made with other codebooks, is refused. It never crashes a relay or plays as noise.

## Other rules
- Of stages that help equally, the one that's later in the queue or in its note is cut first.
- A note that has a block with more stages than the codec has is refused as `WrongCodec`, even under the right id.
- Sizes go in steps of four bytes, so a trim may leave up to three unused. A note's header and checksum take 16.
- A note that already fits is left alone, and an empty recording makes a note of no blocks.
- The encoder leaves out a later stage whose gain would be below 1, so silence takes one stage a block.
- A stage that would help more than the later stage before it is recorded, and played, at that one's level.
- A sample that decodes beyond 16 bits is clipped.
- The same recordings and options always train the same codec, on any number of cores.
