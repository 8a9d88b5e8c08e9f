// The terms that the claims on pieces use, and the lemmas that prove them.

part of notes

pub spec fn Note.whole_id(self) -> u32 { id_in(@bytes) }

spec fn id_in(bytes: [u8]) -> u32 {
  if bytes.size < header_size_in(bytes) { return 0 }
  if bytes.starts_with(piece_magic) { return bytes.load_le32(id_at) }
  id_from(bytes[..header_size], stages_in(bytes))
}

spec fn id_from(header: [u8], stages: [Stage]) -> u32 {
  crc.crc32_of(0, header + packed.pack(first_stages(stages)))
}

pub spec fn are_of_one_note(a: Note, b: Note) -> Bool {
  a.whole_id() == b.whole_id()
    and a.codec_id == b.codec_id
    and a.loudness() == b.loudness()
    and a.whole_sample_count() == b.whole_sample_count()
}

// Blocks are numbered from the start of the whole note.
pub spec fn Note.first_block(self) -> Int { @start() / 64 }

pub spec fn Note.end_block(self) -> Int { @first_block() + block_count(@sample_count) }

pub spec fn Note.covers(self, n: Int) -> Bool { @first_block() <= n < @end_block() }

pub spec fn Note.block(self, n: Int) -> [Stage] { stacks.block_of(@stages(), n - @first_block()) }

spec fn is_piece_header(header: [u8]) -> Bool {
  header.size == piece_header_size and header.starts_with(piece_magic)
}

spec fn is_piece_with(bytes: [u8], header: [u8], stages: [Stage]) -> Bool {
  is_sealed(bytes)
    and bytes.starts_with(piece_magic)
    and bytes[..piece_header_size] == header
    and stages_in(bytes) == stages
}

// Whether the two pieces lie end to end where the original did, with all of its stages.
spec fn is_cut_in_two(original: Note, front: Note, rest: Note) -> Bool {
  front.is_piece
    and rest.is_piece
    and are_of_one_note(front, original)
    and are_of_one_note(rest, original)
    and front.start() == original.start()
    and rest.start() == front.start() + front.sample_count
    and front.sample_count + rest.sample_count == original.sample_count
    and front.stages() + rest.stages() == original.stages()
}

// Whether this is some of the original's blocks, in their places, with none but their last stages
// lost. If it's exact, they've lost none at all.
pub spec fn Note.is_part_of(self, original: Note, is_exact: Bool) -> Bool {
  are_of_one_note(self, original)
    and original.first_block() <= @first_block()
    and @end_block() <= original.end_block()
    and every n in @first_block()..@end_block() {
      stacks.is_front_of(@block(n), original.block(n))
        and (not is_exact or @block(n) == original.block(n))
    }
}

pub spec fn has_block_of(pieces: [Note], original: Note, n: Int) -> Bool {
  any piece in pieces { are_of_one_note(piece, original) and piece.covers(n) }
}

// The first line is for a note of no blocks.
pub spec fn has_all_of(pieces: [Note], original: Note) -> Bool {
  any piece in pieces { are_of_one_note(piece, original) }
    and every n in original.first_block()..original.end_block() {
      has_block_of(pieces, original, n)
    }
}

pub spec fn is_part_of_one(piece: Note, originals: [Note], is_exact: Bool) -> Bool {
  any original in originals { piece.is_part_of(original, is_exact) }
}

// Whether the pieces hold every block of the originals, and nothing else.
pub spec fn make_up(pieces: [Note], originals: [Note], is_exact: Bool) -> Bool {
  every piece in pieces { is_part_of_one(piece, originals, is_exact) }
    and every original in originals { has_all_of(pieces, original) }
}

pub proof fn order_and_repeats_change_nothing(pieces: [Note], originals: [Note]) {
  require every piece in pieces { originals.has(piece) }
  require every original in originals { pieces.has(original) }
  claim make_up(pieces, originals, true)
}

pub proof fn parts_of_parts(a: [Note], b: [Note], c: [Note], a_is_exact: Bool, b_is_exact: Bool) {
  require make_up(a, b, a_is_exact), make_up(b, c, b_is_exact)
  claim make_up(a, c, a_is_exact and b_is_exact)

  prove every x in a { is_part_of_one(x, c, a_is_exact and b_is_exact) } by {
    if b.first_where(y => x.is_part_of(y, a_is_exact)) is some(y)
        and c.first_where(z => y.is_part_of(z, b_is_exact)) is some(z) {
      prove x.is_part_of(z, a_is_exact and b_is_exact)
    }
  }
}

pub proof fn parts_side_by_side(a: [Note], of_a: [Note], b: [Note], of_b: [Note], is_exact: Bool) {
  require make_up(a, of_a, is_exact), make_up(b, of_b, true)
  claim make_up(a + b, of_a + of_b, is_exact)
}

proof fn two_pieces_make_up_a_note(original: Note, front: Note, rest: Note) {
  require is_cut_in_two(original, front, rest)
  claim make_up([front, rest], [original], true)

  cutoffs.counts_at_the_ends(front.stages())
  prove front.end_block() == rest.first_block() and rest.end_block() == original.end_block()
  prove every n in original.first_block()..original.end_block() {
    original.block(n) == if n < front.end_block() { front.block(n) } else { rest.block(n) }
  } by {
    stacks.block_of_a_join(front.stages(), rest.stages(), n - original.first_block())
  }
}

proof fn a_trim_is_a_part(trimmed: Note, original: Note) {
  require trimmed.is_trimmed_from(original)
  claim trimmed.is_part_of(original, false)
  claim trimmed.first_block() == original.first_block()
    and trimmed.end_block() == original.end_block()

  stacks.a_cut_loses_the_last(trimmed.stages(), original.stages())
}

pub proof fn trims_make_up_a_queue(trimmed: [Note], queue: [Note]) {
  require are_trimmed_from(trimmed, queue)
  claim make_up(trimmed, queue, all_stages(trimmed).size == all_stages(queue).size)

  if all_stages(trimmed).size == all_stages(queue).size {
    prove every note in queue { note.is_trimmed_from(note) } by {
      cutoffs.cutting_nothing_is_a_cut(note.stages())
    }

    stages_decide_the_queue(queue, trimmed, queue)
  } else {
    prove every i, note in trimmed { is_part_of_one(note, queue, false) } by {
      a_trim_is_a_part(note, queue[i])
    }

    prove every i, note in queue { has_all_of(trimmed, note) } by {
      a_trim_is_a_part(trimmed[i], note)
    }
  }
}

pub proof fn blocks_decide_the_note(a: Note, b: Note) {
  require not a.is_piece, not b.is_piece, a.sample_count == b.sample_count
  require a.codec_id == b.codec_id, a.loudness() == b.loudness()
  require every n in 0..a.end_block() { a.block(n) == b.block(n) }
  claim identical(a, b)

  cutoffs.counts_at_the_ends(a.stages())
  cutoffs.counts_at_the_ends(b.stages())

  stacks.blocks_decide_the_stages(a.stages(), b.stages())
  packed.stages_decide_the_bytes(a.packed_stages(), b.packed_stages())
}
