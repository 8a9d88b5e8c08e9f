// The terms that the claims on pieces use, and the lemmas that prove them.

part of notes

pub spec fn Note.whole_id(self) -> u32 {
  if @is_piece { return @bytes.load_le32(id_at) }
  crc.crc32_of(0, @header() + packed.pack(first_stages(@stages())))
}

pub spec fn are_of_one_note(a: Note, b: Note) -> Bool {
  a.whole_id() == b.whole_id()
    and a.codec_id == b.codec_id
    and a.loudness() == b.loudness()
    and a.whole_sample_count() == b.whole_sample_count()
}

// Blocks are numbered from the start of the whole note.
pub spec fn Note.first_block(self) -> Int { @start() / 64 }

pub spec fn Note.end_block(self) -> Int { @first_block() + block_count(@sample_count) }

pub spec fn Note.covers(self, n: Int) -> Bool { @first_block() <= n < @end_block() }

pub spec fn Note.block(self, n: Int) -> [Stage] { stacks.block_of(@stages(), n - @first_block()) }

spec fn is_piece_header(header: [u8]) -> Bool {
  header.size == piece_header_size and header.starts_with(piece_magic)
}

spec fn is_piece_with(bytes: [u8], header: [u8], stages: [Stage]) -> Bool {
  is_sealed(bytes)
    and bytes.starts_with(piece_magic)
    and bytes[..piece_header_size] == header
    and stages_in(bytes) == stages
}

// Whether the two pieces lie end to end where the original did, with all of its stages.
spec fn is_cut_in_two(original: Note, front: Note, rest: Note) -> Bool {
  front.is_piece
    and rest.is_piece
    and are_of_one_note(front, original)
    and are_of_one_note(rest, original)
    and front.start() == original.start()
    and rest.start() == front.start() + front.sample_count
    and front.sample_count + rest.sample_count == original.sample_count
    and front.stages() + rest.stages() == original.stages()
}
