import random
import ../tests/helpers { to_note }
import ../tests/plain_pieces { PlainNote, random_note }
import ./codecs { WrongCodec }
import ./fixtures { untrained_codec }

// The bytes of a piece with a right checksum, wherever it says that it lies.
fn forged_piece(start: u32, count: u32, whole_count: u32, ranks: [u8]) -> List<u8> {
  envelope.seal("VP1", (edit bytes) => {
    bytes.push(70)
    bytes.put_le32s([7, count, start, whole_count, 99], word => word)
    for rank in ranks { bytes.extend([rank, 1, 2, 3]) }
  })
}

test "a piece's format, worked by hand" {
  bytes = forged_piece(128, 65, 193, [218, 80, 128])
  piece = Note.from_bytes(bytes)
  expect piece.is_piece and piece.codec_id == 7 and piece.id() == 99
  expect piece.start() == 128 and piece.sample_count == 65 and piece.whole_sample_count() == 193
  expect piece.size() == 40 and piece.min_size() == 36
  expect piece.to_bytes() == bytes and Note.from_owned_bytes(bytes).into_bytes() == bytes
}

test "a piece is whole blocks of its note" {
  for bytes in [
    forged_piece(0, 0, 0, []),
    forged_piece(64, 0, 128, []),
    forged_piece(1, 64, 128, [200]),
    forged_piece(0, 63, 128, [200]),
    forged_piece(64, 64, 127, [200]),
    forged_piece(128, 64, 64, [200]),
    forged_piece(0xffff_ffc0, 128, 64, [200, 200]),
    forged_piece(0, 128, 128, [200]),
    forged_piece(0, 64, 128, [90, 200]),
    forged_piece(0, 64, 128, [200, 90, 91]),
  ] {
    expect Note.from_bytes(bytes) fails :malformed
  }

  expect Note.from_bytes(forged_piece(0xffff_ffc0, 63, 0xffff_ffff, [200])).sample_count == 63
}

test "a piece can't end partway through its header or a stage" {
  size = each(0, 9, 13, 17, 20, 22)
  expect Note.from_bytes(
    envelope.seal("VP1", (edit bytes) => bytes.grow_by(size, 0))
  ) fails :malformed
}

test "a note and its trims have one id, which is the checksum of the hardest trim" (seed: u16) {
  var rng = random.new(seed)
  plain = random_note(rng.below(300), 8, edit rng)
  var note = to_note(plain)
  expect not note.is_piece and note.start() == 0 and note.whole_sample_count() == plain.whole_count
  expect note.id() == plain.id
  note.trim(rng.between(note.min_size(), note.size()))
  expect note.id() == plain.id
}

test "a piece is trimmed as a note of the same blocks is, with 12 bytes more" (seed: u16) {
  var rng = random.new(seed), mixed = List<Note>(), whole = List<Note>()
  for _ in 0..rng.between(1, 4) {
    piece = random_note(20, 8, edit rng).piece(rng.below(10), rng.between(10, 20))
    note = PlainNote(piece.blocks, u32(64 * piece.blocks.size))
    whole.push(to_note(note))
    mixed.push(to_note(if rng.chance(0.7) { piece } else { note }))
  }

  original = copy mixed
  extra = 12 * mixed.count(note => note.is_piece)
  smallest = whole.sum(note => note.min_size())
  expect trim_queue(edit mixed, smallest + extra - 1) fails NoRoom { min_size }
    and min_size == smallest + extra

  max_size = rng.between(smallest, whole.sum(note => note.size()))
  trim_queue(edit whole, max_size)
  trim_queue(edit mixed, max_size + extra)
  for n, note in mixed {
    expect note.packed_stages() == whole[n].packed_stages()
    expect note.id() == original[n].id() and note.start() == original[n].start()
    var alone = copy original[n]
    alone.trim(note.size())
    expect Note.from_bytes(note.to_bytes()) == alone
  }
}

test "a piece plays as its note does, except within 32 samples of a cut" (seed: u16) {
  var rng = random.new(seed)
  codec = untrained_codec(2)
  plain = random_note(rng.between(1, 140), 2, edit rng, codec.id)
  first = rng.below(plain.blocks.size)
  end = rng.between(first + 1, plain.blocks.size)
  whole = codec.decode(to_note(plain))
  expected = whole[64 * first..min(64 * end, whole.size)]
  played = codec.decode(to_note(plain.piece(first, end)))
  expect played.size == expected.size

  from = if first > 0 { 32 } else { 0 }
  to = if end < plain.blocks.size { played.size - 32 } else { played.size }
  for i in from..to { expect played[i] == expected[i] }
}

test "a piece isn't played with another codec" {
  piece = Note.from_bytes(forged_piece(0, 64, 128, [200]))
  expect untrained_codec(1).decode(piece) fails WrongCodec {}
}
