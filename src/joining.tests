import random
import ../tests/helpers { to_notes }
import ../tests/plain_pieces { PlainNote, random_copy, random_note }

fn joined_bytes(pieces: [PlainNote]) -> List<u8> { join(to_notes(pieces)).to_bytes() }

fn disagree(a: [u32], b: [u32]) -> Bool { a.first_items(b.size) != b.first_items(a.size) }

test "joining matches a plain version" (seed: u16) {
  var rng = random.new(seed)
  note = random_note(rng.between(1, 12), 8, edit rng)
  var pieces = List.filled_by(rng.between(1, 7), _ => random_copy(note, edit rng))
  if rng.chance(0.4) {
    edit piece = pieces[rng.below(pieces.size)]
    edit block = piece.blocks[rng.below(piece.blocks.size)]
    if piece.is_piece { block[rng.below(block.size)] ^= 256 }
  }

  copies = List.filled_by(
    note.blocks.size,
    n => pieces.filter_map(piece => copy piece.blocks.get(n - piece.first_block)),
  )

  if copies.any(all => all.any(a => all.any(b => disagree(a, b)))) {
    expect joined_bytes(pieces) fails Mismatched {}
  } else if copies.find_where(all => all.is_empty()) is some(n) {
    expect joined_bytes(pieces) fails Missing { sample } and sample == 64 * n
  } else {
    longest = copies.filter_map(all => copy all.max_by(block => block.size))
    expect joined_bytes(pieces) == PlainNote { ..note, blocks: longest }.to_bytes()
  }
}

test "copies that disagree are reported first, even after a gap or a shorter copy" {
  note = PlainNote([[200], [200, 90]], 128)
  other = PlainNote([[200], [200, 89]], 128)
  bare = PlainNote([[200], [200]], 128)
  expect joined_bytes([note, bare, other].map(whole => whole.piece(1, 2))) fails Mismatched {}
}

test "pieces of different notes don't join, even if their ids are the same" {
  note = PlainNote([[200], [200]], 128)
  other = each(
    PlainNote { ..note, loudness: 1 },
    PlainNote { ..note, codec_id: 1 },
    PlainNote { ..note, whole_count: 127 },
  )
  expect joined_bytes([note.piece(0, 1), other.piece(1, 2)]) fails Mismatched {}
}

test "small pieces of the longest note take little work to refuse" {
  first = PlainNote { ..PlainNote([[200]], 64), is_piece: true, whole_count: 0xffff_ffff }
  last = PlainNote { ..first, first_block: (1 << 26) - 1 }
  expect joined_bytes([last, first]) fails Missing { sample: 64 }
}
