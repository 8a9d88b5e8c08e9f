// Notes and pieces as lists of blocks, written from the formats alone. The tests and the scripts
// compare the package with this.

import crc
import random

// Each block is a list of stages, whose lowest bytes are their ranks.
pub data PlainNote {
  loudness: u8,
  codec_id: u32,
  whole_count: u32,
  id: u32,
  is_piece: Bool = false,
  first_block: Int = 0,
  blocks: List<List<u32>>,
}

pub fn PlainNote.new(
  take blocks: List<List<u32>>,
  sample_count: u32,
  codec_id: u32 = 7,
  loudness: u8 = 70,
) -> PlainNote {
  firsts = blocks.map(block => copy block[..1])
  bare = PlainNote { loudness, codec_id, whole_count: sample_count, id: 0, blocks: firsts }
  bytes = bare.to_bytes()
  PlainNote { ..bare, id: bytes.load_le32(bytes.size - 4), blocks }
}

// Reads a whole note.
pub fn PlainNote.from_bytes(bytes: [u8]) -> PlainNote {
  var blocks = List<List<u32>>()
  for stage in bytes[12..bytes.size - 4].load_le32s(word => word) {
    if stage % 256 >= 128 { blocks.push([]) }
    blocks[blocks.size - 1].push(stage)
  }

  PlainNote(blocks, bytes.load_le32(8), bytes.load_le32(4), bytes[3])
}

pub fn PlainNote.to_bytes(self) -> List<u8> {
  start = 64 * @first_block
  var bytes: List<u8> = ['V', if @is_piece { 'P' } else { 'N' }, '1', @loudness]
  bytes.put_le32(@codec_id)
  bytes.put_le32(u32(min(64 * @blocks.size, @whole_count - start)))
  if @is_piece {
    bytes.put_le32s([u32(start), @whole_count, @id], word => word)
  }

  for block in @blocks { bytes.put_le32s(block, stage => stage) }
  bytes.put_le32(crc.crc32(0, bytes))
  bytes
}

pub fn PlainNote.piece(self, first: Int, end: Int) -> PlainNote {
  blocks = copy @blocks[first..end]
  PlainNote { ..self, is_piece: true, first_block: @first_block + first, blocks }
}

// With only a few levels, it's full of ties. Its last block may be short.
pub fn random_note(
  block_count: Size,
  max_stages: Size,
  edit rng: random.Rng,
  codec_id: u32 = 7,
) -> PlainNote {
  blocks = List.filled_by(block_count, _ => {
    later = List.filled_by(rng.below(max_stages), _ => [0, 1, 60, 61, 127][rng.below(5)])
    ranks = [rng.between(128, 255)] + later.sorted().reversed()
    ranks.map(rank => u32(256 * rng.below(1 << 24) + rank))
  })

  PlainNote(blocks, u32(max(64 * block_count - [0, 1, 63][rng.below(3)], 0)), codec_id)
}

// Any run of the note's blocks, or all of it, with any of each block's last stages cut.
pub fn random_copy(note: PlainNote, edit rng: random.Rng) -> PlainNote {
  first = if rng.chance(0.3) { 0 } else { rng.below(note.blocks.size) }
  var piece = note.piece(first, rng.between(first + 1, note.blocks.size))
  if rng.chance(0.1) { piece = note }
  for edit block in piece.blocks { block.truncate(rng.between(1, 8)) }
  piece
}

pub fn PlainNote.needed_size(self, least_level: Int) -> Int {
  needed = @blocks.sum(block => 1 + block[1..].count(stage => stage % 256 >= least_level))
  (if @is_piece { 28 } else { 16 }) + 4 * needed
}

// Whether this is from the other's note, covers all of its samples and has all of its stages.
pub fn PlainNote.holds(self, other: PlainNote) -> Bool {
  if @id != other.id or @codec_id != other.codec_id { return false }
  if @loudness != other.loudness or @whole_count != other.whole_count { return false }
  for i, block in other.blocks {
    own = @blocks.get(other.first_block + i - @first_block) else return false
    if own.first_items(block.size) != block { return false }
  }

  true
}

pub fn plain_drop_repeats(edit queue: List<PlainNote>) {
  for i in reverse 0..queue.size {
    if queue[..i].any(ahead => ahead.holds(queue[i])) { _ = queue.remove(i) }
  }
}

// README.md's rules for sending, step by step.
pub fn plain_send(
  edit queue: List<PlainNote>,
  link_bytes: Int,
  least_level: Int,
) -> List<PlainNote> {
  plain_drop_repeats(edit queue)

  var sent = List<PlainNote>(), room = link_bytes
  while queue.size > 0 and queue[0].needed_size(least_level) <= room {
    room -= queue[0].needed_size(least_level)
    sent.push(queue.remove(0))
  }

  if queue.first() is some(next) {
    var size = 28, count = 0
    for block in 0..next.blocks.size {
      size += next.piece(block, block + 1).needed_size(least_level) - 28
      if size <= room { count += 1 }
    }

    if count > 0 {
      sent.push(next.piece(0, count))
      queue[0] = next.piece(count, next.blocks.size)
    }
  }

  if sent.size > 0 { trim_together(edit sent, link_bytes) }
  sent
}

fn trim_together(edit notes: [PlainNote], max_size: Int) {
  var counts = [0; 256], room = max_size
  for note in notes {
    room -= if note.is_piece { 28 } else { 16 }
    for stage in note.blocks.flatten() { counts[stage % 256] += 1 }
  }

  var allowed = [0; 256]
  for rank in reverse 0..256 {
    allowed[rank] = min(counts[rank], room / 4)
    room -= 4 * allowed[rank]
  }

  for edit note in notes {
    for edit block in note.blocks {
      block.retain(stage => {
        allowed[stage % 256] -= 1
        allowed[stage % 256] >= 0
      })
    }
  }
}
