// A coded voice note, and the bytes that carry it. Numbers are little-endian.
//
//   3 bytes   "VN1"
//   1 byte    the note's loudness, which its stages' levels are measured against
//   4 bytes   the id of the codec that made it
//   4 bytes   its length in samples
//   4 bytes   for each stage, block by block: its rank and its three codes
//   4 bytes   the CRC-32 of all of the above
//
// A block runs from one first stage to the next, so cutting a stage leaves no count to correct.
//
// A piece is one or more consecutive blocks of a note. It begins with "VP1", its length is that of
// the samples that it covers, and its header goes on with:
//
//   4 bytes   the sample of the whole note that it starts at
//   4 bytes   the whole note's length in samples
//   4 bytes   the whole note's id, which is the CRC-32 of that note's header and first stages

part pieces, pieces_rules, reading, repeats, repeats_rules, sending, sending_rules
part trimming, trimming_rules

import crc
import ./blocks { block_count, block_size }
import ./envelope { Unreadable, checksum_size }
import ./packed
import ./stages { Stage, stage_size }

const magic = "VN1"
const codec_id_at = 4
const sample_count_at = 8
const header_size = 12

const piece_magic = "VP1"
const start_at = 12
const whole_count_at = 16
const id_at = 20
const piece_header_size = 24

// A whole note, or a piece of one. It's held as the bytes that carry it, so a relay never has to
// take it apart.
pub type Note {
  pub readonly codec_id: u32,
  pub readonly sample_count: u32,  // A piece counts only the samples that it covers.
  pub readonly is_piece: Bool,
  known_id: u32,  // A whole note's bytes don't hold its id, so it's worked out as they're read.
  bytes: List<u8>,
}
  claim is_sealed(@bytes)
  claim @is_piece == @bytes.starts_with(piece_magic) and has_a_place(@bytes)
  claim @codec_id == @bytes.load_le32(codec_id_at)
    and @sample_count == @bytes.load_le32(sample_count_at)
  claim first_stages(@stages()).size == block_count(@sample_count)
  claim in_order(@stages())
  claim @known_id == id_in(@bytes)

fn header_size_for(is_piece: Bool) -> Size {
  if is_piece { piece_header_size } else { header_size }
}

spec fn header_size_in(bytes: [u8]) -> Int { header_size_for(bytes.starts_with(piece_magic)) }

// Whether the bytes are a header, a whole number of stages and room for a checksum.
spec fn is_framed(bytes: [u8]) -> Bool {
  (bytes.starts_with(magic) or bytes.starts_with(piece_magic))
    and bytes.size - checksum_size >= header_size_in(bytes)
    and bytes.size % stage_size == 0
}

spec fn is_sealed(bytes: [u8]) -> Bool {
  end = bytes.size - checksum_size
  is_framed(bytes) and bytes.load_le32(end) == crc.crc32_of(0, bytes[..end])
}

spec fn stages_in(bytes: [u8]) -> [Stage] {
  if bytes.size < header_size_in(bytes) + checksum_size { return [] }
  packed.unpack(bytes[header_size_in(bytes)..bytes.size - checksum_size])
}

// Whether the bytes, if they're a piece, cover whole blocks of their note.
spec fn has_a_place(bytes: [u8]) -> Bool {
  if not bytes.starts_with(piece_magic) { return true }
  if bytes.size < piece_header_size { return false }
  start = Int(bytes.load_le32(start_at))
  end = start + bytes.load_le32(sample_count_at)
  whole = bytes.load_le32(whole_count_at)
  start < end <= whole and start % 64 == 0 and (end % 64 == 0 or end == whole)
}

spec fn is_note(bytes: [u8]) -> Bool {
  if not is_sealed(bytes) or not has_a_place(bytes) { return false }
  stages = stages_in(bytes)
  in_order(stages) and first_stages(stages).size == block_count(bytes.load_le32(sample_count_at))
}

// Returns none unless the batches of stages make up the blocks of that many samples.
internal inline fn Note.of(
  loudness: u8,
  codec_id: u32,
  sample_count: u32,
  batches: [List<Stage>],
) -> Note? {
  spec all = batches.flat_map(stages => stages)

  claim if result is some(note) {
    note.codec_id == codec_id
      and note.sample_count == sample_count
      and note.loudness() == loudness
      and not note.is_piece
      and note.stages() == all
  }

  claim (result is not none)
    == (in_order(all) and first_stages(all).size == block_count(sample_count))

  sealed = envelope.seal(magic, (edit bytes) => {
    size = header_size + stage_size * batches.sum(stages => stages.size) + checksum_size
    bytes.reserve_exact(size - bytes.size)
    bytes.push(loudness)
    bytes.put_le32(codec_id)
    bytes.put_le32(sample_count)
    append_batches(batches, edit bytes)
  })

  Note.from_owned_bytes(sealed) catch _ { return none }
}

fn append_batches(batches: [List<Stage>], edit bytes: List<u8>) {
  proved require bytes.size == header_size
  claim bytes.size >= header_size and bytes[..header_size] == old bytes
  claim packed.unpack(bytes[header_size..]) == batches.flat_map(stages => stages)

  for batch in batches {
    invariant bytes.size >= header_size
      and bytes.size % stage_size == 0
      and bytes[..header_size] == old bytes

    spec before = bytes[header_size..]
    bytes.put_le32s(batch, stage => stage.word)
    spec added = bytes[header_size + before.size..]
    prove packed.unpack(added) == batch
  }
}

internal fn Note.loudness(self) -> u8 { @bytes[magic.size] }

internal fn Note.packed_stages(self) -> [u8] {
  @bytes[header_size_for(@is_piece)..@bytes.size - checksum_size]
}

internal spec fn Note.stages(self) -> [Stage] { stages_in(@bytes) }

// The size in bytes of what to_bytes returns.
pub fn Note.size(self) -> Size { @bytes.size }

// The bytes that it takes beside its stages.
fn Note.overhead(self) -> Size { header_size_for(@is_piece) + checksum_size }

// The smallest size that the note can be trimmed to, with one stage left in each block.
pub fn Note.min_size(self) -> Size {
  claim result == (if @is_piece { 28 } else { 16 }) + 4 * first_stages(@stages()).size
  claim result <= @size()

  @overhead() + stage_size * block_count(@sample_count)
}

pub fn Note.to_bytes(self) -> List<u8> {
  claim result.size == @size() and result == @bytes

  copy @bytes
}

// Like to_bytes, but uses the note up instead of copying it. The list keeps the memory that the
// note had before it was trimmed.
pub fn Note.into_bytes(take self) -> List<u8> {
  claim result == (old self).bytes

  @bytes
}
