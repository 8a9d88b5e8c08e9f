// Says which note a piece is from, and where in it. The bytes of one are described in notes.stet.

part of notes

// The sample of the whole note that this starts at, counted from 0.
pub fn Note.start(self) -> u32 {
  if @is_piece { @bytes.load_le32(start_at) } else { 0 }
}

// The whole note's length in samples.
pub fn Note.whole_sample_count(self) -> u32 {
  if @is_piece { @bytes.load_le32(whole_count_at) } else { @sample_count }
}

// A note, its trims and all their pieces have one id. It guards against accidents, not forgery.
// A whole note doesn't store its id, so for one of those this takes a pass over its stages.
pub fn Note.id(self) -> u32 {
  if @is_piece { return @bytes.load_le32(id_at) }

  var id = crc.crc32(0, @bytes[..header_size]), scratch = List<u8>()
  for chunk in @packed_stages().chunks(stage_size * chunk_size) {
    scratch.clear()
    scratch.extend(chunk)
    count = packed.keep(edit scratch, Cutoff { level: level_count - 1, ties: 0 })
    id = crc.crc32(id, scratch[..stage_size * count])
  }

  id
}

// Only the last block of a note may be short.
fn covers_whole_blocks(header: [u8]) -> Bool {
  require header.size == piece_header_size

  start = Int(header.load_le32(start_at))
  count = header.load_le32(sample_count_at)
  left = header.load_le32(whole_count_at) - start
  start % block_size == 0 and count > 0 and count == min(block_size * block_count(count), left)
}
