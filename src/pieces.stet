// Says which note a piece is from, and where in it. The bytes of one are described in notes.stet.

part of notes

// The sample of the whole note that this starts at, counted from 0.
pub fn Note.start(self) -> u32 {
  if @is_piece { @bytes.load_le32(start_at) } else { 0 }
}

// The whole note's length in samples.
pub fn Note.whole_sample_count(self) -> u32 {
  if @is_piece { @bytes.load_le32(whole_count_at) } else { @sample_count }
}

// A note, its trims and all their pieces have one id. It guards against accidents, not forgery.
// A whole note doesn't store its id, so for one of those this takes a pass over its stages.
pub fn Note.id(self) -> u32 {
  if @is_piece { return @bytes.load_le32(id_at) }

  var id = crc.crc32(0, @bytes[..header_size]), scratch = List<u8>()
  for chunk in @packed_stages().chunks(stage_size * chunk_size) {
    scratch.clear()
    scratch.extend(chunk)
    count = packed.keep(edit scratch, Cutoff { level: level_count - 1, ties: 0 })
    id = crc.crc32(id, scratch[..stage_size * count])
  }

  id
}

// Only the last block of a note may be short.
fn covers_whole_blocks(header: [u8]) -> Bool {
  require header.size == piece_header_size

  start = Int(header.load_le32(start_at))
  count = header.load_le32(sample_count_at)
  left = header.load_le32(whole_count_at) - start
  start % block_size == 0 and count > 0 and count == min(block_size * block_count(count), left)
}

// Cuts this in two where a block begins. Returns the stages before that as a piece, and leaves the
// rest as another.
fn Note.split_off_front(edit self, stage_count: Size) -> Note {
  id = @id()
  taken = @packed_stages()[..stage_size * stage_count]
  front_count = u32(block_size * packed.tally(taken, level_count)[0])
  var front = @piece_header(id, @start(), front_count)
  front.reserve_exact(taken.size + checksum_size)
  front.extend(taken)
  front.put_le32(crc.crc32(0, front))

  // The rest may be far larger than a link, so it stays in the memory that it has.
  rest_count = @sample_count - front_count
  header = @piece_header(id, @start() + front_count, rest_count)
  @bytes.truncate(@bytes.size - checksum_size)
  @bytes.replace_range(0, header_size_for(@is_piece) + stage_size * stage_count, header)
  @bytes.put_le32(crc.crc32(0, @bytes))
  @sample_count = rest_count
  @is_piece = true

  Note { codec_id: @codec_id, sample_count: front_count, is_piece: true, bytes: front }
}

fn Note.piece_header(self, id: u32, start: u32, sample_count: u32) -> List<u8> {
  var header = copy piece_magic.bytes
  header.push(@loudness())
  header.put_le32(@codec_id)
  header.put_le32(sample_count)
  header.put_le32(start)
  header.put_le32(@whole_sample_count())
  header.put_le32(id)
  header
}
