// Says which note a piece is from, and where in it. The bytes of one are described in notes.stet.

part of notes

// The sample of the whole note that this starts at, counted from 0.
pub fn Note.start(self) -> u32 {
  if @is_piece { @bytes.load_le32(start_at) } else { 0 }
}

// The whole note's length in samples.
pub fn Note.whole_sample_count(self) -> u32 {
  if @is_piece { @bytes.load_le32(whole_count_at) } else { @sample_count }
}

// A note, its trims and all their pieces have one id. It guards against accidents, not forgery.
// Every call of send asks for every note's id, so this mustn't take a pass over the stages.
pub fn Note.id(self) -> u32 {
  claim never panics
  claim terminates
  claim result == @whole_id()

  @known_id
}

// Two notes or pieces are from the same note if they have the same origin.
pub data Origin { id: u32, codec_id: u32, loudness: u8, sample_count: u32 }

internal fn Note.origin(self) -> Origin {
  Origin {
    id: @id(),
    codec_id: @codec_id,
    loudness: @loudness(),
    sample_count: @whole_sample_count(),
  }
}

// Only the last block of a note may be short.
fn covers_whole_blocks(header: [u8]) -> Bool {
  require header.size == piece_header_size

  start = Int(header.load_le32(start_at))
  count = header.load_le32(sample_count_at)
  left = header.load_le32(whole_count_at) - start
  start % block_size == 0 and count > 0 and count == min(block_size * block_count(count), left)
}

// Cuts this in two where a block begins. Returns the stages before that as a piece, and leaves the
// rest as another.
fn Note.split_off_front(edit self, stage_count: Size) -> Note {
  proved require 0 < stage_count < @stages().size, @stages()[stage_count].is_first()
  claim never panics
  claim is_cut_in_two(old self, result, self) and result.stages().size == stage_count

  taken = @packed_stages()[..stage_size * stage_count]
  proof packed.unpacks_a_part(@packed_stages(), 0, stage_count)
  proof packed.unpacks_a_part(@packed_stages(), stage_count, @stages().size)
  proof stacks.splits_into_blocks(@stages(), stage_count)
  front_count = u32(block_size * packed.tally(taken, level_count)[0])
  rest_count = @sample_count - front_count
  id = @id()
  front_header = @piece_header(id, @start(), front_count)
  rest_header = @piece_header(id, @start() + front_count, rest_count)
  front = sealed_piece(front_header, taken)

  // The rest may be far larger than a link, so it stays in the memory that it has.
  replace_front(edit @bytes, header_size_for(@is_piece) + stage_size * stage_count, rest_header)
  @sample_count = rest_count
  @is_piece = true
  Note {
    codec_id: @codec_id,
    sample_count: front_count,
    is_piece: true,
    known_id: id,
    bytes: front,
  }
}

fn Note.piece_header(self, id: u32, start: u32, sample_count: u32) -> List<u8> {
  claim is_piece_header(result) and result[magic.size] == @loudness()
  claim result.load_le32(codec_id_at) == @codec_id and result.load_le32(id_at) == id
  claim result.load_le32(start_at) == start and result.load_le32(sample_count_at) == sample_count
  claim result.load_le32(whole_count_at) == @whole_sample_count()

  var header = copy piece_magic.bytes
  header.push(@loudness())
  header.put_le32(@codec_id)
  header.put_le32(sample_count)
  header.put_le32(start)
  header.put_le32(@whole_sample_count())
  header.put_le32(id)
  header
}

fn sealed_piece(header: [u8], stages: [u8]) -> List<u8> {
  proved require is_piece_header(header), stages.size % stage_size == 0
  claim is_piece_with(result, header, packed.unpack(stages))

  var bytes = copy header
  bytes.reserve_exact(stages.size + checksum_size)
  bytes.extend(stages)
  bytes.put_le32(crc.crc32(0, bytes))
  bytes
}

// Puts the header in place of the first `size` bytes, and mends the checksum.
fn replace_front(edit bytes: List<u8>, size: Size, header: [u8]) {
  proved require is_piece_header(header), size < bytes.size, (bytes.size - size) % stage_size == 0
  claim is_piece_with(bytes, header, packed.unpack((old bytes)[size..(old bytes).size - 4]))

  bytes.truncate(bytes.size - checksum_size)
  bytes.replace_range(0, size, header)
  bytes.put_le32(crc.crc32(0, bytes))
}
