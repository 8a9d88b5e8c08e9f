// Checks that some bytes are a note or a piece, in the format that notes.stet describes.
//
// A relay's queue is far larger than any cache, so each note is fetched from memory only once. A
// Scan goes through it a chunk at a time, and all the work on a chunk is done before the next.

part of notes

// A chunk has this many stages, which stay in the cache while they're checked and copied.
const chunk_size = 512

pub fn Note.from_bytes(bytes: [u8]) -> Note fails Unreadable {
  claim never panics
  claim terminates
  claim succeeds == is_note(bytes)
  claim if succeeds { result.size() == bytes.size and result.bytes == bytes }

  var scan = Scan(bytes), copied = List<u8>()
  copied.reserve_exact(bytes.size)
  while not scan.is_done() {
    // The copy keeps up with the scan.
    invariant scan.bytes == bytes and scan.is_accurate()
    invariant copied == bytes[..scan.bytes_read]
    decreases bytes.size - scan.bytes_read

    // The memory that later chunks are copied to is fetched during the work on this one.
    scan.read_chunk(meanwhile: offset => copied.prefetch(copied.size + offset))
    copied.extend(bytes[copied.size..scan.bytes_read])
  }

  id = scan.finish()
  copied.extend(bytes[copied.size..])
  Note.carried_by(copied, id)
}

// Like from_bytes, but keeps the caller's list instead of copying it.
pub fn Note.from_owned_bytes(take bytes: List<u8>) -> Note fails Unreadable {
  claim never panics
  claim terminates
  claim succeeds == is_note(old bytes)
  claim if succeeds { result.bytes == old bytes }

  var scan = Scan(bytes)
  while not scan.is_done() {
    invariant scan.bytes == bytes and scan.is_accurate()
    decreases bytes.size - scan.bytes_read

    scan.read_chunk(meanwhile: _ => {})
  }

  id = scan.finish()
  Note.carried_by(bytes, id)
}

inline fn Note.carried_by(take bytes: List<u8>, id: u32) -> Note {
  proved require is_note(bytes), id == id_in(bytes)
  claim result.bytes == old bytes

  Note {
    codec_id: bytes.load_le32(codec_id_at),
    sample_count: bytes.load_le32(sample_count_at),
    is_piece: bytes.starts_with(piece_magic),
    known_id: id,
    bytes,
  }
}

// What has been found in the front of a note.
type Scan {
  bytes: [u8],
  is_piece: Bool,

  bytes_read: Size = 0,
  checksum: u32 = 0,

  stages_read: Size,
  block_count: Int,
  is_in_order: Bool,
  id: u32,  // A piece's is in its header. A whole note's takes in each first stage as it's found.
  firsts: [u8; stage_size * chunk_size] = [0; stage_size * chunk_size],  // Room for a chunk's.
}

// Looks at the header and the opening stage, which alone has none before it to be compared with.
inline fn Scan.new(bytes: [u8]) -> Scan fails Unreadable {
  claim succeeds == is_framed(bytes)
  claim if succeeds {
    result.bytes == bytes and result.bytes_read == 0 and result.is_accurate()
  }

  is_piece = bytes.starts_with(piece_magic)
  start = header_size_for(is_piece)
  end = bytes.size - checksum_size
  if not (is_piece or bytes.starts_with(magic)) or end < start or bytes.size % stage_size != 0 {
    // Only bytes with the right format and checksum are called malformed.
    envelope.check(if is_piece { piece_magic } else { magic }, bytes)
    fail :malformed
  }

  is_empty = start == end
  opens_a_block = not is_empty and packed.stage_at(bytes[start..end], 0).is_first()
  Scan {
    bytes,
    is_piece,
    stages_read: Int(not is_empty),
    block_count: Int(opens_a_block),
    is_in_order: is_empty or opens_a_block,
    id: if is_piece {
      bytes.load_le32(id_at)
    } else {
      crc.crc32(0, bytes[..start + stage_size * Int(opens_a_block)])
    },
  }
}

inline fn Scan.is_done(self) -> Bool { @bytes_read == @bytes.size - checksum_size }

// Whether it's right about all that it has read.
spec fn Scan.is_accurate(self) -> Bool {
  all = stages_in(@bytes)
  if not is_framed(@bytes) or @is_piece != @bytes.starts_with(piece_magic) { return false }
  if not min(all.size, 1) <= @stages_read <= all.size { return false }

  front = all[..@stages_read]
  (@bytes_read == 0 or @bytes_read == header_size_in(@bytes) + stage_size * @stages_read)
    and @checksum == crc.crc32_of(0, @bytes[..@bytes_read])
    and @block_count == count_from(front, level_count)
    and @is_in_order == in_order(front)
    and @id == if @is_piece { id_in(@bytes) } else { id_from(@bytes[..header_size], front) }
}

// The header counts as part of the first chunk.
inline fn Scan.read_chunk(edit self, meanwhile: pure fn(Int)) {
  proved require @is_accurate(), not @is_done()
  claim never panics
  claim @is_accurate() and @bytes == old @bytes and @bytes_read > old @bytes_read

  start = header_size_for(@is_piece)
  stages = @bytes[start..@bytes.size - checksum_size]
  (first, end) = (@stages_read, min(@stages_read + chunk_size, packed.count(stages)))
  if first < end {
    // The last stage that was read goes too, for the next to be compared with.
    overlapping = stages[stage_size * (first - 1)..stage_size * end]
    found = packed.gather_firsts(overlapping, edit @firsts, meanwhile)
    proof packed.unpacks_a_part(stages, first - 1, end)
    proof packed.chunks_add_up(packed.unpack(stages), first - 1, end)
    proof packed.never_rising_is_order(packed.unpack(stages), first)
    proof packed.never_rising_is_order(packed.unpack(stages), end)
    @stages_read = end
    @block_count += found.count
    @is_in_order &= not found.has_rise

    firsts = @firsts[..stage_size * found.count]
    proof packed.unpacks_a_part(@firsts, 0, found.count)
    proof packed.packing_undoes_unpacking(firsts)
    if not @is_piece { @id = crc.crc32(@id, firsts) }
  }

  chunk = @bytes[@bytes_read..start + stage_size * end]
  @checksum = crc.crc32(@checksum, chunk)
  @bytes_read += chunk.size
}

// Fails unless the bytes are a note, and returns its id. Trimming goes by rank alone, so it's the
// order checked here that stops it from keeping a stage without those before it.
inline fn Scan.finish(self) -> u32 fails Unreadable {
  proved require @is_accurate(), @is_done()
  claim never panics
  claim succeeds == is_note(@bytes)
  claim if succeeds { result == id_in(@bytes) }

  proof cutoffs.counts_at_the_ends(stages_in(@bytes))
  if @checksum != @bytes.load_le32(@bytes_read) { fail :damaged }
  if not @is_in_order { fail :malformed }
  if @block_count != block_count(@bytes.load_le32(sample_count_at)) { fail :malformed }
  if @is_piece and not covers_whole_blocks(@bytes[..piece_header_size]) { fail :malformed }
  @id
}
