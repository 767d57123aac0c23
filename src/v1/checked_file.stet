// A file that's read a piece at a time, where each piece is checked before it's used. So a search
// reads only what it needs, and still never answers from damaged bytes.
//
//   8 bytes   "HANDIDX1", whose last character is the format's version
//   8 bytes   the size of the contents
//   4 bytes   the CRC-32C of the contents, which only serves to tell one file from another
//   the rest  the contents, in chunks of 4,096 bytes or, for the last, fewer. After each is a
//             CRC-32C of the 20 bytes above, the chunk's number and the chunk. So a chunk that
//             belongs elsewhere, or in another file, doesn't pass
//
// Numbers are little-endian.
import crc
import io
import /src/bad_index { BadIndex }

const signature = "HANDIDX1"
const header_size = 20
const chunk_size = 4096
const checksum_size = 4

// Replaces the file, all or nothing.
pub fn save(path: Path, contents: [u8]) fails io.Error {
  header = concat([signature, u64(contents.size).le_bytes(), crc.crc32c(0, contents).le_bytes()])
  header_crc = crc.crc32c(0, header)
  io.save_with(path, add => {
    add(header)
    for number in 0..contents.size.ceil_div(chunk_size) {
      chunk = contents.chunk_up_to(number, chunk_size)
      add(chunk)
      add(checksum(header_crc, number, chunk).le_bytes())
    }
  })
}

fn checksum(header_crc: u32, number: Size, chunk: [u8]) -> u32 {
  crc.crc32c(crc.crc32c(header_crc, u64(number).le_bytes()), chunk)
}

pub type CheckedFile {
  file: io.File,
  header_crc: u32,
  pub readonly size: Size,             // Of the contents.
  chunks: Map<Int, List<u8>> = Map(),  // Those that have been read and checked, by number.
}

pub fn CheckedFile.open(take file: io.File) -> CheckedFile {
  header = file.read_exact(0, header_size) else fail BadIndex.not_an_index
  if not header.starts_with(signature) { fail BadIndex.not_an_index }

  size = Size.of(header.load_le64(signature.size)) else fail BadIndex.wrong_size
  if file.size() != header_size + size + size.ceil_div(chunk_size) * checksum_size {
    fail BadIndex.wrong_size
  }

  CheckedFile { file, header_crc: crc.crc32c(0, header), size }
}

// Fills `out` from the contents.
pub fn CheckedFile.read_into(edit self, at: Int, edit out: [u8]) {
  @check_range(at, out.size)

  var done = 0
  while done < out.size {
    number = (at + done) / chunk_size
    if @chunks.get(number) is some(chunk) {
      piece = chunk[(at + done) % chunk_size..].first_items(out.size - done)
      out[done..done + piece.size].copy_from(piece)
      done += piece.size
    } else {
      @chunks[number] = @load(number)
    }
  }
}

pub fn CheckedFile.bytes(edit self, at: Int, size: Int) -> List<u8> {
  @check_range(at, size)  // The size may have come from the file, so check it before allocating.
  var out = List.filled(size, u8(0))
  @read_into(at, edit out)
  out
}

fn CheckedFile.check_range(self, at: Int, size: Int) {
  if at < 0 or size < 0 or size > @size - at { fail BadIndex.malformed }
}

fn CheckedFile.load(self, number: Size) -> List<u8> {
  size = min(chunk_size, @size - number * chunk_size)
  at = header_size + number * (chunk_size + checksum_size)
  var chunk = @file.read_exact(at, size + checksum_size) else fail BadIndex.wrong_size
  stored = chunk.load_le32(size)
  chunk.truncate(size)
  if stored != checksum(@header_crc, number, chunk) { fail BadIndex.bad_checksum }
  chunk
}
