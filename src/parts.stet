// The index file, which is made of parts. Any range of a part can be read by itself, and is checked
// before it's used. So a search reads only what it needs, and still never answers from damaged
// bytes. Parts are sealed independently, so a build can make them on any core, and write each as
// soon as it's ready. Putting a new file in the old one's place is left to saving.stet.
//
//   8 bytes   "HANDIDX2", whose last character is the format's version
//   20 bytes  a reference to the last part, which is the root. It refers to the others
//   4 bytes   the CRC-32C of the 28 bytes above
//   the rest  the parts
//
// A reference has the part's offset (8 bytes), the size of its contents (8) and its seed (4). The
// seed is the CRC-32C of the contents, which only serves to tell one part from another.
//
// A part is stored in chunks of 1,024 bytes or, for the last, fewer. After each is its CRC-32C,
// starting from the seed plus the chunk's number. So a chunk that belongs elsewhere, or in another
// file, doesn't pass. Numbers are little-endian.
import cores
import crc
import file_changes { Writer }
import io
import ./bad_index { BadIndex }

const signature = "HANDIDX2"
const header_size = 32
const chunk_size = 1024
const stored_chunk_size = chunk_size + 4
pub const reference_size = 20

// Reading this much that isn't wanted costs about as much as a second call.
const max_gap = 4096

// Reads this long stay in the cache while they're checked and used.
const max_joined_size = 28 * 1024

pub data Part { at: Size = 0, size: Size = 0, seed: u32 = 0 }

pub fn Part.write(self, edit out: List<u8>) {
  out.put_le64(u64(@at))
  out.put_le64(u64(@size))
  out.put_le32(@seed)
}

pub fn Part.read(reference: [u8]) -> Part {
  require reference.size == reference_size

  Part { at: load_size(reference, 0), size: load_size(reference, 8), seed: reference.load_le32(16) }
}

// The number that 8 bytes stand for, or -1 if they aren't all there.
pub spec fn number_at(bytes: [u8], at: Int) -> Int {
  if 0 <= at <= bytes.size - 8 { little_endian(bytes[at..at + 8]) } else { -1 }
}

// Reads an offset or a count of 8 bytes.
pub inline fn load_size(bytes: [u8], at: Int) -> Size {
  claim if succeeds { result == number_at(bytes, at) }

  Size.of(bytes.le64(at) else fail BadIndex.malformed) else fail BadIndex.malformed
}

fn stored_size(size: Size) -> Int { size + 4 * size.ceil_div(chunk_size) }

// Where this byte of a part's contents is stored, counted from the part's start.
spec fn stored_at(position: Int) -> Int { position + 4 * (position / chunk_size) }

// The bytes from `start` up to `end` are a chunk and then its checksum.
spec fn is_intact(bytes: [u8], start: Int, end: Int, seed: u32, number: Int) -> Bool {
  0 <= start <= end - 4
    and end <= bytes.size
    and bytes.load_le32(end - 4) == crc.crc32c_of(seed +% u32.wrap(number), bytes[start..end - 4])
}

// The file has this chunk of the part, and its checksum matches.
spec fn Part.has_intact(self, file: [u8], number: Int) -> Bool {
  start = @at + number * stored_chunk_size
  is_intact(file, start, start + min(@size - number * chunk_size, chunk_size) + 4, @seed, number)
}

fn checksum(seed: u32, number: Int, chunk: [u8]) -> u32 {
  crc.crc32c(seed +% u32.wrap(number), chunk)
}

// A part that's ready to be written.
pub type Sealed { stored: List<u8>, size: Size, seed: u32 }

pub fn seal(contents: [u8]) -> Sealed {
  claim result.size == contents.size and result.stored.size == stored_size(contents.size)
  claim every k, byte in contents { result.stored[stored_at(k)] == byte }

  seed = crc.crc32c(0, contents)
  var stored = List<u8>()
  stored.reserve_exact(stored_size(contents.size))
  for number in 0..contents.size.ceil_div(chunk_size) {
    invariant stored.size == min(number * chunk_size, contents.size) + 4 * number
    invariant every k in 0..min(number * chunk_size, contents.size) {
      stored[stored_at(k)] == contents[k]
    }

    chunk = contents.chunk_up_to(number, chunk_size)
    stored.extend(chunk)
    stored.put_le32(checksum(seed, number, chunk))
  }

  Sealed { stored, size: contents.size, seed }
}

pub fn Sealed.write(self, edit out: Writer) -> Part {
  part = Part { at: out.position(), size: @size, seed: @seed }
  out.add(@stored)
  part
}

// Makes a part's contents from each item, on all cores, and writes the parts. Returns their
// references, side by side.
pub inline fn write_all<T: Any>(
  edit out: Writer,
  items: [T],
  contents_for: concurrent fn(T) -> List<u8>,
) -> List<u8> {
  (writer, references) = cores.fold(
    items,
    :in_order,
    (out.take(), List<u8>()),
    item => seal(contents_for(item)),
    (edit written, take sealed) => sealed.write(edit written.0).write(edit written.1),
  )

  out = writer
  references
}

// Writes a whole file, and returns its root. `fill` writes the other parts, and returns the root's
// contents.
pub inline fn write_file<E>(
  edit out: Writer,
  fill: fn(edit Writer) -> List<u8> fails E | io.Error,
) -> Part {
  out.add([u8(0); header_size])
  root = seal(fill(edit out)).write(edit out)
  out.rewrite(0, header_for(root))
  root
}

fn header_for(root: Part) -> List<u8> {
  var header = copy signature.bytes
  root.write(edit header)
  header.put_le32(crc.crc32c(0, header))
  header
}

// Whether the file begins as an index does, though it may be damaged or of another version.
pub fn has_any_signature(file: io.File) -> Bool {
  any_version = signature.bytes[..signature.size - 1]
  file.read_exact(0, any_version.size) is some(start) and start == any_version
}

// Returns none if the file doesn't begin as one of this version does.
pub fn root_of(file: io.File) -> Part? {
  header = try file.read_exact(0, header_size)
  if not header.starts_with(signature) { return none }
  if header.load_le32(header_size - 4) != crc.crc32c(0, header[..header_size - 4]) {
    fail BadIndex.bad_checksum
  }

  root = Part.read(header[signature.size..header_size - 4])
  if file.size() != root.at + stored_size(root.size) { fail BadIndex.wrong_size }
  root
}

// The bytes of a part's contents from `start` up to, but not including, `end`.
pub data Range { start: Int, end: Int }

pub type PartFile { file: io.File, pub readonly size: Size }

pub fn PartFile.new(take file: io.File) -> PartFile {
  size = file.size()
  PartFile { file, size }
}

pub fn PartFile.read(self, part: Part, range: Range) -> List<u8> {
  claim never uses files except [files.read]

  // Each byte comes from its own place in the file, in a chunk whose checksum matches.
  claim every file: List<u8> {
    if succeeds and io.holds(@file.name, file) {
      result.size == range.end - range.start and every k in range.start..range.end {
        part.has_intact(file, k / chunk_size)
          and result[k - range.start] == file.get(part.at + stored_at(k))
      }
    }
  }

  // Both may have come from the file, so they're checked before anything is allocated.
  if not (0 <= range.start <= range.end <= part.size) or part.at + stored_size(part.size) > @size {
    fail BadIndex.malformed
  }

  if range.start == range.end { return [] }
  first = range.start / chunk_size
  size = min(range.end.round_up(chunk_size), part.size) - first * chunk_size
  var bytes = buffer_of(stored_size(size))
  at = part.at + first * stored_chunk_size
  if @file.read_at(at, edit bytes) != bytes.size { fail BadIndex.wrong_size }

  spec stored = bytes
  unseal(edit bytes, part.seed, first, range.start % chunk_size)
  bytes.truncate(range.end - range.start)
  prove every file: List<u8> {
    if io.holds(@file.name, file) {
      every k in range.start..range.end {
        part.has_intact(file, k / chunk_size)
          and bytes[k - range.start] == file.get(part.at + stored_at(k))
      }
    }
  } by {
    prove at + stored.size <= file.size and stored == file[at..at + stored.size]
    prove every n in 0..stored.size.ceil_div(stored_chunk_size) {
      part.has_intact(file, first + n)
    } by {
      (start, end) = (n * stored_chunk_size, min((n + 1) * stored_chunk_size, stored.size))
      prove end - start == min(part.size - (first + n) * chunk_size, chunk_size) + 4
    }
  }

  bytes
}

// Checks each chunk, and then moves it down over the checksums. The chunks are numbered from
// `first`, and the first `skipped` bytes are dropped.
inline fn unseal(edit bytes: [u8], seed: u32, first: Size, skipped: Size) {
  spec stored = old bytes
  spec count = stored.size.ceil_div(stored_chunk_size)
  proved require skipped < chunk_size
  claim if succeeds {
    every n in 0..count {
      is_intact(
        stored,
        n * stored_chunk_size,
        min((n + 1) * stored_chunk_size, stored.size),
        seed,
        first + n,
      )
    }
  }

  claim if succeeds {
    every k in skipped..stored.size - 4 * count { bytes[k - skipped] == stored[stored_at(k)] }
  }

  var unwanted = skipped, kept = 0
  for number in 0..bytes.size.ceil_div(stored_chunk_size) {
    invariant if number == 0 {
      kept == 0 and unwanted == skipped
    } else {
      unwanted == 0
        and 0 <= kept
        and kept + skipped == min(number * stored_chunk_size, stored.size) - 4 * number
    }

    invariant every k in number * stored_chunk_size..stored.size { bytes[k] == stored[k] }
    invariant every k in skipped..skipped + kept { bytes[k - skipped] == stored[stored_at(k)] }

    at = number * stored_chunk_size
    end = min(at + stored_chunk_size, bytes.size) - 4
    if bytes.load_le32(end) != checksum(seed, first + number, bytes[at..end]) {
      fail BadIndex.bad_checksum
    }

    bytes.copy_items(at + unwanted, kept, end - at - unwanted)
    kept += end - at - unwanted
    unwanted = 0
  }
}

// Buffers come in few capacities, so that a freed one is used again. New memory costs more in page
// faults than the read itself does.
inline fn buffer_of(size: Size) -> List<u8> {
  var bytes = List<u8>()
  bytes.reserve_exact(if size <= 4096 { 4096 } else { max(size, max_joined_size + 4096) })
  bytes.grow_to(size, 0)
  bytes
}

// Reads one of the references that `table` has side by side.
pub fn PartFile.part_at(self, table: Part, position: Size) -> Part {
  start = position * reference_size
  Part.read(@read(table, Range { start, end: start + reference_size }))
}

// Visits each range's position in the list, and its bytes. Ranges that follow each other closely
// are read together.
pub inline fn PartFile.read_each<E>(
  self,
  part: Part,
  ranges: [Range],
  visit: fn(Int, [u8]) fails E | BadIndex | io.Error,
) {
  var sweep = Sweep {}
  for i, range in ranges {
    sweep.reach(self, part, ranges, i)
    visit(i, sweep.bytes_of(range))
  }
}

// The part has these contents, as far as all of its reads have shown.
pub spec fn Part.holds(self, contents: [u8]) -> Bool {
  @size == contents.size
    and every PartFile.read(_, part, range) returned bytes {
      part != self or is_range_of(contents, range, bytes)
    }
}

pub spec fn is_range_of(contents: [u8], range: Range, bytes: [u8]) -> Bool {
  0 <= range.start <= range.end <= contents.size and bytes == contents[range.start..range.end]
}

// Reads a list of ranges in turn. Those that follow each other closely are read together.
pub type Sweep {
  range: Range = Range { start: 0, end: 0 },
  bytes: List<u8> = [],
  reached: Size = 0,  // How many of the ranges have been read.
}

pub fn Sweep.new() -> Sweep { Sweep {} }

pub spec fn Sweep.is_over(self, contents: [u8]) -> Bool { is_range_of(contents, @range, @bytes) }

pub inline fn Sweep.reach(edit self, file: PartFile, part: Part, ranges: [Range], i: Size) {
  claim every contents: List<u8> {
    if succeeds and part.holds(contents) and (old self).is_over(contents) { @is_over(contents) }
  }

  if i < @reached { return }
  reached = i + joinable_count(ranges[i..])
  range = Range { start: ranges[i].start, end: ranges[reached - 1].end }
  @bytes = []  // Its buffer is free for this read.
  self = Sweep { range, bytes: file.read(part, range), reached }
}

// Returns one of the ranges that was last reached.
pub inline fn Sweep.bytes_of(self, range: Range) -> [u8] {
  claim every contents: List<u8> {
    if succeeds and @is_over(contents) { is_range_of(contents, range, result) }
  }

  @bytes.slice(range.start - @range.start, range.end - @range.start) else fail BadIndex.malformed
}

fn joinable_count(ranges: [Range]) -> Size {
  var count = 1
  while count < ranges.size
      and 0 <= ranges[count].start - ranges[count - 1].end <= max_gap
      and ranges[count].end - ranges[0].start <= max_joined_size {
    count += 1
  }

  count
}

pub proof fn numbers_in_range(contents: [u8], start: Int, bytes: [u8]) {
  require 0 <= start <= contents.size - bytes.size, bytes == contents[start..start + bytes.size]
  claim every at in 0..bytes.size - 7 { number_at(bytes, at) == number_at(contents, start + at) }
}
