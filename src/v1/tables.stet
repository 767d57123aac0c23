// Tables in the index file, any item of which can be read without reading the rest.
//
// A table of numbers is its count in 8 bytes, a width in 1 byte, and the numbers packed in that
// width. A table of strings is a table of where each string ends, and then the strings' bytes.
//
// Each `open` takes the table's offset in `at`, and moves that past the table.
import /src/bad_index { BadIndex }
import ./checked_file { CheckedFile }
import ./packing { Packable, Width }

const header_size = 9

pub type Numbers { at: Size, pub readonly count: Size, width: Width }

pub inline fn write_numbers(edit out: List<u8>, count: Size, value: fn(Int) -> Packable) {
  var largest: Packable = 0
  for i in 0..count { largest = max(largest, value(i)) }

  width = packing.width_for(largest)
  out.put_le64(u64(count))
  out.push(u8(width))
  packing.pack(edit out, count, width, value)
}

pub fn Numbers.open(edit file: CheckedFile, edit at: Size) -> Numbers {
  header = file.bytes(at, header_size)
  count = Size.of(header.load_le64(0)) else fail BadIndex.malformed
  width = Width.of(header[8]) else fail BadIndex.malformed
  numbers = Numbers { at: at + header_size, count, width }
  at = end_of(file, numbers.at, packing.packed_size(count, width))
  numbers
}

// Positions come from other parts of the file, so one that's out of range means that it's damaged.
pub fn Numbers.get(self, edit file: CheckedFile, position: Int) -> Packable {
  if not (0 <= position < @count) { fail BadIndex.malformed }

  first_bit = position * @width
  var bytes = [u8(0); 8]
  file.read_into(@at + first_bit / 8, edit bytes[..(first_bit % 8 + @width + 7) / 8])
  packing.unpack(bytes, first_bit % 8, @width)
}

// In a sorted table, returns how many of the numbers are at most `limit`.
pub fn Numbers.count_up_to(self, edit file: CheckedFile, limit: Int) -> Size {
  partition_point(@count, position => @get(edit file, position) <= limit)
}

pub type Strings { ends: Numbers, at: Size }

// A range of the file's contents.
pub data Extent { at: Int, size: Size }

pub fn write_strings(edit out: List<u8>, strings: [[u8]]) {
  var ends = List<Packable>(), end = 0
  for string in strings {
    end += string.size
    ends.push(end)
  }

  write_numbers(edit out, ends.size, i => ends[i])
  for string in strings { out.extend(string) }
}

pub fn Strings.open(edit file: CheckedFile, edit at: Size) -> Strings {
  ends = Numbers.open(edit file, edit at)
  strings = Strings { ends, at }
  size = if ends.count == 0 { 0 } else { ends.get(edit file, ends.count - 1) }
  at = end_of(file, at, size)
  strings
}

pub fn Strings.extent(self, edit file: CheckedFile, position: Int) -> Extent {
  end = @ends.get(edit file, position)
  start = if position == 0 { 0 } else { @ends.get(edit file, position - 1) }
  Extent { at: @at + start, size: Size.of(end - start) else fail BadIndex.malformed }
}

pub fn Strings.text(self, edit file: CheckedFile, position: Int) -> Text {
  extent = @extent(edit file, position)
  file.bytes(extent.at, extent.size).into_text() else fail BadIndex.malformed
}

// In a sorted table, returns the position of this text.
pub fn Strings.find(self, edit file: CheckedFile, wanted: Str) -> Size? {
  position = partition_point(@ends.count, i => @text(edit file, i) < wanted)
  if position < @ends.count and @text(edit file, position) == wanted { position } else { none }
}

fn end_of(file: CheckedFile, at: Size, size: Int) -> Size {
  if size > file.size - at { fail BadIndex.malformed }
  at + size
}

// Returns the first position that `is_before` is false of, by a binary search.
fn partition_point<E>(count: Size, is_before: fn(Int) -> Bool fails E) -> Size fails E {
  var low: Size = 0, high = count
  while low < high {
    middle = (low + high) / 2
    if is_before(middle) { low = middle + 1 } else { high = middle }
  }

  low
}
