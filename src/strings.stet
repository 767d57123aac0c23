// A few strings in a record. The first byte is the size of an offset, which is 2, or 8 if that's
// too small. Then comes where each string starts and where the last ends, and then the strings.
import ./bad_index { BadIndex }
import ./parts { Range, load_size }

pub fn write(edit out: List<u8>, strings: [[u8]]) {
  total = strings.sum(string => Int(string.size))
  offset_size = if 1 + 2 * (strings.size + 1) + total <= u16.max_value() { 2 } else { 8 }
  out.push(u8(offset_size))
  var offset = 1 + offset_size * (strings.size + 1)
  for i in 0..=strings.size {
    if offset_size == 2 { out.put_le16(u16(offset)) } else { out.put_le64(u64(offset)) }
    if i < strings.size { offset += strings[i].size }
  }

  for string in strings { out.extend(string) }
}

// Returns where a string is in `table`, which may have other bytes after it.
pub inline fn range_of(table: [u8], position: Size) -> Range {
  range = if table.first() == 2 {
    both = table.le32(1 + 2 * position) else fail BadIndex.malformed
    Range { start: both & 0xffff, end: both >> 16 }
  } else {
    Range { start: load_size(table, 1 + 8 * position), end: load_size(table, 9 + 8 * position) }
  }

  if not (range.start <= range.end <= table.size) { fail BadIndex.malformed }
  range
}

pub inline fn get(table: [u8], position: Size) -> [u8] {
  range = range_of(table, position)
  table[range.start..range.end]
}
