// A block's column of departures (blocks.stet): first their sizes, and then their bytes.
part proofs/departures

import cursor/low_bits { low_mask }
import ./blocks { Count, Position, WordId, max_count, no_word }

// How many bytes a size counts at a time. It's 0 if no posting is a departure.
pub type Unit = Int where 0 <= it <= 2

// How many units the departure at this position takes.
spec fn size_at(bytes: [u8], i: Int) -> Int {
  claim 0 <= result <= 3

  if 0 <= i < 4 * bytes.size { Int((bytes[i / 4] >> (2 * (i % 4))) & 3) } else { 0 }
}

spec fn units_before(bytes: [u8], i: Int) -> Int {
  claim 0 <= result <= 3 * max(i, 0)

  if i <= 0 { 0 } else { units_before(bytes, i - 1) + size_at(bytes, i - 1) }
}

// Where the departure at this position begins, in a column of `count`.
pub spec fn offset_of(bytes: [u8], count: Int, unit: Int, i: Int) -> Int {
  (count + 3) / 4 + if unit == 2 { 2 * units_before(bytes, i) } else { units_before(bytes, i) }
}

// The bytes from `start` up to `end` are this number, lowest first.
spec fn has_number(bytes: [u8], start: Int, end: Int, number: u32) -> Bool {
  0 <= start <= end <= min(start + 4, bytes.size)
    and u8.wrap(number) == (if start < end { bytes[start] } else { 0 })
    and u8.wrap(number >> 8) == (if start + 1 < end { bytes[start + 1] } else { 0 })
    and u8.wrap(number >> 16) == (if start + 2 < end { bytes[start + 2] } else { 0 })
    and u8.wrap(number >> 24) == (if start + 3 < end { bytes[start + 3] } else { 0 })
}

spec fn has_departure(bytes: [u8], count: Int, unit: Int, i: Int, word: WordId) -> Bool {
  has_number(bytes, offset_of(bytes, count, unit, i), offset_of(bytes, count, unit, i + 1), word)
}

// The bytes begin with this column.
pub spec fn has_departures(bytes: [u8], unit: Int, words: [WordId]) -> Bool {
  if unit == 0 {
    return every word in words { word == no_word }
  }

  every i in 0..words.size { has_departure(bytes, words.size, unit, i, words[i]) }
}

pub spec fn size_of(bytes: [u8], count: Int, unit: Int) -> Int {
  if unit == 0 { 0 } else { offset_of(bytes, count, unit, count) }
}

// Returns the column's size. The words after the first `count` are only padding.
pub inline fn pack(edit out: [u8], words: [WordId; max_count], count: Count, unit: Unit) -> Size {
  require out.size == 1024
  proved require unit == 2 or (unit == 1 and every word in words { word < 1 << 24 })
  claim has_departures(out, unit, words[..count])
  claim size_of(out, count, unit) <= result <= 32 + 4 * max_count
  proved require every i in count..max_count { words[i] == no_word }

  var sizes = [u8(0); max_count]
  for i in 0..max_count {
    word = u64(words[i])
    sizes[i] = u8(word != 0) + u8(word >> (8 * unit) != 0) + u8(word >> (16 * unit) != 0)
  }

  for i in 0..max_count / 4 {
    invariant every k in 0..4 * i { size_at(out, k) == sizes[k] }

    out[i] = squeeze(sizes[4 * i..4 * i + 4])
  }

  spec sized = out
  var at = (count + 3) / 4
  for group in 0..count.ceil_div(8) {
    for i in 8 * group..8 * group + 8 {
      spec before = out
      out.store_le32(at, words[i])
      proof packed_one_more(before, out, sized, words, count, unit, i, at)
      at += unit * sizes[i]
    }
  }

  proof offsets_stay(sized, out, count)
  at
}

// Puts four sizes into one byte.
inline fn squeeze(sizes: [u8]) -> u8 {
  require sizes.size == 4
  proved require sizes[0] <= 3 and sizes[1] <= 3 and sizes[2] <= 3 and sizes[3] <= 3
  claim result & 3 == sizes[0]
    and (result >> 2) & 3 == sizes[1]
    and (result >> 4) & 3 == sizes[2]
    and (result >> 6) & 3 == sizes[3]

  four = sizes.load_le32(0)
  u8.wrap(four | (four >> 6) | (four >> 12) | (four >> 18))
}

pub inline fn get(bytes: [u8], count: Count, unit: Unit, i: Position) -> WordId {
  require bytes.size >= 1024
  claim every words: List<WordId> {
    if has_departures(bytes, unit, words) and words.size == count and i < count {
      result == words[i]
    }
  }

  if unit == 0 { return no_word }

  // The sizes before this one's are added up 32 at a time.
  var units = 0
  for group in 0..i / 32 {
    invariant units == units_before(bytes, 32 * group)

    proof pairs_add_up(bytes, group, 32)
    units += sum_of_pairs(bytes.load_le64(8 * group))
  }

  (sizes, shift) = (bytes.load_le64(8 * (i / 32)), 2 * (i % 32))
  proof pairs_add_up(bytes, i / 32, i % 32)
  proof pair_is_size(bytes, i / 32, i % 32)
  units += sum_of_pairs(sizes & ((u64(1) << shift) - 1))
  size = Int((sizes >> shift) & 3)
  prove units == units_before(bytes, i) and size == size_at(bytes, i)
  at = (count + 3) / 4 + unit * units
  prove at == offset_of(bytes, count, unit, i)
    and at + unit * size == offset_of(bytes, count, unit, i + 1)

  load(bytes, at, unit * size)
}

// Appends those from `first` up to `end`.
pub inline fn add_all(
  bytes: [u8],
  count: Count,
  unit: Unit,
  first: Count,
  end: Count,
  edit out: List<WordId>,
) {
  require bytes.size >= 1024
  claim out.size == old out.size + end - first
  claim every words: List<WordId> {
    if has_departures(bytes, unit, words) and words.size == count and end <= count {
      out == old out + words[first..end]
    }
  }

  var all = [no_word; max_count]
  if unit == 1 {
    var at = (count + 3) / 4
    for group in 0..end.ceil_div(4) {
      sizes = bytes[group]
      for k in 0..4 {
        invariant at == offset_of(bytes, count, 1, 4 * group + k)
        invariant every i in 0..4 * group + k { has_departure(bytes, count, 1, i, all[i]) }

        size = (sizes >> (2 * k)) & 3
        prove size == size_at(bytes, 4 * group + k)
        all[4 * group + k] = load(bytes, at, size)
        at += size
      }
    }

    prove every words: List<WordId> {
      if has_departures(bytes, unit, words) and words.size == count and end <= count {
        every i in first..end { all[i] == words[i] }
      }
    }
  } else if unit == 2 {
    for i in first..end { all[i] = get(bytes, count, unit, i) }
  }

  out.extend(all[first..end])
}

const size_masks: [u32; 7] = [0, 0xff, 0xffff, 0xff_ffff, 0xffff_ffff, 0, 0]

inline fn load(bytes: [u8], at: Size, size: Size) -> u32 {
  claim if size <= 4 { has_number(bytes, at, at + size, result) }
  claim every number: u32 {
    if has_number(bytes, at, at + size, number) { result == number }
  }

  loaded = bytes.load_le32(at) & size_masks[size]

  loaded
}

// Adds up the 32 numbers of 2 bits each.
inline fn sum_of_pairs(pairs: u64) -> Int {
  pairs.count_ones() + (pairs & 0xaaaa_aaaa_aaaa_aaaa).count_ones()
}
