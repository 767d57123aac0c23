// A column of a block (blocks.stet): numbers of one width, side by side, lowest bit first.
part proofs/fields

import cursor/low_bits { bit_at, is_clean_word, low_mask, number_at, word_at, word_matches }

// A number may begin at any bit of a byte, so this is the most that one 64-bit load always covers.
const max_width = 56

pub type Width = Int where 0 <= it <= max_width
pub type Packable = Int where 0 <= it < 1 << max_width

pub fn packed_size(count: Size, width: Width) -> Int { (count * width + 7) / 8 }

pub spec fn field_at(bytes: [u8], width: Int, i: Int) -> Int { number_at(bytes, i * width, width) }

// The bytes begin with this column.
pub spec fn has_fields(bytes: [u8], width: Int, values: [Int]) -> Bool {
  0 <= width
    and values.size * width <= 8 * bytes.size
    and every i in 0..values.size { field_at(bytes, width, i) == values[i] }
}

// Up to 8 bytes after the values are overwritten.
pub inline fn pack(edit out: [u8], count: Size, width: Width, value: fn(Size) -> u64) {
  proved require every i in 0..count { value(i) >> width == 0 }
  claim every i in 0..count { field_at(out, width, i) == value(i) }

  var tail = Tail {}
  for i in 0..count {
    invariant tail.ends(out, i * width)
    invariant every k in 0..i { field_at(out, width, k) == value(k) }

    tail.add(edit out, value(i), width)
  }
}

// Joins two numbers, so that they can be packed as one of twice the width.
pub inline fn pair(low: u64, high: u64, width: Width) -> u64 {
  claim if width <= 28 and low >> width == 0 and high >> width == 0 { result >> (2 * width) == 0 }

  low | (high <<% width)
}

// The end of what's been packed. Its last byte, at `at`, has just these bits so far.
type Tail { at: Size = 0, bits: u64 = 0, bit_count: Size = 0 }

inline fn Tail.add(edit self, edit out: [u8], value: u64, width: Width) {
  spec position = 8 * old @at + old @bit_count
  proved require @ends(out, position) and value >> width == 0
  claim @ends(out, position + width)
  claim number_at(out, position, width) == value
  claim every bit in 0..position { bit_at(out, bit) == bit_at(old out, bit) }

  spec (at, bits, bit_count) = (@at, @bits, @bit_count)
  @bits |= value <<% @bit_count
  @bit_count += width
  out.store_le64(@at, @bits)
  proof {
    low_bits.stored_word_matches(@bits, out, at)
    low_bits.field_is_number(@bits, out, 8 * at, bit_count, width)
    joined_splits(bits, bit_count, value, width)
    shifted_is_clean(@bits, @bit_count)
  }

  @at += @bit_count / 8
  @bits >>= @bit_count / 8 * 8
  @bit_count %= 8
}

pub inline fn read(bytes: [u8], first_bit: Size, width: Width) -> Packable {
  claim result == number_at(bytes, first_bit, width)

  word = bytes.load_le64(first_bit / 8) >> (first_bit % 8)
  proof {
    low_bits.shifted_load_matches(bytes, first_bit)
    low_bits.field_is_number(word, bytes, first_bit, 0, width)
  }

  Int(word & ((u64(1) << width) - 1))
}

pub spec fn size_of(count: Int, width: Int) -> Int { (count * width + 7) / 8 }
