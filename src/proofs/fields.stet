// The lemmas and the helpers of the proofs in fields.stet.
part of fields

spec fn Tail.ends(self, out: [u8], position: Int) -> Bool {
  @bit_count < 8
    and 8 * @at + @bit_count == position
    and is_clean_word(@bits, @bit_count)
    and word_matches(@bits, out, 8 * @at, 0, @bit_count)
}

proof fn shifted_is_clean(bits: u64, count: Int) {
  require is_clean_word(bits, count)
  claim is_clean_word(bits >> (count / 8 * 8), count % 8) by bits
}

proof fn joined_splits(low: u64, low_width: Int, high: u64, high_width: Int) {
  require 0 <= low_width, 0 <= high_width, low_width + high_width < 64
  require low >> low_width == 0, high >> high_width == 0

  spec joined = low | (high <<% low_width)
  claim joined >> (low_width + high_width) == 0 by bits
  claim joined & low_mask(low_width) == low by bits
  claim joined >> low_width == high by bits
  claim high & low_mask(high_width) == high by bits
}

// Two numbers that were packed as one are there side by side.
pub proof fn pair_splits(bytes: [u8], width: Width, i: Int, low: u64, high: u64) {
  require width <= 28, low >> width == 0, high >> width == 0
  require field_at(bytes, 2 * width, i) == low | (high <<% width)
  claim field_at(bytes, width, 2 * i) == low and field_at(bytes, width, 2 * i + 1) == high

  position = i * (2 * width)
  word = word_at(bytes, position)
  low_bits.number_is_in_word(bytes, position, 0, 2 * width)
  low_bits.number_is_in_word(bytes, position, 0, width)
  low_bits.number_is_in_word(bytes, position, width, width)
  joined_splits(low, width, high, width)
  prove (word & low_mask(2 * width)) & low_mask(width) == word & low_mask(width) by bits
  prove (word & low_mask(2 * width)) >> width == (word >> width) & low_mask(width) by bits
}

// A column doesn't depend on the bytes that come after it.
pub proof fn fields_stay(before: [u8], after: [u8], width: Int, values: [Int]) {
  spec size = (values.size * width + 7) / 8

  require has_fields(before, width, values), size <= after.size
  require every k in 0..size { after[k] == before[k] }

  claim has_fields(after, width, values)
}

pub proof fn byte_is_field(bytes: [u8], i: Int) {
  require 0 <= i < bytes.size
  claim field_at(bytes, 8, i) == bytes[i]
  claim field_at(bytes, 4, 2 * i) == bytes[i] & 15
    and field_at(bytes, 4, 2 * i + 1) == bytes[i] >> 4
}

pub proof fn two_bytes_are_number(bytes: [u8], at: Int) {
  require 0 <= at, at + 2 <= bytes.size
  claim number_at(bytes, 8 * at, 16) == bytes[at] + 256 * bytes[at + 1]
}
