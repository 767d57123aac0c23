// The lemmas and the helpers of the proofs in departures.stet.
part of departures

spec fn units_in(word: WordId, unit: Int) -> Int {
  if word == 0 {
    0
  } else if unit == 2 {
    if word < 1 << 16 { 1 } else { 2 }
  } else if word < 1 << 8 {
    1
  } else if word < 1 << 16 {
    2
  } else {
    3
  }
}

proof fn pair_is_size(bytes: [u8], group: Int, k: Int) {
  require 0 <= group, 8 * group + 8 <= bytes.size, 0 <= k < 32
  claim (bytes.load_le64(8 * group) >> (2 * k)) & 3 == size_at(bytes, 32 * group + k)

  word = bytes.load_le64(8 * group)
  prove (word >> (2 * k)) & 3 == (byte_of(word, k / 4) >> (2 * (k % 4))) & 3 by bits
}

proof fn one_more_pair(word: u64, k: Int) {
  require 0 <= k < 32
  claim sum_of_pairs(word & low_mask(2 * k + 2))
      == sum_of_pairs(word & low_mask(2 * k)) + ((word >> (2 * k)) & 3) by {
    cases k
  }
}

proof fn pairs_add_up(bytes: [u8], group: Int, k: Int) {
  require 0 <= group, 8 * group + 8 <= bytes.size, 0 <= k <= 32
  decreases k
  claim units_before(bytes, 32 * group + k)
    == units_before(bytes, 32 * group) + sum_of_pairs(bytes.load_le64(8 * group) & low_mask(2 * k))

  if k > 0 {
    pairs_add_up(bytes, group, k - 1)
    one_more_pair(bytes.load_le64(8 * group), k - 1)
    pair_is_size(bytes, group, k - 1)
  }
}

// `sized` is what `out` had once the sizes were written.
spec fn is_packed_up_to(
  out: [u8],
  sized: [u8],
  words: [WordId],
  count: Int,
  unit: Int,
  done: Int,
  at: Int,
) -> Bool {
  0 <= count <= words.size
    and 0 <= done <= words.size
    and (count + 3) / 4 <= min(out.size, sized.size)
    and at == offset_of(sized, count, unit, done)
    and at <= (count + 3) / 4 + 4 * done
    and (every k in 0..(count + 3) / 4 { out[k] == sized[k] })
    and every i in 0..done {
      has_number(
        out,
        offset_of(sized, count, unit, i),
        offset_of(sized, count, unit, i + 1),
        words[i],
      )
    }
}

proof fn packed_one_more(
  before: [u8],
  out: [u8],
  sized: [u8],
  words: [WordId],
  count: Int,
  unit: Int,
  i: Int,
  at: Int,
) {
  require is_packed_up_to(before, sized, words, count, unit, i, at), i < words.size
  require unit == 2 or (unit == 1 and words[i] < 1 << 24)
  require size_at(sized, i) == units_in(words[i], unit)
  require has_number(out, at, at + 4, words[i]),
    out.size == before.size,
    every k in 0..at { out[k] == before[k] }
  claim is_packed_up_to(out, sized, words, count, unit, i + 1, at + unit * size_at(sized, i))

  prove every k in 0..i { offset_of(sized, count, unit, k + 1) <= at }
}

proof fn offsets_stay(before: [u8], after: [u8], count: Int) {
  require 0 <= count, (count + 3) / 4 <= min(before.size, after.size)
  require every k in 0..(count + 3) / 4 { after[k] == before[k] }
  claim every i in 0..count + 1 { units_before(after, i) == units_before(before, i) }
}

// The column doesn't depend on the bytes that come after it.
pub proof fn departures_stay(before: [u8], after: [u8], unit: Int, words: [WordId]) {
  spec size = size_of(before, words.size, unit)

  require has_departures(before, unit, words), size <= min(before.size, after.size)
  require every k in 0..size { after[k] == before[k] }

  claim has_departures(after, unit, words) and size_of(after, words.size, unit) == size

  if unit != 0 {
    offsets_stay(before, after, words.size)
    prove every i in 0..words.size { offset_of(before, words.size, unit, i + 1) <= size }
  }
}
