// Up to 128 postings, packed. A block's bytes are:
//
//   1 byte each  how many postings it has, the width of their gaps, the width of their penalties, a
//                base for those, and the unit of their departures' sizes
//   gaps         packed: how far each key is past the one before, or 0 for the first
//   penalties    packed, less the base
//   sizes        2 bits each: how many units the posting's departure takes
//   departures   little-endian, side by side
//
// The last two are left out if the unit is 0, which means that no posting is a departure.
import ./bad_index { BadIndex }
import ./packing { Packable, Width }

pub const max_count = 128
const header_size = 5

// Words are numbered from 1, in the order that they first appear. So common ones have small
// numbers.
pub type WordId = u32
pub const no_word: WordId = 0

pub type Penalty = u32

// One place that offers a word. The key says which word and which place (shelves.stet).
pub data Posting {
  key: Packable = 0,
  penalty: Penalty = 0,

  // The place's likeliest word, or `no_word` if it's this one. It's kept here so that printing a
  // result needn't look up its place.
  departure: WordId = no_word,
}

// The postings have to be in order of key.
pub simd fn write(edit out: List<u8>, postings: [Posting]) {
  require 1 <= postings.size <= max_count

  var gaps = [0; max_count], previous = postings[0].key, gap_bits = 0
  var base: Penalty = 255, highest: Penalty = 0, departure_bits: WordId = 0
  for i, posting in postings {
    gaps[i] = posting.key - previous
    previous = posting.key
    gap_bits |= gaps[i]
    base = min(base, posting.penalty)
    highest = max(highest, posting.penalty)
    departure_bits |= posting.departure
  }

  gap_width = packing.width_for(gap_bits)
  penalty_width = packing.width_for(highest - base)
  unit = u64(departure_bits).bit_width().ceil_div(24)
  out.extend([u8(postings.size), u8(gap_width), u8(penalty_width), u8(base), u8(unit)])
  packing.pack(edit out, postings.size, gap_width, i => gaps[i])
  packing.pack(edit out, postings.size, penalty_width, i => postings[i].penalty - base)
  if unit == 1 { write_departures(edit out, postings, 1) }
  if unit == 2 { write_departures(edit out, postings, 2) }
}

inline fn write_departures(edit out: List<u8>, postings: [Posting], unit: Int) {
  sizes_at = out.size
  var at = sizes_at + packing.packed_size(postings.size, 2), sizes = [0; max_count]
  out.grow_to(at + 4 * postings.size, 0)
  for i, posting in postings {
    units = (u64(posting.departure).bit_width() + 8 * unit - 1) / (8 * unit)
    out.store_le32(at, posting.departure)
    at += units * unit
    sizes[i] = units
  }

  for i in 0..postings.size.ceil_div(4) {
    out[sizes_at + i] =
      u8(sizes[4 * i] | (sizes[4 * i + 1] << 2) | (sizes[4 * i + 2] << 4) | (sizes[4 * i + 3] << 6))
  }

  out.truncate(at)
}

// Scratch space for reading blocks.
pub type Unpacker {
  // A copy of the block, with room to load a whole word at any field.
  bytes: [u8; 4096] = [0; 4096],

  // The key and the position of each posting that's wanted.
  keys: [Int; max_count] = [0; max_count],
  positions: [u8; max_count] = [0; max_count],
}

pub fn Unpacker.new() -> Unpacker { Unpacker {} }

const max_bytes = header_size + max_count * (7 + 4 + 4) + max_count / 4

// Visits the key, penalty and departure of each posting whose key is wanted. The others' penalties
// and departures aren't unpacked.
pub inline fn Unpacker.each<E>(
  edit self,
  block: [u8],
  first_key: Size,
  is_wanted: fn(Int) -> Bool,
  visit: fn(Int, Int, WordId) fails E | BadIndex,
) {
  if not (header_size <= block.size <= max_bytes) { fail BadIndex.malformed }
  @bytes[..block.size].copy_from(block)
  (count, base, unit) = (Int(block[0]), Int(block[3]), Int(block[4]))
  if count > max_count or block[1] > 56 or block[2] > 32 or unit > 2 { fail BadIndex.malformed }
  (gap_width, penalty_width) = (Int(block[1]), Int(block[2]))

  // Every key is stored, and only a wanted one is counted, so there's no branch to mispredict.
  var key: Int = first_key, wanted = 0
  for i in 0..count {
    key = key +% @field(8 * header_size + i * gap_width, gap_width)  // Only a forgery can wrap.
    @keys[wanted] = key
    @positions[wanted] = u8(i)
    wanted += Int(is_wanted(key))
  }

  if wanted == 0 { return }

  // For each 32 postings, this has their sizes, and where their departures begin.
  penalties_at = header_size + packing.packed_size(count, gap_width)
  sizes_at = penalties_at + packing.packed_size(count, penalty_width)
  var sizes = [u64(0); 4], starts = [0; 4], start = sizes_at + packing.packed_size(count, 2)
  for group in 0..4 {
    sizes[group] = @bytes.load_le64(sizes_at + 8 * group)
    starts[group] = start
    start += unit * sum_of_pairs(sizes[group])
  }

  for n in 0..wanted {
    i = Int(@positions[n])
    (group, shift) = (i / 32, 2 * (i % 32))
    at = starts[group] + unit * sum_of_pairs(sizes[group] & ((u64(1) << shift) - 1))
    size = unit * Int((sizes[group] >> shift) & 3)
    departure = WordId.wrap(@bytes.load_le64(at) & ((u64(1) << (8 * size)) - 1))
    visit(@keys[n], base + @field(8 * penalties_at + i * penalty_width, penalty_width), departure)
  }
}

inline fn Unpacker.field(self, first_bit: Size, width: Width) -> Packable {
  Int((@bytes.load_le64(first_bit / 8) >> (first_bit % 8)) & ((u64(1) << width) - 1))
}

// Adds up the 32 numbers of 2 bits each.
inline fn sum_of_pairs(pairs: u64) -> Int {
  pairs.count_ones() + (pairs & 0xaaaa_aaaa_aaaa_aaaa).count_ones()
}
