// Up to 128 postings, packed. A block's bytes are:
//
//   1 byte each  how many postings it has, the width of their gaps, the width of their penalties, a
//                base for those, and the unit of their departures' sizes
//   gaps         packed: how far each key is past the one before, or 0 for the first
//   penalties    packed, less the base
//   sizes        2 bits each: how many units the posting's departure takes
//   departures   little-endian, side by side
//
// The last two are left out if the unit is 0, which means that no posting is a departure.
import ./bad_index { BadIndex }
import ./packing { Packable, Width }

pub const max_count = 128
const header_size = 5

// Words are numbered from 1, in the order that they first appear. So common ones have small
// numbers.
pub type WordId = u32
pub const no_word: WordId = 0

pub type Penalty = u32

// A key has a list's number (shelves.stet), and below it a place, counted from its segment's start.
pub const place_width = 22
pub const key_width = 49
pub type Key = Int where 0 <= it < 1 << key_width

pub inline fn place_in(key: Int) -> Size { key & ((1 << place_width) - 1) }

// One place that offers a word.
pub data Posting {
  key: Key = 0,
  penalty: Penalty = 0,

  // The place's likeliest word, or `no_word` if it's this one. It's kept here so that printing a
  // result needn't look up its place.
  departure: WordId = no_word,
}

// Packs one block after another. A block is split into columns, so that vector code can work on
// them.
pub type Packer {
  gaps: [u64; max_count] = [0; max_count],
  penalties: [u32; max_count] = [0; max_count],
  departures: [u32; max_count] = [0; max_count],
  bytes: [u8; 4096] = [0; 4096],
}

pub fn Packer.new() -> Packer { Packer {} }

// The postings have to be in order of key. Each field's width is found from its values, so the
// conversions and shifts that pack them lose nothing.
pub inline fn Packer.write(edit self, edit out: List<u8>, postings: [Posting]) {
  require 1 <= postings.size <= max_count

  count = Count(postings.size)
  var previous = postings[0].key
  for i, posting in postings {
    @gaps[i] = u64(posting.key - previous)
    @penalties[i] = posting.penalty
    @departures[i] = posting.departure
    previous = posting.key
  }

  var gap_bits: u64 = 0, base: Penalty = 255, highest: Penalty = 0, departure_bits = no_word
  for i in 0..count { gap_bits |= @gaps[i] }
  for i in 0..count {
    base = min(base, @penalties[i])
    highest = max(highest, @penalties[i])
    departure_bits |= @departures[i]
  }

  for i in count..max_count {
    (@gaps[i], @penalties[i], @departures[i]) = (0, base, no_word)
  }

  // Narrow fields are widened to those that vector code can pack and unpack.
  var gap_width = gap_bits.bit_width(), penalty_width = u64(highest - base).bit_width()
  if gap_width <= 16 { gap_width = gap_width.round_up(8) }
  if penalty_width <= 4 { penalty_width = penalty_width.round_up(4) }
  unit = u64(departure_bits).bit_width().ceil_div(24)
  @bytes[..header_size].copy_from([u8(count), u8(gap_width), u8(penalty_width), u8(base), u8(unit)])

  @pack_gaps(count, gap_width)
  var size = header_size + packing.packed_size(count, gap_width)
  @pack_penalties(size, count, penalty_width, base)
  size += packing.packed_size(count, penalty_width)
  if unit == 1 { size = @pack_departures(size, count, 1) }
  if unit == 2 { size = @pack_departures(size, count, 2) }
  out.extend(@bytes[..size])
}

inline fn Packer.pack_gaps(edit self, count: Count, width: GapWidth) {
  edit out = @bytes[header_size..]
  gaps = @gaps[..]
  match width {
    0 => {}
    8 => for i in 0..max_count { out[i] = u8.wrap(gaps[i]) }
    16 => for i in 0..max_count { out.store_le16(2 * i, u16.wrap(gaps[i])) }
    1..=28 =>
      pack(edit out, count.ceil_div(2), 2 * width, i => gaps[2 * i] | (gaps[2 * i + 1] <<% width))
    else => pack(edit out, count, width, i => gaps[i])
  }
}

inline fn Packer.pack_penalties(
  edit self,
  at: Size,
  count: Count,
  width: PenaltyWidth,
  base: Penalty,
) {
  if width == 0 { return }

  edit out = @bytes[at..at + 1024]
  edit penalties = @penalties[..]
  for i in 0..max_count { penalties[i] -= base }
  if width == 4 {
    for i in 0..max_count / 2 {
      out[i] = u8.wrap(penalties[2 * i] | (penalties[2 * i + 1] <<% 4))
    }
  } else if width <= 14 {
    pack(edit out, count.ceil_div(4), 4 * width, i => {
      var four: u64 = 0
      for k in 0..4 { four |= u64(penalties[4 * i + k]) <<% (k * width) }
      four
    })
  } else {
    pack(edit out, count, width, i => penalties[i])
  }
}

// The values have to fit in the width. Up to 8 bytes after them are overwritten.
inline fn pack(edit out: [u8], count: Count, width: Width, value: fn(Size) -> u64) {
  var at = 0, pending = u64(0), pending_bits = 0
  for i in 0..count {
    pending |= value(i) <<% pending_bits
    pending_bits += width
    out.store_le64(at, pending)
    at += pending_bits / 8
    pending >>= pending_bits / 8 * 8
    pending_bits %= 8
  }
}

// Returns where they end.
inline fn Packer.pack_departures(edit self, sizes_at: Size, count: Count, unit: Unit) -> Size {
  edit out = @bytes[sizes_at..sizes_at + 1024]
  var sizes = [u8(0); max_count]
  for i in 0..max_count {
    departure = u64(@departures[i])
    sizes[i] =
      u8(departure != 0) + u8(departure >> (8 * unit) != 0) + u8(departure >> (16 * unit) != 0)
  }

  for i in 0..max_count / 4 {
    four = sizes.load_le32(4 * i)
    out[i] = u8.wrap(four | (four >> 6) | (four >> 12) | (four >> 18))
  }

  var at = packing.packed_size(count, 2)
  for group in 0..count.ceil_div(8) {
    for i in 8 * group..8 * group + 8 {
      out.store_le32(at, @departures[i])
      at += unit * sizes[i]
    }
  }

  sizes_at + at
}

const max_bytes = header_size + (max_count * (key_width + 32 + 2 + 32)) / 8

type Count = Int where 0 <= it <= max_count
type GapWidth = Int where 0 <= it <= key_width
type PenaltyWidth = Int where 0 <= it <= 32
type Unit = Int where 0 <= it <= 2
type Position = Int where 0 <= it < max_count

// Reads one block after another. Keys are unpacked first, so that the rest of a posting is only
// unpacked if it's wanted.
pub type Unpacker {
  // A copy of the block, with room to load a whole word at any field.
  bytes: [u8; 4096] = [0; 4096],
  count: Count = 0,
  gap_width: GapWidth = 0,
  penalty_width: PenaltyWidth = 0,
  unit: Unit = 0,

  // The postings from `first` up to `end` are those that `load` was asked for.
  pub readonly first: Count = 0,
  pub readonly end: Count = 0,
  pub readonly places: [u32; max_count] = [0; max_count],
}

pub fn Unpacker.new() -> Unpacker { Unpacker {} }

// The keys from `first` up to `end`, both of which have a place of 0, in a segment that begins
// here.
pub data Wanted { first: Key, end: Int, first_place: SegmentStart }

pub type SegmentStart = Int where 0 <= it <= (1 << 32) - (1 << place_width)

// Unpacks the places of the postings that have these keys.
pub inline fn Unpacker.load(edit self, block: [u8], first_key: Key, wanted: Wanted) {
  if not (header_size <= block.size <= max_bytes) { fail BadIndex.malformed }
  @bytes[..block.size].copy_from(block)
  @count = Count.of(block[0]) else fail BadIndex.malformed
  @gap_width = GapWidth.of(block[1]) else fail BadIndex.malformed
  @penalty_width = PenaltyWidth.of(block[2]) else fail BadIndex.malformed
  @unit = Unit.of(block[4]) else fail BadIndex.malformed

  // Most of the postings that are read are in full blocks of one list, with gaps of whole bytes.
  place = place_in(first_key)
  if @count == max_count and wanted.first <= first_key < wanted.end and @gap_width is 8 | 16 {
    start = u32(wanted.first_place + place)
    gaps = @bytes[header_size..header_size + 2 * max_count]
    if @gap_width == 8 {
      add_up_gaps(edit @places, start, i => gaps[i])
    } else {
      add_up_gaps(edit @places, start, i => gaps.load_le16(2 * i))
    }

    (@first, @end) = (0, max_count)
    if place + (@places[max_count - 1] -% start) < 1 << place_width { return }
  }

  var key: Int = first_key, first = 0, end = 0
  for i in 0..@count {
    key += @field(8 * header_size + i * @gap_width, @gap_width)
    @places[i] = u32(wanted.first_place + place_in(key))
    first += Int(key < wanted.first)
    end += Int(key < wanted.end)
  }

  (@first, @end) = (min(first, end), end)
}

// The sums can only wrap if the block has several lists, and then they aren't used.
inline fn add_up_gaps(edit places: [u32; max_count], start: u32, gap: fn(Position) -> u32) {
  var total = start
  for at in 0..max_count by 16 {
    var row = [u32(0); 16]
    for k in 0..16 { row[k] = gap(at + k) }
    row = plus_earlier<8>(plus_earlier<4>(plus_earlier<2>(plus_earlier<1>(row))))
    for k in 0..16 { places[at + k] = total +% row[k] }
    total = total +% row[15]
  }
}

inline fn plus_earlier<distance>(row: [u32; 16]) -> [u32; 16] {
  var earlier = [u32(0); 16], sums = [u32(0); 16]
  for k in 0..16 {
    earlier[k] = if k >= distance { row[k - distance] } else { 0 }
  }

  for k in 0..16 { sums[k] = row[k] +% earlier[k] }
  sums
}

inline fn Unpacker.field(self, first_bit: Size, width: Width) -> Packable {
  Int((@bytes.load_le64(first_bit / 8) >> (first_bit % 8)) & ((u64(1) << width) - 1))
}

inline fn Unpacker.penalties_at(self) -> Size {
  header_size + packing.packed_size(@count, @gap_width)
}

inline fn Unpacker.sizes_at(self) -> Size {
  @penalties_at() + packing.packed_size(@count, @penalty_width)
}

pub inline fn Unpacker.penalty(self, i: Position) -> Penalty {
  field = @field(8 * @penalties_at() + i * @penalty_width, @penalty_width)
  Penalty.of(@bytes[3] + field) else fail BadIndex.malformed
}

pub inline fn Unpacker.departure(self, i: Position) -> WordId {
  if @unit == 0 { return no_word }

  // The sizes before this one's are added up 32 at a time.
  sizes_at = @sizes_at()
  var units = 0
  for group in 0..i / 32 {
    units += sum_of_pairs(@bytes.load_le64(sizes_at + 8 * group))
  }

  (sizes, shift) = (@bytes.load_le64(sizes_at + 8 * (i / 32)), 2 * (i % 32))
  units += sum_of_pairs(sizes & ((u64(1) << shift) - 1))
  at = sizes_at + packing.packed_size(@count, 2) + @unit * units
  @bytes.load_le32(at) & size_masks[@unit * Int((sizes >> shift) & 3)]
}

const size_masks: [u32; 7] = [0, 0xff, 0xffff, 0xff_ffff, 0xffff_ffff, 0, 0]

// Adds up the 32 numbers of 2 bits each.
inline fn sum_of_pairs(pairs: u64) -> Int {
  pairs.count_ones() + (pairs & 0xaaaa_aaaa_aaaa_aaaa).count_ones()
}

// These append those of all the postings that were asked for.
pub inline fn Unpacker.add_penalties(self, edit out: List<Penalty>) {
  (at, base) = (@penalties_at(), Penalty(@bytes[3]))
  var all = [base; max_count]
  if @penalty_width == 4 {
    for i in 0..max_count / 2 {
      pair = @bytes[at + i]
      all[2 * i] = base + (pair & 15)
      all[2 * i + 1] = base + (pair >> 4)
    }
  } else if @penalty_width != 0 {
    for i in @first..@end { all[i] = @penalty(i) }
  }

  out.extend(all[@first..@end])
}

pub inline fn Unpacker.add_departures(self, edit out: List<WordId>) {
  var all = [no_word; max_count]
  if @unit == 1 {
    sizes_at = @sizes_at()
    var at = sizes_at + packing.packed_size(@count, 2)
    for group in 0..@end.ceil_div(4) {
      sizes = @bytes[sizes_at + group]
      for k in 0..4 {
        size = (sizes >> (2 * k)) & 3
        all[4 * group + k] = @bytes.load_le32(at) & size_masks[size]
        at += size
      }
    }
  } else if @unit == 2 {
    for i in @first..@end { all[i] = @departure(i) }
  }

  out.extend(all[@first..@end])
}
