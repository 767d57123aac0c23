// Up to 128 postings, packed. A block's bytes are:
//
//   1 byte each  how many postings it has, the width of their gaps, the width of their penalties, a
//                base for those, and the unit of their departures' sizes
//   gaps         packed: how far each key is past the one before, or 0 for the first
//   penalties    packed, less the base
//   sizes        2 bits each: how many units the posting's departure takes
//   departures   little-endian, side by side
//
// The last two are left out if the unit is 0, which means that no posting is a departure.
import ./bad_index { BadIndex }
import ./departures { Unit, has_departures }
import ./fields { field_at, has_fields }
import ./packing { Packable, Width }

pub const max_count = 128
const header_size = 5

// Words are numbered from 1, in the order that they first appear. So common ones have small
// numbers.
pub type WordId = u32
pub const no_word: WordId = 0

pub type Penalty = u32

// A key has a list's number (shelves.stet), and below it a place, counted from its segment's start.
pub const place_width = 22
pub const key_width = 49
pub type Key = Int where 0 <= it < 1 << key_width

pub inline fn place_in(key: Int) -> Size { key & ((1 << place_width) - 1) }

// One place that offers a word.
pub data Posting {
  key: Key = 0,
  penalty: Penalty = 0,

  // The place's likeliest word, or `no_word` if it's this one. It's kept here so that printing a
  // result needn't look up its place.
  departure: WordId = no_word,
}

// The format above: these bytes begin with a block that has these postings. It doesn't store the
// first one's key.
pub spec fn holds(bytes: [u8], postings: [Posting]) -> Bool {
  opaque
  if not (1 <= postings.size <= max_count and bytes.size >= header_size) { return false }
  (gap_width, penalty_width, base, unit) = (bytes[1], bytes[2], bytes[3], bytes[4])
  bytes[0] == postings.size
    and gap_width <= key_width
    and penalty_width <= 32
    and unit <= 2
    and departures_start(bytes) <= bytes.size
    and has_fields(bytes[header_size..], gap_width, gaps_of(postings))
    and has_fields(bytes[penalties_start(bytes)..], penalty_width, penalties_of(postings, base))
    and has_departures(bytes[departures_start(bytes)..], unit, departures_of(postings))
}

spec fn penalties_start(bytes: [u8]) -> Int {
  require bytes.size >= header_size
  claim result >= header_size

  header_size + fields.size_of(bytes[0], bytes[1])
}

spec fn departures_start(bytes: [u8]) -> Int {
  require bytes.size >= header_size
  claim result >= penalties_start(bytes)

  penalties_start(bytes) + fields.size_of(bytes[0], bytes[2])
}

spec fn gaps_of(postings: [Posting]) -> [Int] {
  range_list(0, postings.size).map(i => postings[i].key - postings[max(i - 1, 0)].key)
}

spec fn penalties_of(postings: [Posting], base: Int) -> [Int] {
  postings.map(posting => Int(posting.penalty) - base)
}

spec fn departures_of(postings: [Posting]) -> [WordId] {
  postings.map(posting => posting.departure)
}

// Packs one block after another. A block is split into columns, so that vector code can work on
// them.
pub type Packer {
  gaps: [u64; max_count] = [0; max_count],
  penalties: [u32; max_count] = [0; max_count],
  departures: [u32; max_count] = [0; max_count],
  bytes: [u8; 4096] = [0; 4096],
}

pub fn Packer.new() -> Packer { Packer {} }

// The postings have to be in order of key.
pub inline fn Packer.write(edit self, edit out: List<u8>, postings: [Posting]) {
  require 1 <= postings.size <= max_count
  claim (old out).is_prefix_of(out) and holds(out[old out.size..], postings)
  claim out.size - old out.size <= max_bytes

  count = Count(postings.size)
  @split(postings)
  gap_width = width_of_gaps(@gaps, count)
  (base, penalty_width, unit) = measure(@penalties, @departures, count)
  @bytes[..header_size].copy_from([u8(count), u8(gap_width), u8(penalty_width), u8(base), u8(unit)])

  prove @gaps[..count] == gaps_of(postings)
  prove @departures[..count] == departures_of(postings)
  pack_gaps(edit @bytes[header_size..], @gaps, count, gap_width)
  spec with_gaps = @bytes
  prove has_fields(with_gaps[header_size..], gap_width, gaps_of(postings))
  penalties_at = header_size + packing.packed_size(count, gap_width)
  if penalty_width != 0 {
    for i in 0..count {
      invariant every k in 0..count {
        @penalties[k] == postings[k].penalty - if k < i { base } else { 0 }
      }

      invariant every k in count..max_count { @penalties[k] == 0 }

      @penalties[i] -= base
    }

    prove @penalties[..count] == penalties_of(postings, base)
    pack_penalties(edit @bytes[penalties_at..], @penalties, count, penalty_width)
  }

  spec with_penalties = @bytes
  prove has_fields(with_penalties[penalties_at..], penalty_width, penalties_of(postings, base))
  departures_at = penalties_at + packing.packed_size(count, penalty_width)
  var size = departures_at
  if unit == 1 {
    size += departures.pack(edit @bytes[size..size + 1024], @departures, count, 1)
  }

  if unit == 2 {
    size += departures.pack(edit @bytes[size..size + 1024], @departures, count, 2)
  }

  proof {
    block = @bytes[..size]
    prove penalties_start(block) == penalties_at and departures_start(block) == departures_at
    fields.fields_stay(with_gaps[header_size..], block[header_size..], gap_width, gaps_of(postings))
    fields.fields_stay(
      with_penalties[penalties_at..],
      block[penalties_at..],
      penalty_width,
      penalties_of(postings, base),
    )
    departures.departures_stay(
      @bytes[departures_at..departures_at + 1024],
      block[departures_at..],
      unit,
      departures_of(postings),
    )
    prove holds(block, postings) by { unfold holds(block, postings) }
  }

  out.extend(@bytes[..size])
  prove out[old out.size..] == @bytes[..size]
}

// Fills the columns, and pads them with zeros.
inline fn Packer.split(edit self, postings: [Posting]) {
  require 1 <= postings.size <= max_count
  claim every i in 0..postings.size { @has_at(postings, i) }
  claim every i in postings.size..max_count {
    @gaps[i] == 0 and @penalties[i] == 0 and @departures[i] == no_word
  }

  var previous = postings[0].key
  for i, posting in postings {
    invariant previous == postings[max(i - 1, 0)].key and every k in 0..i { @has_at(postings, k) }

    @gaps[i] = u64(posting.key - previous)
    @penalties[i] = posting.penalty
    @departures[i] = posting.departure
    previous = posting.key
  }

  for i in postings.size..max_count {
    invariant every k in 0..postings.size { @has_at(postings, k) }

    (@gaps[i], @penalties[i], @departures[i]) = (0, 0, no_word)
  }
}

spec fn Packer.has_at(self, postings: [Posting], i: Int) -> Bool {
  require 0 <= i < postings.size <= max_count

  @gaps[i] == postings[i].key - postings[max(i - 1, 0)].key
    and @penalties[i] == postings[i].penalty
    and @departures[i] == postings[i].departure
}

// Here and below, narrow fields are widened to those that vector code can pack and unpack.
inline fn width_of_gaps(gaps: [u64; max_count], count: Count) -> GapWidth {
  claim every i in 0..count { gaps[i] >> result == 0 }

  var bits: u64 = 0
  for i in 0..count {
    invariant every k in 0..i { gaps[k] <= bits }

    bits |= gaps[i]
  }

  width = bits.bit_width()
  rounded = GapWidth(if width <= 16 { width.round_up(8) } else { width })
  prove every i in 0..count { gaps[i] >> rounded == 0 } by { fields.fits(gaps[i], bits, rounded) }
  rounded
}

// Returns the penalties' base and their width, and the departures' unit.
inline fn measure(
  penalties: [Penalty; max_count],
  words: [WordId; max_count],
  count: Count,
) -> (Penalty, PenaltyWidth, Unit) {
  claim every i in 0..count {
    result.0 <= penalties[i] and u64(penalties[i] - result.0) >> result.1 == 0
  }

  claim every i in 0..count {
    (result.2 > 0 or words[i] == no_word) and (result.2 > 1 or words[i] < 1 << 24)
  }

  var base: Penalty = 255, highest: Penalty = 0, word_bits = no_word
  for i in 0..count {
    invariant every k in 0..i { base <= penalties[k] <= highest and words[k] <= word_bits }

    base = min(base, penalties[i])
    highest = max(highest, penalties[i])
    word_bits |= words[i]
  }

  width = u64(highest - base).bit_width()
  rounded = PenaltyWidth(if width <= 4 { width.round_up(4) } else { width })
  prove every i in 0..count { u64(penalties[i] - base) >> rounded == 0 } by {
    fields.fits(u64(penalties[i] - base), u64(highest - base), rounded)
  }

  (base, rounded, Int(word_bits != no_word) + Int(word_bits >= 1 << 24))
}

inline fn pack_gaps(edit out: [u8], gaps: [u64; max_count], count: Count, width: GapWidth) {
  require out.size >= 1024
  proved require every i in 0..max_count { gaps[i] >> width == 0 }
  claim has_fields(out, width, gaps[..count])

  match width {
    0 => {}
    8 => {
      for i in 0..max_count { out[i] = u8.wrap(gaps[i]) }
      prove every i in 0..count { field_at(out, 8, i) == gaps[i] } by {
        fields.byte_is_field(out, i)
      }
    }
    16 => {
      for i in 0..max_count {
        invariant every k in 0..i { out[2 * k] + 256 * out[2 * k + 1] == gaps[k] }

        out.store_le16(2 * i, u16.wrap(gaps[i]))
      }

      prove every i in 0..count { field_at(out, 16, i) == gaps[i] } by {
        fields.two_bytes_are_field(out, i)
      }
    }
    1..=28 => {
      prove every i in 0..max_count / 2 {
        fields.pair(gaps[2 * i], gaps[2 * i + 1], width) >> (2 * width) == 0
      }

      fields.pack(
        edit out,
        count.ceil_div(2),
        2 * width,
        i => fields.pair(gaps[2 * i], gaps[2 * i + 1], width),
      )
      prove every i in 0..count { field_at(out, width, i) == gaps[i] } by {
        fields.pair_splits(out, width, i / 2, gaps[2 * (i / 2)], gaps[2 * (i / 2) + 1])
      }
    }
    else => fields.pack(edit out, count, width, i => gaps[i])
  }
}

inline fn pack_penalties(
  edit out: [u8],
  penalties: [Penalty; max_count],
  count: Count,
  width: PenaltyWidth,
) {
  require out.size >= 1024
  proved require every i in 0..max_count { u64(penalties[i]) >> width == 0 }
  claim has_fields(out, width, penalties[..count])

  if width == 4 {
    for i in 0..max_count / 2 {
      invariant every k in 0..i {
        out[k] & 15 == penalties[2 * k] and out[k] >> 4 == penalties[2 * k + 1]
      }

      out[i] = u8.wrap(penalties[2 * i] | (penalties[2 * i + 1] <<% 4))
    }

    prove every i in 0..count { field_at(out, 4, i) == penalties[i] } by {
      fields.byte_is_field(out, i / 2)
    }
  } else if width <= 14 {
    prove every i in 0..max_count / 2 { two_of(penalties, i, width) >> (2 * width) == 0 }
    fields.pack(
      edit out,
      count.ceil_div(4),
      4 * width,
      i => fields.pair(
        two_of(penalties, 2 * i, width),
        two_of(penalties, 2 * i + 1, width),
        2 * width,
      ),
    )
    prove every i in 0..count.ceil_div(2) {
      field_at(out, 2 * width, i) == two_of(penalties, i, width)
    } by {
      fields.pair_splits(
        out,
        2 * width,
        i / 2,
        two_of(penalties, 2 * (i / 2), width),
        two_of(penalties, 2 * (i / 2) + 1, width),
      )
    }

    prove every i in 0..count { field_at(out, width, i) == penalties[i] } by {
      fields.pair_splits(out, width, i / 2, penalties[2 * (i / 2)], penalties[2 * (i / 2) + 1])
    }
  } else {
    fields.pack(edit out, count, width, i => penalties[i])
  }
}

inline fn two_of(penalties: [Penalty; max_count], i: PairPosition, width: Width) -> u64 {
  fields.pair(penalties[2 * i], penalties[2 * i + 1], width)
}

const max_bytes = header_size + (max_count * (key_width + 32 + 2 + 32)) / 8

pub type Count = Int where 0 <= it <= max_count
type GapWidth = Int where 0 <= it <= key_width
type PenaltyWidth = Int where 0 <= it <= 32
type PairPosition = Int where 0 <= it < max_count / 2
pub type Position = Int where 0 <= it < max_count

// Reads one block after another. Keys are unpacked first, so that the rest of a posting is only
// unpacked if it's wanted.
pub type Unpacker {
  // A copy of the block, with room to load a whole word at any field.
  bytes: [u8; 4096] = [0; 4096],
  count: Count = 0,
  gap_width: GapWidth = 0,
  penalty_width: PenaltyWidth = 0,
  unit: Unit = 0,

  // The postings from `first` up to `end` are those that `load` was asked for.
  pub readonly first: Count = 0,
  pub readonly end: Count = 0,
  pub readonly places: [u32; max_count] = [0; max_count],
}

pub fn Unpacker.new() -> Unpacker { Unpacker {} }

// The keys from `first` up to `end`, both of which have a place of 0, in a segment that begins
// here.
pub data Wanted { first: Key, end: Int, first_place: SegmentStart }

pub type SegmentStart = Int where 0 <= it <= (1 << 32) - (1 << place_width)

// Unpacks the places of the postings that have these keys.
pub inline fn Unpacker.load(edit self, block: [u8], first_key: Key, wanted: Wanted) {
  if not (header_size <= block.size <= max_bytes) { fail BadIndex.malformed }
  @bytes[..block.size].copy_from(block)
  @count = Count.of(block[0]) else fail BadIndex.malformed
  @gap_width = GapWidth.of(block[1]) else fail BadIndex.malformed
  @penalty_width = PenaltyWidth.of(block[2]) else fail BadIndex.malformed
  @unit = Unit.of(block[4]) else fail BadIndex.malformed

  // Most of the postings that are read are in full blocks of one list, with gaps of whole bytes.
  place = place_in(first_key)
  if @count == max_count and wanted.first <= first_key < wanted.end and @gap_width is 8 | 16 {
    start = u32(wanted.first_place + place)
    gaps = @bytes[header_size..header_size + 2 * max_count]
    if @gap_width == 8 {
      add_up_gaps(edit @places, start, i => gaps[i])
    } else {
      add_up_gaps(edit @places, start, i => gaps.load_le16(2 * i))
    }

    (@first, @end) = (0, max_count)
    if place + (@places[max_count - 1] -% start) < 1 << place_width { return }
  }

  var key: Int = first_key, first = 0, end = 0
  for i in 0..@count {
    key += @field(8 * header_size + i * @gap_width, @gap_width)
    @places[i] = u32(wanted.first_place + place_in(key))
    first += Int(key < wanted.first)
    end += Int(key < wanted.end)
  }

  (@first, @end) = (min(first, end), end)
}

// The sums can only wrap if the block has several lists, and then they aren't used.
inline fn add_up_gaps(edit places: [u32; max_count], start: u32, gap: fn(Position) -> u32) {
  var total = start
  for at in 0..max_count by 16 {
    var row = [u32(0); 16]
    for k in 0..16 { row[k] = gap(at + k) }
    row = plus_earlier<8>(plus_earlier<4>(plus_earlier<2>(plus_earlier<1>(row))))
    for k in 0..16 { places[at + k] = total +% row[k] }
    total = total +% row[15]
  }
}

inline fn plus_earlier<distance>(row: [u32; 16]) -> [u32; 16] {
  var earlier = [u32(0); 16], sums = [u32(0); 16]
  for k in 0..16 {
    earlier[k] = if k >= distance { row[k - distance] } else { 0 }
  }

  for k in 0..16 { sums[k] = row[k] +% earlier[k] }
  sums
}

inline fn Unpacker.field(self, first_bit: Size, width: Width) -> Packable {
  Int((@bytes.load_le64(first_bit / 8) >> (first_bit % 8)) & ((u64(1) << width) - 1))
}

inline fn Unpacker.penalties_at(self) -> Size {
  header_size + packing.packed_size(@count, @gap_width)
}

inline fn Unpacker.sizes_at(self) -> Size {
  @penalties_at() + packing.packed_size(@count, @penalty_width)
}

pub inline fn Unpacker.penalty(self, i: Position) -> Penalty {
  field = @field(8 * @penalties_at() + i * @penalty_width, @penalty_width)
  Penalty.of(@bytes[3] + field) else fail BadIndex.malformed
}

pub inline fn Unpacker.departure(self, i: Position) -> WordId {
  if @unit == 0 { return no_word }

  // The sizes before this one's are added up 32 at a time.
  sizes_at = @sizes_at()
  var units = 0
  for group in 0..i / 32 {
    units += sum_of_pairs(@bytes.load_le64(sizes_at + 8 * group))
  }

  (sizes, shift) = (@bytes.load_le64(sizes_at + 8 * (i / 32)), 2 * (i % 32))
  units += sum_of_pairs(sizes & ((u64(1) << shift) - 1))
  at = sizes_at + packing.packed_size(@count, 2) + @unit * units
  @bytes.load_le32(at) & size_masks[@unit * Int((sizes >> shift) & 3)]
}

const size_masks: [u32; 7] = [0, 0xff, 0xffff, 0xff_ffff, 0xffff_ffff, 0, 0]

// Adds up the 32 numbers of 2 bits each.
inline fn sum_of_pairs(pairs: u64) -> Int {
  pairs.count_ones() + (pairs & 0xaaaa_aaaa_aaaa_aaaa).count_ones()
}

// These append those of all the postings that were asked for.
pub inline fn Unpacker.add_penalties(self, edit out: List<Penalty>) {
  (at, base) = (@penalties_at(), Penalty(@bytes[3]))
  var all = [base; max_count]
  if @penalty_width == 4 {
    for i in 0..max_count / 2 {
      pair = @bytes[at + i]
      all[2 * i] = base + (pair & 15)
      all[2 * i + 1] = base + (pair >> 4)
    }
  } else if @penalty_width != 0 {
    for i in @first..@end { all[i] = @penalty(i) }
  }

  out.extend(all[@first..@end])
}

pub inline fn Unpacker.add_departures(self, edit out: List<WordId>) {
  var all = [no_word; max_count]
  if @unit == 1 {
    sizes_at = @sizes_at()
    var at = sizes_at + packing.packed_size(@count, 2)
    for group in 0..@end.ceil_div(4) {
      sizes = @bytes[sizes_at + group]
      for k in 0..4 {
        size = (sizes >> (2 * k)) & 3
        all[4 * group + k] = @bytes.load_le32(at) & size_masks[size]
        at += size
      }
    }
  } else if @unit == 2 {
    for i in @first..@end { all[i] = @departure(i) }
  }

  out.extend(all[@first..@end])
}
