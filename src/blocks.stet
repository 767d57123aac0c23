// Up to 128 postings, packed. A block's bytes are:
//
//   1 byte each  how many postings it has, the width of their gaps, the width of their penalties, a
//                base for those, and the unit of their departures' sizes
//   gaps         packed: how far each key is past the one before, or 0 for the first
//   penalties    packed, less the base
//   sizes        2 bits each: how many units the posting's departure takes
//   departures   little-endian, side by side
//
// The last two are left out if the unit is 0, which means that no posting is a departure.
part proofs/blocks

import cursor/low_bits { number_at }
import ./bad_index { BadIndex }
import ./departures { Unit, has_departures }
import ./fields { Width, field_at, has_fields }

pub const max_count = 128
const header_size = 5

// Words are numbered from 1, in the order that they first appear. So common ones have small
// numbers.
pub type WordId = u32
pub const no_word: WordId = 0

pub type Penalty = u32

// A key has a list's number (shelves.stet), and below it a place, counted from its segment's start.
pub const place_width = 22
pub const key_width = 49
pub type Key = Int where 0 <= it < 1 << key_width

pub inline fn place_in(key: Int) -> Size { key & ((1 << place_width) - 1) }

// One place that offers a word.
pub data Posting {
  key: Key = 0,
  penalty: Penalty = 0,

  // The place's likeliest word, or `no_word` if it's this one. It's kept here so that printing a
  // result needn't look up its place.
  departure: WordId = no_word,
}

// The format above: these bytes begin with a block that has these postings. It doesn't store the
// first one's key.
pub spec fn holds(bytes: [u8], postings: [Posting]) -> Bool {
  opaque

  claim if result {
    1 <= postings.size <= max_count and bytes.size >= header_size
  }

  if not (1 <= postings.size <= max_count and bytes.size >= header_size) { return false }
  (gap_width, penalty_width, base, unit) = (bytes[1], bytes[2], bytes[3], bytes[4])
  bytes[0] == postings.size
    and gap_width <= key_width
    and penalty_width <= 32
    and unit <= 2
    and departures_start(bytes) <= bytes.size
    and has_fields(bytes[header_size..], gap_width, gaps_of(postings))
    and has_fields(bytes[penalties_start(bytes)..], penalty_width, penalties_of(postings, base))
    and has_departures(bytes[departures_start(bytes)..], unit, departures_of(postings))
}

spec fn penalties_start(bytes: [u8]) -> Int {
  require bytes.size >= header_size
  claim result >= header_size

  header_size + fields.size_of(bytes[0], bytes[1])
}

spec fn departures_start(bytes: [u8]) -> Int {
  require bytes.size >= header_size
  claim result >= penalties_start(bytes)

  penalties_start(bytes) + fields.size_of(bytes[0], bytes[2])
}

spec fn gaps_of(postings: [Posting]) -> [Int] {
  range_list(0, postings.size).map(i => postings[i].key - postings[max(i - 1, 0)].key)
}

spec fn penalties_of(postings: [Posting], base: Int) -> [Int] {
  postings.map(posting => Int(posting.penalty) - base)
}

spec fn departures_of(postings: [Posting]) -> [WordId] {
  postings.map(posting => posting.departure)
}

// Packs one block after another. A block is split into columns, so that vector code can work on
// them.
pub type Packer {
  gaps: [u64; max_count] = [0; max_count],
  penalties: [u32; max_count] = [0; max_count],
  departures: [u32; max_count] = [0; max_count],
  bytes: [u8; 4096] = [0; 4096],
}

pub fn Packer.new() -> Packer { Packer {} }

// The postings have to be in order of key.
pub inline fn Packer.write(edit self, edit out: List<u8>, postings: [Posting]) {
  require 1 <= postings.size <= max_count
  claim (old out).is_prefix_of(out) and holds(out[old out.size..], postings)
  claim out.size - old out.size <= max_bytes

  count = Count(postings.size)
  @split(postings)
  gap_width = width_of_gaps(@gaps, count)
  (base, penalty_width, unit) = measure(@penalties, @departures, count)
  @bytes[..header_size].copy_from([u8(count), u8(gap_width), u8(penalty_width), u8(base), u8(unit)])

  pack_gaps(edit @bytes[header_size..], @gaps, count, gap_width)
  spec with_gaps = @bytes
  prove has_fields(with_gaps[header_size..], gap_width, gaps_of(postings))
  penalties_at = header_size + fields.packed_size(count, gap_width)
  if penalty_width != 0 {
    for i in 0..count { @penalties[i] -= base }
    pack_penalties(edit @bytes[penalties_at..], @penalties, count, penalty_width)
  }

  spec with_penalties = @bytes
  departures_at = penalties_at + fields.packed_size(count, penalty_width)
  var size = departures_at
  if unit == 1 {
    size += departures.pack(edit @bytes[size..size + 1024], @departures, count, 1)
  }

  if unit == 2 {
    size += departures.pack(edit @bytes[size..size + 1024], @departures, count, 2)
  }

  proof {
    block = @bytes[..size]
    fields.fields_stay(with_gaps[header_size..], block[header_size..], gap_width, gaps_of(postings))
    fields.fields_stay(
      with_penalties[penalties_at..],
      block[penalties_at..],
      penalty_width,
      penalties_of(postings, base),
    )
    departures.departures_stay(
      @bytes[departures_at..departures_at + 1024],
      block[departures_at..],
      unit,
      departures_of(postings),
    )
  }

  out.extend(@bytes[..size])
}

// Fills the columns, and pads them with zeros.
inline fn Packer.split(edit self, postings: [Posting]) {
  require 1 <= postings.size <= max_count
  claim every i in 0..postings.size { @has_at(postings, i) }
  claim every i in postings.size..max_count {
    @gaps[i] == 0 and @penalties[i] == 0 and @departures[i] == no_word
  }

  var previous = postings[0].key
  for i, posting in postings {
    @gaps[i] = u64(posting.key - previous)
    @penalties[i] = posting.penalty
    @departures[i] = posting.departure
    previous = posting.key
  }

  for i in postings.size..max_count { (@gaps[i], @penalties[i], @departures[i]) = (0, 0, no_word) }
}

// Here and below, narrow fields are widened to those that vector code can pack and unpack.
inline fn width_of_gaps(gaps: [u64; max_count], count: Count) -> GapWidth {
  claim every i in 0..count { gaps[i] >> result == 0 }

  var bits: u64 = 0
  for i in 0..count {
    invariant every k in 0..i { gaps[k] <= bits }

    bits |= gaps[i]
  }

  width = bits.bit_width()
  GapWidth(if width <= 16 { width.round_up(8) } else { width })
}

// Returns the penalties' base and their width, and the departures' unit.
inline fn measure(
  penalties: [Penalty; max_count],
  words: [WordId; max_count],
  count: Count,
) -> (Penalty, PenaltyWidth, Unit) {
  claim every i in 0..count {
    result.0 <= penalties[i] and u64(penalties[i] - result.0) >> result.1 == 0
  }

  claim every i in 0..count {
    (result.2 > 0 or words[i] == no_word) and (result.2 > 1 or words[i] < 1 << 24)
  }

  var base: Penalty = 255, highest: Penalty = 0, word_bits = no_word
  for i in 0..count {
    invariant every k in 0..i { base <= penalties[k] <= highest and words[k] <= word_bits }

    base = min(base, penalties[i])
    highest = max(highest, penalties[i])
    word_bits |= words[i]
  }

  width = u64(highest - base).bit_width()
  rounded = PenaltyWidth(if width <= 4 { width.round_up(4) } else { width })
  (base, rounded, Int(word_bits != no_word) + Int(word_bits >= 1 << 24))
}

inline fn pack_gaps(edit out: [u8], gaps: [u64; max_count], count: Count, width: GapWidth) {
  require out.size >= 1024
  proved require every i in 0..max_count { gaps[i] >> width == 0 }
  claim has_fields(out, width, gaps[..count])

  match width {
    0 => {}
    8 => {
      for i in 0..max_count { out[i] = u8.wrap(gaps[i]) }
      prove every i in 0..count { field_at(out, 8, i) == gaps[i] } by {
        fields.byte_is_field(out, i)
      }
    }
    16 => {
      for i in 0..max_count {
        invariant every k in 0..i { out[2 * k] + 256 * out[2 * k + 1] == gaps[k] }

        out.store_le16(2 * i, u16.wrap(gaps[i]))
      }

      // Two whole bytes are the same as a packed field of 16 bits.
      prove every i in 0..count { field_at(out, 16, i) == gaps[i] } by {
        fields.two_bytes_are_number(out, 2 * i)
      }
    }
    1..=28 => {
      fields.pack(
        edit out,
        count.ceil_div(2),
        2 * width,
        i => fields.pair(gaps[2 * i], gaps[2 * i + 1], width),
      )
      prove every i in 0..count { field_at(out, width, i) == gaps[i] } by {
        fields.pair_splits(out, width, i / 2, gaps[2 * (i / 2)], gaps[2 * (i / 2) + 1])
      }
    }
    else => fields.pack(edit out, count, width, i => gaps[i])
  }
}

inline fn pack_penalties(
  edit out: [u8],
  penalties: [Penalty; max_count],
  count: Count,
  width: PenaltyWidth,
) {
  require out.size >= 1024
  proved require every i in 0..max_count { u64(penalties[i]) >> width == 0 }
  claim has_fields(out, width, penalties[..count])

  if width == 4 {
    for i in 0..max_count / 2 {
      invariant every k in 0..i {
        out[k] & 15 == penalties[2 * k] and out[k] >> 4 == penalties[2 * k + 1]
      }

      out[i] = u8.wrap(penalties[2 * i] | (penalties[2 * i + 1] <<% 4))
    }

    prove every i in 0..count { field_at(out, 4, i) == penalties[i] } by {
      fields.byte_is_field(out, i / 2)
    }
  } else if width <= 14 {
    fields.pack(
      edit out,
      count.ceil_div(4),
      4 * width,
      i => fields.pair(
        two_of(penalties, 2 * i, width),
        two_of(penalties, 2 * i + 1, width),
        2 * width,
      ),
    )
    prove every i in 0..count.ceil_div(2) {
      field_at(out, 2 * width, i) == two_of(penalties, i, width)
    } by {
      fields.pair_splits(
        out,
        2 * width,
        i / 2,
        two_of(penalties, 2 * (i / 2), width),
        two_of(penalties, 2 * (i / 2) + 1, width),
      )
    }

    prove every i in 0..count { field_at(out, width, i) == penalties[i] } by {
      fields.pair_splits(out, width, i / 2, penalties[2 * (i / 2)], penalties[2 * (i / 2) + 1])
    }
  } else {
    fields.pack(edit out, count, width, i => penalties[i])
  }
}

inline fn two_of(penalties: [Penalty; max_count], i: PairPosition, width: Width) -> u64 {
  fields.pair(penalties[2 * i], penalties[2 * i + 1], width)
}

const max_bytes = header_size + (max_count * (key_width + 32 + 2 + 32)) / 8

pub type Count = Int where 0 <= it <= max_count
type GapWidth = Int where 0 <= it <= key_width
type PenaltyWidth = Int where 0 <= it <= 32
type PairPosition = Int where 0 <= it < max_count / 2
pub type Position = Int where 0 <= it < max_count

// Reads one block after another. Keys are unpacked first, so that the rest of a posting is only
// unpacked if it's wanted.
pub type Unpacker {
  // A copy of the block, with room to load a whole word at any field.
  bytes: [u8; 4096] = [0; 4096],
  count: Count = 0,
  gap_width: GapWidth = 0,
  penalty_width: PenaltyWidth = 0,
  unit: Unit = 0,

  // The postings from `first` up to `end` are those that `load` was asked for.
  pub readonly first: Count = 0,
  pub readonly end: Count = 0,
  pub readonly places: [u32; max_count] = [0; max_count],
}
  claim @first <= @end

pub fn Unpacker.new() -> Unpacker { Unpacker {} }

// The keys from `first` up to `end`, both of which have a place of 0, in a segment that begins
// here.
pub data KeyRange { first: Key, end: Int, first_place: SegmentStart }

pub type SegmentStart = Int where 0 <= it <= (1 << 32) - (1 << place_width)

// It has loaded a block that has these postings.
pub spec fn Unpacker.has(self, postings: [Posting]) -> Bool {
  holds(@bytes, postings)
    and @count == @bytes[0]
    and @gap_width == @bytes[1]
    and @penalty_width == @bytes[2]
    and @unit == @bytes[4]
}

pub spec fn KeyRange.has(self, key: Int) -> Bool { @first <= key < @end }

// From `first` up to `end`, it has exactly the wanted postings.
pub spec fn Unpacker.has_unpacked(self, postings: [Posting], wanted: KeyRange) -> Bool {
  @has(postings) and @end <= postings.size and every i, posting in postings {
    place = wanted.first_place + posting.key % (1 << place_width)
    (@first <= i < @end) == wanted.has(posting.key)
      and @places[i] == place
      and @penalty_at(i) == posting.penalty
  }
}

pub spec fn Unpacker.wanted_places(self) -> [u32] { @places[@first..@end] }

pub spec fn Unpacker.wanted_penalties(self) -> [Int] {
  range_list(@first, @end).map(i => @penalty_at(i))
}

// Unpacks the places of the postings that have these keys.
pub inline fn Unpacker.load(edit self, block: [u8], first_key: Key, wanted: KeyRange) {
  proved require wanted.end % (1 << place_width) == 0
  claim every postings: List<Posting> {
    if holds(block, postings) and block.size <= max_bytes { succeeds }
  }

  claim every postings: List<Posting> {
    if succeeds and holds(block, postings) and postings[0].key == first_key {
      @has_unpacked(postings, wanted)
    }
  }

  if not (header_size <= block.size <= max_bytes) { fail BadIndex.malformed }
  @bytes[..block.size].copy_from(block)
  @count = Count.of(block[0]) else fail BadIndex.malformed
  @gap_width = GapWidth.of(block[1]) else fail BadIndex.malformed
  @penalty_width = PenaltyWidth.of(block[2]) else fail BadIndex.malformed
  @unit = Unit.of(block[4]) else fail BadIndex.malformed

  if not @unpack_one_list(first_key, wanted) { @unpack_keys(first_key, wanted) }
  prove every postings: List<Posting> {
    if holds(block, postings) and postings[0].key == first_key {
      @has(postings) and @count == postings.size and every i, posting in postings {
        key_at(@bytes, @gap_width, first_key, i) == posting.key
          and @penalty_at(i) == posting.penalty
      }
    }
  } by {
    block_stays(block, @bytes, postings)
    keys_read_back(@bytes, postings)
    penalties_read_back(self, postings)
  }
}

// Most of the postings that are read are in full blocks of one list, with gaps of whole bytes.
// Returns false for any other block.
inline fn Unpacker.unpack_one_list(edit self, first_key: Key, wanted: KeyRange) -> Bool {
  proved require wanted.end % (1 << place_width) == 0
  claim if result { @has_places(first_key, wanted) }

  if not (@count == max_count and wanted.first <= first_key < wanted.end and @gap_width is 8 | 16) {
    return false
  }

  place = place_in(first_key)
  start = u32(wanted.first_place + place)
  gaps = @bytes[header_size..header_size + 2 * max_count]
  if @gap_width == 8 {
    add_up_gaps(edit @places, start, i => gaps[i])
    prove every i in 0..max_count { number_at(@bytes, 8 * header_size + i * 8, 8) == gaps[i] }
  } else {
    add_up_gaps(edit @places, start, i => gaps.load_le16(2 * i))
    prove every i in 0..max_count {
      number_at(@bytes, 8 * header_size + i * 16, 16) == gaps.load_le16(2 * i)
    }
  }

  prove every i in 0..max_count {
    past = key_at(@bytes, @gap_width, first_key, i) - first_key
    past <= 65_535 * (i + 1) and @places[i] == (start + past) % (1 << 32)
  }

  (@first, @end) = (0, max_count)
  place + (@places[max_count - 1] -% start) < 1 << place_width
}

inline fn Unpacker.unpack_keys(edit self, first_key: Key, wanted: KeyRange) {
  claim @has_places(first_key, wanted)

  var key: Int = first_key, first = 0, end = 0
  for i in 0..@count {
    invariant key == key_at(@bytes, @gap_width, first_key, i - 1)
      and 0 <= first <= i
      and 0 <= end <= i
    invariant (first == i or key >= wanted.first) and (end == i or key >= wanted.end)

    key += fields.read(@bytes, 8 * header_size + i * @gap_width, @gap_width)
    @places[i] = u32(wanted.first_place + place_in(key))
    first += Int(key < wanted.first)
    end += Int(key < wanted.end)
  }

  (@first, @end) = (min(first, end), end)
}

// Each place is its gap past the one before. The sums can only wrap if the block has several lists,
// and then they aren't used.
inline fn add_up_gaps(edit places: [u32; max_count], start: u32, gap: fn(Position) -> u16) {
  claim every i in 0..max_count {
    places[i] == ((if i == 0 { start } else { places[i - 1] }) + gap(i)) % (1 << 32)
  }

  var total = start
  for group in 0..max_count / 16 {
    invariant total == if group == 0 { start } else { places[16 * group - 1] }

    at = 16 * group
    var row = [u32(0); 16]
    for k in 0..16 { row[k] = gap(at + k) }
    sums = running_sums(row)
    for k in 0..16 { places[at + k] = total +% sums[k] }
    prove every i in at + 1..at + 16 { places[i] == (places[i - 1] + gap(i)) % (1 << 32) } by {
      prove sums[i - at] == sums[i - at - 1] + gap(i)
    }

    total = total +% sums[15]
  }
}

inline fn running_sums(row: [u32; 16]) -> [u32; 16] {
  proved require every gap in row { gap < 1 << 16 }
  claim result[0] == row[0] and every k in 1..16 { result[k] == result[k - 1] + row[k] }

  plus_earlier<8>(plus_earlier<4>(plus_earlier<2>(plus_earlier<1>(row))))
}

inline fn plus_earlier<distance>(row: [u32; 16]) -> [u32; 16] {
  proved require every sum in row { sum < 1 << 31 }
  claim every k in 0..16 {
    result[k] == row[k] + if k >= distance { row[k - distance] } else { 0 }
  }

  var earlier = [u32(0); 16], sums = [u32(0); 16]
  for k in 0..16 {
    earlier[k] = if k >= distance { row[k - distance] } else { 0 }
  }

  for k in 0..16 { sums[k] = row[k] +% earlier[k] }
  sums
}

inline fn Unpacker.penalties_at(self) -> Size {
  header_size + fields.packed_size(@count, @gap_width)
}

inline fn Unpacker.departures_at(self) -> Size {
  @penalties_at() + fields.packed_size(@count, @penalty_width)
}

// How far the posting's key is past the one before.
pub inline fn Unpacker.gap(self, i: Position) -> Int {
  claim every postings: List<Posting> {
    if @has(postings) and i < postings.size {
      result == postings[i].key - postings[max(i - 1, 0)].key
    }
  } by {
    keys_read_back(@bytes, postings)
  }

  fields.read(@bytes, 8 * header_size + i * @gap_width, @gap_width)
}

// `load` says that this is the posting's penalty.
pub spec fn Unpacker.penalty_at(self, i: Int) -> Int {
  start = header_size + fields.size_of(@count, @gap_width)
  @bytes[3] + number_at(@bytes, 8 * start + i * @penalty_width, @penalty_width)
}

pub inline fn Unpacker.penalty(self, i: Position) -> Penalty {
  claim if @penalty_at(i) < 1 << 32 { succeeds and result == @penalty_at(i) } else { fails }

  field = fields.read(@bytes, 8 * @penalties_at() + i * @penalty_width, @penalty_width)
  Penalty.of(@bytes[3] + field) else fail BadIndex.malformed
}

pub inline fn Unpacker.departure(self, i: Position) -> WordId {
  claim every postings: List<Posting> {
    if @has(postings) and i < postings.size { result == postings[i].departure }
  }

  departures.get(@bytes[@departures_at()..], @count, @unit, i)
}

// These append those of all the postings that were asked for.
pub inline fn Unpacker.add_penalties(self, edit out: List<Penalty>) {
  claim if fails {
    out == old out and any i in @first..@end { @penalty_at(i) >= 1 << 32 }
  }

  claim if succeeds { out == old out + @wanted_penalties() }

  (at, base) = (@penalties_at(), Penalty(@bytes[3]))
  var all = [base; max_count]
  if @penalty_width == 4 {
    for i in 0..max_count / 2 {
      invariant every k in 0..2 * i { all[k] == @penalty_at(k) }

      pair = @bytes[at + i]
      all[2 * i] = base + (pair & 15)
      all[2 * i + 1] = base + (pair >> 4)
      proof fields.byte_is_field(@bytes, at + i)
    }
  } else if @penalty_width != 0 {
    for i in @first..@end {
      invariant every k in @first..i { all[k] == @penalty_at(k) }

      all[i] = @penalty(i)
    }
  }

  out.extend(all[@first..@end])
}

pub inline fn Unpacker.add_departures(self, edit out: List<WordId>) {
  claim out.size == old out.size + @end - @first
  claim every postings: List<Posting> {
    if @has(postings) and @end <= postings.size {
      out == old out + departures_of(postings)[@first..@end]
    }
  }

  departures.add_all(@bytes[@departures_at()..], @count, @unit, @first, @end, edit out)
}
