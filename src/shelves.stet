// The words' places, in skippable lists that are split into tiers by penalty.
//
// The archive is cut into segments of some four million places, so that a build can write one and
// forget it. In each segment the words are dealt out to 256 shelves, and each shelf is a part of
// the file. It has its postings in order of key, which is by word, then tier, then place. The tiers
// are for penalties of 0, 1, 2 to 3, 4 to 7 and so on, up to 64 or more. A shelf's contents are:
//
//   blocks      a long list has blocks of its own, and short ones share a block (blocks.stet)
//   skip table  each block's first key and its offset, and then a pair for the end
//   top table   every 64th of those keys, so that only some of the skip table has to be read
//   count       how many blocks there are
//
// The numbers take 8 bytes each. An empty shelf has no contents.
part proofs/shelves

import ./blocks { Key, Penalty, Posting, WordId, place_width }
import ./parts { number_at }

pub const count = 256
pub const tier_count = 8
pub const max_segment_size = 1 << place_width

pub const skip_size = 16
pub const skips_per_group = 64
pub const end_key = 1 << blocks.key_width

// A list that's at least this long doesn't share its blocks.
const long_list_size = 32

pub inline fn shelf_of(word: WordId) -> Size { word % count }

// A word's position among those of its shelf.
pub inline fn row_of(word: WordId) -> Size { word / count }

pub inline fn tier_of(penalty: Penalty) -> Size {
  claim result == tier(penalty)

  u64(min(penalty, 64)).bit_width()
}

// A higher penalty is never in a lower tier, so the tiers up to a budget's have all that it allows.
pub spec fn tier(penalty: Int) -> Int {
  claim 0 <= result < tier_count

  match penalty {
    _ if penalty <= 0 => 0
    1 => 1
    2..=3 => 2
    4..=7 => 3
    8..=15 => 4
    16..=31 => 5
    32..=63 => 6
    else => 7
  }
}

// The number of the list, among its shelf's, that has this row's places in this tier.
pub inline fn list_of(row: Size, tier: Size) -> Size { row * tier_count + tier }

// The place is counted from the start of its segment.
pub inline fn key_of(list: Size, place: Size) -> Key { list * max_segment_size + place }

pub inline fn list_in(key: Int) -> Int { key >> place_width }

// A shelf's contents, and the postings that they stand for. Block `b` has those from `bounds[b]` up
// to `bounds[b + 1]`.
pub spec data Shelf { bytes: List<u8>, postings: List<Posting>, bounds: List<Int> }

// The format above.
pub spec fn Shelf.is_laid_out(self) -> Bool {
  if not @is_cut_into_blocks() { return false }
  if @postings.size == 0 { return @bytes.size == 0 }
  number_at(@bytes, @bytes.size - 8) == @block_count()
    and (every group in 0..@group_count() {
      number_at(@bytes, @top_at() + 8 * group) == @first_key(group * skips_per_group)
    })
    and (every b in 0..@block_count() + 1 {
      number_at(@bytes, @skips_at() + skip_size * b) == @first_key(b)
    })
    and every b in 0..@block_count() {
      has_block(@bytes, @start_of(b), @start_of(b + 1), @block(b))
    }
}

pub spec fn Shelf.is_cut_into_blocks(self) -> Bool {
  @bounds.size > 0
    and @bounds[0] == 0
    and @bounds[@block_count()] == @postings.size
    and every c in 0..@bounds.size {
      0 <= @bounds[c] <= @postings.size and every b in 0..c { @bounds[b] < @bounds[c] }
    }
}

pub spec fn Shelf.is_sorted(self) -> Bool {
  every j in 0..@postings.size {
    every i in 0..j { @postings[i].key < @postings[j].key }
  }
}

pub spec fn Shelf.block_count(self) -> Int { @bounds.size - 1 }

pub spec fn Shelf.group_count(self) -> Int { @block_count().ceil_div(skips_per_group) }

pub spec fn Shelf.top_at(self) -> Int { @bytes.size - 8 - 8 * @group_count() }

pub spec fn Shelf.skips_at(self) -> Int { @top_at() - skip_size * (@block_count() + 1) }

pub spec fn Shelf.start_of(self, b: Int) -> Int {
  number_at(@bytes, @skips_at() + skip_size * b + 8)
}

pub spec fn Shelf.first_key(self, b: Int) -> Int {
  if @bounds.get(b) is some(at) and @postings.get(at) is some(first) { first.key } else { end_key }
}

pub spec fn Shelf.block(self, b: Int) -> [Posting] {
  if 0 <= b < @block_count() and 0 <= @bounds[b] <= @bounds[b + 1] <= @postings.size {
    @postings[@bounds[b]..@bounds[b + 1]]
  } else {
    []
  }
}

pub spec fn has_block(bytes: [u8], start: Int, end: Int, postings: [Posting]) -> Bool {
  0 <= start <= end <= bytes.size and blocks.holds(bytes[start..end], postings)
}

// The postings have to be in order of key.
pub simd fn encode(postings: [Posting]) -> List<u8> {
  claim any bounds: List<Int> { Shelf { bytes: result, postings, bounds }.is_laid_out() }

  if postings.is_empty() {
    prove Shelf { bytes: [], postings, bounds: [0] }.is_laid_out()
    return []
  }

  var out = List<u8>(), skips = List<Skip>(), at = 0
  var packer = blocks.Packer.new()
  spec var bounds: List<Int> = [0]
  out.reserve(8 * postings.size)
  while at < postings.size {
    size = first_block_size(postings[at..])
    skips.push(Skip { first_key: postings[at].key, start: out.size })
    packer.write(edit out, postings[at..at + size])
    at += size
    spec bounds = bounds + [at]
  }

  spec blocks_only = out
  add_tables(edit out, skips)
  proof tables_finish_shelf(blocks_only, out, skips, postings, bounds)
  out
}

data Skip { first_key: Key, start: Size }

inline fn add_tables(edit out: List<u8>, skips: [Skip]) {
  claim has_tables(old out, out, skips)

  end = out.size
  for b, skip in skips {
    invariant (old out).is_prefix_of(out) and out.size == end + skip_size * b
    invariant every k in 0..b {
      has_skip(out, end + skip_size * k, skips[k].first_key, skips[k].start)
    }

    put_number(edit out, skip.first_key)
    put_number(edit out, skip.start)
  }

  put_number(edit out, end_key)
  put_number(edit out, end)
  spec with_skips = out
  for group in 0..skips.size.ceil_div(skips_per_group) {
    invariant with_skips.is_prefix_of(out) and out.size == with_skips.size + 8 * group
    invariant every k in 0..group {
      number_at(out, with_skips.size + 8 * k) == skips[k * skips_per_group].first_key
    }

    put_number(edit out, skips[group * skips_per_group].first_key)
  }

  put_number(edit out, skips.size)
}

inline fn put_number(edit out: List<u8>, number: Size) {
  claim (old out).is_prefix_of(out) and out.size == old out.size + 8
  claim number_at(out, old out.size) == number
  claim every at in 0..old out.size - 7 { number_at(out, at) == number_at(old out, at) }

  out.put_le64(u64(number))
}

inline fn first_block_size(postings: [Posting]) -> Size {
  block = postings.first_items(blocks.max_count)
  if starts_long_list(postings, 0) {
    list = list_in(block[0].key)
    if list_in(block[block.size - 1].key) == list { return block.size }
    return block.partition_point(posting => list_in(posting.key) == list)
  }

  for i in 1..block.size {
    if starts_long_list(postings, i) { return i }
  }

  block.size
}

inline fn starts_long_list(postings: [Posting], at: Size) -> Bool {
  postings.get(at + long_list_size - 1) is some(later)
    and list_in(later.key) == list_in(postings[at].key)
}
