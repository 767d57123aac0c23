// The words' places, in skippable lists that are split into tiers by penalty.
//
// The archive is cut into segments of some four million places, so that a build can write one and
// forget it. In each segment the words are dealt out to 256 shelves, and each shelf is a part of
// the file. It has its postings in order of key, which is by word, then tier, then place. The tiers
// are for penalties of 0, 1, 2 to 3, 4 to 7 and so on, up to 64 or more. A shelf's contents are:
//
//   blocks      a long list has blocks of its own, and short ones share a block (blocks.stet)
//   skip table  each block's first key and its offset, and then a pair for the end
//   top table   every 64th of those keys, so that only some of the skip table has to be read
//   count       how many blocks there are
//
// The numbers take 8 bytes each. An empty shelf has no contents.
import io
import ./bad_index { BadIndex }
import ./blocks { Key, Penalty, Posting, WordId, place_in, place_width }
import ./parts { Part, PartFile, Range, load_size }

pub const count = 256
pub const tier_count = 8
pub const max_segment_size = 1 << place_width

const skip_size = 16
const skips_per_group = 64
const end_key = 1 << blocks.key_width

// A list that's at least this long doesn't share its blocks.
const long_list_size = 32

pub inline fn shelf_of(word: WordId) -> Size { word % count }

// A word's position among those of its shelf.
pub inline fn row_of(word: WordId) -> Size { word / count }

pub inline fn tier_of(penalty: Penalty) -> Size {
  claim result == tier(penalty)

  u64(min(penalty, 64)).bit_width()
}

// A higher penalty is never in a lower tier, so the tiers up to a budget's have all that it allows.
pub spec fn tier(penalty: Int) -> Int {
  claim 0 <= result < tier_count

  match penalty {
    _ if penalty <= 0 => 0
    1 => 1
    2..=3 => 2
    4..=7 => 3
    8..=15 => 4
    16..=31 => 5
    32..=63 => 6
    else => 7
  }
}

// The number of the list, among its shelf's, that has this row's places in this tier.
pub inline fn list_of(row: Size, tier: Size) -> Size { row * tier_count + tier }

// The place is counted from the start of its segment.
pub inline fn key_of(list: Size, place: Size) -> Key { list * max_segment_size + place }

pub inline fn list_in(key: Int) -> Int { key >> place_width }

// Whether `has_any` is true of the places that these keys could have, from the first key up to but
// not including the second. It's given the lowest and the highest place of a stretch.
pub inline fn any_places(first: Size, end: Size, has_any: fn(Size, Size) -> Bool) -> Bool {
  if first >= end { return false }
  (low, high) = (place_in(first), place_in(end - 1))
  match list_in(end - 1) - list_in(first) {
    0 => has_any(low, high)
    1 => has_any(low, max_segment_size - 1) or has_any(0, high)
    else => has_any(0, max_segment_size - 1)
  }
}

// The postings have to be in order of key.
pub simd fn encode(postings: [Posting]) -> List<u8> {
  if postings.is_empty() { return [] }

  var out = List<u8>(), skips = List<u8>(), top = List<u8>(), block_count = 0, at = 0
  var packer = blocks.Packer.new()
  out.reserve(8 * postings.size)
  while at < postings.size {
    if block_count % skips_per_group == 0 { top.put_le64(u64(postings[at].key)) }
    skips.put_le64(u64(postings[at].key))
    skips.put_le64(u64(out.size))
    size = first_block_size(postings[at..])
    packer.write(edit out, postings[at..at + size])
    block_count += 1
    at += size
  }

  skips.put_le64(end_key)
  skips.put_le64(u64(out.size))
  out.extend(skips)
  out.extend(top)
  out.put_le64(u64(block_count))
  out
}

inline fn first_block_size(postings: [Posting]) -> Size {
  block = postings.first_items(blocks.max_count)
  if starts_long_list(postings, 0) {
    list = list_in(block[0].key)
    if list_in(block[block.size - 1].key) == list { return block.size }
    return block.partition_point(posting => list_in(posting.key) == list)
  }

  for i in 1..block.size {
    if starts_long_list(postings, i) { return i }
  }

  block.size
}

inline fn starts_long_list(postings: [Posting], at: Size) -> Bool {
  postings.get(at + long_list_size - 1) is some(later)
    and list_in(later.key) == list_in(postings[at].key)
}

// Visits the first key and the bytes of each block that could have a wanted key, in order. Given
// two keys, `is_wanted` says whether any is, from the first up to but not including the second.
pub inline fn each_block<E>(
  file: PartFile,
  shelf: Part,
  is_wanted: fn(Size, Size) -> Bool,
  visit: fn(Key, [u8]) fails E | BadIndex | io.Error,
) {
  if shelf.size == 0 { return }

  top = Top.read(file, shelf)
  var groups = List<Range>()
  for group, first_key in top.keys {
    if is_wanted(first_key, top.keys.get(group + 1) else end_key) { groups.push(top.group(group)) }
  }

  var first_keys = List<Key>(), ranges = List<Range>()
  file.read_each(shelf, groups, (_, skips) => {
    for at in 0..skips.size - skip_size by skip_size {
      first_key = load_size(skips, at)
      if not is_wanted(first_key, load_size(skips, at + skip_size)) { continue }
      first_keys.push(Key.of(first_key) else fail BadIndex.malformed)
      ranges.push(Range { start: load_size(skips, at + 8), end: load_size(skips, at + 24) })
    }
  })

  file.read_each(shelf, ranges, (i, block) => visit(first_keys[i], block))
}

type Top { keys: List<Size>, block_count: Size, skips_at: Int }

fn Top.read(file: PartFile, shelf: Part) -> Top {
  // One read is usually enough for the count and the table.
  var tail = file.read(shelf, Range { start: max(shelf.size - 256, 0), end: shelf.size })
  block_count = load_size(tail, tail.size - 8)
  group_count = block_count.ceil_div(skips_per_group)
  size = 8 * group_count + 8
  if size > tail.size {
    tail = file.read(shelf, Range { start: shelf.size - size, end: shelf.size })
  }

  Top {
    keys: List.filled_by(group_count, group => load_size(tail, tail.size - size + 8 * group)),
    block_count,
    skips_at: shelf.size - size - skip_size * (block_count + 1),
  }
}

// Returns where a group of the skip table is, along with the pair that ends its last block.
fn Top.group(self, group: Size) -> Range {
  first = group * skips_per_group
  end = min(first + skips_per_group, @block_count) + 1
  Range { start: @skips_at + skip_size * first, end: @skips_at + skip_size * end }
}
