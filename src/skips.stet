// Goes through a shelf's tables (shelves.stet), to find the blocks that a search has to read.
part proofs/skips

import ./bad_index { BadIndex }
import ./blocks { Key, place_in }
import ./parts { Part, PartFile, Range, Sweep, is_range_of, load_size, number_at }
import ./shelves { Shelf, end_key, list_in, max_segment_size, skip_size, skips_per_group }
import ./wanted { Span }

// Those of the keys whose places are in the span.
pub data Sought { keys: blocks.KeyRange, span: Span }

pub spec fn Sought.has(self, key: Int) -> Bool {
  @keys.has(key) and @span.has(@keys.first_place + key % max_segment_size)
}

// Whether it may have a key from the first up to, but not including, the second.
inline fn Sought.may_have(self, from: Size, to: Size) -> Bool {
  claim every key in from..to {
    if @has(key) { result }
  }

  (first, end) = (max(from, @keys.first), min(to, @keys.end))
  if first >= end { return false }
  (low, high) = (place_in(first), place_in(end - 1))
  match list_in(end - 1) - list_in(first) {
    0 => @may_have_place(low, high)
    1 => @may_have_place(low, max_segment_size - 1) or @may_have_place(0, high)
    else => @may_have_place(0, max_segment_size - 1)
  }
}

inline fn Sought.may_have_place(self, low: Size, high: Size) -> Bool {
  @span.may_be_between(@keys.first_place + low, @keys.first_place + high)
}

// Some of a shelf's blocks, in order.
pub data Located {
  first_keys: List<Key> = [],
  ranges: List<Range> = [],
  numbers: ProofOnly<List<Int>> = proof_only([]),
}

// The part has a shelf that `shelves.encode` could have written.
pub spec fn is_shelf(part: Part, shelf: Shelf) -> Bool {
  part.holds(shelf.bytes) and shelf.is_laid_out() and shelf.is_sorted()
}

pub spec fn is_needed(shelf: Shelf, sought: Sought, b: Int) -> Bool {
  any posting in shelf.block(b) { sought.has(posting.key) }
}

// They're blocks of the shelf that come before number `end`, and no sought key is in any other such
// block.
pub spec fn Located.is_right(self, shelf: Shelf, sought: Sought, end: Int) -> Bool {
  @first_keys.size == @numbers.size
    and @ranges.size == @numbers.size
    and (every j, b in @numbers {
      0 <= b < min(end, shelf.block_count())
        and @first_keys[j] == shelf.first_key(b)
        and @ranges[j].start == shelf.start_of(b)
        and @ranges[j].end == shelf.start_of(b + 1)
    })
    and (every j in 0..@numbers.size {
      every i in 0..j { @numbers[i] < @numbers[j] }
    })
    and every b in 0..min(end, shelf.block_count()) {
      not is_needed(shelf, sought, b) or any number in @numbers { number == b }
    }
}

// Returns each block that could have a sought key.
pub fn locate(file: PartFile, part: Part, sought: Sought) -> Located {
  claim every shelf: Shelf {
    if succeeds and is_shelf(part, shelf) { result.is_right(shelf, sought, shelf.block_count()) }
  }

  var located = Located {}
  if part.size == 0 { return located }

  top = Top.read(file, part)
  groups = top.groups_for(sought)
  ranges = groups.map(group => top.range_of(group))
  var sweep = Sweep.new()
  for i, group in groups {
    invariant every shelf: Shelf {
      if is_shelf(part, shelf) {
        sweep.is_over(shelf.bytes)
          and located.is_right(shelf, sought, skips_per_group * (groups.get(i) else top.keys.size))
      }
    }

    sweep.reach(file, part, ranges, i)
    located.add(sweep.bytes_of(ranges[i]), group, sought)
    prove every shelf: Shelf {
      if is_shelf(part, shelf) {
        located.is_right(shelf, sought, skips_per_group * (group + 1))
      }
    }
  }

  located
}

// Adds the blocks of one group, given its part of the skip table.
inline fn Located.add(edit self, skips: [u8], group: Size, sought: Sought) {
  spec first = skips_per_group * group
  claim every shelf: Shelf {
    if succeeds and is_group(skips, shelf, group) and (old self).is_right(shelf, sought, first) {
      @is_right(shelf, sought, first + skips_per_group)
    }
  }

  for i in 0..skips.size / skip_size - 1 {
    invariant every shelf: Shelf {
      if is_group(skips, shelf, group) and (old self).is_right(shelf, sought, first) {
        @is_right(shelf, sought, first + i)
      }
    }

    at = skip_size * i
    (first_key, next_key) = (load_size(skips, at), load_size(skips, at + skip_size))
    prove every shelf: Shelf {
      if is_group(skips, shelf, group) {
        first_key == shelf.first_key(first + i)
          and number_at(skips, at + 8) == shelf.start_of(first + i)
          and number_at(skips, at + 24) == shelf.start_of(first + i + 1)
          and every posting in shelf.block(first + i) { first_key <= posting.key < next_key }
      }
    } by {
      skip_is_read(skips, shelf, group, i)
      skip_is_read(skips, shelf, group, i + 1)
      keys_are_between(shelf, first + i, first + i, first + i + 1)
    }

    if not sought.may_have(first_key, next_key) { continue }
    @first_keys.push(Key.of(first_key) else fail BadIndex.malformed)
    @ranges.push(Range { start: load_size(skips, at + 8), end: load_size(skips, at + 24) })
    @numbers = proof_only(@numbers + [first + i])
  }
}

type Top { keys: List<Size>, block_count: Size, skips_at: Int }

spec fn Top.is_of(self, shelf: Shelf) -> Bool {
  @block_count == shelf.block_count()
    and @skips_at == shelf.skips_at()
    and @keys.size == shelf.group_count()
    and every group, key in @keys { key == shelf.first_key(group * skips_per_group) }
}

fn Top.read(file: PartFile, part: Part) -> Top {
  claim every shelf: Shelf {
    if succeeds and is_shelf(part, shelf) { result.is_of(shelf) }
  }

  // One read is usually enough for the count and the table.
  var tail = file.read(part, Range { start: max(part.size - 256, 0), end: part.size })
  block_count = load_size(tail, tail.size - 8)
  prove every shelf: Shelf {
    if is_shelf(part, shelf) { block_count == shelf.block_count() }
  } by {
    parts.numbers_in_range(shelf.bytes, part.size - tail.size, tail)
  }

  group_count = block_count.ceil_div(skips_per_group)
  size = 8 * group_count + 8
  if size > tail.size {
    tail = file.read(part, Range { start: part.size - size, end: part.size })
  }

  keys = List.filled_by(group_count, group => load_size(tail, tail.size - size + 8 * group))
  prove every shelf: Shelf {
    if is_shelf(part, shelf) {
      every group, key in keys { key == number_at(shelf.bytes, shelf.top_at() + 8 * group) }
    }
  } by {
    parts.numbers_in_range(shelf.bytes, part.size - tail.size, tail)
  }

  Top { keys, block_count, skips_at: part.size - size - skip_size * (block_count + 1) }
}

// Returns each group of blocks that could have a sought key, in order.
inline fn Top.groups_for(self, sought: Sought) -> List<Size> {
  claim every j in 0..result.size {
    result[j] < @keys.size and every i in 0..j { result[i] < result[j] }
  }

  claim every shelf: Shelf {
    if @is_of(shelf) and shelf.is_cut_into_blocks() and shelf.is_sorted() {
      every b in 0..shelf.block_count() {
        not is_needed(shelf, sought, b) or any group in result { group == b / skips_per_group }
      }
    }
  }

  var groups = List<Size>()
  for group, first_key in @keys {
    invariant every shelf: Shelf {
      if @is_of(shelf) and shelf.is_cut_into_blocks() and shelf.is_sorted() {
        every b in 0..min(shelf.block_count(), skips_per_group * group) {
          not is_needed(shelf, sought, b) or any each in groups { each == b / skips_per_group }
        }
      }
    }

    next_key = @keys.get(group + 1) else end_key

    if sought.may_have(first_key, next_key) { groups.push(group) }
  }

  groups
}

// Returns where a group of the skip table is, along with the pair that ends its last block.
fn Top.range_of(self, group: Size) -> Range {
  first = group * skips_per_group
  end = min(first + skips_per_group, @block_count) + 1
  Range { start: @skips_at + skip_size * first, end: @skips_at + skip_size * end }
}
