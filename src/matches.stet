// The steps of a search that don't read the index.
import ./blocks { Penalty, WordId }

pub type Allowance = Int where it >= 0

// A place that offers one of the phrase's words, given by where the phrase would then start.
pub data Offer { start: u32 = 0, penalty: Penalty = 0, departure: WordId = 0 }

// A set of starts. It may admit others too, so it only serves to save work.
pub type Filter { bits: List<u64> }

pub fn Filter.of(offers: [Offer]) -> Filter {
  // At the most there's a bit for each place of a segment, and then it's exact.
  size = 1 << min(u64(offers.size).bit_width(), 16)
  var bits = List.filled(size, u64(0))
  for offer in offers {
    bits[(offer.start / 64) & u32(size - 1)] |= u64(1) << (offer.start % 64)
  }

  Filter { bits }
}

pub inline fn Filter.admits(self, start: Int) -> Bool {
  (@bits[(start >> 6) & (@bits.size - 1)] >> (start & 63)) & 1 == 1
}

simd fn Filter.apply(self, edit offers: List<Offer>) {
  var kept = 0
  for i in 0..offers.size {
    offer = offers[i]
    offers[kept] = offer
    kept += Int(@admits(offer.start))
  }

  offers.truncate(kept)
}

// The matches from `first` up to, but not including, `end` all have this total penalty.
pub data Run { total: Int, first: Size, end: Size }

// Each match has a row, which is its start and then each word's departure. The rows of a run are in
// reading order.
pub data Matches { rows: List<u32> = [], runs: List<Run> = [] }

// The offers have to be within the allowance, and those of one penalty in reading order.
pub simd fn of_word(offers: [Offer]) -> Matches {
  group_by_total(
    offers.size,
    2,
    i => offers[i].penalty,
    (i, edit row) => {
      row[0] = offers[i].start
      row[1] = offers[i].departure
    },
  )
}

// `words` has each word's offers, in any order. Returns the starts that all of them offer within
// the allowance. It's quickest if the word at `last` has had the most offers ruled out.
pub simd fn of_phrase(take offers: List<List<Offer>>, last: Size, allowance: Allowance) -> Matches {
  var words = offers
  filter = Filter.of(words[last])
  for i in 0..words.size {
    if i != last { filter.apply(edit words[i]) }
    words[i].sort_by_int(offer => offer.start)
  }

  width = 1 + words.size
  var rows = List.filled(width, u32(0)), totals = List<Int>(), next = List.filled(words.size, 0)
  for wanted in words[last] {
    var total = 0, is_offered = true
    edit row = rows.chunk(totals.size, width)
    row[0] = wanted.start
    for i, word in words {
      while next[i] < word.size and word[next[i]].start < wanted.start { next[i] += 1 }
      is_offered = next[i] < word.size and word[next[i]].start == wanted.start
      if not is_offered { break }
      total += word[next[i]].penalty
      row[1 + i] = word[next[i]].departure
      next[i] += 1
    }

    if is_offered and total <= allowance {
      totals.push(total)
      rows.grow_by(width, 0)
    }
  }

  group_by_total(
    totals.size,
    width,
    i => totals[i],
    (i, edit row) => {
      for k in 0..width { row[k] = rows[i * width + k] }
    },
  )
}

// It's a counting sort, so matches with the same total keep their order.
inline fn group_by_total(
  count: Size,
  width: Size,
  total_of: fn(Size) -> Int,
  fill_row: fn(Size, edit [u32]),
) -> Matches {
  var highest = 0
  for i in 0..count { highest = max(highest, total_of(i)) }

  // A small total is its own position among the totals.
  is_small = highest < 256
  var totals = if is_small {
    List.filled_by(highest + 1, i => i)
  } else {
    List.filled_by(count, i => total_of(i)).sorted()
  }

  totals.dedup()

  var next = List.filled(totals.size, 0)
  for i in 0..count { next[position_of(totals, total_of(i), is_small)] += 1 }

  var runs = List<Run>(), first = 0
  for position, total in totals {
    end = first + replace(edit next[position], first)
    if end > first { runs.push(Run { total, first, end }) }
    first = end
  }

  var rows = List.filled(count * width, u32(0))
  for i in 0..count {
    edit at = next[position_of(totals, total_of(i), is_small)]
    fill_row(i, edit rows.chunk(at, width))
    at += 1
  }

  Matches { rows, runs }
}

inline fn position_of(totals: [Int], total: Int, is_small: Bool) -> Int {
  if is_small { total } else { totals.partition_point(lower => lower < total) }
}
