// Reads the offers of all the words that a pattern fits, and chooses one for each place.
//
// There may be millions of words, and rare ones share their blocks. So it goes through each shelf
// once, where a plain search goes through one word's lists.
import ./bad_index { BadIndex }
import ./blocks { Key, Penalty, SegmentStart, Unpacker, WordId, no_word }
import ./index { Index, texts_per_record }
import ./matches { Allowance, position_of }
import ./parts { Part, PartFile, Sweep }
import ./shelves { end_key, list_in, tier_count }
import ./skips { Sought }
import ./vocabulary { Entry }
import ./wanted { Wanted }

// A word's position in its set, counted from 1.
type Rank = u32
const not_in_set: Rank = 0

// One shelf's part in each segment, and the rank of each of its rows, as far as the set's last.
data Rows { parts: List<Part> = [], ranks: List<Rank> = [] }

pub type WordSet {
  words: List<WordId>,
  pub readonly place_count: Int,  // Added up over its words.
  by_shelf: List<Rows>,
}

// The entries have to be in code-point order, since that settles ties.
pub fn WordSet.new(stored: Index, entries: [Entry]) -> WordSet {
  var by_shelf = List.filled(shelves.count, Rows {})
  for i, entry in entries {
    // The number came from the file, and memory is allocated by it.
    if entry.word / texts_per_record >= stored.root.texts.count { fail BadIndex.malformed }

    edit rows = by_shelf[shelves.shelf_of(entry.word)]
    if rows.ranks.is_empty() { rows.parts = stored.shelves_of(entry.word) }
    rows.ranks.grow_to(shelves.row_of(entry.word) + 1, not_in_set)
    rows.ranks[shelves.row_of(entry.word)] = Rank(i + 1)
  }

  WordSet {
    words: entries.map(entry => entry.word),
    place_count: entries.sum(entry => Int(entry.place_count)),
    by_shelf,
  }
}

// One place that offers one of the set's words.
pub data Reading { place: u32, penalty: Penalty, rank: Rank, departure: WordId }

// The lower penalty wins, then the place's likeliest reading, and then the earlier word.
inline fn Reading.beats(self, other: Reading) -> Bool {
  if @penalty != other.penalty { return @penalty < other.penalty }
  other.departure != no_word and (@departure == no_word or @rank < other.rank)
}

pub inline fn WordSet.word_of(self, reading: Reading) -> WordId { @words[reading.rank - 1] }

// Returns the reading that's used at each wanted place that offers any of the words within the
// budget, and perhaps at a few others between the span's ends. They're in order of place.
pub fn WordSet.choose(self, stored: Index, wanted: Wanted, budget: Allowance) -> List<Reading> {
  best_at_each_place(@gather(stored, wanted, budget))
}

fn best_at_each_place(readings: [Reading]) -> List<Reading> {
  order = matches.sort_by_place(readings.map(reading => reading.place))
  var best = List<Reading>()
  best.reserve(order.size)
  for done, next in order {
    if order.get(done + 32) is some(later) { readings.prefetch(position_of(later)) }
    reading = readings[position_of(next)]
    if edit best.last() is some(rival) and rival.place == reading.place {
      if reading.beats(rival) { rival = reading }
    } else {
      best.push(reading)
    }
  }

  best
}

fn WordSet.gather(self, stored: Index, wanted: Wanted, budget: Allowance) -> List<Reading> {
  var readings = List<Reading>(), block = Unpacker.new()
  size = stored.root.segment_size
  for rows in @by_shelf {
    (first, end) =
      (max(wanted.span.lowest, 0) / size, min(wanted.span.highest / size + 1, rows.parts.size))
    for segment in first..end {
      first_place = SegmentStart.of(segment * size) else fail BadIndex.malformed
      request = Request { ranks: rows.ranks, first_place, wanted, budget }
      request.add_shelf(edit readings, stored.file, rows.parts[segment], edit block)
    }
  }

  readings
}

// Asks one shelf of one segment for its ranked rows' offers that are wanted and within the budget.
data Request { ranks: [Rank], first_place: SegmentStart, wanted: read Wanted, budget: Allowance }

simd fn Request.add_shelf(
  self,
  edit readings: List<Reading>,
  file: PartFile,
  part: Part,
  edit block: Unpacker,
) {
  keys = blocks.Wanted { first: 0, end: end_key, first_place: @first_place }
  located = skips.locate(file, part, Sought { keys, span: @wanted.span })
  needed = List.filled_by(located.first_keys.size, j => j).filter(j => {
    @may_be_between(located.first_keys[j], located.first_keys.get(j + 1) else end_key)
  })

  ranges = needed.map(j => located.ranges[j])
  var sweep = Sweep.new()
  for i, j in needed {
    sweep.reach(file, part, ranges, i)
    block.load(sweep.bytes_of(ranges[i]), located.first_keys[j], keys)
    @add_block(edit readings, block, located.first_keys[j])
  }
}

inline fn row_in(key: Int) -> Int { list_in(key) / tier_count }

// Whether it may ask for a key from the first up to the second.
inline fn Request.may_be_between(self, from: Key, to: Size) -> Bool {
  last_tier = shelves.tier_of(Penalty.of(@budget) else u32.max_value())
  first = row_in(from) + Int(list_in(from) % tier_count > last_tier)
  for row in first..min(row_in(to) + 1, @ranks.size) {
    if @ranks[row] != not_in_set { return true }
  }

  false
}

inline fn Request.add_block(self, edit readings: List<Reading>, block: Unpacker, first_key: Key) {
  var key: Int = first_key
  for i in 0..block.end {
    key += block.gap(i)
    place = block.places[i]
    if not @wanted.lets_through(place) { continue }
    rank = @ranks.get(row_in(key)) else continue
    if rank != not_in_set and block.penalty(i) <= @budget {
      readings.push(Reading {
        place,
        penalty: block.penalty(i),
        rank,
        departure: block.departure(i),
      })
    }
  }
}
