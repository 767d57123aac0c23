// Reads the offers of all the words that a pattern fits, and chooses one for each place.
//
// There may be millions of words, and rare ones share their blocks. So it goes through each shelf
// once, where a plain search goes through one word's lists.
part proofs/word_sets

import ./bad_index { BadIndex }
import ./blocks { Key, Penalty, Posting, SegmentStart, Unpacker, WordId, no_word }
import ./index { Index, texts_per_record }
import ./lists { Contents }
import ./matches { Allowance, position_of }
import ./parts { Part, PartFile, Range, Sweep }
import ./rules { Archive }
import ./shelves { Shelf, end_key, list_in, max_segment_size, tier_count }
import ./skips { Located, Sought }
import ./vocabulary { Entry }
import ./wanted { Wanted }

// A word's position in its set, counted from 1.
type Rank = u32
const not_in_set: Rank = 0

// One shelf's part in each segment, and the rank of each of its rows, as far as the set's last.
data Rows { parts: List<Part> = [], ranks: List<Rank> = [] }

pub type WordSet {
  pub readonly words: List<WordId>,
  pub readonly place_count: Int,  // Added up over its words.
  by_shelf: List<Rows>,
}
  claim are_ranked(@words, @by_shelf)

// All that's been read from the index so far agrees with these contents. A shelf that was looked up
// for one of its words serves the others too.
pub spec fn is_index_of(stored: Index, contents: Contents) -> Bool {
  contents.segment_size == stored.root.segment_size
    and contents.are_read()
    and every Index.shelves_of(_, asked) returned parts {
      every word: WordId {
        if word % shelves.count == asked % shelves.count { contents.has_word(word, parts) }
      }
    }
}

pub spec fn WordSet.is_in(self, stored: Index, contents: Contents) -> Bool {
  contents.segment_size == stored.root.segment_size
    and contents.are_read()
    and every word in @words {
      contents.has_word(word, @by_shelf[word % shelves.count].parts)
    }
}

// The entries have to be in code-point order, since that settles ties.
pub fn WordSet.new(stored: Index, entries: [Entry]) -> WordSet {
  claim if succeeds { result.words == entries.map(entry => entry.word) }
  claim every contents: Contents {
    if succeeds and is_index_of(stored, contents) { result.is_in(stored, contents) }
  }

  words = entries.map(entry => entry.word)
  var by_shelf = List.filled(shelves.count, Rows {})
  for i, word in words {
    invariant are_ranked(words[..i], by_shelf)
    invariant every contents: Contents {
      if is_index_of(stored, contents) { have_parts(by_shelf, contents) }
    }

    // The number came from the file, and memory is allocated by it.
    if word / texts_per_record >= stored.root.texts.count { fail BadIndex.malformed }

    edit rows = by_shelf[shelves.shelf_of(word)]
    if rows.ranks.is_empty() { rows.parts = stored.shelves_of(word) }
    rows.ranks.grow_to(shelves.row_of(word) + 1, not_in_set)
    rows.ranks[shelves.row_of(word)] = Rank(i + 1)
  }

  WordSet { words, place_count: entries.sum(entry => Int(entry.place_count)), by_shelf }
}

// One place that offers one of the set's words.
pub data Reading { place: u32, penalty: Penalty, rank: Rank, departure: WordId }

// The lower penalty wins, then the place's likeliest reading, and then the earlier word.
inline fn Reading.beats(self, other: Reading) -> Bool {
  if @penalty != other.penalty { return @penalty < other.penalty }
  other.departure != no_word and (@departure == no_word or @rank < other.rank)
}

pub inline fn WordSet.word_of(self, reading: Reading) -> WordId { @words[reading.rank - 1] }

// Returns the reading that's used at each wanted place that offers any of the words within the
// budget, and perhaps at a few others between the span's ends. They're in order of place.
pub fn WordSet.choose(self, stored: Index, wanted: Wanted, budget: Allowance) -> List<Reading> {
  claim if succeeds { are_in_order(result) }
  claim every contents: Contents {
    if succeeds and @is_in(stored, contents) {
      are_chosen(contents.archive, @words, wanted, budget, result)
    }
  }

  best_at_each_place(@gather(stored, wanted, budget))
}

pub spec fn are_in_order(readings: [Reading]) -> Bool {
  every j in 0..readings.size {
    every i in 0..j { readings[i].place < readings[j].place }
  }
}

// Each is an offer of the word that has its rank. No offer that's wanted and within the budget is
// cheaper than the reading at its place, or lacks one.
pub spec fn are_chosen(
  archive: Archive,
  words: [WordId],
  wanted: Wanted,
  budget: Int,
  readings: [Reading],
) -> Bool {
  are_real(archive, words, wanted, budget, readings)
    and every word in words { has_offers(archive, word, wanted, budget, 1 << 32, readings) }
}

pub spec fn are_real(
  archive: Archive,
  words: [WordId],
  wanted: Wanted,
  budget: Int,
  readings: [Reading],
) -> Bool {
  every reading in readings {
    wanted.span.lowest <= reading.place <= wanted.span.highest
      and 1 <= reading.rank <= words.size
      and archive.offers(words[reading.rank - 1], reading.place)
      and reading.penalty == archive.penalty(words[reading.rank - 1], reading.place)
      and reading.penalty <= budget
  }
}

// It's only about the places before `end`.
pub spec fn has_offers(
  archive: Archive,
  word: WordId,
  wanted: Wanted,
  budget: Int,
  end: Int,
  readings: [Reading],
) -> Bool {
  every place: Int {
    if place < end
        and wanted.has(place)
        and archive.offers(word, place)
        and archive.penalty(word, place) <= budget {
      has_reading(readings, place, archive.penalty(word, place))
    }
  }
}

pub spec fn has_reading(readings: [Reading], place: Int, at_most: Int) -> Bool {
  any reading in readings { reading.place == place and reading.penalty <= at_most }
}

// Which of two readings of one place a result has to use.
spec fn is_preferred(a: Reading, b: Reading) -> Bool {
  a.penalty < b.penalty
    or (a.penalty == b.penalty and a.departure == no_word and b.departure != no_word)
    or (a.penalty == b.penalty
      and a.departure != no_word
      and b.departure != no_word
      and a.rank < b.rank)
}

fn best_at_each_place(readings: [Reading]) -> List<Reading> {
  claim are_in_order(result)
  claim every kept in result { readings.has(kept) }
  claim every reading in readings {
    any kept in result {
      kept.place == reading.place and not is_preferred(reading, kept)
    }
  }

  order = matches.sort_by_place(readings.map(reading => reading.place))
  var best = List<Reading>()
  best.reserve(order.size)
  for done, next in order {
    invariant every kept in best {
      every k in done..order.size { kept.place <= matches.place_of(order[k]) }
    }

    invariant every k in 0..done {
      seen = readings[position_of(order[k])]
      any kept in best { kept.place == seen.place and not is_preferred(seen, kept) }
    }

    if order.get(done + 32) is some(later) { readings.prefetch(position_of(later)) }
    reading = readings[position_of(next)]
    if edit best.last() is some(rival) and rival.place == reading.place {
      if reading.beats(rival) { rival = reading }
    } else {
      best.push(reading)
    }
  }

  best
}

fn WordSet.gather(self, stored: Index, wanted: Wanted, budget: Allowance) -> List<Reading> {
  claim every contents: Contents {
    if succeeds and @is_in(stored, contents) {
      are_chosen(contents.archive, @words, wanted, budget, result)
    }
  }

  var readings = List<Reading>(), block = Unpacker.new()
  size = stored.root.segment_size
  for number, rows in @by_shelf {
    invariant every contents: Contents {
      if @is_in(stored, contents) {
        @is_gathered(contents.archive, wanted, budget, number, 0, readings)
      }
    }

    (first, end) =
      (max(wanted.span.lowest, 0) / size, min(wanted.span.highest / size + 1, rows.parts.size))
    for segment in first..end {
      invariant every contents: Contents {
        if @is_in(stored, contents) {
          @is_gathered(contents.archive, wanted, budget, number, segment * size, readings)
        }
      }

      first_place = SegmentStart.of(segment * size) else fail BadIndex.malformed
      request = Request { ranks: rows.ranks, first_place, wanted, budget }
      spec before = readings
      request.add_shelf(edit readings, stored.file, rows.parts[segment], edit block)
      prove (segment + 1) * size == first_place + size
      prove every contents: Contents {
        if @is_in(stored, contents) {
          @is_gathered(contents.archive, wanted, budget, number, first_place + size, readings)
        }
      } by {
        prove every word in @words {
          if word % shelves.count == number {
            contents.is_shelved(word, first_place, rows.parts[segment])
          }
        }

        prove contents.shelves.has(rows.parts[segment])
        one_more_shelf(self, contents, request, number, rows.parts[segment], before, readings)
      }
    }
  }

  readings
}

// Asks one shelf of one segment for its ranked rows' offers that are wanted and within the budget.
data Request { ranks: [Rank], first_place: SegmentStart, wanted: read Wanted, budget: Allowance }

inline fn Request.keys(self) -> blocks.KeyRange {
  blocks.KeyRange { first: 0, end: end_key, first_place: @first_place }
}

simd fn Request.add_shelf(
  self,
  edit readings: List<Reading>,
  file: PartFile,
  part: Part,
  edit block: Unpacker,
) {
  claim every shelf: Shelf {
    if succeeds and skips.is_shelf(part, shelf) { @adds(shelf.postings, old readings, readings) }
  }

  located = skips.locate(file, part, Sought { keys: @keys(), span: @wanted.span })
  needed = @needed_among(located.first_keys)
  ranges = needed.map(j => located.ranges[j])
  var sweep = Sweep.new()
  for i, j in needed {
    invariant every shelf: Shelf {
      if skips.is_shelf(part, shelf) {
        sweep.is_over(shelf.bytes)
          and @adds_only(shelf.postings, old readings, readings)
          and every k in 0..i { @has_all(shelf.block(located.numbers[needed[k]]), readings) }
      }
    }

    sweep.reach(file, part, ranges, i)
    spec before = readings
    @add_block(edit readings, sweep, ranges[i], located.first_keys[j], edit block)
    prove every shelf: Shelf {
      if skips.is_shelf(part, shelf) {
        @adds(shelf.block(located.numbers[j]), before, readings)
          and @adds_only(shelf.postings, before, readings)
      }
    } by {
      prove is_block(shelf, located.numbers[j], located.first_keys[j], ranges[i])
    }
  }

  prove every shelf: Shelf {
    if skips.is_shelf(part, shelf) { @has_all(shelf.postings, readings) }
  } by {
    prove every at in 0..shelf.postings.size {
      if @needs(shelf.postings[at]) {
        any reading in readings { @makes(shelf.postings[at], reading) }
      }
    } by {
      needed_is_located(self, shelf, located, at)
    }
  }
}

// Returns the position of each of these blocks that may have something that it asks for.
inline fn Request.needed_among(self, first_keys: [Key]) -> List<Int> {
  claim every j in result { 0 <= j < first_keys.size }
  claim every j in 0..first_keys.size {
    every posting: Posting {
      if first_keys[j] <= posting.key < (first_keys.get(j + 1) else end_key) and @needs(posting) {
        result.has(j)
      }
    }
  }

  var needed = List<Int>()
  for j, first_key in first_keys {
    if @may_be_between(first_key, first_keys.get(j + 1) else end_key) { needed.push(j) }
  }

  needed
}

inline fn row_in(key: Int) -> Int { list_in(key) / tier_count }

// Whether it may ask for a key from the first up to the second.
inline fn Request.may_be_between(self, from: Key, to: Size) -> Bool {
  claim every posting: Posting {
    if from <= posting.key < to and @needs(posting) { result }
  }

  last_tier = shelves.tier_of(Penalty.of(@budget) else u32.max_value())
  first = row_in(from) + Int(list_in(from) % tier_count > last_tier)
  for row in first..min(row_in(to) + 1, @ranks.size) {
    if @ranks[row] != not_in_set { return true }
  }

  false
}

inline fn Request.add_block(
  self,
  edit readings: List<Reading>,
  sweep: Sweep,
  range: Range,
  first_key: Key,
  edit block: Unpacker,
) {
  claim every shelf: Shelf {
    every b in 0..shelf.block_count() {
      if succeeds
          and shelf.is_laid_out()
          and sweep.is_over(shelf.bytes)
          and is_block(shelf, b, first_key, range) {
        @adds(shelf.block(b), old readings, readings)
      }
    }
  }

  block.load(sweep.bytes_of(range), first_key, @keys())

  @pick(edit readings, block, first_key)
}

inline fn Request.pick(self, edit readings: List<Reading>, block: Unpacker, first_key: Key) {
  claim every postings: List<Posting> {
    if succeeds and @is_loaded(block, first_key, postings) {
      @adds(postings, old readings, readings)
    }
  }

  var key: Int = first_key
  for i in 0..block.end {
    invariant every postings: List<Posting> {
      if @is_loaded(block, first_key, postings) {
        key == postings[max(i - 1, 0)].key
          and @adds_only(postings, old readings, readings)
          and @has_all(postings[..i], readings)
      }
    }

    key += block.gap(i)
    place = block.places[i]
    if not @wanted.lets_through(place) { continue }
    rank = @ranks.get(row_in(key)) else continue
    if rank != not_in_set and block.penalty(i) <= @budget {
      readings.push(Reading {
        place,
        penalty: block.penalty(i),
        rank,
        departure: block.departure(i),
      })
    }
  }
}
