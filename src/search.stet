// Finds a phrase by intersecting its words' lists.
//
// The rarest word proposes where the phrase may start, a segment at a time. Each other word, from
// the rarest up, then drops the starts that it doesn't fit, and skips through its own lists to do
// so.
import cores
import ./bad_index { BadIndex }
import ./blocks { Penalty, Unpacker }
import ./index { Index }
import ./matches { Allowance, Filter, Matches, Offer, Run }
import ./parts { Part }
import ./shelves
import ./vocabulary { Entry }

// Returns the phrase's words, or none if the archive never offers one of them.
pub fn look_up(stored: Index, spellings: [Str]) -> List<Entry>? {
  var phrase = List<Entry>()
  for spelling in spellings { phrase.push(try stored.look_up(spelling)) }
  phrase
}

pub data Ranked { segment: Size, run: Run }

// `ranked` has the runs of every segment's matches, in the order that they're to be printed.
pub data Found { segments: List<Matches>, ranked: List<Ranked> }

// One word of the phrase. The keys of its affordable tiers run from `first_key` up to `end_key`.
data Term { offset: Size, place_count: Size, first_key: Size, end_key: Size, shelves: List<Part> }

// Starting the other cores takes about as long as reading this many postings.
const few_postings = 100_000

// Returns every match, with lower penalties first, and then in reading order.
pub fn find(stored: Index, phrase: [Entry], allowance: Allowance) -> Found {
  require phrase.size > 0
  tested claim if succeeds {
    every i in 0..result.ranked.size {
      every j in i..result.ranked.size { result.ranked[i].run.total <= result.ranked[j].run.total }
    }
  }

  tested claim if succeeds {
    every ranked in result.ranked { ranked.run.total <= allowance }
  }

  terms = plan(stored, phrase, allowance)
  numbers = List.filled_by(terms[0].shelves.size, number => number)
  segments = if estimate_postings(terms) <= few_postings {
    numbers.map(number => find_in(stored, terms, number, allowance))
  } else {
    cores.map(numbers, number => find_in(stored, terms, number, allowance))
  }

  var ranked = List<Ranked>()
  for segment, found in segments {
    for run in found.runs { ranked.push(Ranked { segment, run }) }
  }

  // The sort is stable, so ties stay in reading order.
  ranked.sort_by_int(each => each.run.total)
  Found { segments, ranked }
}

// Returns the terms with the rarest first.
fn plan(stored: Index, phrase: [Entry], allowance: Allowance) -> List<Term> {
  last_tier = shelves.tier_of(Penalty.of(allowance) else u32.max_value())
  var terms = List<Term>()
  for offset, entry in phrase {
    row = shelves.row_of(entry.word)
    terms.push(Term {
      offset,
      place_count: entry.place_count,
      first_key: shelves.key_of(shelves.list_of(row, 0), 0),
      end_key: shelves.key_of(shelves.list_of(row, last_tier) + 1, 0),
      shelves: stored.shelves_of(entry.word),
    })
  }

  terms.sorted_by(term => term.place_count)
}

// After the first two words there are usually few starts left.
fn estimate_postings(terms: [Term]) -> Int {
  rarest = terms[0].place_count
  second = terms.get(1) else return 8 * rarest
  rarest + min(second.place_count, rarest * blocks.max_count)
}

// Returns the matches that have the rarest word in this segment.
fn find_in(stored: Index, terms: [Term], segment: Size, allowance: Allowance) -> Matches {
  var unpacker = Unpacker.new()
  proposed = propose(stored, terms[0], segment, allowance, edit unpacker)
  if terms.size == 1 { return matches.of_word(proposed) }
  if proposed.is_empty() { return Matches {} }

  var words = List.filled(terms.size, List<Offer>()), last = terms[0].offset
  words[last] = proposed
  for term in terms[1..] {
    offers = offers_among(stored, term, Starts.of(words[last], term), allowance, edit unpacker)
    if offers.is_empty() { return Matches {} }
    last = term.offset
    words[last] = offers
  }

  matches.of_phrase(words, last, allowance)
}

simd fn propose(
  stored: Index,
  term: Term,
  segment: Size,
  allowance: Allowance,
  edit unpacker: Unpacker,
) -> List<Offer> {
  var offers = List<Offer>()
  add_offers(
    edit offers,
    stored,
    term,
    segment,
    allowance,
    edit unpacker,
    (_, _) => true,
    _ => true,
  )
  offers
}

// The starts that are still possible. If they're too many for any block to be skipped, they aren't
// worth sorting.
type Starts { filter: Filter, lowest: Size, highest: Size, sorted: List<u32>? }

fn Starts.of(offers: [Offer], next: Term) -> Starts {
  var lowest = offers[0].start, highest = lowest
  for offer in offers {
    (lowest, highest) = (min(lowest, offer.start), max(highest, offer.start))
  }

  block_count = next.place_count / next.shelves.size / blocks.max_count
  sorted: List<u32>? = if offers.size < block_count {
    offers.map(offer => offer.start).sorted()
  } else {
    none
  }

  Starts { filter: Filter.of(offers), lowest, highest, sorted }
}

inline fn Starts.may_be_between(self, low: Int, high: Int) -> Bool {
  if high < @lowest or @highest < low { return false }
  some(sorted) = @sorted else return true
  sorted[sorted.partition_point(start => start < low)] <= high
}

// Returns the word's offers for these starts, and perhaps for a few others between them.
simd fn offers_among(
  stored: Index,
  term: Term,
  starts: Starts,
  allowance: Allowance,
  edit unpacker: Unpacker,
) -> List<Offer> {
  var offers = List<Offer>()
  size = stored.root.segment_size
  last_segment = min((starts.highest + term.offset) / size, term.shelves.size - 1)
  for segment in (starts.lowest + term.offset) / size..=last_segment {
    add_offers(
      edit offers,
      stored,
      term,
      segment,
      allowance,
      edit unpacker,
      (low, high) => starts.may_be_between(low, high),
      start => starts.filter.admits(start),
    )
  }

  offers
}

// Adds the word's affordable offers in one segment, by tier and then in reading order. Blocks are
// skipped by `may_be_between`, and offers by `is_wanted`. Both are given starts.
inline fn add_offers(
  edit offers: List<Offer>,
  stored: Index,
  term: Term,
  segment: Size,
  allowance: Allowance,
  edit unpacker: Unpacker,
  may_be_between: fn(Int, Int) -> Bool,
  is_wanted: fn(Int) -> Bool,
) {
  origin = segment * stored.root.segment_size - term.offset
  (first_key, key_count) = (term.first_key, u64(term.end_key - term.first_key))
  shelves.each_block(
    stored.file,
    term.shelves[segment],
    (first, end) => shelves.any_places(
      max(first, first_key),
      min(end, term.end_key),
      (low, high) => { may_be_between(origin + low, origin + high) },
    ),
    (block_key, block) => unpacker.each(
      block,
      block_key,
      key => (u64.wrap(key -% first_key) < key_count) & is_wanted(origin + shelves.place_in(key)),
      (key, penalty, departure) => {
        start = origin + shelves.place_in(key)
        if penalty <= allowance and start >= 0 {
          offers.push(Offer {
            start: u32.of(start) else fail BadIndex.malformed,
            penalty: Penalty.of(penalty) else fail BadIndex.malformed,
            departure,
          })
        }
      },
    ),
  )
}
