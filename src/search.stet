// Finds a phrase by intersecting its words' lists.
//
// The rarest word proposes where the phrase may be, a segment at a time. Each other word, from the
// rarest up, then drops the places that it doesn't fit, and skips through its own lists to do so.
import cores
import io
import masks
import ./bad_index { BadIndex }
import ./blocks { SegmentStart, Unpacker }
import ./index { Index }
import ./lists { Reader, Request }
import ./matches { Allowance, Offers, Partial, Run }
import ./parts { Part }
import ./vocabulary { Entry }
import ./wanted { Filter, Span }

// Returns the phrase's words, or none if the archive never offers one of them.
pub fn look_up(stored: Index, spellings: [Str]) -> List<Entry>? {
  var phrase = List<Entry>()
  for spelling in spellings { phrase.push(try stored.look_up(spelling)) }
  phrase
}

// One word of the phrase, with its shelf in each segment.
data Term { offset: Size, entry: Entry, shelves: List<Part> }

// Starting the other cores takes about as long as reading this many postings.
const few_postings = 400_000

// Returns every match, with lower penalties first, and then in reading order.
pub fn find(stored: Index, phrase: [Entry], allowance: Allowance) -> List<Run> {
  require phrase.size > 0
  claim if succeeds {
    every i in 0..result.size {
      every j in i..result.size { result[i].total <= result[j].total }
    }
  }

  claim if succeeds {
    every run in result { run.total <= allowance }
  }

  var terms = List<Term>()
  for offset, entry in phrase {
    terms.push(Term { offset, entry, shelves: stored.shelves_of(entry.word) })
  }

  terms.sort_by(term => term.entry.place_count)

  segments = List.filled_by(terms[0].shelves.size, segment => segment)
  found = if estimate_postings(terms) <= few_postings {
    segments.map(segment => find_in(stored, terms, segment, allowance))
  } else {
    cores.map(segments, segment => find_in(stored, terms, segment, allowance))
  }

  prove every i in 0..found.size { matches.are_within(found[i], allowance) }
  var runs = matches.concatenate(found)
  matches.rank(edit runs)
  runs
}

// After the first two words there are usually few places left. A word by itself matches at every
// place, and printing one takes far longer than reading it.
fn estimate_postings(terms: [Term]) -> Int {
  rarest = Int(terms[0].entry.place_count)
  second = terms.get(1) else return 20 * rarest
  3 * rarest + min(Int(second.entry.place_count), rarest * 1000)
}

// Returns the matches that have the rarest word in this segment.
fn find_in(stored: Index, terms: [Term], segment: Size, allowance: Allowance) -> List<Run> {
  claim if succeeds { matches.are_within(result, allowance) }

  var unpacker = Unpacker.new()
  if terms.size == 1 {
    return find_word(stored, terms[0], segment, allowance, edit unpacker)
  }

  (rarest, second) = (terms[0], terms[1])
  var order = List.filled_by(terms.size, i => i)
  offers = if rarest.usual_count() < max(second.usual_count() / blocks.max_count, few_places) {
    propose(stored, rarest, segment, allowance, edit unpacker)
  } else {
    // There are too many places to sort, or for any block to be skipped. So the second word goes
    // first, at just the places where the rarest may be beside it.
    order.swap(0, 1)
    distance = second.offset - rarest.offset
    wanted = places_past(stored, rarest, segment, distance, allowance, edit unpacker)
    offers_among(stored, second, wanted, allowance, edit unpacker)
  }

  var partial = Partial.of(offers, allowance)
  offsets = order.map(i => terms[i].offset)
  for i in order[1..] {
    if partial.hits.is_empty() { return [] }
    add_word(stored, edit partial, terms[i], terms[i].offset - offsets[0], allowance, edit unpacker)
  }

  partial.runs(offsets)
}

// Sorting this many takes no longer than reading them again.
const few_places = 1000

// How many places it has in a segment.
fn Term.usual_count(self) -> Size { @entry.place_count / @shelves.size }

// A word's offers are grouped this many at a time, while they're still in the cache.
const offers_per_batch = 8192

simd fn find_word(
  stored: Index,
  term: Term,
  segment: Size,
  allowance: Allowance,
  edit unpacker: Unpacker,
) -> List<Run> {
  claim if succeeds { matches.are_within(result, allowance) }

  var runs = List<Run>(), offers = Offers.new()
  each_block(stored, term, segment, allowance, edit unpacker, Span.everywhere(), block => {
    offers.add_block(block)
    if offers.places.size >= offers_per_batch {
      runs.append(offers.runs(allowance))
      offers.clear()
    }
  })

  runs.append(offers.runs(allowance))
  runs
}

simd fn propose(
  stored: Index,
  term: Term,
  segment: Size,
  allowance: Allowance,
  edit unpacker: Unpacker,
) -> Offers {
  var offers = Offers.new()
  each_block(
    stored,
    term,
    segment,
    allowance,
    edit unpacker,
    Span.everywhere(),
    block => offers.add_block(block),
  )
  offers
}

// Returns the places that are `distance` past the word's in this segment.
simd fn places_past(
  stored: Index,
  term: Term,
  segment: Size,
  distance: Int,
  allowance: Allowance,
  edit unpacker: Unpacker,
) -> Wanted {
  var filter = Filter.new(term.usual_count()), lowest = u32.max_value(), highest: u32 = 0
  each_block(stored, term, segment, allowance, edit unpacker, Span.everywhere(), block => {
    places = block.places[block.first..block.end]
    for place in places {
      (lowest, highest) = (min(lowest, place), max(highest, place))
    }

    filter.add(places.size, distance, i => places[i])
  })

  Wanted { filter, span: Span { lowest: lowest + distance, highest: highest + distance } }
}

fn add_word(
  stored: Index,
  edit partial: Partial,
  term: Term,
  distance: Int,
  allowance: Allowance,
  edit unpacker: Unpacker,
) {
  claim if succeeds { partial.is_within(allowance) }

  hits = partial.hits[..]
  var filter = Filter.new(hits.size)
  filter.add(hits.size, distance, i => hits[i].place)
  (lowest, highest) = (hits[0].place + distance, hits[hits.size - 1].place + distance)
  wanted = Wanted { filter, span: Span { lowest, highest, hits, distance } }

  spent = hits.min_by(hit => hit.total)?.total else 0
  offers = offers_among(stored, term, wanted, allowance - spent, edit unpacker)
  partial.extend(offers, distance, allowance)
}

// The places at which a word is wanted: those in the span that the filter admits.
data Wanted { filter: Filter, span: Span }

// Returns the word's offers at the wanted places, and perhaps at a few others between them.
simd fn offers_among(
  stored: Index,
  term: Term,
  wanted: Wanted,
  budget: Allowance,
  edit unpacker: Unpacker,
) -> Offers {
  var offers = Offers.new()
  size = stored.root.segment_size
  for segment in max(wanted.span.lowest, 0) / size
      ..min(wanted.span.highest / size + 1, term.shelves.size) {
    each_block(stored, term, segment, budget, edit unpacker, wanted.span, block => {
      for at in block.first / 64 * 64..block.end by 64 {
        var admitted = u64(wanted.filter.admitted(block.places[at..at + 32]))
          | (u64(wanted.filter.admitted(block.places[at + 32..at + 64])) << 32)
        while admitted != 0 {
          i = at + masks.first_set_bit(admitted)
          admitted = masks.clear_first_set_bit(admitted)
          if block.first <= i < block.end
              and wanted.span.lowest <= block.places[i] <= wanted.span.highest {
            offers.push(block.places[i], block.penalty(i), block.departure(i))
          }
        }
      }
    })
  }

  offers
}

inline fn Term.request(
  self,
  stored: Index,
  segment: Size,
  budget: Allowance,
  span: Span,
) -> Request {
  first_place = SegmentStart.of(segment * stored.root.segment_size) else fail BadIndex.malformed
  Request { word: @entry.word, shelf: @shelves[segment], first_place, budget, span }
}

inline fn each_block(
  stored: Index,
  term: Term,
  segment: Size,
  budget: Allowance,
  edit unpacker: Unpacker,
  span: Span,
  visit: fn(Unpacker) fails BadIndex | io.Error,
) {
  var reader = Reader.open(stored.file, term.request(stored, segment, budget, span))
  while reader.has_more() {
    reader.load(stored.file, edit unpacker)
    visit(unpacker)
  }
}
