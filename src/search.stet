// Finds a phrase by intersecting its words' lists.
//
// The rarest word proposes where the phrase may be, a segment at a time. Each other word, from the
// rarest up, then drops the places that it doesn't fit, and skips through its own lists to do so.
import cores
import ./bad_index { BadIndex }
import ./blocks { SegmentStart, Unpacker }
import ./index { Index }
import ./lists { Reader, Request }
import ./matches { Allowance, Offers, Partial, Run }
import ./parts { Part }
import ./scans
import ./vocabulary { Entry }
import ./wanted { Filter, Span, Wanted }

// Returns the phrase's words, or none if the archive never offers one of them.
pub fn look_up(stored: Index, spellings: [Str]) -> List<Entry>? {
  var phrase = List<Entry>()
  for spelling in spellings { phrase.push(try stored.look_up(spelling)) }
  phrase
}

// One word of the phrase, with its shelf in each segment.
data Term { offset: Size, entry: Entry, shelves: List<Part> }

// Starting the other cores takes about as long as reading this many postings.
const few_postings = 400_000

// Returns every match, with lower penalties first, and then in reading order.
pub fn find(stored: Index, phrase: [Entry], allowance: Allowance) -> List<Run> {
  require phrase.size > 0
  claim if succeeds {
    every i in 0..result.size {
      every j in i..result.size { result[i].total <= result[j].total }
    }
  }

  claim if succeeds {
    every run in result { run.total <= allowance }
  }

  var terms = List<Term>()
  for offset, entry in phrase {
    terms.push(Term { offset, entry, shelves: stored.shelves_of(entry.word) })
  }

  terms.sort_by(term => term.entry.place_count)

  segments = List.filled_by(terms[0].shelves.size, segment => segment)
  found = if estimate_postings(terms) <= few_postings {
    segments.map(segment => find_in(stored, terms, segment, allowance))
  } else {
    cores.map(segments, segment => find_in(stored, terms, segment, allowance))
  }

  prove every i in 0..found.size { matches.are_within(found[i], allowance) }
  var runs = matches.concatenate(found)
  matches.rank(edit runs)
  runs
}

// After the first two words there are usually few places left. A word by itself matches at every
// place, and printing one takes far longer than reading it.
fn estimate_postings(terms: [Term]) -> Int {
  rarest = Int(terms[0].entry.place_count)
  second = terms.get(1) else return 20 * rarest
  3 * rarest + min(Int(second.entry.place_count), rarest * 1000)
}

// Returns the matches that have the rarest word in this segment.
fn find_in(stored: Index, terms: [Term], segment: Size, allowance: Allowance) -> List<Run> {
  claim if succeeds { matches.are_within(result, allowance) }

  var unpacker = Unpacker.new()
  request = terms[0].request(stored, segment, allowance, Span.everywhere())
  if terms.size == 1 { return scans.runs_of(stored.file, request, edit unpacker) }

  (rarest, second) = (terms[0], terms[1])
  var order = List.filled_by(terms.size, i => i)
  offers = if rarest.usual_count() < max(second.usual_count() / blocks.max_count, few_places) {
    scans.all(stored.file, request, edit unpacker)
  } else {
    // There are too many places to sort, or for any block to be skipped. So the second word goes
    // first, at just the places where the rarest may be beside it.
    order.swap(0, 1)
    distance = second.offset - rarest.offset
    wanted = scans.places_past(stored.file, request, rarest.usual_count(), distance, edit unpacker)
    offers_among(stored, second, wanted, allowance, edit unpacker)
  }

  var partial = Partial.of(offers, allowance)
  offsets = order.map(i => terms[i].offset)
  for i in order[1..] {
    if partial.hits.is_empty() { return [] }
    add_word(stored, edit partial, terms[i], terms[i].offset - offsets[0], allowance, edit unpacker)
  }

  partial.runs(offsets)
}

// Sorting this many takes no longer than reading them again.
const few_places = 1000

// How many places it has in a segment.
fn Term.usual_count(self) -> Size { @entry.place_count / @shelves.size }

fn add_word(
  stored: Index,
  edit partial: Partial,
  term: Term,
  distance: Int,
  allowance: Allowance,
  edit unpacker: Unpacker,
) {
  claim if succeeds { partial.is_within(allowance) }

  hits = partial.hits[..]
  var filter = Filter.new(hits.size)
  filter.add(hits.size, distance, i => hits[i].place)
  (lowest, highest) = (hits[0].place + distance, hits[hits.size - 1].place + distance)
  wanted = Wanted { filter, span: Span { lowest, highest, hits, distance } }

  spent = hits.min_by(hit => hit.total)?.total else 0
  offers = offers_among(stored, term, wanted, allowance - spent, edit unpacker)
  partial.extend(offers, distance, allowance)
}

// Returns the word's offers at the wanted places, and perhaps at a few others between them.
fn offers_among(
  stored: Index,
  term: Term,
  wanted: Wanted,
  budget: Allowance,
  edit unpacker: Unpacker,
) -> Offers {
  var offers = Offers.new()
  size = stored.root.segment_size
  for segment in max(wanted.span.lowest, 0) / size
      ..min(wanted.span.highest / size + 1, term.shelves.size) {
    request = term.request(stored, segment, budget, wanted.span)
    offers.append(scans.admitted(stored.file, request, wanted.filter, edit unpacker))
  }

  offers
}

inline fn Term.request(
  self,
  stored: Index,
  segment: Size,
  budget: Allowance,
  span: Span,
) -> Request {
  first_place = SegmentStart.of(segment * stored.root.segment_size) else fail BadIndex.malformed
  Request { word: @entry.word, shelf: @shelves[segment], first_place, budget, span }
}
