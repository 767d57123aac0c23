// Finds a phrase of patterns.
//
// Each pattern becomes the set of words that it fits, which has at most one chosen offer at each
// place. Those are joined as a plain search's words are (search.stet), from the rarest set up.
part proofs/pattern_search

import cores
import ./blocks { WordId, no_word }
import ./index { Index }
import ./lists { Contents }
import ./matches { Allowance, Departure, Hit, Offers, Partial, Run, are_within, has_hit, has_match }
import ./patterns { Pattern }
import ./rules { Archive }
import ./vocabulary { Entry }
import ./wanted { Filter, Span, Wanted }
import ./word_sets { Reading, WordSet }

// Returns the words that each pattern fits, or none if one of them fits no word.
pub fn look_up(stored: Index, phrase: [Pattern]) -> List<List<Entry>>? {
  fitting = vocabulary.fitting(stored.file, stored.root.levels, phrase)
  if fitting.any(entries => entries.is_empty()) { none } else { fitting }
}

// One pattern of the phrase.
data Term { offset: Size, set: WordSet }

// What a match used at one place. Unlike a plain search's, its word differs from place to place.
data Used { word: WordId, departure: Departure }

// The index holds these contents, as far as its reads have shown, and has room for their places.
pub spec fn is_index_of(stored: Index, contents: Contents) -> Bool {
  word_sets.is_index_of(stored, contents)
    and every (_, place), _ in contents.archive.penalties { place < stored.root.place_count }
}

pub spec fn sets_of(phrase: [List<Entry>]) -> [List<WordId>] {
  phrase.map(entries => entries.map(entry => entry.word))
}

// Returns every match, with lower penalties first, and then in reading order.
pub fn find(stored: Index, phrase: [List<Entry>], allowance: Allowance) -> List<Run> {
  require phrase.size > 0
  claim never uses files except [files.read]
  claim if succeeds {
    matches.is_cheapest_first(result) and are_within(result, allowance)
  }

  // Which words a match shows, and their departures, are only tested.
  claim every contents: Contents {
    if succeeds and is_index_of(stored, contents) {
      contents.archive.is_pattern_answer(sets_of(phrase), allowance, result)
    }
  }

  var terms = List<Term>()
  for offset, entries in phrase {
    invariant terms.size == offset
      and every k, term in terms { term.offset == k and term.set.words == sets_of(phrase)[k] }
    invariant every contents: Contents {
      if is_index_of(stored, contents) { are_terms_of(stored, terms, contents) }
    }

    terms.push(Term { offset, set: WordSet.new(stored, entries) })
  }

  spec in_order = terms
  terms.sort_by(term => term.set.place_count)
  prove is_permutation(terms, in_order)
  prove every contents: Contents {
    if is_index_of(stored, contents) { are_terms_of(stored, terms, contents) }
  }

  segment_count = stored.root.place_count.ceil_div(stored.root.segment_size)
  segments = List.filled_by(segment_count, segment => segment)
  found = cores.map(segments, segment => find_in(stored, terms, segment, allowance))
  prove found.size == segment_count
  prove every i in 0..found.size { are_within(found[i], allowance) }
  prove every contents: Contents {
    if is_index_of(stored, contents) {
      every segment in 0..found.size {
        is_share(contents, terms, allowance, segment, found[segment])
      }
    }
  }

  spec shares = found
  var runs = matches.concatenate(found)
  matches.rank(edit runs)
  prove every contents: Contents {
    if is_index_of(stored, contents) {
      contents.archive.is_pattern_answer(sets_of(phrase), allowance, runs)
    }
  } by {
    shares_are_in_order(contents, terms, allowance, shares)
    prove every run in runs {
      any segment in 0..shares.size { matches.has_run(shares[segment], run) }
    }

    shares_make_answer(contents, sets_of(phrase), terms, in_order, allowance, shares, runs)
  }

  runs
}

// Returns the matches that have the first term in this segment.
fn find_in(stored: Index, terms: [Term], segment: Size, allowance: Allowance) -> List<Run> {
  require terms.size > 0
  claim if succeeds { are_within(result, allowance) }
  claim every contents: Contents {
    if succeeds and are_terms_of(stored, terms, contents) {
      is_share(contents, terms, allowance, segment, result)
    }
  }

  first = terms[0]
  var partial = begin(stored, first, segment, allowance)
  for i in 1..terms.size {
    invariant every contents: Contents {
      if are_terms_of(stored, terms, contents) {
        are_hits(contents, terms[..i], allowance, segment, partial.hits)
      }
    }

    spec before = partial.hits
    add_set(stored, edit partial, terms[i].set, terms[i].offset - first.offset, allowance)
    prove every contents: Contents {
      if are_terms_of(stored, terms, contents) {
        are_hits(contents, terms[..i + 1], allowance, segment, partial.hits)
      }
    } by {
      one_more_term(contents, terms[..i], terms[i], allowance, segment, before, partial.hits)
    }
  }

  partial.runs(terms.map(term => term.offset), all => {
    (all.map(used => used.departure), all.map(used => used.word))
  })
}

// Returns the term's hits in this segment.
fn begin(stored: Index, term: Term, segment: Size, allowance: Allowance) -> Partial<Used> {
  claim if succeeds { result.is_within(allowance) }
  claim every contents: Contents {
    if succeeds and term.set.is_in(stored, contents) {
      are_hits(contents, [term], allowance, segment, result.hits)
    }
  }

  size = stored.root.segment_size
  span = Span { lowest: segment * size, highest: segment * size + size - 1 }
  wanted = Wanted { filter: Filter.open(), span }
  Partial.of(offers_among(stored, term.set, wanted, allowance), allowance)
}

// With more hits than this in a segment, hardly a block could be skipped.
const few_hits = 30_000

// Adds the set that's `distance` past the first.
fn add_set(
  stored: Index,
  edit partial: Partial<Used>,
  set: WordSet,
  distance: Int,
  allowance: Allowance,
) {
  claim if succeeds { partial.is_within(allowance) }
  claim every contents: Contents {
    if succeeds and set.is_in(stored, contents) and matches.is_in_reading_order(old partial.hits) {
      is_extension(contents.archive, set.words, distance, allowance, old partial.hits, partial.hits)
    }
  }

  if partial.hits.is_empty() { return }

  wanted = Wanted.past(partial.hits, distance, max_guides: few_hits)
  offers = offers_among(stored, set, wanted, allowance)
  partial.extend(offers, distance, allowance)
}

// Returns the set's chosen offer at each wanted place, and perhaps at a few others between them.
fn offers_among(stored: Index, set: WordSet, wanted: Wanted, budget: Allowance) -> Offers<Used> {
  claim every contents: Contents {
    if succeeds and set.is_in(stored, contents) {
      are_lowest(contents.archive, set.words, wanted, budget, result)
    }
  }

  readings = set.choose(stored, wanted, budget)
  offers = offers_of(set, readings)
  prove every contents: Contents {
    if set.is_in(stored, contents) {
      are_lowest(contents.archive, set.words, wanted, budget, offers)
    }
  } by {
    chosen_are_lowest(contents.archive, set.words, wanted, budget, readings, offers)
  }

  offers
}

fn offers_of(set: WordSet, readings: [Reading]) -> Offers<Used> {
  claim are_offers_of(result, readings)

  Offers.of(
    readings.map(reading => reading.place),
    readings.map(reading => reading.penalty),
    readings.map(reading => Used { word: set.word_of(reading), departure: reading.departure }),
  )
}
