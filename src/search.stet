// Finds a phrase by intersecting its words' lists.
//
// The rarest word proposes where the phrase may be, a segment at a time. Each other word, from the
// rarest up, then drops the places that it doesn't fit, and skips through its own lists to do so.
part proofs/search

import cores
import ./bad_index { BadIndex }
import ./blocks { SegmentStart, Unpacker, WordId }
import ./index { Index }
import ./lists { Contents, Request }
import ./matches { Allowance, Departure, Hit, Offers, Partial, Run, are_within, has_hit, has_match }
import ./parts { Part }
import ./rules { Archive }
import ./scans
import ./shelves
import ./vocabulary { Entry }
import ./wanted { Span, Wanted }

// Returns the phrase's words, or none if the archive never offers one of them.
pub fn look_up(stored: Index, spellings: [Str]) -> List<Entry>? {
  var phrase = List<Entry>()
  for spelling in spellings { phrase.push(try stored.look_up(spelling)) }
  phrase
}

// One word of the phrase, with its shelf in each segment.
data Term { offset: Size, entry: Entry, shelves: List<Part> }

// Starting the other cores takes about as long as reading this many postings.
const few_postings = 400_000

// All that's been read from the index so far agrees with these contents.
pub spec fn is_index_of(stored: Index, contents: Contents) -> Bool {
  contents.segment_size == stored.root.segment_size
    and contents.are_read()
    and every Index.shelves_of(_, word) returned shelves { contents.has_word(word, shelves) }
}

// Returns every match, with lower penalties first, and then in reading order.
pub fn find(stored: Index, phrase: [Entry], allowance: Allowance) -> List<Run> {
  require phrase.size > 0
  claim never uses files except [files.read]
  claim if succeeds {
    matches.is_cheapest_first(result) and are_within(result, allowance)
  }

  // That a build writes such contents is only tested (lists.tests), and so are the departures.
  claim every contents: Contents {
    if succeeds and is_index_of(stored, contents) {
      contents.archive.is_answer(phrase.map(entry => entry.word), allowance, result)
    }
  }

  var terms = List<Term>()
  for offset, entry in phrase {
    invariant terms.size == offset
      and every k, term in terms { term.offset == k and term.entry == phrase[k] }
    invariant every contents: Contents {
      if is_index_of(stored, contents) {
        every term in terms { contents.has_word(term.entry.word, term.shelves) }
      }
    }

    terms.push(Term { offset, entry, shelves: stored.shelves_of(entry.word) })
  }

  spec in_order = terms
  terms.sort_by(term => term.entry.place_count)
  prove is_permutation(terms, in_order)
  prove every contents: Contents {
    if is_index_of(stored, contents) {
      every term in terms { contents.has_word(term.entry.word, term.shelves) }
    }
  }

  prove terms.size > 1 or terms[0].offset == 0

  segments = List.filled_by(terms[0].shelves.size, segment => segment)
  found = if estimate_postings(terms) <= few_postings {
    segments.map(segment => find_in(stored, terms, segment, allowance))
  } else {
    cores.map(segments, segment => find_in(stored, terms, segment, allowance))
  }

  prove found.size == terms[0].shelves.size
  prove every i in 0..found.size { are_within(found[i], allowance) }
  prove every contents: Contents {
    if is_index_of(stored, contents) {
      every segment in 0..found.size {
        is_share(contents, terms, allowance, segment, found[segment])
      }
    }
  }

  spec shares = found
  var runs = matches.concatenate(found)
  matches.rank(edit runs)
  prove every contents: Contents {
    if is_index_of(stored, contents) {
      contents.archive.is_answer(phrase.map(entry => entry.word), allowance, runs)
    }
  } by {
    words = phrase.map(entry => entry.word)
    shares_are_in_order(contents, terms, allowance, shares)
    prove every run in runs {
      any segment in 0..shares.size { matches.has_run(shares[segment], run) }
    }

    prove every segment in 0..shares.size {
      every run in shares[segment] { matches.has_run(runs, run) }
    }

    shares_make_answer(contents, words, terms, in_order, allowance, shares, runs)
  }

  runs
}

// After the first two words there are usually few places left. A word by itself matches at every
// place, and printing one takes far longer than reading it.
fn estimate_postings(terms: [Term]) -> Int {
  rarest = Int(terms[0].entry.place_count)
  second = terms.get(1) else return 20 * rarest
  3 * rarest + min(Int(second.entry.place_count), rarest * 1000)
}

// Returns the matches that have the rarest word in this segment.
fn find_in(stored: Index, terms: [Term], segment: Size, allowance: Allowance) -> List<Run> {
  proved require terms.size > 1 or (terms.size == 1 and terms[0].offset == 0)
  claim if succeeds { are_within(result, allowance) }
  claim every contents: Contents {
    if succeeds and are_terms_of(stored, terms, contents) {
      is_share(contents, terms, allowance, segment, result)
    }
  }

  var unpacker = Unpacker.new()
  if terms.size == 1 {
    return find_word(stored, terms, segment, allowance, edit unpacker)
  }

  var (partial, offsets) = find_pair(stored, terms[..2], segment, allowance, edit unpacker)
  first_offset = offsets[0]
  for i in 2..terms.size {
    invariant partial.is_within(allowance) and offsets.size > 0 and offsets[0] == first_offset
    invariant every contents: Contents {
      if are_terms_of(stored, terms, contents) {
        are_hits(contents, terms[..i], allowance, segment, first_offset, partial.hits)
      }
    }

    spec before = partial.hits
    add_word(
      stored,
      edit partial,
      terms[i],
      terms[i].offset - first_offset,
      allowance,
      edit unpacker,
    )
    offsets.push(terms[i].offset)
    prove every contents: Contents {
      if are_terms_of(stored, terms, contents) {
        are_hits(contents, terms[..i + 1], allowance, segment, first_offset, partial.hits)
      }
    } by {
      one_more_term(
        contents,
        terms[..i],
        terms[i],
        allowance,
        segment,
        first_offset,
        before,
        partial.hits,
      )
    }
  }

  partial.runs(offsets, departures => (matches.unless_none(departures), []))
}

inline fn find_word(
  stored: Index,
  terms: [Term],
  segment: Size,
  allowance: Allowance,
  edit unpacker: Unpacker,
) -> List<Run> {
  proved require terms.size == 1 and terms[0].offset == 0
  claim if succeeds { are_within(result, allowance) }
  claim every contents: Contents {
    if succeeds and are_terms_of(stored, terms, contents) {
      is_share(contents, terms, allowance, segment, result)
    }
  }

  request = terms[0].request(stored, segment, allowance, Span.everywhere())
  scans.runs_of(stored.file, request, edit unpacker)
}

// Joins the two rarest words. Returns their hits, and their offsets in the order that they were
// added.
inline fn find_pair(
  stored: Index,
  terms: [Term],
  segment: Size,
  allowance: Allowance,
  edit unpacker: Unpacker,
) -> (Partial<Departure>, List<Size>) {
  require terms.size == 2
  claim if succeeds { result.0.is_within(allowance) and result.1.size > 0 }
  claim every contents: Contents {
    if succeeds and are_terms_of(stored, terms, contents) {
      are_hits(contents, terms, allowance, segment, result.1[0], result.0.hits)
    }
  }

  (rarest, second) = (terms[0], terms[1])
  request = rarest.request(stored, segment, allowance, Span.everywhere())
  distance = second.offset - rarest.offset
  if rarest.usual_count() < max(second.usual_count() / blocks.max_count, few_places) {
    var partial = Partial.of(scans.all(stored.file, request, edit unpacker), allowance)
    spec before = partial.hits
    add_word(stored, edit partial, second, distance, allowance, edit unpacker)
    prove every contents: Contents {
      if are_terms_of(stored, terms, contents) {
        are_hits(contents, terms, allowance, segment, rarest.offset, partial.hits)
      }
    } by {
      one_more_term(
        contents,
        [rarest],
        second,
        allowance,
        segment,
        rarest.offset,
        before,
        partial.hits,
      )
    }

    return (partial, [rarest.offset, second.offset])
  }

  // There are too many places to sort, or for any block to be skipped. So the second word goes
  // first, at just the places where the rarest may be beside it.
  wanted = scans.places_past(stored.file, request, rarest.usual_count(), distance, edit unpacker)
  var partial =
    Partial.of(offers_among(stored, second, wanted, allowance, edit unpacker), allowance)
  spec before = partial.hits
  add_word(stored, edit partial, rarest, -distance, allowance, edit unpacker)
  prove every contents: Contents {
    if are_terms_of(stored, terms, contents) {
      are_hits(contents, terms, allowance, segment, second.offset, partial.hits)
    }
  } by {
    archive = contents.archive
    prove request.is_in(contents) and request.first_place == contents.first_place(segment)
    prove every start: Int {
      total_of(archive, terms, start)
        == archive.penalty(rarest.entry.word, start + rarest.offset)
          + archive.penalty(second.entry.word, start + second.offset)
    }

    prove every hit in before {
      archive.offers(second.entry.word, hit.place)
        and hit.total == archive.penalty(second.entry.word, hit.place)
        and request.is_over(contents, hit.place - distance)
    }

    prove every start: Int {
      if is_match_in(contents, terms, allowance, segment, start) {
        has_hit(
          before,
          start + second.offset,
          archive.penalty(second.entry.word, start + second.offset),
        )
      }
    } by {
      prove archive.offers(rarest.entry.word, start + rarest.offset)
        and archive.offers(second.entry.word, start + second.offset)
      prove 0 <= start + second.offset < 1 << 32 and wanted.has(u32(start + second.offset))
    }
  }

  (partial, [second.offset, rarest.offset])
}

// Sorting this many takes no longer than reading them again.
const few_places = 1000

// How many places it has in a segment.
fn Term.usual_count(self) -> Size { @entry.place_count / @shelves.size }

fn add_word(
  stored: Index,
  edit partial: Partial<Departure>,
  term: Term,
  distance: Int,
  allowance: Allowance,
  edit unpacker: Unpacker,
) {
  claim if succeeds { partial.is_within(allowance) }
  claim every contents: Contents {
    if succeeds and term.is_in(stored, contents) and matches.is_in_reading_order(old partial.hits) {
      is_extension(
        contents.archive,
        term.entry.word,
        distance,
        allowance,
        old partial.hits,
        partial.hits,
      )
    }
  }

  if partial.hits.is_empty() { return }

  // The word can cost no more than the cheapest hit has left.
  spent = partial.hits.min_by(hit => hit.total)?.total else 0
  wanted = Wanted.past(partial.hits, distance)
  offers = offers_among(stored, term, wanted, allowance - spent, edit unpacker)
  partial.extend(offers, distance, allowance)
}

// Returns the word's offers at the wanted places, and perhaps at a few others between them.
fn offers_among(
  stored: Index,
  term: Term,
  wanted: Wanted,
  budget: Allowance,
  edit unpacker: Unpacker,
) -> Offers<Departure> {
  claim every contents: Contents {
    if succeeds and term.is_in(stored, contents) {
      are_offers(contents.archive, term.entry.word, wanted, budget, 1 << 32, result)
    }
  }

  var offers = Offers<Departure>.new()
  size = stored.root.segment_size
  (first, end) =
    (max(wanted.span.lowest, 0) / size, min(wanted.span.highest / size + 1, term.shelves.size))
  for segment in first..end {
    invariant every contents: Contents {
      if term.is_in(stored, contents) {
        are_offers(contents.archive, term.entry.word, wanted, budget, segment * size, offers)
      }
    }

    request = term.request(stored, segment, budget, wanted.span)
    more = scans.admitted(stored.file, request, wanted.filter, edit unpacker)
    prove every contents: Contents {
      if term.is_in(stored, contents) { request.is_in(contents) }
    }

    prove (segment + 1) * size == request.first_place + size
    offers.append(more)
  }

  offers
}

inline fn Term.request(
  self,
  stored: Index,
  segment: Size,
  budget: Allowance,
  span: Span,
) -> Request {
  first_place = SegmentStart.of(segment * stored.root.segment_size) else fail BadIndex.malformed
  Request { word: @entry.word, shelf: @shelves[segment], first_place, budget, span }
}
