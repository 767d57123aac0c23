// Finds a phrase by intersecting its words' lists.
//
// The rarest word proposes where the phrase may be, a segment at a time. Each other word, from the
// rarest up, then drops the places that it doesn't fit, and skips through its own lists to do so.
import cores
import ./bad_index { BadIndex }
import ./blocks { SegmentStart, Unpacker, WordId }
import ./index { Index }
import ./lists { Contents, Request }
import ./matches { Allowance, Hit, Offers, Partial, Run, are_within, has_hit, has_match }
import ./parts { Part }
import ./rules { Archive }
import ./scans
import ./shelves
import ./vocabulary { Entry }
import ./wanted { Filter, Span, Wanted }

// Returns the phrase's words, or none if the archive never offers one of them.
pub fn look_up(stored: Index, spellings: [Str]) -> List<Entry>? {
  var phrase = List<Entry>()
  for spelling in spellings { phrase.push(try stored.look_up(spelling)) }
  phrase
}

// One word of the phrase, with its shelf in each segment.
data Term { offset: Size, entry: Entry, shelves: List<Part> }

// Starting the other cores takes about as long as reading this many postings.
const few_postings = 400_000

// All that's been read from the index so far agrees with these contents.
pub spec fn is_index_of(stored: Index, contents: Contents) -> Bool {
  contents.segment_size == stored.root.segment_size
    and contents.are_read()
    and every Index.shelves_of(_, word) returned shelves { contents.has_word(word, shelves) }
}

// Returns every match, with lower penalties first, and then in reading order.
pub fn find(stored: Index, phrase: [Entry], allowance: Allowance) -> List<Run> {
  require phrase.size > 0
  claim never uses files except [files.read]
  claim if succeeds {
    matches.is_cheapest_first(result) and are_within(result, allowance)
  }

  claim every contents: Contents {
    if succeeds and is_index_of(stored, contents) {
      contents.archive.is_answer(phrase.map(entry => entry.word), allowance, result)
    }
  }

  var terms = List<Term>()
  for offset, entry in phrase {
    invariant terms.size == offset
      and every k, term in terms { term.offset == k and term.entry == phrase[k] }
    invariant every contents: Contents {
      if is_index_of(stored, contents) {
        every term in terms { contents.has_word(term.entry.word, term.shelves) }
      }
    }

    terms.push(Term { offset, entry, shelves: stored.shelves_of(entry.word) })
  }

  spec in_order = terms
  terms.sort_by(term => term.entry.place_count)
  prove is_permutation(terms, in_order)
  prove every contents: Contents {
    if is_index_of(stored, contents) {
      every term in terms { contents.has_word(term.entry.word, term.shelves) }
    }
  }

  prove terms.size > 1 or terms[0].offset == 0

  segments = List.filled_by(terms[0].shelves.size, segment => segment)
  found = if estimate_postings(terms) <= few_postings {
    segments.map(segment => find_in(stored, terms, segment, allowance))
  } else {
    cores.map(segments, segment => find_in(stored, terms, segment, allowance))
  }

  prove found.size == terms[0].shelves.size
  prove every i in 0..found.size { are_within(found[i], allowance) }
  prove every contents: Contents {
    if is_index_of(stored, contents) {
      every segment in 0..found.size {
        is_share(contents, terms, allowance, segment, found[segment])
      }
    }
  }

  spec shares = found
  var runs = matches.concatenate(found)
  matches.rank(edit runs)
  prove every contents: Contents {
    if is_index_of(stored, contents) {
      contents.archive.is_answer(phrase.map(entry => entry.word), allowance, runs)
    }
  } by {
    words = phrase.map(entry => entry.word)
    shares_are_in_order(contents, terms, allowance, shares)
    prove every run in runs {
      any segment in 0..shares.size { matches.has_run(shares[segment], run) }
    }

    prove every segment in 0..shares.size {
      every run in shares[segment] { matches.has_run(runs, run) }
    }

    shares_make_answer(contents, words, terms, in_order, allowance, shares, runs)
  }

  runs
}

spec fn are_offered(archive: Archive, terms: [Term], start: Int) -> Bool {
  every term in terms { archive.offers(term.entry.word, start + term.offset) }
}

spec fn total_of(archive: Archive, terms: [Term], start: Int) -> Int {
  terms.sum(term => archive.penalty(term.entry.word, start + term.offset))
}

// The terms match at `start`, with the first of them in this segment.
spec fn is_match_in(
  contents: Contents,
  terms: [Term],
  allowance: Int,
  segment: Int,
  start: Int,
) -> Bool {
  terms.size > 0
    and contents.first_place(segment)
      <= start + terms[0].offset
      < contents.first_place(segment) + contents.segment_size
    and are_offered(contents.archive, terms, start)
    and total_of(contents.archive, terms, start) <= allowance
}

// The runs are one segment's share of the answer.
spec fn is_share(
  contents: Contents,
  terms: [Term],
  allowance: Int,
  segment: Int,
  runs: [Run],
) -> Bool {
  matches.are_ties_in_order(runs)
    and (every run in runs {
      every start in run.starts {
        is_match_in(contents, terms, allowance, segment, start)
          and run.total == total_of(contents.archive, terms, start)
      }
    })
    and every start: Int {
      if is_match_in(contents, terms, allowance, segment, start) {
        has_match(runs, start, total_of(contents.archive, terms, start))
      }
    }
}

// The hits are those of these terms in the segment. Each is `offset` past its start.
spec fn are_hits(
  contents: Contents,
  terms: [Term],
  allowance: Int,
  segment: Int,
  offset: Int,
  hits: [Hit],
) -> Bool {
  matches.is_in_reading_order(hits)
    and (every hit in hits {
      is_match_in(contents, terms, allowance, segment, hit.place - offset)
        and hit.total == total_of(contents.archive, terms, hit.place - offset)
    })
    and every start: Int {
      if is_match_in(contents, terms, allowance, segment, start) {
        has_hit(hits, start + offset, total_of(contents.archive, terms, start))
      }
    }
}

// The search has found these terms in the contents, and has read only what they hold.
spec fn are_terms_of(stored: Index, terms: [Term], contents: Contents) -> Bool {
  every term in terms { term.is_in(stored, contents) }
}

spec fn Term.is_in(self, stored: Index, contents: Contents) -> Bool {
  contents.segment_size == stored.root.segment_size
    and contents.are_read()
    and contents.has_word(@entry.word, @shelves)
}

proof fn order_is_ignored(
  archive: Archive,
  words: [WordId],
  terms: [Term],
  in_order: [Term],
  start: Int,
) {
  require is_permutation(terms, in_order), in_order.size == words.size
  require every k, term in in_order { term.offset == k and term.entry.word == words[k] }
  claim are_offered(archive, terms, start) == archive.has_phrase(words, start)
  claim total_of(archive, terms, start) == archive.total(words, start)
}

proof fn shares_are_in_order(
  contents: Contents,
  terms: [Term],
  allowance: Int,
  shares: [List<Run>],
) {
  require contents.segment_size >= 1,
    every segment in 0..shares.size {
      is_share(contents, terms, allowance, segment, shares[segment])
    }

  claim matches.are_all_in_order(shares)
}

proof fn shares_make_answer(
  contents: Contents,
  words: [WordId],
  terms: [Term],
  in_order: [Term],
  allowance: Int,
  shares: [List<Run>],
  runs: [Run],
) {
  require is_permutation(terms, in_order), in_order.size == words.size
  require every k, term in in_order { term.offset == k and term.entry.word == words[k] }
  require terms.size > 0,
    contents.has_word(terms[0].entry.word, terms[0].shelves),
    shares.size == terms[0].shelves.size,
    contents.segment_size >= 1
  require every segment in 0..shares.size {
    is_share(contents, terms, allowance, segment, shares[segment])
  }

  require every run in runs {
    any segment in 0..shares.size { matches.has_run(shares[segment], run) }
  }

  require every segment in 0..shares.size {
    every run in shares[segment] { matches.has_run(runs, run) }
  }

  require matches.is_cheapest_first(runs), matches.are_ties_in_order(runs)
  claim contents.archive.is_answer(words, allowance, runs)

  archive = contents.archive
  prove every run in runs {
    every start in run.starts {
      archive.is_match(words, allowance, start) and run.total == archive.total(words, start)
    }
  } by {
    order_is_ignored(archive, words, terms, in_order, start)
  }

  prove every start: Int {
    if archive.is_match(words, allowance, start) {
      has_match(runs, start, archive.total(words, start))
    }
  } by {
    order_is_ignored(archive, words, terms, in_order, start)
    segment = contents.segment_of(start + terms[0].offset)
    prove 0 <= segment < shares.size
  }
}

// After the first two words there are usually few places left. A word by itself matches at every
// place, and printing one takes far longer than reading it.
fn estimate_postings(terms: [Term]) -> Int {
  rarest = Int(terms[0].entry.place_count)
  second = terms.get(1) else return 20 * rarest
  3 * rarest + min(Int(second.entry.place_count), rarest * 1000)
}

// Returns the matches that have the rarest word in this segment.
fn find_in(stored: Index, terms: [Term], segment: Size, allowance: Allowance) -> List<Run> {
  proved require terms.size > 1 or (terms.size == 1 and terms[0].offset == 0)
  claim if succeeds { are_within(result, allowance) }
  claim every contents: Contents {
    if succeeds and are_terms_of(stored, terms, contents) {
      is_share(contents, terms, allowance, segment, result)
    }
  }

  var unpacker = Unpacker.new()
  if terms.size == 1 {
    return find_word(stored, terms, segment, allowance, edit unpacker)
  }

  var (partial, offsets) = find_pair(stored, terms[..2], segment, allowance, edit unpacker)
  first_offset = offsets[0]
  for i in 2..terms.size {
    invariant partial.is_within(allowance) and offsets.size > 0 and offsets[0] == first_offset
    invariant every contents: Contents {
      if are_terms_of(stored, terms, contents) {
        are_hits(contents, terms[..i], allowance, segment, first_offset, partial.hits)
      }
    }

    spec before = partial.hits
    add_word(
      stored,
      edit partial,
      terms[i],
      terms[i].offset - first_offset,
      allowance,
      edit unpacker,
    )
    offsets.push(terms[i].offset)
    prove every contents: Contents {
      if are_terms_of(stored, terms, contents) {
        are_hits(contents, terms[..i + 1], allowance, segment, first_offset, partial.hits)
      }
    } by {
      one_more_term(
        contents,
        terms[..i],
        terms[i],
        allowance,
        segment,
        first_offset,
        before,
        partial.hits,
      )
    }
  }

  partial.runs(offsets)
}

inline fn find_word(
  stored: Index,
  terms: [Term],
  segment: Size,
  allowance: Allowance,
  edit unpacker: Unpacker,
) -> List<Run> {
  proved require terms.size == 1 and terms[0].offset == 0
  claim if succeeds { are_within(result, allowance) }
  claim every contents: Contents {
    if succeeds and are_terms_of(stored, terms, contents) {
      is_share(contents, terms, allowance, segment, result)
    }
  }

  request = terms[0].request(stored, segment, allowance, Span.everywhere())
  scans.runs_of(stored.file, request, edit unpacker)
}

// Joins the two rarest words. Returns their hits, and their offsets in the order that they were
// added.
inline fn find_pair(
  stored: Index,
  terms: [Term],
  segment: Size,
  allowance: Allowance,
  edit unpacker: Unpacker,
) -> (Partial, List<Size>) {
  require terms.size == 2
  claim if succeeds { result.0.is_within(allowance) and result.1.size > 0 }
  claim every contents: Contents {
    if succeeds and are_terms_of(stored, terms, contents) {
      are_hits(contents, terms, allowance, segment, result.1[0], result.0.hits)
    }
  }

  (rarest, second) = (terms[0], terms[1])
  request = rarest.request(stored, segment, allowance, Span.everywhere())
  distance = second.offset - rarest.offset
  if rarest.usual_count() < max(second.usual_count() / blocks.max_count, few_places) {
    var partial = Partial.of(scans.all(stored.file, request, edit unpacker), allowance)
    spec before = partial.hits
    add_word(stored, edit partial, second, distance, allowance, edit unpacker)
    prove every contents: Contents {
      if are_terms_of(stored, terms, contents) {
        are_hits(contents, terms, allowance, segment, rarest.offset, partial.hits)
      }
    } by {
      one_more_term(
        contents,
        [rarest],
        second,
        allowance,
        segment,
        rarest.offset,
        before,
        partial.hits,
      )
    }

    return (partial, [rarest.offset, second.offset])
  }

  // There are too many places to sort, or for any block to be skipped. So the second word goes
  // first, at just the places where the rarest may be beside it.
  wanted = scans.places_past(stored.file, request, rarest.usual_count(), distance, edit unpacker)
  var partial =
    Partial.of(offers_among(stored, second, wanted, allowance, edit unpacker), allowance)
  spec before = partial.hits
  add_word(stored, edit partial, rarest, -distance, allowance, edit unpacker)
  prove every contents: Contents {
    if are_terms_of(stored, terms, contents) {
      are_hits(contents, terms, allowance, segment, second.offset, partial.hits)
    }
  } by {
    archive = contents.archive
    prove request.is_in(contents) and request.first_place == contents.first_place(segment)
    prove every start: Int {
      total_of(archive, terms, start)
        == archive.penalty(rarest.entry.word, start + rarest.offset)
          + archive.penalty(second.entry.word, start + second.offset)
    }

    prove every hit in before {
      archive.offers(second.entry.word, hit.place)
        and hit.total == archive.penalty(second.entry.word, hit.place)
        and request.is_over(contents, hit.place - distance)
    }

    prove every start: Int {
      if is_match_in(contents, terms, allowance, segment, start) {
        has_hit(
          before,
          start + second.offset,
          archive.penalty(second.entry.word, start + second.offset),
        )
      }
    } by {
      prove archive.offers(rarest.entry.word, start + rarest.offset)
        and archive.offers(second.entry.word, start + second.offset)
      prove 0 <= start + second.offset < 1 << 32 and wanted.has(u32(start + second.offset))
    }
  }

  (partial, [second.offset, rarest.offset])
}

// These are the hits that are left once the word `distance` past them has been added.
spec fn is_extension(
  archive: Archive,
  word: WordId,
  distance: Int,
  allowance: Int,
  before: [Hit],
  after: [Hit],
) -> Bool {
  matches.is_in_reading_order(after)
    and (every hit in after {
      archive.offers(word, hit.place + distance)
        and hit.total <= allowance
        and has_hit(before, hit.place, hit.total - archive.penalty(word, hit.place + distance))
    })
    and every hit in before {
      total = hit.total + archive.penalty(word, hit.place + distance)
      if archive.offers(word, hit.place + distance) and total <= allowance {
        has_hit(after, hit.place, total)
      }
    }
}

proof fn one_more_term(
  contents: Contents,
  terms: [Term],
  term: Term,
  allowance: Int,
  segment: Int,
  offset: Int,
  before: [Hit],
  after: [Hit],
) {
  require terms.size > 0, are_hits(contents, terms, allowance, segment, offset, before)
  require is_extension(
    contents.archive,
    term.entry.word,
    term.offset - offset,
    allowance,
    before,
    after,
  )
  claim are_hits(contents, terms + [term], allowance, segment, offset, after)
}

// Sorting this many takes no longer than reading them again.
const few_places = 1000

// How many places it has in a segment.
fn Term.usual_count(self) -> Size { @entry.place_count / @shelves.size }

fn add_word(
  stored: Index,
  edit partial: Partial,
  term: Term,
  distance: Int,
  allowance: Allowance,
  edit unpacker: Unpacker,
) {
  claim if succeeds { partial.is_within(allowance) }
  claim every contents: Contents {
    if succeeds and term.is_in(stored, contents) and matches.is_in_reading_order(old partial.hits) {
      is_extension(
        contents.archive,
        term.entry.word,
        distance,
        allowance,
        old partial.hits,
        partial.hits,
      )
    }
  }

  hits = partial.hits[..]
  if hits.is_empty() { return }

  var filter = Filter.new(hits.size)
  filter.add(hits.size, distance, i => hits[i].place)
  (lowest, highest) = (hits[0].place + distance, hits[hits.size - 1].place + distance)
  wanted = Wanted { filter, span: Span { lowest, highest, hits, distance } }

  // The word can cost no more than the cheapest hit has left.
  spent = hits.min_by(hit => hit.total)?.total else 0
  offers = offers_among(stored, term, wanted, allowance - spent, edit unpacker)
  partial.extend(offers, distance, allowance)
}

// Returns the word's offers at the wanted places, and perhaps at a few others between them.
fn offers_among(
  stored: Index,
  term: Term,
  wanted: Wanted,
  budget: Allowance,
  edit unpacker: Unpacker,
) -> Offers {
  claim every contents: Contents {
    if succeeds and term.is_in(stored, contents) {
      are_offers(contents.archive, term.entry.word, wanted, budget, 1 << 32, result)
    }
  }

  var offers = Offers.new()
  size = stored.root.segment_size
  (first, end) =
    (max(wanted.span.lowest, 0) / size, min(wanted.span.highest / size + 1, term.shelves.size))
  for segment in first..end {
    invariant every contents: Contents {
      if term.is_in(stored, contents) {
        are_offers(contents.archive, term.entry.word, wanted, budget, segment * size, offers)
      }
    }

    request = term.request(stored, segment, budget, wanted.span)
    more = scans.admitted(stored.file, request, wanted.filter, edit unpacker)
    prove every contents: Contents {
      if term.is_in(stored, contents) { request.is_in(contents) }
    }

    prove (segment + 1) * size == request.first_place + size
    offers.append(more)
  }

  offers
}

// These are offers of the word between the span's ends. They include all before `end` that are
// wanted and within the budget.
spec fn are_offers(
  archive: Archive,
  word: WordId,
  wanted: Wanted,
  budget: Int,
  end: Int,
  offers: Offers,
) -> Bool {
  matches.are_distinct(offers.places)
    and (every i, place in offers.places {
      wanted.span.lowest <= place <= wanted.span.highest
        and place < end
        and archive.offers(word, place)
        and offers.penalties[i] == archive.penalty(word, place)
    })
    and every place: u32 {
      if place < end
          and wanted.has(place)
          and archive.offers(word, place)
          and archive.penalty(word, place) <= budget {
        any each in offers.places { each == place }
      }
    }
}

inline fn Term.request(
  self,
  stored: Index,
  segment: Size,
  budget: Allowance,
  span: Span,
) -> Request {
  first_place = SegmentStart.of(segment * stored.root.segment_size) else fail BadIndex.malformed
  Request { word: @entry.word, shelf: @shelves[segment], first_place, budget, span }
}
