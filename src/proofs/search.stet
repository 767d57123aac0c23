// The lemmas and the helpers of the proofs in search.stet.
part of search

spec fn are_offered(archive: Archive, terms: [Term], start: Int) -> Bool {
  every term in terms { archive.offers(term.entry.word, start + term.offset) }
}

spec fn total_of(archive: Archive, terms: [Term], start: Int) -> Int {
  terms.sum(term => archive.penalty(term.entry.word, start + term.offset))
}

// The terms match at `start`, with the first of them in this segment.
spec fn is_match_in(
  contents: Contents,
  terms: [Term],
  allowance: Int,
  segment: Int,
  start: Int,
) -> Bool {
  terms.size > 0
    and contents.first_place(segment)
      <= start + terms[0].offset
      < contents.first_place(segment) + contents.segment_size
    and are_offered(contents.archive, terms, start)
    and total_of(contents.archive, terms, start) <= allowance
}

// The runs are one segment's share of the answer.
spec fn is_share(
  contents: Contents,
  terms: [Term],
  allowance: Int,
  segment: Int,
  runs: [Run],
) -> Bool {
  matches.are_ties_in_order(runs)
    and (every run in runs {
      every start in run.starts {
        is_match_in(contents, terms, allowance, segment, start)
          and run.total == total_of(contents.archive, terms, start)
      }
    })
    and every start: Int {
      if is_match_in(contents, terms, allowance, segment, start) {
        has_match(runs, start, total_of(contents.archive, terms, start))
      }
    }
}

// The hits are those of these terms in the segment. Each is `offset` past its start.
spec fn are_hits(
  contents: Contents,
  terms: [Term],
  allowance: Int,
  segment: Int,
  offset: Int,
  hits: [Hit],
) -> Bool {
  matches.is_in_reading_order(hits)
    and (every hit in hits {
      is_match_in(contents, terms, allowance, segment, hit.place - offset)
        and hit.total == total_of(contents.archive, terms, hit.place - offset)
    })
    and every start: Int {
      if is_match_in(contents, terms, allowance, segment, start) {
        has_hit(hits, start + offset, total_of(contents.archive, terms, start))
      }
    }
}

// The search has found these terms in the contents, and has read only what they hold.
spec fn are_terms_of(stored: Index, terms: [Term], contents: Contents) -> Bool {
  every term in terms { term.is_in(stored, contents) }
}

spec fn Term.is_in(self, stored: Index, contents: Contents) -> Bool {
  contents.segment_size == stored.root.segment_size
    and contents.are_read()
    and contents.has_word(@entry.word, @shelves)
}

proof fn order_is_ignored(
  archive: Archive,
  words: [WordId],
  terms: [Term],
  in_order: [Term],
  start: Int,
) {
  require is_permutation(terms, in_order), in_order.size == words.size
  require every k, term in in_order { term.offset == k and term.entry.word == words[k] }
  claim are_offered(archive, terms, start) == archive.has_phrase(words, start)
  claim total_of(archive, terms, start) == archive.total(words, start)
}

proof fn shares_are_in_order(
  contents: Contents,
  terms: [Term],
  allowance: Int,
  shares: [List<Run>],
) {
  require contents.segment_size >= 1,
    every segment in 0..shares.size {
      is_share(contents, terms, allowance, segment, shares[segment])
    }

  claim matches.are_all_in_order(shares)
}

proof fn shares_make_answer(
  contents: Contents,
  words: [WordId],
  terms: [Term],
  in_order: [Term],
  allowance: Int,
  shares: [List<Run>],
  runs: [Run],
) {
  require is_permutation(terms, in_order), in_order.size == words.size
  require every k, term in in_order { term.offset == k and term.entry.word == words[k] }
  require terms.size > 0,
    contents.has_word(terms[0].entry.word, terms[0].shelves),
    shares.size == terms[0].shelves.size,
    contents.segment_size >= 1
  require every segment in 0..shares.size {
    is_share(contents, terms, allowance, segment, shares[segment])
  }

  require every run in runs {
    any segment in 0..shares.size { matches.has_run(shares[segment], run) }
  }

  require every segment in 0..shares.size {
    every run in shares[segment] { matches.has_run(runs, run) }
  }

  require matches.is_cheapest_first(runs), matches.are_ties_in_order(runs)
  claim contents.archive.is_answer(words, allowance, runs)

  archive = contents.archive
  prove every run in runs {
    every start in run.starts {
      archive.is_match(words, allowance, start) and run.total == archive.total(words, start)
    }
  } by {
    order_is_ignored(archive, words, terms, in_order, start)
  }

  prove every start: Int {
    if archive.is_match(words, allowance, start) {
      has_match(runs, start, archive.total(words, start))
    }
  } by {
    order_is_ignored(archive, words, terms, in_order, start)
    segment = contents.segment_of(start + terms[0].offset)
    prove 0 <= segment < shares.size
  }
}

// These are the hits that are left once the word `distance` past them has been added.
spec fn is_extension(
  archive: Archive,
  word: WordId,
  distance: Int,
  allowance: Int,
  before: [Hit],
  after: [Hit],
) -> Bool {
  matches.is_in_reading_order(after)
    and (every hit in after {
      archive.offers(word, hit.place + distance)
        and hit.total <= allowance
        and has_hit(before, hit.place, hit.total - archive.penalty(word, hit.place + distance))
    })
    and every hit in before {
      total = hit.total + archive.penalty(word, hit.place + distance)
      if archive.offers(word, hit.place + distance) and total <= allowance {
        has_hit(after, hit.place, total)
      }
    }
}

proof fn one_more_term(
  contents: Contents,
  terms: [Term],
  term: Term,
  allowance: Int,
  segment: Int,
  offset: Int,
  before: [Hit],
  after: [Hit],
) {
  require terms.size > 0, are_hits(contents, terms, allowance, segment, offset, before)
  require is_extension(
    contents.archive,
    term.entry.word,
    term.offset - offset,
    allowance,
    before,
    after,
  )
  claim are_hits(contents, terms + [term], allowance, segment, offset, after)
}

// These are offers of the word between the span's ends. They include all before `end` that are
// wanted and within the budget.
spec fn are_offers(
  archive: Archive,
  word: WordId,
  wanted: Wanted,
  budget: Int,
  end: Int,
  offers: Offers<Departure>,
) -> Bool {
  matches.are_distinct(offers.places)
    and (every i, place in offers.places {
      wanted.span.lowest <= place <= wanted.span.highest
        and place < end
        and archive.offers(word, place)
        and offers.penalties[i] == archive.penalty(word, place)
    })
    and every place: u32 {
      if place < end
          and wanted.has(place)
          and archive.offers(word, place)
          and archive.penalty(word, place) <= budget {
        any each in offers.places { each == place }
      }
    }
}
