// The lemmas and the helpers of the proofs in pattern_search.stet.
part of pattern_search

spec fn offers_any(archive: Archive, words: [WordId], place: Int) -> Bool {
  any word in words { archive.offers(word, place) }
}

spec fn cheapest(archive: Archive, words: [WordId], place: Int) -> WordId {
  opaque

  claim if offers_any(archive, words, place) {
    words.has(result) and archive.offers(result, place) and every word in words {
      if archive.offers(word, place) {
        archive.penalty(result, place) <= archive.penalty(word, place)
      }
    }
  }

  last = words.last() else return no_word
  others = words[..words.size - 1]
  if not offers_any(archive, others, place) { return last }
  other = cheapest(archive, others, place)
  is_cheaper =
    archive.offers(last, place) and archive.penalty(last, place) < archive.penalty(other, place)
  if is_cheaper { last } else { other }
}

spec fn lowest_of(archive: Archive, words: [WordId], place: Int) -> Int {
  claim result >= 0

  archive.penalty(cheapest(archive, words, place), place)
}

spec fn are_offered(archive: Archive, terms: [Term], start: Int) -> Bool {
  every term in terms { offers_any(archive, term.set.words, start + term.offset) }
}

spec fn total_of(archive: Archive, terms: [Term], start: Int) -> Int {
  terms.sum(term => lowest_of(archive, term.set.words, start + term.offset))
}

spec fn are_terms_of(stored: Index, terms: [Term], contents: Contents) -> Bool {
  every term in terms { term.set.is_in(stored, contents) }
}

// The terms match at `start`, with the first of them in this segment.
spec fn is_match_in(
  contents: Contents,
  terms: [Term],
  allowance: Int,
  segment: Int,
  start: Int,
) -> Bool {
  terms.size > 0
    and contents.first_place(segment)
      <= start + terms[0].offset
      < contents.first_place(segment) + contents.segment_size
    and are_offered(contents.archive, terms, start)
    and total_of(contents.archive, terms, start) <= allowance
}

// The runs are one segment's share of the answer.
spec fn is_share(
  contents: Contents,
  terms: [Term],
  allowance: Int,
  segment: Int,
  runs: [Run],
) -> Bool {
  matches.are_ties_in_order(runs)
    and (every run in runs {
      every start in run.starts {
        is_match_in(contents, terms, allowance, segment, start)
          and run.total == total_of(contents.archive, terms, start)
      }
    })
    and every start: Int {
      if is_match_in(contents, terms, allowance, segment, start) {
        has_match(runs, start, total_of(contents.archive, terms, start))
      }
    }
}

// The hits are those of these terms in the segment. Each is at the first term's place.
spec fn are_hits(
  contents: Contents,
  terms: [Term],
  allowance: Int,
  segment: Int,
  hits: [Hit],
) -> Bool {
  terms.size > 0
    and matches.is_in_reading_order(hits)
    and (every hit in hits {
      is_match_in(contents, terms, allowance, segment, hit.place - terms[0].offset)
        and hit.total == total_of(contents.archive, terms, hit.place - terms[0].offset)
    })
    and every start: Int {
      if is_match_in(contents, terms, allowance, segment, start) {
        has_hit(hits, start + terms[0].offset, total_of(contents.archive, terms, start))
      }
    }
}

spec fn are_offers_of(offers: Offers<Used>, readings: [Reading]) -> Bool {
  offers.places.size == readings.size and every i, reading in readings {
    offers.places[i] == reading.place and offers.penalties[i] == reading.penalty
  }
}

// At the wanted places, the offers are just the words' lowest penalties that are within the budget.
spec fn are_lowest(
  archive: Archive,
  words: [WordId],
  wanted: Wanted,
  budget: Int,
  offers: Offers<Used>,
) -> Bool {
  matches.are_distinct(offers.places)
    and (every i, place in offers.places {
      wanted.span.lowest <= place <= wanted.span.highest
        and offers_any(archive, words, place)
        and (not wanted.has(place) or offers.penalties[i] == lowest_of(archive, words, place))
    })
    and every place: u32 {
      if wanted.has(place)
          and offers_any(archive, words, place)
          and lowest_of(archive, words, place) <= budget {
        any each in offers.places { each == place }
      }
    }
}

proof fn chosen_are_lowest(
  archive: Archive,
  words: [WordId],
  wanted: Wanted,
  budget: Int,
  readings: [Reading],
  offers: Offers<Used>,
) {
  require word_sets.are_in_order(readings), are_offers_of(offers, readings)
  require word_sets.are_chosen(archive, words, wanted, budget, readings)
  claim are_lowest(archive, words, wanted, budget, offers)

  prove every place: u32 {
    if wanted.has(place)
        and offers_any(archive, words, place)
        and lowest_of(archive, words, place) <= budget {
      word_sets.has_reading(readings, place, lowest_of(archive, words, place))
    }
  }
}

// These are the hits that are left once the set `distance` past them has been added.
spec fn is_extension(
  archive: Archive,
  words: [WordId],
  distance: Int,
  allowance: Int,
  before: [Hit],
  after: [Hit],
) -> Bool {
  matches.is_in_reading_order(after)
    and (every hit in after {
      offers_any(archive, words, hit.place + distance)
        and hit.total <= allowance
        and has_hit(before, hit.place, hit.total - lowest_of(archive, words, hit.place + distance))
    })
    and every hit in before {
      total = hit.total + lowest_of(archive, words, hit.place + distance)
      if offers_any(archive, words, hit.place + distance) and total <= allowance {
        has_hit(after, hit.place, total)
      }
    }
}

proof fn one_more_term(
  contents: Contents,
  terms: [Term],
  term: Term,
  allowance: Int,
  segment: Int,
  before: [Hit],
  after: [Hit],
) {
  require terms.size > 0, are_hits(contents, terms, allowance, segment, before)
  require is_extension(
    contents.archive,
    term.set.words,
    term.offset - terms[0].offset,
    allowance,
    before,
    after,
  )
  claim are_hits(contents, terms + [term], allowance, segment, after)
}

proof fn shares_are_in_order(
  contents: Contents,
  terms: [Term],
  allowance: Int,
  shares: [List<Run>],
) {
  require contents.segment_size >= 1,
    every segment in 0..shares.size {
      is_share(contents, terms, allowance, segment, shares[segment])
    }

  claim matches.are_all_in_order(shares)
}

// The terms are those of these sets, and `in_order` has them in the phrase's order.
spec fn stand_for(terms: [Term], in_order: [Term], sets: [List<WordId>]) -> Bool {
  is_permutation(terms, in_order)
    and in_order.size == sets.size
    and sets.size <= 1 << 48
    and every k, term in in_order { term.offset == k and term.set.words == sets[k] }
}

// Where a combination is offered, the terms are too, and cost no more.
proof fn no_combination_is_cheaper(
  archive: Archive,
  sets: [List<WordId>],
  terms: [Term],
  in_order: [Term],
  words: [WordId],
  start: Int,
) {
  require stand_for(terms, in_order, sets),
    rules.is_combination(words, sets),
    archive.has_phrase(words, start)
  claim are_offered(archive, terms, start)
    and total_of(archive, terms, start) <= archive.total(words, start)

  prove every k, word in words {
    offers_any(archive, sets[k], start + k)
      and lowest_of(archive, sets[k], start + k) <= archive.penalty(word, start + k)
  }
}

// The cheapest word at each place makes a combination that has the terms' total.
proof fn total_is_lowest(
  archive: Archive,
  sets: [List<WordId>],
  terms: [Term],
  in_order: [Term],
  start: Int,
) {
  require stand_for(terms, in_order, sets), are_offered(archive, terms, start)
  claim archive.is_lowest_total(sets, start, total_of(archive, terms, start))

  best = in_order.map(term => cheapest(archive, term.set.words, start + term.offset))
  prove rules.is_combination(best, sets) and archive.has_phrase(best, start)

  // The order in which the terms are added up makes no difference.
  prove archive.total(best, start) == total_of(archive, in_order, start)
    and total_of(archive, in_order, start) == total_of(archive, terms, start)
  prove every words: List<WordId> {
    if rules.is_combination(words, sets) and archive.has_phrase(words, start) {
      total_of(archive, terms, start) <= archive.total(words, start)
    }
  } by {
    no_combination_is_cheaper(archive, sets, terms, in_order, words, start)
  }
}

proof fn shares_make_answer(
  contents: Contents,
  sets: [List<WordId>],
  terms: [Term],
  in_order: [Term],
  allowance: Int,
  shares: [List<Run>],
  runs: [Run],
) {
  require stand_for(terms, in_order, sets), terms.size > 0, contents.segment_size >= 1
  require every (word, place), _ in contents.archive.penalties {
    if terms[0].set.words.has(word) { 0 <= place < contents.first_place(shares.size) }
  }

  require every segment in 0..shares.size {
    is_share(contents, terms, allowance, segment, shares[segment])
  }

  require every run in runs {
    any segment in 0..shares.size { matches.has_run(shares[segment], run) }
  }

  require every segment in 0..shares.size {
    every run in shares[segment] { matches.has_run(runs, run) }
  }

  require matches.is_cheapest_first(runs), matches.are_ties_in_order(runs)
  claim contents.archive.is_pattern_answer(sets, allowance, runs)

  archive = contents.archive
  prove every run in runs {
    every start in run.starts {
      run.total <= allowance and archive.is_lowest_total(sets, start, run.total)
    }
  } by {
    prove are_offered(archive, terms, start)
      and run.total == total_of(archive, terms, start)
      and run.total <= allowance
    total_is_lowest(archive, sets, terms, in_order, start)
  }

  prove every words: List<WordId> {
    every start: Int {
      if rules.is_combination(words, sets) and archive.is_match(words, allowance, start) {
        rules.has_start(runs, start)
      }
    }
  } by {
    no_combination_is_cheaper(archive, sets, terms, in_order, words, start)
    segment = contents.segment_of(start + terms[0].offset)
    prove 0 <= segment < shares.size
    prove has_match(runs, start, total_of(archive, terms, start))
  }
}
