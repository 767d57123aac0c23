// The spec's rules, in words that know nothing of the index.
import ./blocks { WordId }
import ./matches { Run, are_ties_in_order, has_match, is_cheapest_first }

// The penalty of each word at each place that offers it. Places are numbered in reading order.
pub spec data Archive { penalties: SpecMap<(WordId, Int), Size> }

pub spec fn Archive.offers(self, word: WordId, place: Int) -> Bool { @penalties.has((word, place)) }

pub spec fn Archive.penalty(self, word: WordId, place: Int) -> Int {
  claim result >= 0

  @penalties.get((word, place)) else 0
}

// Consecutive places from `start` on offer the words, one each.
pub spec fn Archive.has_phrase(self, words: [WordId], start: Int) -> Bool {
  every k, word in words { @offers(word, start + k) }
}

pub spec fn Archive.total(self, words: [WordId], start: Int) -> Int {
  range_list(0, words.size).sum(k => @penalty(words[k], start + k))
}

pub spec fn Archive.is_match(self, words: [WordId], allowance: Int, start: Int) -> Bool {
  @has_phrase(words, start) and @total(words, start) <= allowance
}

// The runs have each match once, with its total, and nothing else. Lower totals come first, and
// ties are in reading order.
pub spec fn Archive.is_answer(self, words: [WordId], allowance: Int, runs: [Run]) -> Bool {
  (every run in runs {
    every start in run.starts {
      @is_match(words, allowance, start) and run.total == @total(words, start)
    }
  })
    and (every start: Int {
      if @is_match(words, allowance, start) { has_match(runs, start, @total(words, start)) }
    })
    and is_cheapest_first(runs)
    and are_ties_in_order(runs)
}

// What a search found at a higher allowance has all that it found at `low`, and only dearer matches
// besides.
pub spec fn only_adds(low: Int, before: [Run], after: [Run]) -> Bool {
  (every run in before {
    every start in run.starts { run.total <= low and has_match(after, start, run.total) }
  })
    and every run in after {
      every start in run.starts { run.total > low or has_match(before, start, run.total) }
    }
}

// Raising the allowance never loses a result, or changes its total.
pub proof fn raising_loses_nothing(
  archive: Archive,
  words: [WordId],
  low: Int,
  high: Int,
  before: [Run],
  after: [Run],
) {
  require low <= high, archive.is_answer(words, low, before), archive.is_answer(words, high, after)
  claim only_adds(low, before, after)
}

// If two of the phrase's words are only offered as rivals at one place, nothing is found.
pub proof fn rivals_are_not_neighbors(
  archive: Archive,
  words: [WordId],
  i: Int,
  j: Int,
  place: Int,
  allowance: Int,
  runs: [Run],
) {
  require 0 <= i < j < words.size, archive.is_answer(words, allowance, runs)
  require every (word, other), _ in archive.penalties {
    if word == words[i] or word == words[j] { other == place }
  }

  claim every run in runs { run.starts.size == 0 }

  prove every run in runs {
    if run.starts.size > 0 {
      archive.offers(words[i], run.starts[0] + i) and archive.offers(words[j], run.starts[0] + j)
    }
  }
}

// From here on, each of a phrase's `sets` has the words that one pattern fits.
pub spec fn is_combination(words: [WordId], sets: [List<WordId>]) -> Bool {
  words.size == sets.size and every k, word in words { sets[k].has(word) }
}

// Some combination of the words is offered from `start` on with this total, and none with less.
pub spec fn Archive.is_lowest_total(self, sets: [List<WordId>], start: Int, total: Int) -> Bool {
  (any words: List<WordId> {
    is_combination(words, sets) and @has_phrase(words, start) and @total(words, start) == total
  })
    and every words: List<WordId> {
      if is_combination(words, sets) and @has_phrase(words, start) { total <= @total(words, start) }
    }
}

// The runs have each start at which any combination is a match, with the lowest of their totals,
// and nothing else. They're in the same order as a plain search's, so no start is there twice.
pub spec fn Archive.is_pattern_answer(
  self,
  sets: [List<WordId>],
  allowance: Int,
  runs: [Run],
) -> Bool {
  (every run in runs {
    every start in run.starts {
      run.total <= allowance and @is_lowest_total(sets, start, run.total)
    }
  })
    and (every words: List<WordId> {
      every start: Int {
        if is_combination(words, sets) and @is_match(words, allowance, start) {
          has_start(runs, start)
        }
      }
    })
    and is_cheapest_first(runs)
    and are_ties_in_order(runs)
}

pub spec fn has_start(runs: [Run], start: Int) -> Bool {
  any run in runs { has_match(runs, start, run.total) }
}

// A starting place gives at most one line, however many of the combinations are offered there.
pub proof fn no_start_is_repeated(
  archive: Archive,
  sets: [List<WordId>],
  allowance: Int,
  runs: [Run],
) {
  require archive.is_pattern_answer(sets, allowance, runs)
  claim every run in runs { matches.are_distinct(run.starts) }
  claim every j in 0..runs.size {
    every i in 0..j {
      every start in runs[i].starts { not runs[j].starts.has(start) }
    }
  }
}

// Raising the allowance keeps each result with its total, and any that it adds costs more than the
// old allowance, so it comes after them.
pub proof fn raising_only_adds(
  archive: Archive,
  sets: [List<WordId>],
  low: Int,
  high: Int,
  before: [Run],
  after: [Run],
) {
  require low <= high
  require archive.is_pattern_answer(sets, low, before), archive.is_pattern_answer(sets, high, after)
  claim only_adds(low, before, after)
}

// Which page each place is on. Two places have the same number just if they're on the same page.
pub spec data Paging { numbers: SpecMap<Int, Int> }

pub spec fn Paging.page_of(self, place: Int) -> Int { @numbers.get(place) else -1 }

// No match that starts on the same page is cheaper, or as cheap and earlier.
pub spec fn Paging.is_first(self, runs: [Run], start: Int, total: Int) -> Bool {
  every run in runs {
    every other in run.starts {
      if @page_of(other) == @page_of(start) {
        total < run.total or (total == run.total and start <= other)
      }
    }
  }
}

pub spec fn Paging.has_page(self, runs: [Run], page: Int) -> Bool {
  any run in runs {
    any start in run.starts { @page_of(start) == page }
  }
}

// What's listed is the first match that was found on each page, and nothing else. It's in a
// search's order.
pub spec fn Paging.is_one_per_page(self, found: [Run], listed: [Run]) -> Bool {
  (every run in listed {
    every start in run.starts {
      has_match(found, start, run.total) and @is_first(found, start, run.total)
    }
  })
    and (every run in found {
      every start in run.starts { @has_page(listed, @page_of(start)) }
    })
    and is_cheapest_first(listed)
    and are_ties_in_order(listed)
}

// A reader is never sent to the same page twice.
pub proof fn no_page_is_repeated(paging: Paging, found: [Run], listed: [Run]) {
  require paging.is_one_per_page(found, listed)
  claim every i, first in listed {
    every j, second in listed {
      every a, one in first.starts {
        every b, other in second.starts {
          if paging.page_of(one) == paging.page_of(other) { i == j and a == b }
        }
      }
    }
  }
}

// Raising the allowance never drops a page, or swaps its match for another.
pub proof fn raising_only_adds_pages(
  paging: Paging,
  low: Int,
  found_before: [Run],
  found_after: [Run],
  before: [Run],
  after: [Run],
) {
  require only_adds(low, found_before, found_after)
  require paging.is_one_per_page(found_before, before), paging.is_one_per_page(found_after, after)
  claim only_adds(low, before, after)
}
