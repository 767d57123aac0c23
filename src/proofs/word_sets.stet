// The lemmas and the helpers of the proofs in word_sets.stet.
part of word_sets

// Just the rows of these words have ranks, and a row's rank leads to its word.
spec fn are_ranked(words: [WordId], by_shelf: [Rows]) -> Bool {
  by_shelf.size == shelves.count
    and (every word in words {
      rank_in(by_shelf[word % shelves.count].ranks, word / shelves.count) != 0
    })
    and (every number, rows in by_shelf {
      rows.parts.size == 0 or any word in words { word % shelves.count == number }
    })
    and every number, rows in by_shelf {
      every row, rank in rows.ranks {
        rank == 0 or (rank <= words.size and words[rank - 1] == row * shelves.count + number)
      }
    }
}

spec fn rank_in(ranks: [Rank], row: Int) -> Int { ranks.get(row) else 0 }

spec fn have_parts(by_shelf: [Rows], contents: Contents) -> Bool {
  by_shelf.size == shelves.count and every word: WordId {
    rows = by_shelf[word % shelves.count]
    if rows.ranks.size > 0 { contents.has_word(word, rows.parts) }
  }
}

// It has gone through the shelves before this one, and through this one's places before `end`.
spec fn WordSet.is_gathered(
  self,
  archive: Archive,
  wanted: Wanted,
  budget: Int,
  number: Int,
  end: Int,
  readings: [Reading],
) -> Bool {
  are_real(archive, @words, wanted, budget, readings) and every word in @words {
    (if word % shelves.count < number {
      has_offers(archive, word, wanted, budget, 1 << 32, readings)
    })
      and if word % shelves.count == number {
        has_offers(archive, word, wanted, budget, end, readings)
      }
  }
}

spec fn Request.is_loaded(self, block: Unpacker, first_key: Int, postings: [Posting]) -> Bool {
  postings.size > 0 and postings[0].key == first_key and block.has_unpacked(postings, @keys())
}

spec fn Request.place_of(self, posting: Posting) -> Int {
  @first_place + posting.key % max_segment_size
}

spec fn Request.rank_of(self, posting: Posting) -> Int {
  rank_in(@ranks, posting.key / (max_segment_size * tier_count))
}

spec fn Request.needs(self, posting: Posting) -> Bool {
  @rank_of(posting) != 0
    and posting.penalty <= @budget
    and posting.key / max_segment_size % tier_count <= shelves.tier(@budget)
    and @wanted.has(@place_of(posting))
}

spec fn Request.makes(self, posting: Posting, reading: Reading) -> Bool {
  reading.place == @place_of(posting)
    and @wanted.span.lowest <= reading.place <= @wanted.span.highest
    and reading.penalty == posting.penalty
    and reading.penalty <= @budget
    and reading.rank == @rank_of(posting)
    and reading.rank != 0
}

spec fn Request.adds_only(self, postings: [Posting], before: [Reading], after: [Reading]) -> Bool {
  before.is_prefix_of(after) and every i in before.size..after.size {
    any posting in postings { @makes(posting, after[i]) }
  }
}

spec fn Request.has_all(self, postings: [Posting], readings: [Reading]) -> Bool {
  every posting in postings {
    if @needs(posting) {
      any reading in readings { @makes(posting, reading) }
    }
  }
}

spec fn Request.adds(self, postings: [Posting], before: [Reading], after: [Reading]) -> Bool {
  @adds_only(postings, before, after) and @has_all(postings, after)
}

// The block is one of the shelf's, and these are its first key and where it is.
spec fn is_block(shelf: Shelf, b: Int, first_key: Int, range: Range) -> Bool {
  0 <= b < shelf.block_count()
    and first_key == shelf.first_key(b)
    and range.start == shelf.start_of(b)
    and range.end == shelf.start_of(b + 1)
}

// The skip tables don't lose a posting that's needed.
proof fn needed_is_located(request: Request, shelf: Shelf, located: Located, at: Int) {
  spec sought = Sought { keys: request.keys(), span: request.wanted.span }

  require shelf.is_cut_into_blocks(), shelf.is_sorted(), 0 <= at < shelf.postings.size
  require located.is_right(shelf, sought, shelf.block_count()), request.needs(shelf.postings[at])

  spec posting = shelf.postings[at]

  claim any j, b in located.numbers {
    located.first_keys[j] <= posting.key < (located.first_keys.get(j + 1) else end_key)
      and shelf.block(b).has(posting)
  }

  prove sought.has(posting.key)
  b = lists.block_of(shelf.bounds, at, shelf.block_count())
  prove shelf.block(b)[at - shelf.bounds[b]] == posting
  prove skips.is_needed(shelf, sought, b)
  if located.numbers.find_where(number => number == b) is some(j) {
    skips.keys_are_between(shelf, b, b, located.numbers.get(j + 1) else shelf.block_count())
  }
}

proof fn one_more_shelf(
  set: WordSet,
  contents: Contents,
  request: Request,
  number: Int,
  part: Part,
  before: [Reading],
  after: [Reading],
) {
  spec (archive, wanted, budget) = (contents.archive, request.wanted, request.budget)
  spec first_place = request.first_place

  require 0 <= number < shelves.count, request.ranks == set.by_shelf[number].ranks
  require every word in set.words {
    if word % shelves.count == number { contents.is_shelved(word, first_place, part) }
  }

  require before.is_prefix_of(after)
  require contents.shelves.get(part) is some(shelf) and request.adds(shelf.postings, before, after)
  require set.is_gathered(archive, wanted, budget, number, first_place, before)

  claim set.is_gathered(archive, wanted, budget, number, first_place + contents.segment_size, after)
}
