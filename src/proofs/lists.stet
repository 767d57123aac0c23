// The lemmas and the helpers of the proofs in lists.stet.
part of lists

spec fn Reader.is_on(self, contents: Contents, shelf: Shelf) -> Bool {
  contents.is_shelved(@request.word, @request.first_place, @request.shelf)
    and contents.shelves.get(@request.shelf) == shelf
    and shelf.is_cut_into_blocks()
    and shelf.is_sorted()
    and @located.is_right(shelf, @sought, shelf.block_count())
}

// Neither the choice of tiers nor the skip tables lose an offer that was asked for.
proof fn needed_is_located(reader: Reader, contents: Contents, shelf: Shelf, place: Int) {
  spec key = reader.request.key_of(contents, place)
  spec located = reader.located

  require reader.is_on(contents, shelf), reader.request.needs(contents, place)

  claim reader.sought.has(key) and key % max_segment_size == place - reader.request.first_place
  claim any j, b in located.numbers {
    located.first_keys[j] <= key < (located.first_keys.get(j + 1) else end_key)
      and located.first_keys[0] <= key
      and any posting in shelf.block(b) { posting.key == key }
  }

  prove key % max_segment_size == place - reader.request.first_place
  prove reader.sought.has(key)
  if shelf.postings.find_where(posting => posting.key == key) is some(at) {
    b = block_of(shelf.bounds, at, shelf.block_count())
    prove shelf.block(b)[at - shelf.bounds[b]].key == key
    prove skips.is_needed(shelf, reader.sought, b)
    if located.numbers.find_where(number => number == b) is some(j) {
      skips.keys_are_between(shelf, located.numbers[0], b, b + 1)
      skips.keys_are_between(shelf, b, b, located.numbers.get(j + 1) else shelf.block_count())
    }
  }
}

// The block, among the first `count`, that has the posting at this position.
pub spec fn block_of(bounds: [Int], at: Int, count: Int) -> Int {
  require 0 <= count < bounds.size, bounds[0] <= at < bounds[count]
  claim 0 <= result < count and bounds[result] <= at < bounds[result + 1]

  if bounds[count - 1] <= at { count - 1 } else { block_of(bounds, at, count - 1) }
}

proof fn block_meets_request(reader: Reader, contents: Contents, shelf: Shelf, block: Unpacker) {
  spec (request, located) = (reader.request, reader.located)

  require reader.is_on(contents, shelf), reader.next < located.numbers.size

  spec b = located.numbers[reader.next]
  spec postings = shelf.block(b)
  spec (from, to) = (reader.position(), located.first_keys.get(reader.next + 1) else end_key)
  spec (places, penalties) = (block.wanted_places(), block.wanted_penalties())

  require block.has_unpacked(postings, reader.sought.keys)

  claim request.is_met(contents, places, penalties, from, to)

  prove every i, place in places {
    posting = shelf.postings[shelf.bounds[b] + block.first + i]
    posting == postings[block.first + i]
      and request.covers(contents, place)
      and penalties[i] == contents.archive.penalty(request.word, place)
      and request.key_of(contents, place) == posting.key
      and from <= posting.key < to
  }

  prove every place in request.first_place..request.first_place + contents.segment_size {
    if request.needs(contents, place) and from <= request.key_of(contents, place) < to {
      any each in places { each == place }
    }
  } by {
    needed_is_located(reader, contents, shelf, place)
  }
}
