// Reads one word's lists in one segment, a block at a time.
part proofs/lists

import ./blocks { Penalty, SegmentStart, Unpacker, WordId }
import ./index { Index }
import ./matches { Allowance }
import ./parts { Part, PartFile, Sweep }
import ./rules { Archive }
import ./shelves { Shelf, end_key, max_segment_size, tier_count }
import ./skips { Located, Sought }
import ./wanted { Span }

// What an index holds: an archive, cut into segments, and the shelves that it was written to.
pub spec data Contents { archive: Archive, segment_size: Int, shelves: SpecMap<Part, Shelf> }

// Each read so far has found the shelves as they were written.
pub spec fn Contents.are_read(self) -> Bool {
  every part, shelf in @shelves { skips.is_shelf(part, shelf) }
}

// The key that the word's posting for this place has, in the segment that begins at `first_place`.
pub spec fn Contents.key_of(self, word: WordId, first_place: Int, place: Int) -> Int {
  first_key_of(word, shelves.tier(@archive.penalty(word, place))) + place - first_place
}

spec fn first_key_of(word: WordId, tier: Int) -> Int {
  (Int(word) / shelves.count * tier_count + tier) * max_segment_size
}

// The word's postings on this shelf are exactly its offers in the segment that begins at
// `first_place`.
pub spec fn Contents.is_shelved(self, word: WordId, first_place: Int, part: Part) -> Bool {
  1 <= @segment_size <= max_segment_size
    and @shelves.get(part) is some(shelf)
    and (every posting in shelf.postings {
      place = first_place + posting.key % max_segment_size
      if first_key_of(word, 0) <= posting.key < first_key_of(word, tier_count) {
        place < first_place + @segment_size
          and @archive.offers(word, place)
          and posting.penalty == @archive.penalty(word, place)
          and posting.key == @key_of(word, first_place, place)
      }
    })
    and every place in first_place..first_place + @segment_size {
      if @archive.offers(word, place) {
        any posting in shelf.postings { posting.key == @key_of(word, first_place, place) }
      }
    }
}

pub spec fn Contents.first_place(self, segment: Int) -> Int { segment * @segment_size }

pub spec fn Contents.segment_of(self, place: Int) -> Int {
  require @segment_size >= 1
  claim @first_place(result) <= place < @first_place(result) + @segment_size

  place.floor_div(@segment_size)
}

// These shelves, one in each segment, have all of the word's offers.
pub spec fn Contents.has_word(self, word: WordId, parts: [Part]) -> Bool {
  (every segment, part in parts { @is_shelved(word, @first_place(segment), part) })
    and every (each, place), _ in @archive.penalties {
      each != word or 0 <= place < min(@first_place(parts.size), 1 << 32)
    }
}

// Asks for a word's offers in one segment that are within the budget and the span.
pub data Request {
  word: WordId,
  shelf: Part,
  first_place: SegmentStart,
  budget: Allowance,
  span: Span,
}

pub spec fn Request.is_in(self, contents: Contents) -> Bool {
  contents.are_read() and contents.is_shelved(@word, @first_place, @shelf)
}

pub spec fn Request.key_of(self, contents: Contents, place: Int) -> Int {
  contents.key_of(@word, @first_place, place)
}

// The segment has this place.
pub spec fn Request.is_over(self, contents: Contents, place: Int) -> Bool {
  @first_place <= place < @first_place + contents.segment_size
}

pub spec fn Request.covers(self, contents: Contents, place: Int) -> Bool {
  @is_over(contents, place) and contents.archive.offers(@word, place)
}

pub spec fn Request.needs(self, contents: Contents, place: Int) -> Bool {
  @covers(contents, place)
    and contents.archive.penalty(@word, place) <= @budget
    and @span.has(place)
}

// These are offers of the word whose keys are from `from` up to `to`, in order of key. They include
// all such offers that were asked for.
pub spec fn Request.is_met(
  self,
  contents: Contents,
  places: [u32],
  penalties: [Int],
  from: Int,
  to: Int,
) -> Bool {
  from <= to
    and penalties.size == places.size
    and (every i, place in places {
      @covers(contents, place)
        and penalties[i] == contents.archive.penalty(@word, place)
        and from <= @key_of(contents, place) < to
    })
    and (every j in 0..places.size {
      every i in 0..j { @key_of(contents, places[i]) < @key_of(contents, places[j]) }
    })
    and every place in @first_place..@first_place + contents.segment_size {
      if @needs(contents, place) and from <= @key_of(contents, place) < to {
        any each in places { each == place }
      }
    }
}

// The keys of the tiers that the budget allows.
inline fn Request.sought(self) -> Sought {
  claim result.keys.first == first_key_of(@word, 0)
  claim result.keys.end == first_key_of(@word, shelves.tier(@budget) + 1)
  claim result.keys.first_place == @first_place and result.span == @span

  row = shelves.row_of(@word)
  last_tier = shelves.tier_of(Penalty.of(@budget) else u32.max_value())
  keys = blocks.KeyRange {
    first: shelves.key_of(shelves.list_of(row, 0), 0),
    end: shelves.key_of(shelves.list_of(row, last_tier), 0) + max_segment_size,
    first_place: @first_place,
  }

  Sought { keys, span: @span }
}

// Goes through the blocks that could have what was asked for, by tier and then in reading order.
pub type Reader {
  pub readonly request: Request,
  sought: Sought,
  located: Located,
  next: Size,
  sweep: Sweep,
}
  claim is_sought_for(@sought, @request)

spec fn is_sought_for(sought: Sought, request: Request) -> Bool {
  sought.keys.first == first_key_of(request.word, 0)
    and sought.keys.end == first_key_of(request.word, shelves.tier(request.budget) + 1)
    and sought.keys.first_place == request.first_place
    and identical(sought.span, request.span)
}

// It has gone through the keys below this one.
pub spec fn Reader.position(self) -> Size { @located.first_keys.get(@next) else end_key }

pub spec fn Reader.is_reading(self, contents: Contents) -> Bool {
  contents.shelves.get(@request.shelf) is some(shelf)
    and @located.is_right(shelf, @sought, shelf.block_count())
    and @sweep.is_over(shelf.bytes)
}

pub inline fn Reader.open(file: PartFile, request: Request) -> Reader {
  claim if succeeds { identical(result.request, request) }
  claim every contents: Contents {
    if succeeds and request.is_in(contents) {
      result.is_reading(contents) and request.is_met(contents, [], [], 0, result.position())
    }
  }

  sought = request.sought()
  located = skips.locate(file, request.shelf, sought)
  reader = Reader { request, sought, located, next: 0, sweep: Sweep.new() }
  prove every contents: Contents {
    if request.is_in(contents) {
      reader.is_reading(contents) and request.is_met(contents, [], [], 0, reader.position())
    }
  } by {
    shelf = contents.shelves[request.shelf]
    prove every place in request.first_place..request.first_place + contents.segment_size {
      if request.needs(contents, place) { request.key_of(contents, place) >= reader.position() }
    } by {
      needed_is_located(reader, contents, shelf, place)
    }
  }

  reader
}

pub inline fn Reader.has_more(self) -> Bool {
  claim result or @position() == end_key

  @next < @located.first_keys.size
}

// Loads the next block.
pub inline fn Reader.load(edit self, file: PartFile, edit block: Unpacker) {
  claim identical(@request, old @request)
  claim every contents: Contents {
    if succeeds and @request.is_in(contents) and (old self).is_reading(contents) {
      @is_reading(contents)
        and @request.is_met(
          contents,
          block.wanted_places(),
          block.wanted_penalties(),
          (old self).position(),
          @position(),
        )
    }
  }

  @sweep.reach(file, @request.shelf, @located.ranges, @next)
  bytes = @sweep.bytes_of(@located.ranges[@next])
  block.load(bytes, @located.first_keys[@next], @sought.keys)
  prove every contents: Contents {
    if @request.is_in(contents) and (old self).is_reading(contents) {
      @is_reading(contents)
        and @request.is_met(
          contents,
          block.wanted_places(),
          block.wanted_penalties(),
          @position(),
          @located.first_keys.get(@next + 1) else end_key,
        )
    }
  } by {
    shelf = contents.shelves[@request.shelf]
    block_meets_request(self, contents, shelf, block)
  }

  @next += 1
}
