// Turns readings, which come in order of place, into each shelf's postings in order of key.
//
// It's a counting sort in two steps, each of which works within one core's cache. `deal` sorts a
// run of places by shelf. Once a segment has all of its batches, `gather` sorts one shelf by list.
import masks
import ./blocks { Penalty, Posting, WordId, no_word }
import ./shelves

// Each reading's word, penalty and place, in order of place. Places are counted from the start of a
// piece of a transcript.
pub data Readings {
  words: List<WordId> = [],
  penalties: List<Penalty> = [],
  places: List<u32> = [],
}

pub inline fn Readings.count(self) -> Size { @words.size }

pub fn Readings.reserve(edit self, more: Size) {
  @words.reserve(more)
  @penalties.reserve(more)
  @places.reserve(more)
}

pub inline fn Readings.push(edit self, word: WordId, penalty: Penalty, place: u32) {
  @words.push(word)
  @penalties.push(penalty)
  @places.push(place)
}

pub inline fn Readings.extend(edit self, words: [WordId], penalties: [Penalty], places: [u32]) {
  @words.extend(words)
  @penalties.extend(penalties)
  @places.extend(places)
}

pub fn Readings.split_off(edit self, at: Size) -> Readings {
  Readings {
    words: @words.split_off(at),
    penalties: @penalties.split_off(at),
    places: @places.split_off(at),
  }
}

// The postings of a run of places, by shelf and then in order of place.
pub type Batch {
  bounds: [u32; shelves.count + 1],
  layout: Layout,

  // A segment's batches are most of a build's memory. So the postings are squeezed into 8 bytes if
  // they all fit. One of these lists is empty.
  narrow: List<u64> = [],
  wide: List<Posting> = [],
}

type Shift = Int where 0 <= it < 64

// From the lowest bit, a narrow posting has its penalty, departure, place and list. Its place is
// counted from `first_place`.
data Layout { first_place: u32, departure_at: Shift = 0, place_at: Shift = 0, list_at: Shift = 0 }

inline fn Layout.list(self, narrow: u64) -> u32 { field(narrow, @list_at, mask_of(list_width)) }

const list_width = blocks.key_width - blocks.place_width

inline fn field(narrow: u64, at: Shift, mask: u32) -> u32 { u32((narrow >> at) & u64(mask)) }

inline fn mask_of(width: Int) -> u32 { u32((1 << width) - 1) }

// Visits the list and the posting that each of these stands for.
inline fn Layout.widen(self, all: [u64], visit: fn(u32, Posting)) {
  penalty_mask = mask_of(@departure_at)
  (departure_mask, place_mask) = (mask_of(@place_at - @departure_at), mask_of(@list_at - @place_at))
  for narrow in all {
    list = @list(narrow)
    place = Int(@first_place) + field(narrow, @place_at, place_mask)
    visit(list, Posting {
      key: shelves.key_of(list, place),
      penalty: field(narrow, 0, penalty_mask),
      departure: field(narrow, @departure_at, departure_mask),
    })
  }
}

// It's `shelves.list_of` for a reading, in a form that's quick in vector code.
inline fn list_of(word: WordId, penalty: Penalty) -> u32 {
  claim result == Int(word) / shelves.count * shelves.tier_count + shelves.tier(penalty)

  var tier: u32 = 0
  for bits in 0..shelves.tier_count - 1 { tier += u32(penalty >> bits != 0) }
  word / shelves.count * shelves.tier_count + tier
}

// The readings have to be in one segment. `first_place` is where the first of them is in that
// segment.
pub simd fn deal(take all: Readings, first_place: Size) -> Batch {
  require all.count() > 0

  var readings = all
  settled = settle_rivals(edit readings)
  count = readings.count()
  departures = settled[..count]
  (words, penalties, places) =
    (readings.words[..count], readings.penalties[..count], readings.places[..count])

  var counts = [u32(0); shelves.count]
  var word_bits = no_word
  var penalty_bits: Penalty = 0
  var dropped: u32 = 0
  for i in 0..count {
    word_bits |= words[i]
    penalty_bits |= penalties[i]
    dropped += u32(words[i] == no_word)
  }

  for word in words { counts[shelves.shelf_of(word)] += 1 }
  counts[shelves.shelf_of(no_word)] -= dropped
  var bounds = [u32(0); shelves.count + 1]
  for shelf in 0..shelves.count { bounds[shelf + 1] = bounds[shelf] + counts[shelf] }

  first = places[0]
  departure_at = u64(penalty_bits).bit_width()
  place_at = departure_at + u64(word_bits).bit_width()
  list_at = place_at + u64(places[count - 1] - first).bit_width()
  if list_at + u64(list_of(word_bits, u32.max_value())).bit_width() > 64 {
    wide = scatter(words, bounds, Posting {}, i => Posting {
      key: shelves.key_of(list_of(words[i], penalties[i]), first_place + places[i] - first),
      penalty: penalties[i],
      departure: departures[i],
    })

    return Batch { bounds, layout: Layout { first_place: u32(first_place) }, wide }
  }

  // The layout has room for every field, so nothing is shifted out.
  layout = Layout { first_place: u32(first_place), departure_at, place_at, list_at }
  packed = List.filled_by(count, i => {
    u64(penalties[i])
      | (u64(departures[i]) <<% layout.departure_at)
      | (u64(places[i] -% first) <<% layout.place_at)
      | (u64(list_of(words[i], penalties[i])) <<% layout.list_at)
  })

  Batch { bounds, layout, narrow: scatter(words, bounds, u64(0), i => packed[i]) }
}

// Returns the items of the readings that weren't dropped, by shelf.
inline fn scatter<T: Plain>(
  words: [WordId],
  bounds: [u32; shelves.count + 1],
  blank: T,
  item: fn(Size) -> T,
) -> List<T> {
  var next = bounds, sorted = List.filled(bounds[shelves.count], blank)
  for i, word in words {
    if word == no_word { continue }
    edit at = next[shelves.shelf_of(word)]
    sorted[at] = item(i)
    at += 1
  }

  sorted
}

// A place usually has no more rivals than this for each reading.
const reach = 4

// Returns each reading's departure. A word that's offered twice at one place keeps its lower
// penalty, and its other reading is changed to `no_word`.
//
// Places have different numbers of readings, so a loop for each would often be mispredicted. In its
// place, 16 readings at a time are compared with those just before and after them. That leaves only
// the places that have a repeat or many readings, and those at the two ends.
inline fn settle_rivals(edit readings: Readings) -> List<WordId> {
  count = readings.count()
  var departures = List.filled(count, no_word), unsettled = List<Size>(), at = min(reach + 1, count)
  for i in 0..at { unsettled.push(i) }
  while at + 16 + reach <= count {
    (from, to) = (at - reach - 1, at + 16 + reach)
    var doubts = compare_neighbors(
      readings.words[from..to],
      readings.penalties[from..to],
      readings.places[from..to],
      edit departures[at..at + 16],
    )
    while doubts != 0 {
      unsettled.push(at + masks.first_set_bit(doubts))
      doubts = masks.clear_first_set_bit(doubts)
    }

    at += 16
  }

  for i in at..count { unsettled.push(i) }
  var end = 0
  for i in unsettled {
    if i >= end { end = settle_place(edit readings, edit departures, i) }
  }

  departures
}

// Finds the departures of 16 readings, given with `reach + 1` before them and `reach` after.
// Returns a bit for each that shows its place to need more work.
inline fn compare_neighbors(
  words: [WordId],
  penalties: [Penalty],
  places: [u32],
  edit departures: [WordId],
) -> u64 {
  require words.size == 17 + 2 * reach,
    penalties.size == words.size,
    places.size == words.size,
    departures.size == 16

  var best = [no_word; 16], lowest = [u32(0); 16], doubts = [u32(0); 16]
  for k in 0..16 {
    own = k + reach + 1
    lowest[k] = penalties[own]
    doubts[k] = u32(places[k] == places[own])
  }

  // An earlier reading wins a tie.
  for distance in 1..=reach {
    for k in 0..16 {
      (own, other) = (k + reach + 1, k + reach + 1 - distance)
      is_rival = places[other] == places[own]
      is_better = is_rival & (penalties[other] <= lowest[k])
      best[k] = if is_better { words[other] } else { best[k] }
      lowest[k] = if is_better { penalties[other] } else { lowest[k] }
      doubts[k] = if is_rival & (words[other] == words[own]) { 1 } else { doubts[k] }
    }
  }

  for distance in 1..=reach {
    for k in 0..16 {
      (own, other) = (k + reach + 1, k + reach + 1 + distance)
      is_better = (places[other] == places[own]) & (penalties[other] < lowest[k])
      best[k] = if is_better { words[other] } else { best[k] }
      lowest[k] = if is_better { penalties[other] } else { lowest[k] }
    }
  }

  for k in 0..16 { departures[k] = best[k] }
  masks.bitmask_x16(k => doubts[k] != 0)
}

// Settles the place of this reading, and returns where that place's readings end.
fn settle_place(edit readings: Readings, edit departures: [WordId], reading: Size) -> Size {
  places = readings.places[..]
  var start = reading, end = reading
  while start > 0 and places[start - 1] == places[reading] { start -= 1 }
  while places.get(end) == places[reading] { end += 1 }

  edit words = readings.words[start..end]
  penalties = readings.penalties[start..end]
  var best = 0
  for i in 1..penalties.size {
    best = if penalties[i] < penalties[best] { i } else { best }
  }

  for i, word in words {
    departures[start + i] = if word == words[best] { no_word } else { words[best] }
  }

  if words.size <= 16 {
    for later in 1..words.size {
      for earlier in 0..later {
        if words[earlier] == words[later] { _ = drop_dearer(edit words, penalties, earlier, later) }
      }
    }
  } else {
    var kept = Map<WordId, Size>()
    for later in 0..words.size {
      edit earlier = kept.get_or_insert(words[later], later)
      if earlier != later { earlier = drop_dearer(edit words, penalties, earlier, later) }
    }
  }

  end
}

// Returns the one that's kept.
inline fn drop_dearer(
  edit words: [WordId],
  penalties: [Penalty],
  earlier: Size,
  later: Size,
) -> Size {
  is_cheaper = penalties[later] < penalties[earlier]
  words[if is_cheaper { earlier } else { later }] = no_word
  if is_cheaper { later } else { earlier }
}

pub fn Batch.count_on(self, shelf: Size) -> Size { @bounds[shelf + 1] - @bounds[shelf] }

inline fn Batch.narrow_on(self, shelf: Size) -> [u64] {
  if @narrow.is_empty() { @narrow } else { @narrow[@bounds[shelf]..@bounds[shelf + 1]] }
}

inline fn Batch.wide_on(self, shelf: Size) -> [Posting] {
  if @wide.is_empty() { @wide } else { @wide[@bounds[shelf]..@bounds[shelf + 1]] }
}

// A shelf's postings in order of key, and how many of them each row has.
pub data Gathered { postings: List<Posting>, row_counts: List<u32> }

// The batches have to be in order of place, and have only words in the first `row_count` rows.
pub simd fn gather(batches: [Batch], shelf: Size, row_count: Size) -> Gathered {
  var next = List.filled(row_count * shelves.tier_count, u32(0))
  for number, batch in batches {
    if batches.get(number + 2) is some(later) { later.prefetch(shelf) }
    layout = batch.layout
    for narrow in batch.narrow_on(shelf) { next[layout.list(narrow)] += 1 }
    for posting in batch.wide_on(shelf) { next[shelves.list_in(posting.key)] += 1 }
  }

  var row_counts = List.filled(row_count, u32(0)), total: u32 = 0
  for row in 0..row_count {
    before = total
    for edit count in next.chunk(row, shelves.tier_count) { total += replace(edit count, total) }
    row_counts[row] = total - before
  }

  var postings = List.filled(total, Posting {})
  for number, batch in batches {
    if batches.get(number + 2) is some(later) { later.prefetch(shelf) }
    layout = batch.layout
    layout.widen(batch.narrow_on(shelf), (list, posting) => {
      edit at = next[list]
      postings[at] = posting
      at += 1
    })

    for posting in batch.wide_on(shelf) {
      edit at = next[shelves.list_in(posting.key)]
      postings[at] = posting
      at += 1
    }
  }

  Gathered { postings, row_counts }
}

inline fn Batch.prefetch(self, shelf: Size) {
  for line in 0..16 { @narrow.prefetch(@bounds[shelf] + 8 * line) }
}
