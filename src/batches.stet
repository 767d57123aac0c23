// Turns readings, which come in order of place, into each shelf's postings in order of key.
//
// It's a counting sort in two steps, each of which works within one core's cache. `deal` sorts a
// run of places by shelf. Once a segment has all of its batches, `gather` sorts one shelf by list.
import ./blocks { Penalty, Posting, WordId, no_word }
import ./shelves

// Places are counted from the start of a piece of a transcript.
pub data Reading { word: WordId = no_word, penalty: Penalty = 0, place: u32 = 0 }

// The postings of a run of places, by shelf and then in order of place.
pub type Batch {
  bounds: [u32; shelves.count + 1],
  layout: Layout,

  // A segment's batches are most of a build's memory. So the postings are squeezed into 8 bytes if
  // they all fit. One of these lists is empty.
  narrow: List<u64> = [],
  wide: List<Posting> = [],
}

type Shift = Int where 0 <= it < 64

// From the lowest bit, a narrow posting has its penalty, departure, place and list. Its place is
// counted from `first_place`.
data Layout { first_place: Size, departure_at: Shift = 0, place_at: Shift = 0, list_at: Shift = 0 }

inline fn Layout.list(self, narrow: u64) -> Size { Size(narrow >> @list_at) }

inline fn Layout.widen(self, narrow: u64) -> Posting {
  place = Size(bits_below(narrow, @list_at) >> @place_at)
  Posting {
    key: shelves.key_of(@list(narrow), @first_place + place),
    penalty: Penalty(bits_below(narrow, @departure_at)),
    departure: WordId(bits_below(narrow, @place_at) >> @departure_at),
  }
}

inline fn bits_below(number: u64, end: Shift) -> u64 { number & ((u64(1) << end) - 1) }

inline fn list_of(reading: Reading) -> Size {
  shelves.list_of(shelves.row_of(reading.word), shelves.tier_of(reading.penalty))
}

// The readings have to be in order of place, and in one segment. `first_place` is where the first
// of them is in that segment.
pub simd fn deal(edit readings: [Reading], first_place: Size) -> Batch {
  require readings.size > 0

  survey = Survey.of(edit readings)
  var bounds = [u32(0); shelves.count + 1]
  for shelf in 0..shelves.count { bounds[shelf + 1] = bounds[shelf] + survey.counts[shelf] }

  departure_at = u64(survey.penalty_bits).bit_width()
  place_at = departure_at + u64(survey.word_bits).bit_width()
  list_at = place_at + u64(survey.likeliest.size - 1).bit_width()
  last_list = shelves.list_of(shelves.row_of(survey.word_bits), shelves.tier_count - 1)
  if list_at + u64(last_list).bit_width() > 64 {
    var wide = List.filled(bounds[shelves.count], Posting {})
    survey.scatter(readings, bounds, (at, reading, place, departure) => {
      key = shelves.key_of(list_of(reading), first_place + place)
      wide[at] = Posting { key, penalty: reading.penalty, departure }
    })

    return Batch { bounds, layout: Layout { first_place }, wide }
  }

  layout = Layout { first_place, departure_at, place_at, list_at }
  var narrow = List.filled(bounds[shelves.count], u64(0))
  survey.scatter(readings, bounds, (at, reading, place, departure) => {
    narrow[at] = u64(reading.penalty)
      | (u64(departure) << layout.departure_at)
      | (u64(place) << layout.place_at)
      | (u64(list_of(reading)) << layout.list_at)
  })

  Batch { bounds, layout, narrow }
}

type Survey {
  counts: [u32; shelves.count],
  likeliest: List<u32>,  // For each place, which reading is the first with the lowest penalty.
  word_bits: WordId,     // These have every bit that any reading does.
  penalty_bits: Penalty,
}

// A word that's offered twice at one place keeps its lower penalty, and its other reading is
// changed to `no_word`.
inline fn Survey.of(edit readings: [Reading]) -> Survey {
  first = readings[0].place
  var counts = [u32(0); shelves.count], word_bits = no_word, penalty_bits: Penalty = 0
  var likeliest = List.filled(readings[readings.size - 1].place - first + 1, u32(0))

  // Places have different numbers of readings, so a loop for each would often be mispredicted. In
  // its place, `best` is reset by arithmetic, and a repeat is spotted by a hash of its word.
  var best = ~u64(0), previous = first, last_places = [~u32(0); 1024], suspects = List<u32>()
  for i, reading in readings {
    reset = u64(0) -% u64(reading.place != previous)
    best = min(best | reset, (u64(reading.penalty) << 32) | u64(u32(i)))
    likeliest[reading.place - first] = u32.wrap(best)
    previous = reading.place

    if last_places[reading.word % 1024] == reading.place { suspects.push(u32(i)) }
    last_places[reading.word % 1024] = reading.place
    counts[shelves.shelf_of(reading.word)] += 1
    word_bits |= reading.word
    penalty_bits |= reading.penalty
  }

  var end = 0
  for suspect in suspects {
    if suspect >= end { end = drop_repeats(edit readings, suspect, edit counts) }
  }

  Survey { counts, likeliest, word_bits, penalty_bits }
}

// Does so at the place of this reading, and returns where that place's readings end.
fn drop_repeats(
  edit readings: [Reading],
  suspect: Size,
  edit counts: [u32; shelves.count],
) -> Size {
  var start = suspect, end = suspect
  while start > 0 and readings[start - 1].place == readings[suspect].place { start -= 1 }
  while end < readings.size and readings[end].place == readings[suspect].place { end += 1 }

  edit rivals = readings[start..end]
  if rivals.size <= 16 {
    for later in 1..rivals.size {
      word = rivals[later].word
      earlier = rivals[..later].find_where(rival => rival.word == word) else continue
      _ = drop_dearer(edit rivals, earlier, later, edit counts)
    }
  } else {
    var kept = Map<WordId, Size>()
    for later in 0..rivals.size {
      edit earlier = kept.get_or_insert(rivals[later].word, later)
      if earlier != later {
        earlier = drop_dearer(edit rivals, earlier, later, edit counts)
      }
    }
  }

  end
}

// Returns the one that's kept. A tie keeps the earlier, so the likeliest reading is never dropped.
inline fn drop_dearer(
  edit rivals: [Reading],
  earlier: Size,
  later: Size,
  edit counts: [u32; shelves.count],
) -> Size {
  is_cheaper = rivals[later].penalty < rivals[earlier].penalty
  counts[shelves.shelf_of(rivals[later].word)] -= 1
  rivals[if is_cheaper { earlier } else { later }].word = no_word
  if is_cheaper { later } else { earlier }
}

// Gives `put` each reading's position in the batch, the reading, its place and its departure.
inline fn Survey.scatter(
  self,
  readings: [Reading],
  bounds: [u32; shelves.count + 1],
  put: fn(u32, Reading, u32, WordId),
) {
  var next = bounds
  first = readings[0].place
  for reading in readings {
    if reading.word == no_word { continue }
    likeliest = readings[@likeliest[reading.place - first]].word
    departure = likeliest & (u32(0) -% u32(likeliest != reading.word))
    shelf = shelves.shelf_of(reading.word)
    put(next[shelf], reading, reading.place - first, departure)
    next[shelf] += 1
  }
}

pub fn Batch.count_on(self, shelf: Size) -> Size { @bounds[shelf + 1] - @bounds[shelf] }

inline fn Batch.narrow_on(self, shelf: Size) -> [u64] {
  if @narrow.is_empty() { @narrow } else { @narrow[@bounds[shelf]..@bounds[shelf + 1]] }
}

inline fn Batch.wide_on(self, shelf: Size) -> [Posting] {
  if @wide.is_empty() { @wide } else { @wide[@bounds[shelf]..@bounds[shelf + 1]] }
}

// A shelf's postings in order of key, and how many of them each row has.
pub data Gathered { postings: List<Posting>, row_counts: List<u32> }

// The batches have to be in order of place, and have only words in the first `row_count` rows.
pub simd fn gather(batches: [Batch], shelf: Size, row_count: Size) -> Gathered {
  var next = List.filled(row_count * shelves.tier_count, u32(0))
  for number, batch in batches {
    if batches.get(number + 2) is some(later) { later.prefetch(shelf) }
    layout = batch.layout
    for narrow in batch.narrow_on(shelf) { next[layout.list(narrow)] += 1 }
    for posting in batch.wide_on(shelf) { next[shelves.list_in(posting.key)] += 1 }
  }

  var row_counts = List.filled(row_count, u32(0)), total: u32 = 0
  for row in 0..row_count {
    before = total
    for edit count in next.chunk(row, shelves.tier_count) { total += replace(edit count, total) }
    row_counts[row] = total - before
  }

  var postings = List.filled(total, Posting {})
  for batch in batches {
    layout = batch.layout
    for narrow in batch.narrow_on(shelf) {
      edit at = next[layout.list(narrow)]
      postings[at] = layout.widen(narrow)
      at += 1
    }

    for posting in batch.wide_on(shelf) {
      edit at = next[shelves.list_in(posting.key)]
      postings[at] = posting
      at += 1
    }
  }

  Gathered { postings, row_counts }
}

inline fn Batch.prefetch(self, shelf: Size) {
  for line in 0..12 { @narrow.prefetch(@bounds[shelf] + 8 * line) }
}
