// Finds a phrase of patterns.
//
// Each pattern becomes the set of words that it fits, which has at most one chosen offer at each
// place. Those are joined as a plain search's words are (search.stet), from the rarest set up.
import cores
import ./blocks { WordId, no_word }
import ./index { Index }
import ./matches { Allowance, Hit, Offers, Partial, Run }
import ./patterns { Pattern }
import ./vocabulary
import ./wanted { Filter, Span, Wanted }
import ./word_sets { Reading, WordSet }

// Returns the words that each pattern fits, or none if one of them fits no word.
pub fn look_up(stored: Index, phrase: [Pattern]) -> List<WordSet>? {
  fitting = vocabulary.fitting(stored.file, stored.root.levels, phrase)
  if fitting.any(entries => entries.is_empty()) { return none }
  fitting.map(entries => WordSet.new(stored, entries))
}

// Returns every match, with lower penalties first, and then in reading order.
pub fn find(stored: Index, phrase: [WordSet], allowance: Allowance) -> List<Run> {
  require phrase.size > 0

  var offsets: List<Size> = List.filled_by(phrase.size, offset => offset)
  offsets.sort_by_int(offset => phrase[offset].place_count)
  segment_count = stored.root.place_count.ceil_div(stored.root.segment_size)
  segments = List.filled_by(segment_count, segment => segment)
  found = cores.map(segments, segment => find_in(stored, phrase, offsets, segment, allowance))
  var runs = matches.concatenate(found)
  matches.rank(edit runs)
  runs
}

// Takes the sets in the order of `offsets`. Returns the matches that have the first of them in this
// segment.
fn find_in(
  stored: Index,
  phrase: [WordSet],
  offsets: [Size],
  segment: Size,
  allowance: Allowance,
) -> List<Run> {
  size = stored.root.segment_size
  span = Span { lowest: segment * size, highest: (segment + 1) * size - 1 }
  var chosen = List.filled(phrase.size, List<Reading>())
  first = offsets[0]
  chosen[first] = phrase[first].choose(stored, Wanted { filter: Filter.open(), span }, allowance)
  var partial = Partial.of(offers_of(chosen[first]), allowance)
  for offset in offsets[1..] {
    if partial.hits.is_empty() { return [] }
    chosen[offset] = choose_past(stored, phrase[offset], partial.hits, offset - first, allowance)
    partial.extend(offers_of(chosen[offset]), offset - first, allowance)
  }

  var runs = partial.runs(offsets)
  for edit run in runs {
    run.words = look_up_readings(edit run.departures, phrase, chosen)
  }

  runs
}

fn offers_of(readings: [Reading]) -> Offers {
  Offers.numbered(readings.map(reading => reading.place), readings.map(reading => reading.penalty))
}

// With more hits than this in a segment, hardly a block could be skipped.
const few_hits = 30_000

// Chooses for the places that are `distance` past the hits.
fn choose_past(
  stored: Index,
  set: WordSet,
  hits: [Hit],
  distance: Int,
  allowance: Allowance,
) -> List<Reading> {
  require hits.size > 0

  var filter = Filter.new(hits.size)
  filter.add(hits.size, distance, i => hits[i].place)
  (lowest, highest) = (hits[0].place + distance, hits[hits.size - 1].place + distance)
  guides = if hits.size <= few_hits { hits } else { hits[..0] }
  span = Span { lowest, highest, hits: guides, distance }
  set.choose(stored, Wanted { filter, span }, allowance)
}

// Takes the numbers of the chosen readings that some matches used. Replaces each with its reading's
// departure, and returns the readings' words.
fn look_up_readings(
  edit numbers: [WordId],
  phrase: [WordSet],
  chosen: [List<Reading>],
) -> List<WordId> {
  var words = List.filled(numbers.size, no_word)
  for offset, set in phrase {
    for at in offset..numbers.size by phrase.size {
      reading = chosen[offset][numbers[at] - 1]
      (words[at], numbers[at]) = (set.word_of(reading), reading.departure)
    }
  }

  words
}
