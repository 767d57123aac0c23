// Finds a phrase of patterns.
//
// Each pattern becomes the set of words that it fits, which has at most one chosen offer at each
// place. Those are joined as a plain search's words are (search.stet), from the rarest set up.
import cores
import ./blocks { WordId }
import ./index { Index }
import ./matches { Allowance, Hit, Partial, Run }
import ./patterns { Pattern }
import ./vocabulary
import ./wanted { Filter, Span, Wanted }
import ./word_sets { Chosen, WordSet }

// Returns the words that each pattern fits, or none if one of them fits no word.
pub fn look_up(stored: Index, phrase: [Pattern]) -> List<WordSet>? {
  fitting = vocabulary.fitting(stored.file, stored.root.levels, phrase)
  if fitting.any(entries => entries.is_empty()) { return none }
  fitting.map(entries => WordSet.new(stored, entries))
}

// Returns every match, with lower penalties first, and then in reading order.
pub fn find(stored: Index, phrase: [WordSet], allowance: Allowance) -> List<Run> {
  require phrase.size > 0

  var offsets: List<Size> = List.filled_by(phrase.size, offset => offset)
  offsets.sort_by_int(offset => phrase[offset].place_count)
  segment_count = stored.root.place_count.ceil_div(stored.root.segment_size)
  segments = List.filled_by(segment_count, segment => segment)
  found = cores.map(segments, segment => find_in(stored, phrase, offsets, segment, allowance))
  var runs = matches.concatenate(found)
  matches.rank(edit runs)
  runs
}

// Takes the sets in the order of `offsets`. Returns the matches that have the first of them in this
// segment.
fn find_in(
  stored: Index,
  phrase: [WordSet],
  offsets: [Size],
  segment: Size,
  allowance: Allowance,
) -> List<Run> {
  size = stored.root.segment_size
  span = Span { lowest: segment * size, highest: (segment + 1) * size - 1 }
  first = phrase[offsets[0]].choose(stored, Wanted { filter: Filter.open(), span }, allowance)
  var partial = Partial.of(first.offers, allowance), chosen: List<Chosen> = [first]
  for offset in offsets[1..] {
    if partial.hits.is_empty() { return [] }
    distance = offset - offsets[0]
    more = choose_past(stored, phrase[offset], partial.hits, distance, allowance)
    partial.extend(more.offers, distance, allowance)
    chosen.push(more)
  }

  var runs = partial.runs(offsets)
  for edit run in runs { run.words = words_of(run.starts, offsets, chosen) }
  runs
}

// Chooses for the places that are `distance` past the hits.
fn choose_past(
  stored: Index,
  set: WordSet,
  hits: [Hit],
  distance: Int,
  allowance: Allowance,
) -> Chosen {
  require hits.size > 0

  var filter = Filter.new(hits.size)
  filter.add(hits.size, distance, i => hits[i].place)
  (lowest, highest) = (hits[0].place + distance, hits[hits.size - 1].place + distance)
  set.choose(stored, Wanted { filter, span: Span { lowest, highest, hits, distance } }, allowance)
}

fn words_of(starts: [u32], offsets: [Size], chosen: [Chosen]) -> List<WordId> {
  var words = List.filled(starts.size * offsets.size, blocks.no_word)
  for step, offset in offsets {
    for row, start in starts {
      words[row * offsets.size + offset] = chosen[step].word_at(start + offset)
    }
  }

  words
}
