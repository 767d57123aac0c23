// The steps of a search that don't read the index.
import sorted/numbers
import ./blocks { Penalty, Unpacker, WordId, no_word }
import ./groups

pub type Allowance = Int where it >= 0

// The likeliest reading at a place, or `no_word` if that's the word that was sought.
pub type Departure = WordId

// Places that offer one of the phrase's words, with its penalty at each. Each also has the details
// that a result's line will need, which the joins only carry along. For a plain search that's a
// Departure.
pub type Offers<T: Plain> {
  pub readonly places: List<u32> = [],
  pub readonly penalties: List<Penalty> = [],
  details: List<T> = [],
}
  claim @penalties.size == @places.size and @details.size == @places.size

pub fn Offers.new() -> Offers<T> { Offers {} }

pub fn Offers.of(
  take places: List<u32>,
  take penalties: List<Penalty>,
  take details: List<T>,
) -> Offers<T> {
  require penalties.size == places.size and details.size == places.size
  claim result.places == old places and result.penalties == old penalties

  Offers { places, penalties, details }
}

pub spec fn Offers.has(self, place: Int, penalty: Int) -> Bool {
  any i in 0..@places.size { @places[i] == place and @penalties[i] == penalty }
}

pub spec fn are_distinct(places: [u32]) -> Bool {
  every j in 0..places.size {
    every i in 0..j { places[i] != places[j] }
  }
}

pub inline fn add_block(edit offers: Offers<Departure>, block: Unpacker) {
  claim if succeeds {
    offers.places == old offers.places + block.wanted_places()
      and offers.penalties == old offers.penalties + block.wanted_penalties()
  }

  block.add_penalties(edit offers.penalties)
  offers.places.extend(block.places[block.first..block.end])
  block.add_departures(edit offers.details)
}

pub inline fn Offers.push(edit self, place: u32, penalty: Penalty, detail: T) {
  @places.push(place)
  @penalties.push(penalty)
  @details.push(detail)
}

pub fn Offers.append(edit self, take more: Offers<T>) {
  claim @places == old @places + more.places and @penalties == old @penalties + more.penalties

  if @places.is_empty() {
    self = more
  } else {
    @places.extend(more.places)
    @penalties.extend(more.penalties)
    @details.extend(more.details)
  }
}

pub fn Offers.clear(edit self) {
  @places.clear()
  @penalties.clear()
  @details.clear()
}

// An offer's place, above its position among the offers.
pub type Numbered = u64

inline fn numbered(place: u32, position: u32) -> Numbered {
  claim place_of(result) == place and position_of(result) == position

  (u64(place) << 32) | u64(position)
}

pub inline fn place_of(offer: Numbered) -> Int { Int(offer >> 32) }

pub inline fn position_of(offer: Numbered) -> u32 { u32.wrap(offer) }

// Returns each offer once, in order of place.
pub fn sort_by_place(places: [u32]) -> List<Numbered> {
  require places.size <= 1 << 32
  claim every offer in result {
    position_of(offer) < places.size and place_of(offer) == places[position_of(offer)]
  }

  claim every i in 0..places.size {
    any offer in result { position_of(offer) == i }
  }

  claim every j in 0..result.size {
    every i in 0..j {
      place_of(result[i]) <= place_of(result[j])
        and position_of(result[i]) != position_of(result[j])
    }
  }

  var order = List.filled_by(places.size, i => numbered(places[i], u32(i)))
  spec unsorted = order
  prove every i in 0..places.size {
    position_of(unsorted[i]) == i and place_of(unsorted[i]) == places[i]
  }

  numbers.sort_u64s(edit order)
  proof permutation_distinct(order, unsorted, offer => position_of(offer))

  order
}

// A place of the word that was taken first, and the total penalty of the words that have been found
// around it.
pub data Hit { place: u32, total: Allowance }

// A hit's detail for one word, and which of the hits it was before that word was added.
data Link<T> { earlier: u32, detail: T }

// The matches of some of the phrase's words.
pub type Partial<T: Plain> {
  pub readonly hits: List<Hit>,  // In order of place.
  links: List<List<Link<T>>>,    // For each word, in the order that they were added.
}

pub spec fn Partial.is_within(self, allowance: Int) -> Bool {
  every hit in @hits { hit.total <= allowance }
}

pub spec fn has_hit(hits: [Hit], place: Int, total: Int) -> Bool {
  any hit in hits { hit.place == place and hit.total == total }
}

// So no place is there twice.
pub spec fn is_in_reading_order(hits: [Hit]) -> Bool {
  every j in 0..hits.size {
    every i in 0..j { hits[i].place < hits[j].place }
  }
}

// Begins with one word's affordable offers.
pub fn Partial.of(take offers: Offers<T>, allowance: Allowance) -> Partial<T> {
  claim result.is_within(allowance)
  claim every hit in result.hits { offers.has(hit.place, hit.total) }
  claim every i, place in offers.places {
    if offers.penalties[i] <= allowance { has_hit(result.hits, place, offers.penalties[i]) }
  }

  claim if are_distinct(offers.places) { is_in_reading_order(result.hits) }

  var hits = List<Hit>(), links = List<Link<T>>()
  hits.reserve(offers.places.size)
  links.reserve(offers.places.size)
  order = sort_by_place(offers.places)
  for done, offer in order {
    invariant every earlier in order[..done] {
      penalty = offers.penalties[position_of(earlier)]
      if penalty <= allowance { has_hit(hits, place_of(earlier), penalty) }
    }

    invariant if are_distinct(offers.places) {
      is_in_reading_order(hits) and every hit in hits {
        every k in done..order.size { hit.place < place_of(order[k]) }
      }
    }

    i = position_of(offer)
    if offers.penalties[i] > allowance { continue }
    hits.push(Hit { place: offers.places[i], total: offers.penalties[i] })
    links.push(Link { earlier: 0, detail: offers.details[i] })
  }

  Partial { hits, links: [links] }
}

// Adds the word that's `distance` past the first. It keeps the hits that are offered it there, and
// are then still within the allowance.
pub fn Partial.extend(edit self, offers: Offers<T>, distance: Int, allowance: Allowance) {
  claim @is_within(allowance)

  // Each hit that's kept has been charged the word's penalty at its place.
  claim every hit in @hits {
    any shorter in old @hits {
      shorter.place == hit.place and offers.has(hit.place + distance, hit.total - shorter.total)
    }
  }

  // None that's offered the word and can afford it is lost.
  claim if is_in_reading_order(old @hits) {
    every shorter in old @hits {
      every i, place in offers.places {
        total = shorter.total + offers.penalties[i]
        if place == shorter.place + distance and total <= allowance {
          has_hit(@hits, shorter.place, total)
        }
      }
    }
  }

  claim if are_distinct(offers.places) { is_in_reading_order(@hits) }

  var hits = List<Hit>(), links = List<Link<T>>(), at = 0
  hits.reserve(offers.places.size)
  links.reserve(offers.places.size)
  order = sort_by_place(offers.places)
  for done, offer in order {
    invariant every h in 0..at {
      every k in done..order.size { @hits[h].place + distance < place_of(order[k]) }
    }

    invariant if is_in_reading_order(@hits) {
      every shorter in @hits {
        every earlier in order[..done] {
          total = shorter.total + offers.penalties[position_of(earlier)]
          if place_of(earlier) == shorter.place + distance and total <= allowance {
            has_hit(hits, shorter.place, total)
          }
        }
      }
    }

    invariant if are_distinct(offers.places) {
      is_in_reading_order(hits) and every hit in hits {
        every k in done..order.size { hit.place + distance < place_of(order[k]) }
      }
    }

    (place, i) = (place_of(offer) - distance, position_of(offer))
    while at < @hits.size and @hits[at].place < place { at += 1 }
    hit = @hits.get(at) else break
    if hit.place == place and offers.penalties[i] <= allowance - hit.total {
      hits.push(Hit { place: hit.place, total: hit.total + offers.penalties[i] })
      links.push(Link { earlier: u32(at), detail: offers.details[i] })
    }
  }

  @hits = hits
  @links.push(links)
}

// Matches with the same total penalty, in reading order. `departures` and `words` have a row for
// each match, with an item for each word of the phrase. A plain search leaves out the words, which
// are the phrase's own, and may leave out the departures if there are none.
pub data Run {
  total: Int,
  starts: List<u32>,
  departures: List<Departure>,
  words: List<WordId> = [],
}

pub spec fn are_within(runs: [Run], allowance: Int) -> Bool {
  every run in runs { run.total <= allowance }
}

pub spec fn has_match(runs: [Run], start: Int, total: Int) -> Bool {
  any run in runs {
    run.total == total and any each in run.starts { each == start }
  }
}

// Matches that have the same total are in reading order, so none is there twice.
pub spec fn are_ties_in_order(runs: [Run]) -> Bool {
  (every run in runs { groups.is_rising(run.starts) }) and every j in 0..runs.size {
    every i in 0..j { is_ahead_if_tied(runs[i], runs[j]) }
  }
}

pub spec fn is_ahead_if_tied(first: Run, second: Run) -> Bool {
  first.total != second.total or every a in first.starts {
    every b in second.starts { a < b }
  }
}

// `offsets` has each word's position in the phrase, in the order that they were added.
// `split` turns a run's details into its departures and its words.
pub fn Partial.runs(
  self,
  offsets: [Size],
  split: fn([T]) -> (List<Departure>, List<WordId>),
) -> List<Run> {
  require offsets.size > 0
  claim every run in result {
    any hit in @hits { run.total == hit.total }
  }

  claim every run in result {
    every start in run.starts { has_hit(@hits, start + offsets[0], run.total) }
  }

  claim every hit in @hits { has_match(result, hit.place - offsets[0], hit.total) }
  claim if is_in_reading_order(@hits) { are_ties_in_order(result) }

  all = groups.by_total(@hits.map(hit => hit.total))
  runs = all.map(group => {
    starts = group.members.map(i => u32(@hits[i].place - offsets[0]))
    (departures, words) = split(@details_of(group.members, offsets))
    Run { total: group.total, starts, departures, words }
  })

  runs
}

// Returns a row for each of these hits, with its words' details in the order of the phrase.
inline fn Partial.details_of(self, members: [u32], offsets: [Size]) -> List<T> {
  placeholder = @links[0][0].detail
  var details = List.filled(members.size * offsets.size, placeholder)
  for row, member in members {
    var at = member
    for step in reverse 0..offsets.size {
      link = @links[step][at]
      details[row * offsets.size + offsets[step]] = link.detail
      at = link.earlier
    }
  }

  details
}

pub spec fn Offers.are_ties_in_order(self) -> Bool {
  every j in 0..@places.size {
    every i in 0..j { @penalties[i] != @penalties[j] or @places[i] < @places[j] }
  }
}

// Returns the affordable offers of a phrase's only word.
pub simd fn word_runs(offers: Offers<Departure>, allowance: Allowance) -> List<Run> {
  claim are_within(result, allowance)
  claim every run in result {
    every start in run.starts { offers.has(start, run.total) }
  }

  claim every i, place in offers.places {
    if offers.penalties[i] <= allowance { has_match(result, place, offers.penalties[i]) }
  }

  claim if offers.are_ties_in_order() { are_ties_in_order(result) }

  first = offers.penalties.first() else return []
  if offers.penalties.count(penalty => penalty != first) == 0 {
    if first > allowance { return [] }
    return [Run { total: first, starts: offers.places, departures: unless_none(offers.details) }]
  }

  all = groups.by_total(offers.penalties.map(penalty => groups.Total(penalty)))
  affordable = all[..all.partition_point(group => group.total <= allowance)]
  runs = affordable.map(group => Run {
    total: group.total,
    starts: group.members.map(i => offers.places[i]),
    departures: group.members.map(i => offers.details[i]),
  })

  runs
}

pub inline fn unless_none(departures: [Departure]) -> List<Departure> {
  if departures.all(departure => departure == no_word) { [] } else { departures }
}

// Every match in the first list is before every match in the second that has the same total.
pub spec fn are_ahead_if_tied(first: [Run], second: [Run]) -> Bool {
  every a in first {
    every b in second { is_ahead_if_tied(a, b) }
  }
}

pub spec fn has_run(runs: [Run], run: Run) -> Bool {
  any each in runs { identical(each, run) }
}

pub spec fn are_all_in_order(lists: [List<Run>]) -> Bool {
  (every list in lists { are_ties_in_order(list) }) and every j in 0..lists.size {
    every i in 0..j { are_ahead_if_tied(lists[i], lists[j]) }
  }
}

pub fn concatenate(take lists: List<List<Run>>) -> List<Run> {
  claim every run in result {
    any list in lists { has_run(list, run) }
  }

  claim every list in lists {
    every run in list { has_run(result, run) }
  }

  claim if are_all_in_order(lists) { are_ties_in_order(result) }

  var runs = List<Run>()
  for done, more in take lists {
    invariant every run in runs {
      any i in 0..done { has_run((old lists)[i], run) }
    }

    runs.append(more)
  }

  runs
}

pub spec fn is_cheapest_first(runs: [Run]) -> Bool {
  every i in 0..runs.size {
    every j in i..runs.size { runs[i].total <= runs[j].total }
  }
}

// The sort is stable, so ties stay in reading order.
pub fn rank(edit runs: List<Run>) {
  claim is_cheapest_first(runs)
  claim is_permutation(runs, old runs)
  claim every run in runs { has_run(old runs, run) }
  claim every run in old runs { has_run(runs, run) }
  claim if are_ties_in_order(old runs) { are_ties_in_order(runs) }

  runs.sort_by_int(run => run.total)
}
