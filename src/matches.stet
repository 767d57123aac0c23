// The steps of a search that don't read the index.
import masks
import cpu/simd
import sorted/numbers
import ./blocks { Penalty, WordId, no_word }

pub type Allowance = Int where it >= 0

// Places that offer one of the phrase's words, with its penalty and its departure at each.
pub data Offers {
  places: List<u32> = [],
  penalties: List<Penalty> = [],
  departures: List<WordId> = [],
}

pub inline fn Offers.push(edit self, place: u32, penalty: Penalty, departure: WordId) {
  @places.push(place)
  @penalties.push(penalty)
  @departures.push(departure)
}

pub fn Offers.clear(edit self) {
  @places.clear()
  @penalties.clear()
  @departures.clear()
}

// A set of places. It may admit others too, so it only serves to save work.
pub type Filter { bits: List<u32> }

// It works best with about this many places.
pub fn Filter.new(count: Size) -> Filter {
  // At the most there's a bit for each place of a segment, and then it's exact.
  Filter { bits: List.filled(1 << (u64(count).bit_width() + 1).clamp(8, 17), u32(0)) }
}

// Adds the places that are `distance` past these.
pub inline fn Filter.add(edit self, count: Size, distance: Int, place: fn(Size) -> u32) {
  edit bits = @bits[..]
  last = u32(bits.size - 1)
  for i in 0..count {
    moved = place(i) +% u32.wrap(distance)  // Only its low bits are used.
    bits[(moved / 32) & last] |= u32(1) << (moved % 32)
  }
}

// Returns a bit for each of these 32 places, which is set if it's admitted.
pub inline fn Filter.admitted(self, places: [u32]) -> u32 {
  require places.size == 32

  simd.enable_gathers()
  bits = @bits[..]

  // This test and the `min` change nothing, but a gather needs its indexes to be known to fit.
  if not (1 <= bits.size <= 1 << 17) { panic("a filter's size is a power of two") }
  last = u32(bits.size - 1)
  var words = [u32(0); 32]
  for k in 0..32 { words[k] = bits[min((places[k] / 32) & last, last)] }
  masks.bitmask_x32(k => (words[k] >> (places[k] % 32)) & 1 == 1)
}

// Returns a number for each offer, with its place above its position, in order.
fn sort_by_place(places: [u32]) -> List<u64> {
  var order = List.filled_by(places.size, i => (u64(places[i]) << 32) | u64(i))
  numbers.sort_u64s(edit order)
  order
}

// A place of the word that was taken first, and the total penalty of the words that have been found
// around it.
pub data Hit { place: u32, total: Allowance }

// A hit's departure for one word, and which of the hits it was before that word was added.
data Link { earlier: u32, departure: WordId }

// The matches of some of the phrase's words.
pub type Partial {
  pub readonly hits: List<Hit>,  // In order of place.
  links: List<List<Link>>,       // For each word, in the order that they were added.
}

pub spec fn Partial.is_within(self, allowance: Int) -> Bool {
  every hit in @hits { hit.total <= allowance }
}

// Begins with one word's affordable offers.
pub fn Partial.of(take offers: Offers, allowance: Allowance) -> Partial {
  claim result.is_within(allowance)

  var hits = List<Hit>(), links = List<Link>()
  hits.reserve(offers.places.size)
  links.reserve(offers.places.size)
  for sorted in sort_by_place(offers.places) {
    i = u32.wrap(sorted)
    if offers.penalties[i] > allowance { continue }
    hits.push(Hit { place: offers.places[i], total: offers.penalties[i] })
    links.push(Link { earlier: 0, departure: offers.departures[i] })
  }

  Partial { hits, links: [links] }
}

// Adds the word that's `distance` past the first. It keeps the hits that are offered it there, and
// are then still within the allowance.
pub fn Partial.extend(edit self, offers: Offers, distance: Int, allowance: Allowance) {
  claim @is_within(allowance)

  var hits = List<Hit>(), links = List<Link>(), at = 0
  hits.reserve(offers.places.size)
  links.reserve(offers.places.size)
  for sorted in sort_by_place(offers.places) {
    (place, i) = (Int(sorted >> 32) - distance, u32.wrap(sorted))
    while at < @hits.size and @hits[at].place < place { at += 1 }
    hit = @hits.get(at) else break
    if hit.place == place and offers.penalties[i] <= allowance - hit.total {
      hits.push(Hit { place: hit.place, total: hit.total + offers.penalties[i] })
      links.push(Link { earlier: u32(at), departure: offers.departures[i] })
    }
  }

  @hits = hits
  @links.push(links)
}

// Matches with the same total penalty, in reading order. `departures` has one for each word of each
// match, or may be empty if there are none.
pub data Run { total: Int, starts: List<u32>, departures: List<WordId> }

pub spec fn are_within(runs: [Run], allowance: Int) -> Bool {
  every run in runs { run.total <= allowance }
}

// `offsets` has each word's position in the phrase, in the order that they were added.
pub fn Partial.runs(self, offsets: [Size]) -> List<Run> {
  claim every run in result {
    any hit in @hits { run.total == hit.total }
  }

  var runs = List<Run>()
  each_group(
    @hits.size,
    i => @hits[i].total,
    (total, members) => {
      var departures = List.filled(members.size * offsets.size, no_word)
      for row, member in members {
        var at = member
        for step in reverse 0..offsets.size {
          link = @links[step][at]
          departures[row * offsets.size + offsets[step]] = link.departure
          at = link.earlier
        }
      }

      starts = members.map(i => u32(@hits[i].place - offsets[0]))
      runs.push(Run { total, starts, departures: unless_none(departures) })
    },
  )

  runs
}

// Adds the affordable offers of a phrase's only word. Those of one penalty have to be in reading
// order.
pub simd fn Offers.add_runs(self, edit runs: List<Run>, allowance: Allowance) {
  claim if are_within(old runs, allowance) { are_within(runs, allowance) }

  first = @penalties.first() else return
  if @penalties.count(penalty => penalty != first) == 0 {
    if first <= allowance {
      runs.push(Run { total: first, starts: @places, departures: unless_none(@departures) })
    }

    return
  }

  each_group(
    @places.size,
    i => @penalties[i],
    (total, members) => {
      if total <= allowance {
        starts = members.map(i => @places[i])
        runs.push(Run { total, starts, departures: members.map(i => @departures[i]) })
      }
    },
  )
}

inline fn unless_none(departures: [WordId]) -> List<WordId> {
  if departures.all(departure => departure == no_word) { [] } else { departures }
}

// Visits each total, and the positions that have it, in order.
inline fn each_group(count: Size, total_of: fn(Size) -> Allowance, visit: fn(Int, [u32])) {
  var highest = 0
  for i in 0..count { highest = max(highest, total_of(i)) }

  var order = List.filled_by(count, i => u32(i))
  if highest < 256 {
    var next = [u32(0); 256], before: u32 = 0
    for i in 0..count { next[total_of(i)] += 1 }
    for edit slot in next[..highest + 1] { before += replace(edit slot, before) }
    for i in 0..count {
      edit at = next[total_of(i)]
      order[at] = u32(i)
      at += 1
    }
  } else {
    order.sort_by_int(i => total_of(i))
  }

  var rest = order[..]
  while rest.first() is some(first) {
    total = total_of(first)
    size = rest.partition_point(i => total_of(i) == total)
    visit(total, rest[..size])
    rest = rest[size..]
  }
}
