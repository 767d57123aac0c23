// Says where a word is wanted, so that a search can pass over its other places. It may let some of
// those through, but never holds back one that's wanted.
import masks
import cpu/simd
import ./matches { Hit, is_in_reading_order }

// A set of places. It may admit others too.
pub type Filter { bits: List<u32> }
  claim 1 <= @bits.size <= 1 << 17

// It works best with about this many places.
pub fn Filter.new(count: Size) -> Filter {
  // At the most there's a bit for each place of a segment, and then it's exact.
  Filter { bits: List.filled(1 << (u64(count).bit_width() + 1).clamp(8, 17), u32(0)) }
}

pub fn Filter.open() -> Filter {
  claim every place: u32 { result.admits(place) }

  Filter { bits: [u32.max_value()] }
}

pub spec fn Filter.admits(self, place: u32) -> Bool { has_place(@bits, place) }

spec fn has_place(bits: [u32], place: u32) -> Bool {
  1 <= bits.size <= 1 << 17 and (bits[(place / 32) & u32(bits.size - 1)] >> (place % 32)) & 1 == 1
}

// Adds the places that are `distance` past these.
pub inline fn Filter.add(edit self, count: Size, distance: Int, place: fn(Size) -> u32) {
  claim every i in 0..count { @admits(place(i) +% u32.wrap(distance)) }
  claim every other: u32 {
    if (old self).admits(other) { @admits(other) }
  }

  edit bits = @bits[..]
  for i in 0..count {
    add_place(edit bits, place(i) +% u32.wrap(distance))  // Only its low bits are used.
  }
}

inline fn add_place(edit bits: [u32], place: u32) {
  proved require 1 <= bits.size <= 1 << 17
  claim has_place(bits, place)
  claim every other: u32 {
    if has_place(old bits, other) { has_place(bits, other) }
  }

  bits[(place / 32) & u32(bits.size - 1)] |= u32(1) << (place % 32)
}

// Returns a bit for each of these 32 places, which is set if it's admitted.
pub inline fn Filter.admitted(self, places: [u32]) -> u32 {
  require places.size == 32
  claim every k in 0..32 { has_bit(result, k) == @admits(places[k]) }

  simd.enable_gathers()
  bits = @bits[..]

  // This test and the `min` change nothing, but a gather needs its indexes to be known to fit.
  if not (1 <= bits.size <= 1 << 17) { panic("a filter's size is a power of two") }
  last = u32(bits.size - 1)
  var words = [u32(0); 32]
  for k in 0..32 { words[k] = bits[min((places[k] / 32) & last, last)] }
  masks.bitmask_x32(k => (words[k] >> (places[k] % 32)) & 1 == 1)
}

// The places from `lowest` to `highest`. If there are any hits, it's only those that are `distance`
// past one.
pub data Span { lowest: Int, highest: Int, hits: [Hit] = [], distance: Int = 0 }

pub fn Span.everywhere() -> Span { Span { lowest: 0, highest: u32.max_value() } }

pub spec fn Span.has(self, place: Int) -> Bool {
  @lowest <= place <= @highest
    and (@hits.size == 0
      or (is_in_reading_order(@hits) and any hit in @hits { hit.place + @distance == place }))
}

pub inline fn Span.may_be_between(self, low: Int, high: Int) -> Bool {
  claim every place in low..high + 1 {
    if @has(place) { result }
  }

  if high < @lowest or @highest < low { return false }
  if @hits.is_empty() { return true }
  @hits[@hits.partition_point(hit => hit.place < low - @distance)].place <= high - @distance
}

// The places at which a word is wanted: those in the span that the filter admits.
pub data Wanted { filter: Filter, span: Span }

pub spec fn Wanted.has(self, place: Int) -> Bool {
  @span.has(place) and (not (0 <= place < 1 << 32) or @filter.admits(u32(place)))
}

// The places that are `distance` past these hits. If there are more than `max_guides`, the span
// doesn't list them, and so isn't searched for each block that might be skipped.
pub inline fn Wanted.past(hits: [Hit], distance: Int, max_guides: Int = Int.max_value()) -> Wanted {
  require hits.size > 0
  claim if is_in_reading_order(hits) {
    every hit in hits { result.has(hit.place + distance) }
  }

  var filter = Filter.new(hits.size)
  filter.add(hits.size, distance, i => hits[i].place)
  (lowest, highest) = (hits[0].place + distance, hits[hits.size - 1].place + distance)
  guides = if hits.size <= max_guides { hits } else { hits[..0] }
  Wanted { filter, span: Span { lowest, highest, hits: guides, distance } }
}

// It's true of each wanted place, and perhaps of others between the span's ends.
pub inline fn Wanted.lets_through(self, place: u32) -> Bool {
  claim result == (@filter.admits(place) and @span.lowest <= place <= @span.highest)

  bits = @filter.bits[..]
  (bits[(place / 32) & u32(bits.size - 1)] >> (place % 32)) & 1 == 1
    and @span.lowest <= place <= @span.highest
}
