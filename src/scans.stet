// The four ways in which a search goes through one word's offers in one segment.
part proofs/scans

import masks
import ./blocks { Unpacker }
import ./lists { Contents, Reader, Request }
import ./matches { Departure, Offers, Run, are_distinct, are_ties_in_order, are_within, has_match }
import ./parts { PartFile }
import ./shelves { end_key }
import ./wanted { Filter, Span, Wanted }

// Each is one of the word's offers in the segment, and none is there twice.
pub spec fn are_real(offers: Offers<Departure>, request: Request, contents: Contents) -> Bool {
  are_distinct(offers.places) and every i, place in offers.places {
    request.covers(contents, place)
      and offers.penalties[i] == contents.archive.penalty(request.word, place)
  }
}

// Returns the offers that were asked for, and perhaps some that cost more.
pub simd fn all(file: PartFile, request: Request, edit block: Unpacker) -> Offers<Departure> {
  claim every contents: Contents {
    if succeeds and request.is_in(contents) {
      are_real(result, request, contents) and every place: u32 {
        if request.needs(contents, place) {
          any each in result.places { each == place }
        }
      }
    }
  }

  var reader = Reader.open(file, request), offers = Offers<Departure>.new()
  while reader.has_more() {
    invariant every contents: Contents {
      if request.is_in(contents) {
        reader.is_reading(contents)
          and request.is_met(contents, offers.places, offers.penalties, 0, reader.position())
      }
    }

    add_block(edit offers, edit reader, file, edit block)
  }

  offers
}

inline fn add_block(
  edit offers: Offers<Departure>,
  edit reader: Reader,
  file: PartFile,
  edit block: Unpacker,
) {
  spec request = (old reader).request
  claim identical(reader.request, request)
  claim every contents: Contents {
    if succeeds and request.is_in(contents) and (old reader).is_reading(contents) {
      reader.is_reading(contents) and every from: Size {
        if request.is_met(
          contents,
          old offers.places,
          old offers.penalties,
          from,
          (old reader).position(),
        ) {
          request.is_met(contents, offers.places, offers.penalties, from, reader.position())
        }
      }
    }
  }

  reader.load(file, edit block)
  matches.add_block(edit offers, block)
}

// A word's offers are grouped this many at a time, while they're still in the cache.
const offers_per_batch = 8192

// These are the word's affordable offers whose keys are below `end`.
pub spec fn are_runs_of(runs: [Run], request: Request, contents: Contents, end: Int) -> Bool {
  are_ties_in_order(runs)
    and (every run in runs {
      every place in run.starts {
        request.covers(contents, place)
          and run.total == contents.archive.penalty(request.word, place)
          and request.key_of(contents, place) < end
      }
    })
    and every place: u32 {
      if request.needs(contents, place) and request.key_of(contents, place) < end {
        has_match(runs, place, contents.archive.penalty(request.word, place))
      }
    }
}

// Returns the matches of a phrase that has just this word.
pub simd fn runs_of(file: PartFile, request: Request, edit block: Unpacker) -> List<Run> {
  claim if succeeds { are_within(result, request.budget) }
  claim every contents: Contents {
    if succeeds and request.is_in(contents) { are_runs_of(result, request, contents, end_key) }
  }

  var reader = Reader.open(file, request), offers = Offers<Departure>.new(), runs = List<Run>()
  spec var grouped: Size = 0
  while reader.has_more() {
    invariant every contents: Contents {
      if request.is_in(contents) {
        reader.is_reading(contents)
          and are_runs_of(runs, request, contents, grouped)
          and request.is_met(contents, offers.places, offers.penalties, grouped, reader.position())
      }
    }

    add_block(edit offers, edit reader, file, edit block)
    if offers.places.size >= offers_per_batch {
      add_runs(edit runs, offers, request)
      offers.clear()
      spec grouped = reader.position()
    }
  }

  add_runs(edit runs, offers, request)
  runs
}

inline fn add_runs(edit runs: List<Run>, offers: Offers<Departure>, request: Request) {
  claim if are_within(old runs, request.budget) { are_within(runs, request.budget) }
  claim every contents: Contents {
    every from: Size {
      every to: Size {
        if are_runs_of(old runs, request, contents, from)
            and request.is_met(contents, offers.places, offers.penalties, from, to) {
          are_runs_of(runs, request, contents, to)
        }
      }
    }
  }

  runs.append(matches.word_runs(offers, request.budget))
}

// Returns the places that are `distance` past the word's. It has about `count` of them.
pub simd fn places_past(
  file: PartFile,
  request: Request,
  count: Size,
  distance: Int,
  edit block: Unpacker,
) -> Wanted {
  claim every contents: Contents {
    if succeeds and request.is_in(contents) {
      (every place: u32 {
        if request.needs(contents, place) { result.has(place + distance) }
      })
        and every place in result.span.lowest..result.span.highest + 1 {
          request.is_over(contents, place - distance)
        }
    }
  }

  var reader = Reader.open(file, request)
  var filter = Filter.new(count), lowest = u32.max_value(), highest: u32 = 0
  while reader.has_more() {
    invariant identical(reader.request, request)
    invariant every contents: Contents {
      if request.is_in(contents) {
        reader.is_reading(contents)
          and ((lowest == u32.max_value() and highest == 0)
            or (request.is_over(contents, lowest) and request.is_over(contents, highest)))
          and every place: u32 {
            if request.needs(contents, place)
                and request.key_of(contents, place) < reader.position() {
              lowest <= place <= highest and filter.admits(place +% u32.wrap(distance))
            }
          }
      }
    }

    reader.load(file, edit block)
    places = block.places[block.first..block.end]
    widen(edit lowest, edit highest, places)
    filter.add(places.size, distance, i => places[i])
  }

  Wanted { filter, span: Span { lowest: lowest + distance, highest: highest + distance } }
}

inline fn widen(edit lowest: u32, edit highest: u32, places: [u32]) {
  claim lowest <= old lowest
    and old highest <= highest
    and every place in places { lowest <= place <= highest }
  claim lowest == old lowest or places.has(lowest)
  claim highest == old highest or places.has(highest)

  for place in places {
    (lowest, highest) = (min(lowest, place), max(highest, place))
  }
}

// Returns the offers that were asked for and that the filter admits, and perhaps a few others
// between the span's ends.
pub simd fn admitted(
  file: PartFile,
  request: Request,
  filter: Filter,
  edit block: Unpacker,
) -> Offers<Departure> {
  claim if succeeds {
    every place in result.places { request.span.lowest <= place <= request.span.highest }
  }

  claim every contents: Contents {
    if succeeds and request.is_in(contents) {
      are_real(result, request, contents) and every place: u32 {
        if request.needs(contents, place) and filter.admits(place) {
          any each in result.places { each == place }
        }
      }
    }
  }

  var reader = Reader.open(file, request), offers = Offers<Departure>.new()
  while reader.has_more() {
    invariant identical(reader.request, request)
    invariant every contents: Contents {
      if request.is_in(contents) {
        reader.is_reading(contents)
          and are_admitted(offers, request, filter, contents, reader.position())
      }
    }

    spec (before, from) = (offers, reader.position())
    reader.load(file, edit block)
    pick(edit offers, block, filter, request.span)
    prove every contents: Contents {
      if request.is_in(contents) {
        are_admitted(offers, request, filter, contents, reader.position())
      }
    } by {
      picks_join(before, offers, block, request, filter, contents, from, reader.position())
    }
  }

  offers
}

// Adds the block's offers that the filter admits, and that are between the span's ends.
inline fn pick(edit offers: Offers<Departure>, block: Unpacker, filter: Filter, span: Span) {
  claim if succeeds {
    any picked: List<Int> {
      are_picked(old offers, offers, picked, block, filter, span, block.end)
    }
  }

  spec var picked = List<Int>()
  for half in block.first / 64..block.end.ceil_div(64) {
    invariant are_picked(old offers, offers, picked, block, filter, span, 64 * half)

    at = 64 * half
    var bits = admitted_bits(filter, block.places[at..at + 64])
    while bits != 0 {
      invariant are_picked(
        old offers,
        offers,
        picked,
        block,
        filter,
        span,
        at + masks.first_set_bit(bits),
      )
      invariant every k in masks.first_set_bit(bits)..64 {
        has_bit(bits, k) == filter.admits(block.places[at + k])
      }

      i = at + masks.first_set_bit(bits)
      bits = masks.clear_first_set_bit(bits)
      prove i < at + masks.first_set_bit(bits)
      if block.first <= i < block.end and span.lowest <= block.places[i] <= span.highest {
        offers.push(block.places[i], block.penalty(i), block.departure(i))
        spec picked = picked + [i]
      }
    }
  }
}

inline fn admitted_bits(filter: Filter, places: [u32]) -> u64 {
  require places.size == 64
  claim every k in 0..64 { has_bit(result, k) == filter.admits(places[k]) }

  (low, high) = (filter.admitted(places[..32]), filter.admitted(places[32..]))
  bits = u64(low) | (u64(high) << 32)
  bits
}
