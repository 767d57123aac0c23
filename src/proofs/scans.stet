// The lemmas and the helpers of the proofs in scans.stet.
part of scans

spec fn are_admitted(
  offers: Offers<Departure>,
  request: Request,
  filter: Filter,
  contents: Contents,
  end: Int,
) -> Bool {
  are_real(offers, request, contents)
    and (every place in offers.places { request.key_of(contents, place) < end })
    and every place: u32 {
      if request.needs(contents, place)
          and filter.admits(place)
          and request.key_of(contents, place) < end {
        any each in offers.places { each == place }
      }
    }
}

// The offers have gained the block's at these positions, which are all before `end` that pass.
spec fn are_picked(
  before: Offers<Departure>,
  offers: Offers<Departure>,
  picked: [Int],
  block: Unpacker,
  filter: Filter,
  span: Span,
  end: Int,
) -> Bool {
  count = before.places.size
  offers.places.size == count + picked.size
    and (every k in 0..count {
      offers.places[k] == before.places[k] and offers.penalties[k] == before.penalties[k]
    })
    and (every k in count..offers.places.size {
      i = picked[k - count]
      block.first <= i < min(block.end, end)
        and offers.places[k] == block.places[i]
        and offers.penalties[k] == block.penalty_at(i)
        and span.lowest <= block.places[i] <= span.highest
    })
    and (every j in 0..picked.size {
      every i in 0..j { picked[i] < picked[j] }
    })
    and every i in block.first..min(block.end, end) {
      place = block.places[i]
      if filter.admits(place) and span.lowest <= place <= span.highest {
        any each in offers.places { each == place }
      }
    }
}

proof fn picks_join(
  before: Offers<Departure>,
  offers: Offers<Departure>,
  block: Unpacker,
  request: Request,
  filter: Filter,
  contents: Contents,
  from: Int,
  to: Int,
) {
  require are_admitted(before, request, filter, contents, from)
  require request.is_met(contents, block.wanted_places(), block.wanted_penalties(), from, to)
  require any picked: List<Int> {
    are_picked(before, offers, picked, block, filter, request.span, block.end)
  }

  claim are_admitted(offers, request, filter, contents, to)
}
