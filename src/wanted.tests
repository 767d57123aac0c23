test "a filter admits every place that it was given" (places: [u32; 32], distance: i8) {
  var filter = Filter.new(each(0, 1 << 20))
  filter.add(32, distance, i => places[i])
  expect filter.admitted(places.map(place => place +% u32.wrap(distance))) == ~u32(0)
}

test "a span may be between two places only if it has one of them" {
  hits = [Hit { place: 10, total: 0 }, Hit { place: 20, total: 0 }]
  (sparse, whole) =
    (Span { lowest: 8, highest: 18, hits, distance: -2 }, Span { lowest: 8, highest: 18 })
  for low in 0..25 {
    for high in low..25 {
      expect sparse.may_be_between(low, high) == (low <= 8 <= high or low <= 18 <= high)
      expect whole.may_be_between(low, high) == (low <= 18 and 8 <= high)
    }
  }
}

test "the places past some hits are wanted, whether or not the hits guide the skipping" {
  hits = [Hit { place: 10, total: 0 }, Hit { place: 20, total: 0 }]
  max_guides = each(1, 2)
  past = Wanted.past(hits, -2, max_guides)
  expect List.filled_by(30, i => u32(i)).filter(place => past.lets_through(place)) == [8, 18]
  expect past.span.may_be_between(9, 17) == (max_guides < hits.size)
}
