test "a filter admits every place that it was given" (places: [u32; 32], distance: i8) {
  var filter = Filter.new(each(0, 1 << 20))
  filter.add(32, distance, i => places[i])
  expect filter.admitted(places.map(place => place +% u32.wrap(distance))) == ~u32(0)
}

test "a span may be between two places only if it has one of them" {
  hits = [Hit { place: 10, total: 0 }, Hit { place: 20, total: 0 }]
  (sparse, whole) =
    (Span { lowest: 8, highest: 18, hits, distance: -2 }, Span { lowest: 8, highest: 18 })
  for low in 0..25 {
    for high in low..25 {
      expect sparse.may_be_between(low, high) == (low <= 8 <= high or low <= 18 <= high)
      expect whole.may_be_between(low, high) == (low <= 18 and 8 <= high)
    }
  }
}
