import random

data Offer { place: u32, penalty: Penalty, departure: WordId }

fn offers_of(all: [Offer]) -> Offers<Departure> {
  var offers = Offers<Departure> {}
  for offer in all { offers.push(offer.place, offer.penalty, offer.departure) }
  offers
}

// Lists each match as its total, its start and its departures.
fn listed(runs: [Run], word_count: Size) -> List<List<Int>> {
  var all = List<List<Int>>()
  for run in runs {
    for i, start in run.starts {
      departures = List.filled_by(word_count, k => {
        if run.departures.is_empty() { 0 } else { Int(run.departures[i * word_count + k]) }
      })

      all.push([run.total, Int(start)] + departures)
    }
  }

  all
}

fn plain_matches(words: [List<Offer>], allowance: Allowance) -> List<List<Int>> {
  var all = List<List<Int>>()
  for first in words[0] {
    var offers = List<Offer>()
    for offset, word in words {
      offers.extend(word.filter(offer => offer.place == first.place + offset))
    }

    total = offers.sum(offer => Int(offer.penalty))
    if offers.size == words.size and total <= allowance {
      all.push([total, Int(first.place)] + offers.map(offer => Int(offer.departure)))
    }
  }

  all.sorted()
}

table Scale | max_penalty: Int {
  level     | 0
  ties      | 2
  small     | 200
  largest   | 4_294_967_295
}

fn draw_offers(edit rng: random.Rng, scale: Scale) -> List<Offer> {
  places = List.filled_by(80, i => u32(((i / 10) << 29) + i % 10))
  last_word = rng.below(9)
  rng.sample(places, rng.below(81)).map(place => Offer {
    place,
    penalty: u32(rng.between(0, scale.max_penalty)),
    departure: u32(rng.between(0, last_word)),
  })
}

test "joining and grouping lose no match and invent none" (seed: u32, scale: Scale) {
  var rng = random.new(seed), offsets = List<Size>.filled_by(rng.between(2, 4), i => i)
  words = offsets.map(_ => draw_offers(edit rng, scale))
  rng.shuffle(edit offsets)
  for allowance in [0, scale.max_penalty, Int.max_value()] {
    var partial = Partial.of(offers_of(words[offsets[0]]), allowance)
    for offset in offsets[1..] {
      partial.extend(offers_of(words[offset]), offset - offsets[0], allowance)
    }

    runs = partial.runs(offsets, departures => (unless_none(departures), []))
    expect listed(runs, words.size) == plain_matches(words, allowance)

    word = words[0].sorted_by(offer => offer.place)
    expect listed(word_runs(offers_of(word), allowance), 1) == plain_matches([word], allowance)
  }
}
