import random

// Lists each match as its total and then its row.
fn listed(found: Matches, width: Size) -> List<List<Int>> {
  var all = List<List<Int>>()
  for run in found.runs {
    for i in run.first..run.end {
      all.push([run.total] + found.rows.chunk(i, width).map(n => Int(n)))
    }
  }

  all
}

fn plain_matches(words: [List<Offer>], allowance: Allowance) -> List<List<Int>> {
  var all = List<List<Int>>()
  for first in words[0] {
    offers = words.flat_map(word => word.filter(offer => offer.start == first.start))
    total = offers.sum(offer => Int(offer.penalty))
    if offers.size == words.size and total <= allowance {
      all.push([total, Int(first.start)] + offers.map(offer => Int(offer.departure)))
    }
  }

  all.sorted()
}

table Scale | step: Int | max_penalty: Int {
  ties      | 1         | 2
  small     | 1         | 200
  largest   | 1 << 26   | 4_294_967_295  // These starts all look alike to a filter.
}

fn draw_offers(edit rng: random.Rng, scale: Scale) -> List<Offer> {
  starts = List.filled_by(60, i => u32(i * scale.step))
  rng.sample(starts, rng.below(61)).map(start => Offer {
    start,
    penalty: u32(rng.between(0, scale.max_penalty)),
    departure: u32(rng.below(9)),
  })
}

test "joining and ranking lose no match and invent none" (seed: u32, scale: Scale) {
  var rng = random.new(seed)
  words = List.filled_by(rng.between(2, 4), _ => draw_offers(edit rng, scale))
  for allowance in [0, scale.max_penalty, Int.max_value()] {
    expect listed(of_phrase(words, rng.below(words.size), allowance), 1 + words.size)
      == plain_matches(words, allowance)
  }

  word = words[0].sorted_by(offer => offer.start)
  expect listed(of_word(word), 2) == plain_matches([word], Int.max_value())
}

test "a filter admits every start that it was given" (offers: List<Offer>) {
  filter = Filter.of(offers)
  for offer in offers { expect filter.admits(offer.start) }
}
