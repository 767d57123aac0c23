// The steps of a search that don't read the index.

pub type Allowance = Int where it >= 0

// A run of places from `start`, and the total penalty of the words that it's been found to offer.
pub data Hit { start: Size, penalty: Allowance }

spec fn is_in_reading_order(hits: [Hit]) -> Bool {
  every i in 0..hits.size {
    every j in i..hits.size { hits[i].start <= hits[j].start }
  }
}

pub spec fn is_cheapest_first(hits: [Hit]) -> Bool {
  every i in 0..hits.size {
    every j in i..hits.size { hits[i].penalty <= hits[j].penalty }
  }
}

pub fn merge(left: [Hit], right: [Hit]) -> List<Hit> {
  claim is_permutation(result, left + right)
  claim if is_in_reading_order(left) and is_in_reading_order(right) { is_in_reading_order(result) }

  var merged = List<Hit>(), i = 0, j = 0
  merged.reserve(left.size + right.size)
  while i < left.size and j < right.size {
    if left[i].start <= right[j].start {
      merged.push(left[i])
      i += 1
    } else {
      merged.push(right[j])
      j += 1
    }
  }

  merged.extend(left[i..])
  merged.extend(right[j..])
  merged
}

// Adds one more word to each hit. `offers` has that word's penalty for each, or none if its place
// doesn't offer the word. Returns the hits that are offered it, and are then still in the budget.
pub fn extend(hits: [Hit], offers: [Size?], budget: Allowance) -> List<Hit> {
  require offers.size == hits.size

  // Nothing that fits is lost, and nothing else is kept.
  claim every i in 0..hits.size {
    if offers[i] is some(penalty) and hits[i].penalty + penalty <= budget {
      any hit in result { is_extension(hit, hits[i], penalty) }
    }
  }

  claim every hit in result {
    any i in 0..hits.size {
      offers[i] is some(penalty) and is_extension(hit, hits[i], penalty)
    }
  }

  claim every hit in result { hit.penalty <= budget }

  var kept = List<Hit>()
  for i, hit in hits {
    if offers[i] is some(penalty) and penalty <= budget - hit.penalty {
      kept.push(Hit { start: hit.start, penalty: hit.penalty + penalty })
    }
  }

  kept
}

spec fn is_extension(longer: Hit, shorter: Hit, penalty: Int) -> Bool {
  longer.start == shorter.start and longer.penalty == shorter.penalty + penalty
}

// The sort is stable, so ties stay in reading order.
pub fn rank(edit hits: List<Hit>) {
  claim is_cheapest_first(hits)
  claim is_permutation(hits, old hits)

  hits.sort_by_int(hit => hit.penalty)
}
