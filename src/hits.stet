// The steps of a search that don't read the index.

pub type Allowance = Int where it >= 0

// A run of places from `start`, and the total penalty of the words that it's been found to offer.
pub data Hit { start: Size, penalty: Allowance }

// Merges two lists that are in order of start.
pub fn merge(left: [Hit], right: [Hit]) -> List<Hit> {
  var merged = List<Hit>(), i = 0, j = 0
  merged.reserve(left.size + right.size)
  while i < left.size and j < right.size {
    if left[i].start <= right[j].start {
      merged.push(left[i])
      i += 1
    } else {
      merged.push(right[j])
      j += 1
    }
  }

  merged.extend(left[i..])
  merged.extend(right[j..])
  merged
}

// Adds one more word to each hit. `offers` has that word's penalty for each, or none if its place
// doesn't offer the word. Returns the hits that are offered it, and are then still in the budget.
pub fn extend(hits: [Hit], offers: [Size?], budget: Allowance) -> List<Hit> {
  require offers.size == hits.size

  var kept = List<Hit>()
  for i, hit in hits {
    if offers[i] is some(penalty) and penalty <= budget - hit.penalty {
      kept.push(Hit { start: hit.start, penalty: hit.penalty + penalty })
    }
  }

  kept
}

// Puts lower penalties first. The sort is stable, so ties stay in reading order.
pub fn rank(edit hits: List<Hit>) { hits.sort_by_int(hit => hit.penalty) }
