// The lemmas and the helpers of the proofs in groups.stet.
part of groups

spec fn count_below(totals: [Int], total: Int) -> Int { totals.count(each => each < total) }

proof fn count_below_next(totals: [Int], total: Int) {
  claim count_below(totals, total + 1) == count_below(totals, total) + totals.count_of(total)
}

proof fn count_below_rises(totals: [Int], low: Int, high: Int) {
  require low < high
  claim count_below(totals, low) + totals.count_of(low) <= count_below(totals, high)
}

// Where the counting sort puts this position.
spec fn rank(totals: [Int], i: Int) -> Int {
  require 0 <= i < totals.size
  claim 0 <= result < totals.size by {
    count_below_next(totals, totals[i])
    prove totals[..i].count_of(totals[i]) < totals.count_of(totals[i])
  }

  count_below(totals, totals[i]) + totals[..i].count_of(totals[i])
}

spec fn is_before(totals: [Int], i: Int, j: Int) -> Bool {
  require 0 <= i < totals.size, 0 <= j < totals.size

  totals[i] < totals[j] or (totals[i] == totals[j] and i < j)
}

proof fn ranks_rise(totals: [Int], i: Int, j: Int) {
  require 0 <= i < totals.size, 0 <= j < totals.size
  claim if is_before(totals, i, j) { rank(totals, i) < rank(totals, j) }

  if totals[i] < totals[j] { count_below_rises(totals, totals[i], totals[j]) }
}

proof fn every_rank_is_taken(totals: [Int], slot: Int) {
  require 0 <= slot < totals.size
  claim any i in 0..totals.size { rank(totals, i) == slot }

  prove every j in 0..totals.size {
    every i in 0..j { rank(totals, i) != rank(totals, j) }
  } by {
    ranks_rise(totals, i, j)
    ranks_rise(totals, j, i)
  }

  ranks = range_list(0, totals.size).map(i => rank(totals, i))
  pigeonhole_in_range(ranks, each => each, 0, totals.size)
}
