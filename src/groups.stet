// Groups matches by their total penalty.
part proofs/groups

pub type Total = Int where it >= 0

// The positions that have one total.
pub data Group { total: Int, members: List<u32> }

pub spec fn is_rising(numbers: [u32]) -> Bool {
  every j in 0..numbers.size {
    every i in 0..j { numbers[i] < numbers[j] }
  }
}

// Puts each position in the one group that has its total.
pub fn by_total(totals: [Total]) -> List<Group> {
  claim every group in result {
    group.members.size > 0
      and is_rising(group.members)
      and every i in group.members { i < totals.size and totals[i] == group.total }
  }

  claim every i in 0..totals.size {
    any group in result {
      any member in group.members { member == i }
    }
  }

  claim every j in 0..result.size {
    every i in 0..j { result[i].total < result[j].total }
  }

  order = order_by_total(totals)
  var groups = List<Group>(), at = 0
  while at < order.size {
    // Each group so far has positions of just one total, in order.
    invariant every group in groups {
      group.members.size > 0
        and is_rising(group.members)
        and every i in group.members { i < totals.size and totals[i] == group.total }
    }

    invariant every k in 0..at {
      any group in groups {
        any member in group.members { member == order[k] }
      }
    }

    invariant every group in groups {
      every k in at..order.size { group.total < totals[order[k]] }
    }

    total = totals[order[at]]
    end = at + order[at..].partition_point(i => totals[i] <= total)
    groups.push(Group { total, members: order[at..end] })
    at = end
  }

  groups
}

// Returns each position once, by total and then by position.
fn order_by_total(totals: [Total]) -> List<u32> {
  claim every i in result { i < totals.size }
  claim every i in 0..totals.size {
    any each in result { each == i }
  }

  claim every j in 0..result.size {
    every i in 0..j {
      totals[result[i]] < totals[result[j]]
        or (totals[result[i]] == totals[result[j]] and result[i] < result[j])
    }
  }

  highest = totals.max() else 0
  var order = List.filled_by(totals.size, i => u32(i))
  if highest >= 256 {
    order.sort_by_int(i => totals[i])
    return order
  }

  // Totals are usually small, so this is a counting sort.
  var next = [u32(0); 256], before: u32 = 0
  for i in 0..totals.size {
    invariant every total in 0..256 { next[total] == totals[..i].count_of(total) }

    next[totals[i]] += 1
  }

  for total in 0..highest + 1 {
    invariant before == count_below(totals, total)
    invariant every t in 0..256 {
      next[t] == if t < total { count_below(totals, t) } else { totals.count_of(t) }
    }

    before += replace(edit next[total], before)
  }

  for i in 0..totals.size {
    invariant every t in 0..highest + 1 {
      next[t] == count_below(totals, t) + totals[..i].count_of(t)
    }

    invariant every k in 0..i { order[rank(totals, k)] == k }

    prove next[totals[i]] == rank(totals, i)
    prove every k in 0..i { rank(totals, k) != rank(totals, i) } by {
      ranks_rise(totals, k, i)
      ranks_rise(totals, i, k)
    }

    edit at = next[totals[i]]
    order[at] = u32(i)
    at += 1
  }

  prove every slot in 0..totals.size {
    order[slot] < totals.size and rank(totals, order[slot]) == slot
  } by {
    every_rank_is_taken(totals, slot)
  }

  prove every j in 0..totals.size {
    every i in 0..j { is_before(totals, order[i], order[j]) }
  } by {
    ranks_rise(totals, order[j], order[i])
  }

  order
}
