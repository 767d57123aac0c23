// What's proved of the text that a search prints: it has a line for each match, in the matches'
// order, and each line begins with its match's total.
import ./matches { Run, is_cheapest_first }

// Each match's total, in order.
pub spec fn totals_of(runs: [Run]) -> [Int] {
  last = runs.last() else return []
  totals_of(runs[..runs.size - 1]) + repeated(last.total, last.starts.size)
}

pub spec fn repeated(total: Int, count: Int) -> [Int] { range_list(0, count).map(_ => total) }

pub spec fn heading(total: Int) -> [u8] { signed_decimal(total) + ['\t'] }

pub spec fn is_line(line: [u8], total: Int) -> Bool {
  heading(total).is_prefix_of(line) and line.last() == '\n'
}

spec data Cut { lines: List<List<u8>> }

spec fn Cut.is_of(self, text: [u8], totals: [Int]) -> Bool {
  text == @lines.flat_map(line => line)
    and @lines.size == totals.size
    and every i, line in @lines { is_line(line, totals[i]) }
}

pub spec fn has_lines(text: [u8], totals: [Int]) -> Bool {
  opaque
  any cut: Cut { cut.is_of(text, totals) }
}

pub proof fn no_lines() { claim has_lines([], []) }

pub proof fn one_line(line: [u8], total: Int) {
  require is_line(line, total)
  claim has_lines(line, [total])

  prove Cut { lines: [line] }.is_of(line, [total])
}

pub proof fn lines_join(first: [u8], first_totals: [Int], second: [u8], second_totals: [Int]) {
  require has_lines(first, first_totals), has_lines(second, second_totals)
  claim has_lines(first + second, first_totals + second_totals)

  prove every a: Cut {
    every b: Cut {
      if a.is_of(first, first_totals) and b.is_of(second, second_totals) {
        has_lines(first + second, first_totals + second_totals)
      }
    }
  } by {
    prove Cut { lines: a.lines + b.lines }.is_of(first + second, first_totals + second_totals)
  }
}

pub spec fn never_fall(totals: [Int]) -> Bool {
  every j in 0..totals.size {
    every i in 0..j { totals[i] <= totals[j] }
  }
}

pub proof fn totals_never_fall(runs: [Run]) {
  require is_cheapest_first(runs)
  claim never_fall(totals_of(runs))
  claim every total in totals_of(runs) { total <= runs[runs.size - 1].total }

  if runs.size > 0 { totals_never_fall(runs[..runs.size - 1]) }
}

// A run's lines come just after those of the runs before it.
pub proof fn run_has_its_lines(runs: [Run], position: Int) {
  require 0 <= position < runs.size

  spec (start, end) = (totals_of(runs[..position]).size, totals_of(runs[..position + 1]).size)

  decreases runs.size

  claim end == start + runs[position].starts.size and end <= totals_of(runs).size
  claim every line in start..end { totals_of(runs)[line] == runs[position].total }

  if position < runs.size - 1 {
    shorter = runs[..runs.size - 1]
    run_has_its_lines(shorter, position)
  }
}

// The totals of one piece's lines.
pub spec fn piece_of(totals: [Int], piece_size: Int, number: Int) -> [Int] {
  start = (number * piece_size).clamp(0, totals.size)
  totals[start..((number + 1) * piece_size).clamp(start, totals.size)]
}

pub proof fn pieces_join(totals: [Int], piece_size: Int, count: Int) {
  require piece_size > 0, count >= 0
  decreases count
  claim range_list(0, count).flat_map(number => piece_of(totals, piece_size, number))
    == totals[..min(count * piece_size, totals.size)]

  if count > 0 { pieces_join(totals, piece_size, count - 1) }
}
