// Keeps one match on each page, for `--one-per-page`.
//
// It's the first that the search lists, and not the first on the page. So a match that a higher
// allowance lets in never takes the place of one that was listed before.
import bitset { BitSet }
import parallel
import ./blocks { WordId }
import ./matches { Run }
import ./pages
import ./records { Loaded }

// Starting the other cores takes about as long as finding the pages of this many matches.
const few_matches = 5000

// Drops each match that starts on the same page as an earlier one. A run may be left empty.
// `on_pages` has the record of every start.
pub fn keep(runs: [Run], word_count: Size, on_pages: Loaded) -> List<Run> {
  ids = if runs.sum(run => Int(run.starts.size)) <= few_matches {
    runs.map(run => pages_of(run.starts, on_pages))
  } else {
    parallel.map(runs, run => pages_of(run.starts, on_pages))
  }

  var kept = List<Run>(), seen = BitSet.new()
  for i, run in runs {
    var rows = List<Size>()
    for row, id in ids[i] {
      if seen.add(id) { rows.push(row) }
    }

    kept.push(Run {
      total: run.total,
      starts: rows.map(row => run.starts[row]),
      departures: pick(run.departures, word_count, rows),
      words: pick(run.words, word_count, rows),
    })
  }

  kept
}

simd fn pages_of(starts: [u32], on_pages: Loaded) -> List<pages.Id> {
  starts.map(start => pages.id_at(on_pages, start))
}

// Returns some matches' share of a run's departures or words.
fn pick(all: [WordId], word_count: Size, rows: [Size]) -> List<WordId> {
  var picked = List<WordId>()
  if all.is_empty() { return picked }
  for row in rows { picked.extend(all.chunk(row, word_count)) }
  picked
}
