// Keeps one match on each page, for `--one-per-page`.
//
// It's the first that the search lists, and not the first on the page. So a match that a higher
// allowance lets in never takes the place of one that was listed before.
import ./blocks { WordId }
import ./matches { Run }
import ./pages
import ./records { Loaded }

// Drops each match that starts on the same page as an earlier one. A run may be left empty.
// `on_pages` has the record of every start.
pub fn keep(runs: [Run], word_count: Size, on_pages: Loaded) -> List<Run> {
  var kept = List<Run>(), seen = Set<Size>()
  for run in runs {
    var rows = List<Size>(), last = -1
    for row, start in run.starts {
      if start <= last { continue }  // It's on the page of the match before it.

      // Names can repeat, so a page is known by where it begins.
      page = pages.find(on_pages.bytes_from(pages.record_of(start)), start)
      last = page.last
      if seen.add(page.before) { rows.push(row) }
    }

    kept.push(Run {
      total: run.total,
      starts: rows.map(row => run.starts[row]),
      departures: pick(run.departures, word_count, rows),
      words: pick(run.words, word_count, rows),
    })
  }

  kept
}

// Returns some matches' share of a run's departures or words.
fn pick(all: [WordId], word_count: Size, rows: [Size]) -> List<WordId> {
  var picked = List<WordId>()
  if all.is_empty() { return picked }
  for row in rows { picked.extend(all.chunk(row, word_count)) }
  picked
}
