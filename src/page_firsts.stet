// Keeps one match on each page, for `--one-per-page`.
//
// It's the first that the search lists, and not the first on the page. So a match that a higher
// allowance lets in never takes the place of one that was listed before.
import bitset { BitSet }
import parallel
import ./blocks { WordId }
import ./matches { Run, are_ties_in_order, is_cheapest_first }
import ./pages { Id }
import ./records { Loaded }
import ./rules { Paging }

// The records that were loaded put places on these pages. That a build writes such records is only
// tested (pages.tests).
pub spec fn are_pages_of(on_pages: Loaded, paging: Paging) -> Bool {
  every place: u32 {
    if pages.id_at(on_pages, place) returns id { id == paging.page_of(place) }
  }
}

// The match in this row of `kept` is the one in that row of `run`, with its departures and words.
pub spec fn is_copy(kept: Run, row: Int, run: Run, from: Int, word_count: Int) -> Bool {
  0 <= row < kept.starts.size
    and 0 <= from < run.starts.size
    and kept.total == run.total
    and kept.starts[row] == run.starts[from]
    and is_same_row(kept.departures, row, run.departures, from, word_count)
    and is_same_row(kept.words, row, run.words, from, word_count)
}

spec fn is_same_row(picked: [WordId], row: Int, all: [WordId], from: Int, word_count: Int) -> Bool {
  if all.size == 0 { return picked.size == 0 }
  every k in 0..word_count {
    picked.get(row * word_count + k) == all.get(from * word_count + k)
  }
}

pub spec fn are_copies(kept: [Run], runs: [Run], word_count: Int) -> Bool {
  kept.size == runs.size and every i, run in kept {
    run.total == runs[i].total and every row in 0..run.starts.size {
      any from in 0..runs[i].starts.size { is_copy(run, row, runs[i], from, word_count) }
    }
  }
}

// Drops each match that starts on the same page as an earlier one. A run may be left empty.
// `on_pages` has the record of every start.
pub fn keep(runs: [Run], word_count: Size, on_pages: Loaded) -> List<Run> {
  proved require is_cheapest_first(runs)
  claim if succeeds {
    is_cheapest_first(result) and are_copies(result, runs, word_count)
  }

  claim every paging: Paging {
    if succeeds and are_pages_of(on_pages, paging) and are_ties_in_order(runs) {
      paging.is_one_per_page(runs, result)
    }
  }

  ids = if runs.sum(run => Int(run.starts.size)) <= few_matches {
    runs.map(run => ids_of(run.starts, on_pages))
  } else {
    parallel.map(runs, run => ids_of(run.starts, on_pages))
  }

  rows = first_rows(ids)
  List.filled_by(runs.size, i => pick(runs[i], word_count, rows[i]))
}

// Starting the other cores takes about as long as finding the pages of this many matches.
const few_matches = 5000

simd fn ids_of(starts: [u32], on_pages: Loaded) -> List<Id> {
  claim if succeeds { result.size == starts.size }
  claim every paging: Paging {
    if succeeds and are_pages_of(on_pages, paging) {
      every row, start in starts { result[row] == paging.page_of(start) }
    }
  }

  starts.map(start => pages.id_at(on_pages, start))
}

spec fn are_rising(rows: [Size]) -> Bool {
  every j in 0..rows.size {
    every i in 0..j { rows[i] < rows[j] }
  }
}

// The id in this row of this list is in no earlier row or list.
spec fn is_new(ids: [List<Id>], list: Int, row: Int) -> Bool {
  0 <= list < ids.size
    and 0 <= row < ids[list].size
    and (every k in 0..row { ids[list][k] != ids[list][row] })
    and every i in 0..list {
      every id in ids[i] { id != ids[list][row] }
    }
}

// Returns, for each list, the rows in which an id is first seen.
fn first_rows(ids: [List<Id>]) -> List<List<Size>> {
  claim result.size == ids.size and every i, rows in result {
    are_rising(rows) and every row in rows { is_new(ids, i, row) }
  }

  claim every list in ids {
    every id in list { has_id(ids, result, id) }
  }

  var firsts = List<List<Size>>(), seen = BitSet.new()
  for done, list in ids {
    invariant firsts.size == done and every i, rows in firsts {
      are_rising(rows) and every row in rows { is_new(ids, i, row) }
    }

    invariant every i in 0..done {
      every id in ids[i] { seen.has(id) }
    }

    invariant every id: Int {
      if seen.has(id) { has_id(ids, firsts, id) }
    }

    firsts.push(unseen_rows(list, edit seen))
  }

  firsts
}

spec fn has_id(ids: [List<Id>], firsts: [List<Size>], id: Int) -> Bool {
  any i in 0..min(ids.size, firsts.size) {
    any row in firsts[i] { row < ids[i].size and ids[i][row] == id }
  }
}

fn unseen_rows(ids: [Id], edit seen: BitSet) -> List<Size> {
  claim are_rising(result) and every row in result {
    row < ids.size and not (old seen).has(ids[row]) and every k in 0..row { ids[k] != ids[row] }
  }

  claim every id in ids { seen.has(id) }
  claim every id: Int {
    seen.has(id) == ((old seen).has(id) or any row in result { ids[row] == id })
  }

  var rows = List<Size>()
  for done, id in ids {
    invariant are_rising(rows) and every row in rows {
      row < done and not (old seen).has(ids[row]) and every k in 0..row { ids[k] != ids[row] }
    }

    invariant every k in 0..done { seen.has(ids[k]) }
    invariant every other: Int {
      seen.has(other) == ((old seen).has(other) or any row in rows { ids[row] == other })
    }

    if seen.add(id) { rows.push(done) }
  }

  rows
}

// Returns the matches in these rows.
fn pick(run: Run, word_count: Size, rows: [Size]) -> Run {
  claim result.total == run.total and result.starts.size == rows.size
  claim every row, from in rows { is_copy(result, row, run, from, word_count) }

  Run {
    total: run.total,
    starts: rows.map(row => run.starts[row]),
    departures: pick_words(run.departures, word_count, rows),
    words: pick_words(run.words, word_count, rows),
  }
}

// Returns some matches' share of a run's departures or words.
fn pick_words(all: [WordId], word_count: Size, rows: [Size]) -> List<WordId> {
  claim every row, from in rows { is_same_row(result, row, all, from, word_count) }

  var picked = List<WordId>()
  if all.is_empty() { return picked }
  for done, from in rows {
    invariant picked.size == done * word_count

    picked.extend(all.chunk(from, word_count))
  }

  picked
}
