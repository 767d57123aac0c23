// Chooses which of a search's matches are listed: all of them, or with `--one-per-page`, the first
// on each page. It also loads the pages that they're on, which both that choice and the lines need.
import ./index { Index }
import ./matches { Run, are_ties_in_order, is_cheapest_first }
import ./page_firsts
import ./pages
import ./records { Loaded, Selection }
import ./rules { Paging }

pub type Listing { pub readonly runs: List<Run>, pub readonly pages: Loaded }
  claim is_cheapest_first(@runs)

// It has the first match that was found on each page, just as it was found.
pub spec fn Listing.has_firsts_of(self, found: [Run], word_count: Int) -> Bool {
  page_firsts.are_copies(@runs, found, word_count) and every paging: Paging {
    if page_firsts.are_pages_of(@pages, paging) and are_ties_in_order(found) {
      paging.is_one_per_page(found, @runs)
    }
  }
}

pub fn Listing.new(
  stored: Index,
  take found: List<Run>,
  word_count: Size,
  one_per_page: Bool,
) -> Listing {
  proved require is_cheapest_first(found)
  claim if succeeds and not one_per_page { identical(result.runs, found) }
  claim if succeeds and one_per_page { result.has_firsts_of(found, word_count) }

  on_pages = load_pages(stored, found, word_count)
  runs = if one_per_page { page_firsts.keep(found, word_count, on_pages) } else { found }
  Listing { runs, pages: on_pages }
}

// Loads the records of the pages on which the matches start and end.
fn load_pages(stored: Index, runs: [Run], word_count: Size) -> Loaded {
  var wanted = Selection.new(stored.root.pages)
  if runs.sum(run => Int(run.starts.size)) > stored.root.pages.count {
    wanted.add_all()
  } else {
    for run in runs {
      for start in run.starts {
        wanted.add(pages.record_of(start))
        wanted.add(pages.record_of(start + word_count - 1))
      }
    }
  }

  stored.root.pages.load(stored.file, wanted)
}
