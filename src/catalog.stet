// The manuscripts and pages that a build has met so far.
//
// Places are numbered from 0 through the whole archive, so neighbors have consecutive numbers, and
// rival readings have the same one.
import ./pages { Page }
import ./transcript { Mistake, Piece }

const max_places = 1 << 32

// The line is counted from the start of its piece.
pub data BadLine { line: Size, mistake: Mistake }

pub type Catalog {
  pub readonly place_count: Size = 0,
  pub readonly manuscripts: List<Text> = [],
  pub readonly pages: List<Page> = [],  // Only those that have places, apart from the last.
  manuscript_names: Set<Text> = Set(),
  page_names: Set<Text> = Set(),  // Those of the latest manuscript.
  has_manuscript: Bool = false,   // Whether the latest transcript has named one.
}

pub fn Catalog.new() -> Catalog { Catalog {} }

// Returns whether the transcript named a manuscript. The next has to name its own, so that a file
// which lacks that line isn't taken for more of the file before it.
pub fn Catalog.end_transcript(edit self) -> Bool { replace(edit @has_manuscript, false) }

// Fails with the piece's first mistake.
pub fn Catalog.add(edit self, piece: Piece) {
  var checked: Size = 0
  for mark in piece.marks {
    @add_places(piece, checked, mark.place)
    checked = mark.place
    mistake: Mistake? = match mark.event {
      :manuscript(name) => {
        checked += 1
        @begin_manuscript(name)
      }
      :page(name) => if @has_manuscript { @begin_page(name) } else { :no_manuscript }
      :mistake(found, may_begin_manuscript) => if @has_manuscript or may_begin_manuscript {
        found
      } else {
        :no_manuscript
      }
    }

    if mistake is some(found) { fail BadLine { line: mark.line, mistake: found } }
  }

  @add_places(piece, checked, piece.place_count)
}

fn Catalog.add_places(edit self, piece: Piece, first: Size, end: Size) {
  if first == end { return }
  if not @has_manuscript {
    fail BadLine { line: piece.line_of(first), mistake: :no_manuscript }
  }

  if @page_names.is_empty() {
    fail BadLine { line: piece.line_of(first), mistake: :no_page }
  }

  room = max_places - @place_count
  if end - first > room {
    fail BadLine { line: piece.line_of(first + room), mistake: :too_large }
  }

  @place_count += end - first
}

fn Catalog.begin_manuscript(edit self, name: Str) -> Mistake? {
  if not @manuscript_names.add(name) { return :repeated_manuscript }
  if @place_count == max_places { return :too_large }
  @manuscripts.push(name)
  @page_names.clear()
  @has_manuscript = true
  @place_count += 1
  none
}

fn Catalog.begin_page(edit self, name: Str) -> Mistake? {
  if not @page_names.add(name) { return :repeated_page }
  if @pages.last()?.first_place == @place_count { @pages.pop() }
  @pages.push(Page { name, manuscript: @manuscripts.size - 1, first_place: @place_count })
  none
}
