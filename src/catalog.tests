import ./spellings { Spellings }
import ./transcript { Lines }

fn add_all(edit catalog: Catalog, transcripts: [Str]) {
  for text in transcripts {
    catalog.add(transcript.parse(Lines.of(text), Spellings.new()))
    expect catalog.end_transcript()
  }
}

fn mistake_in(transcripts: [Str], place_count: Size = 0) -> Text {
  var catalog = Catalog { place_count }
  add_all(edit catalog, transcripts) catch bad { return "{bad.line}: {bad.mistake.name}" }
  "no mistake"
}

test "an empty place divides manuscripts, but not pages, and blank pages are left out" {
  var catalog = Catalog.new()
  add_all(edit catalog, [
    "manuscript A\npage 1\na:0\npage 2\npage 3\n?",
    "manuscript B\npage 1\nc:0",
  ])
  expect catalog.place_count == 5 and catalog.manuscripts == ["A", "B"]
  expect catalog.pages == [
    Page { name: "1", manuscript: 0, first_place: 1 },
    Page { name: "3", manuscript: 0, first_place: 2 },
    Page { name: "1", manuscript: 1, first_place: 4 },
  ]
}

test "a mistake in the headings is reported with its line" {
  expect mistake_in(["# a\n" + each("a:0", "?", "a", "page", "page 1")]) == "2: no_manuscript"
  expect mistake_in(["manuscript A\npage 1", "\npage 2"]) == "2: no_manuscript"
  expect mistake_in(["manuscript A\npage 1\nmanuscript B\n\n?\na"]) == "5: no_page"
  expect mistake_in(["manuscript A\na:0 b"]) == "2: bad_reading"
  expect mistake_in(["manuscript "]) == "1: no_name"
  expect mistake_in(["manuscript A", "manuscript A"]) == "1: repeated_manuscript"
  expect mistake_in(["manuscript A\npage 1\npage 1"]) == "3: repeated_page"
}

test "a missing heading outranks a line's own mistake, unless that line may have the heading" {
  expect mistake_in([each("a:x", "? a", "a:0 manuscript", "a:0 #", "page 1manuscript B")])
    == "1: no_manuscript"
  expect mistake_in([each("# amanuscript B", "manuscript Amanuscript B")]) == "1: joined_heading"
  expect mistake_in(["a:0\rmanuscript B"]) == "1: lone_cr"
  expect mistake_in(["page 1\u{85}manuscript B"]) == "1: other_ending"
}

test "the place that's one too many is refused" {
  text = "manuscript A\npage 1\na:0\n\na:0\nmanuscript B"
  expect mistake_in([text], max_places - 4) == "no mistake"
  expect mistake_in([text], max_places - 3) == "6: too_large"
  expect mistake_in([text], max_places - 2) == "5: too_large"
}
