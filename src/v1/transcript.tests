import ./archive { Page }

fn parse_all(transcripts: [Str]) -> Archive {
  var all = Archive.new()
  for text in transcripts {
    var parser = Parser.new()
    for line in text.lines() { parser.add_line(edit all, line) }
  }

  all
}

fn one_page(places: Str) -> Archive { parse_all(["manuscript M\npage 1\n{places}"]) }

// Lists each word as WORD PLACE:PENALTY….
fn postings_text(all: Archive) -> List<Text> {
  all.words[1..].map(word => {
    word.key + word.postings.map(posting => " {posting.place}:{posting.penalty}").join("")
  })
}

fn likeliest_text(all: Archive) -> List<Text> { all.likeliest.map(id => all.words[id].key) }

fn mistake_in(transcripts: [Str]) -> Text {
  _ = parse_all(transcripts) catch e { return "{e.number}: {e.message}" }
  "no mistake"
}

test "rival readings share a place" {
  all = one_page("the:0\n\n# a comment\n  king:3\tring:1 \n?\nthe:4294967295")
  expect postings_text(all) == ["the 1:0 4:4294967295", "king 2:3", "ring 2:1"]
  expect likeliest_text(all) == ["", "the", "ring", "", "the"]
}

test "a tie for the likeliest reading goes to the first" {
  expect likeliest_text(one_page("c:2 b:1 a:1")) == ["", "b"]
}

test "spellings that differ in case or in how an accent is typed are one word" {
  all = one_page("King:5 KING:2 king:3\ncafe\u{301}:0\nCAFÉ:1 cafe:2")
  expect postings_text(all) == ["king 1:2", "café 2:0 3:1", "cafe 3:2"]
}

test "a word may look like a heading or a comment, or have a colon" {
  expect postings_text(one_page("page:1\n#:2\n?:3\nviz::4"))
    == ["page 1:1", "# 2:2", "? 3:3", "viz: 4:4"]
}

test "an empty place divides manuscripts, but not pages" {
  all = parse_all(["manuscript  Add.\tMS 1\npage 1\na:0\npage 2\nb:0", "manuscript B\npage 1\nc:0"])
  expect likeliest_text(all) == ["", "a", "b", "", "c"]
  expect all.manuscripts.keys() == ["Add. MS 1", "B"]
  expect all.pages == [
    Page { name: "1", manuscript: 0, first_place: 1 },
    Page { name: "2", manuscript: 0, first_place: 2 },
    Page { name: "1", manuscript: 1, first_place: 4 },
  ]
}

test "a mistake in the headings is reported with its line" {
  expect mistake_in(["a:0"]) == "1: expected `manuscript NAME` first"
  expect mistake_in(["manuscript A\npage 1", "\npage 2"]) == "2: expected `manuscript NAME` first"
  expect mistake_in(["manuscript A\npage 1\nmanuscript B\n?"]) == "4: expected `page NAME` first"
  expect mistake_in(["manuscript "]) == "1: expected a name"
  expect mistake_in(["manuscript A", "manuscript A"])
    == "1: there's already a manuscript of this name"
  expect mistake_in(["manuscript A\npage 1\npage 1"])
    == "3: this manuscript already has a page of this name"
}

test "a mistake in a place is reported with its line" {
  start = "manuscript A\npage 1\n"
  expect mistake_in([start + each("a", "a:0 b", "? a:0")]) == "3: expected WORD:PENALTY"
  expect mistake_in([start + each(":0", "\u{a0}:0")]) == "3: a reading has no word"
  for bad in ["a:", "a:-1", "a:1.5", "a:4294967296", "a:99999999999999999999"] {
    expect mistake_in([start + bad]) == "3: a penalty is a whole number from 0 to 4,294,967,295"
  }
}

test "a name or a word that isn't UTF-8 is refused" {
  var all = Archive.new(), parser = Parser.new()
  parser.add_line(edit all, "manuscript A")
  line = each(concat(["page ", [u8(0xff)]]), concat([[u8(0xff)], ":0"]))
  expect parser.add_line(edit all, line) fails BadLine { message: "the line isn't UTF-8", .. }
}
