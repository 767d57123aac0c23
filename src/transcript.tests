import ./model

fn parsed(text: [u8]) -> Piece { parse(Lines.of(text), Spellings.new()) }

// Lists each reading as KEY PLACE:PENALTY. No spelling is known, so each has its key.
fn readings_in(text: Str) -> List<Text> {
  piece = parsed(text)
  expect piece.unknowns.size == piece.readings.count()
  piece.unknowns.map(unknown => {
    (place, penalty) =
      (piece.readings.places[unknown.reading], piece.readings.penalties[unknown.reading])
    "{piece.key_of(unknown).utf8_lossy()} {place}:{penalty}"
  })
}

test "rival readings share a place, however they're spaced" {
  text = "the:0\r\n\n# a:1 comment\n  king:3\tring:17 \n?\nextraordinarily:007\u{c}a:4294967295"
  expect readings_in(text)
    == ["the 0:0", "king 1:3", "ring 1:17", "extraordinarily 3:7", "a 3:4294967295"]
  expect List.filled_by(4, place => Int(parsed(text).line_of(place))) == [1, 4, 5, 6]
}

test "a word may look like a heading or a comment, or have a colon or a control character" {
  expect readings_in("page:1\n#:2\n?:3\nviz::4 1:2:3 a\u{e}\u{0}b:5")
    == ["page 0:1", "# 1:2", "? 2:3", "viz: 3:4", "1:2 3:3", "a\u{e}\u{0}b 3:5"]
}

test "a byte-order mark is ignored before a word, and inside one" {
  expect readings_in("\u{feff}a:0\n\u{feff}\u{feff}b:1 \u{feff}c\u{feff}d:2\n\u{feff}")
    == ["a 0:0", "b 1:1", "cd 1:2"]
}

test "a joiner is part of its word" {
  expect readings_in("a\u{200c}b:0 a\u{200d}\u{ad}b:1") == ["a\u{200c}b 0:0", "a\u{200d}b 0:1"]
}

test "a name keeps its unseen characters" {
  expect parsed("manuscript A\u{ad}B\u{feff}\npage \u{200f}1").marks.map(mark => mark.event)
    == [Event.manuscript("A\u{ad}B\u{feff}"), Event.page("\u{200f}1")]
}

test "the characters on either side of the digits aren't taken for a penalty" {
  piece = parsed("a:0\n" + each("a::", "a:/", "a:1:", "a:1/", "a:/1"))
  expect piece.marks.map(mark => mark.event) == [Event.mistake(:bad_penalty, false)]
}

test "a new spelling comes with its key, and a known one with its word" {
  expect readings_in("King:5 cafe\u{301}:0 CAFÉ:1") == ["king 0:5", "café 0:0", "café 0:1"]

  var known = Spellings.new()
  known.add("King", 7)
  known.add("extraordinarily", 8)
  piece = parse(Lines.of("King:1 KING:1 extraordinarily:1 King:100"), known)
  expect piece.readings.words == [7, 0, 8, 7]
  expect piece.unknowns.map(unknown => piece.spelling_of(unknown).utf8_lossy()) == ["KING"]
}

test "a spelling that skips the conversion would have been its own key" {
  text = "a{Char(u8(each(0..128)))}"
  if own_key_bytes.has(text[1]) { expect reading_key(text) == text }
}

test "any character but white space may be in a word, and then a phrase doesn't divide there" {
  set_time_limit(120s)
  var refused = List<Char>()
  for code in 0..=0x10_ffff {
    c = Char.of(u32(code)) else continue
    word = "a{c}b"
    key = reading_key(word) catch :space_in_word {
      refused.push(c)
      continue
    }

    // A result shows the key, which may be searched for in its turn.
    for phrase in [word, key] {
      expect unicode.words(unseen.remove(phrase)).map(part => word_key(part)) == [key]
    }
  }

  expect refused == model.white_space
}

test "headings are marked, and a manuscript's takes a place" {
  expect parsed("manuscript  Add.\tMS 1\npage a:1 b:2\nc:0\n page 2").marks == [
    Mark { line: 1, place: 0, event: :manuscript("Add. MS 1") },
    Mark { line: 2, place: 1, event: :page("a:1 b:2") },
    Mark { line: 4, place: 2, event: :page("2") },
  ]
}

test "a field or a line may cross windows" {
  long = "x".repeat(each(window_size - 9, window_size - 3, window_size, 3 * window_size))
  expect readings_in("a:1 {long}:22 b:3\n# {long} c:4 d:5\ne:6")
    == ["a 0:1", "{long} 0:22", "b 0:3", "e 1:6"]
  expect readings_in("a:1\n".repeat(2000) + " ".repeat(5000)).size == 2000
}

fn mistake_in(text: [u8]) -> Text {
  [Mark { line, event: :mistake(mistake, _), .. }] = parsed(text).marks[..] else return "no mistake"
  "{line}: {mistake.name}"
}

test "the first mistake ends the piece" {
  expect mistake_in("\n" + each("a", "a:0 b", "? a:0", "a:0 #", "a:0 page 1")) == "2: bad_reading"
  expect mistake_in(each(":0", "\u{a0}:0", "\u{a0}:0 b", "\u{a0}:0\npage 1\nb")) == "1: blank_word"
  for spaced in ["a\u{b}b:0", "\u{a0}a:0", "a:0 b\u{2003}:100", "a:0\u{202f}b:0", "a\u{a0}b:0 c"] {
    expect mistake_in(spaced) == "1: space_in_word"
  }

  for ended in ["a:0\u{2028}b:0", "a\u{85}b:0 c", "\u{2029}\n\u{85}\na:0\rb:0"] {
    expect mistake_in(ended) == "1: other_ending"
  }

  expect mistake_in("a:0\rb:0\n\u{85}") == "1: lone_cr"
    and mistake_in("a\n\u{85}") == "1: bad_reading"
  expect mistake_in(each("page", "manuscript \npage 1")) == "1: no_name"
  for bad in ["a:", "a:-1", "a:1.5", "a:4294967296", "a:99999999999999999999", ":"] {
    expect mistake_in("?\n{bad}") == "2: bad_penalty"
  }

  expect mistake_in(each(concat(["page ", [u8(0xff)]]), concat([[u8(0xff)], ":0"])))
    == "1: not_utf8"
}

test "just an ASCII letter, a digit or a full stop makes `manuscript ` a sign of a join" {
  start = each("# a manuscript ", "page ", "manuscript ")
  signs = "abcdefghijklmnopqrstuvwxyzABCDEFGHIJKLMNOPQRSTUVWXYZ0123456789."
  for c in List.filled_by(256, code => Char(u8(code))) + model.unseen + ['٣', '。'] {
    is_joined = mistake_in("{start}({c}manuscript B") == "1: joined_heading"
    expect is_joined == signs.contains("{c}")
  }

  for other in [
    "amanuscript",
    "amanuscripts B",
    "aManuscript B",
    "a\u{200b}manuscript B",
    "apage 1",
  ] {
    expect mistake_in(start + other) == "no mistake"
  }
}

test "neither a byte-order mark nor a byte that isn't UTF-8 hides a join" {
  text = "amanuscript B"
  at = each(0..=text.size)
  expect mistake_in("{each("#", "page")} {text[..at]}\u{feff}{text[at..]}") == "1: joined_heading"
  expect mistake_in(concat(["# caf", [u8(0xe9)], text])) == "1: joined_heading"
}

test "a tab after `manuscript` counts as a space in a name, where it's shown as one" {
  expect mistake_in("page 1manuscript\tB") == "1: joined_heading"
  expect mistake_in(each("# 1manuscript\tB", "page 1manuscript\u{a0}B")) == "no mistake"
}

test "a name or a comment may hold any character that doesn't end a line" {
  start = each("# a", "page a", "manuscript a")
  var refused = List<Int>()
  for code in (
    List.filled_by(0x200, i => i) + List.filled_by(0x100, i => 0x2000 + i) + [0x1028, 0x3029]
  ) {
    c = Char.of(u32(code)) else panic("it isn't a surrogate")
    if parsed("{start}{c}b").marks.any(mark => mark.event is :mistake(_, _)) { refused.push(code) }
  }

  expect refused == [0xa, 0xd, 0x85, 0x2028, 0x2029]
  expect mistake_in(concat(["# in Windows-1252", [u8(0x85)]])) == "no mistake"
}
