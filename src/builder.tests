import random
import system { FakeDisk }
import ./fixtures { built, index_of }
import ./model { pick }
import ./vocabulary { Entry }

with Fs, Disk, FileInfo, FileControl = FakeDisk.new()

const sample = """
  manuscript A
  page 1r
  The:0
  ring:1 king:5 Ring:2

  page 1v
  ?
  king:0 extraordinarily:100
  manuscript B
  page 1r
  the:2
  """

test "the vocabulary has each word's number, and its count of places in all segments" {
  stored = index_of(sample, Sizes { segment: each(1, 3, 100) })
  expect stored.root.place_count == 7
  expect stored.look_up("KING") == Entry { word: 3, place_count: 2 }
  expect stored.look_up("ring") == Entry { word: 2, place_count: 1 }
  expect stored.look_up(each("a", "kin", "kings", "zebra", "\u{a0}")) is none
  expect stored.shelves_of(3).count(shelf => shelf.size > 0)
    == if stored.root.segment_size == 100 { 1 } else { 2 }
}

test "two words that differ only after their first seven bytes are both found" {
  stored = index_of("manuscript A\npage 1\nhandwritten:0\nhandwriting:0")
  expect stored.look_up("handwritten")?.word == 1 and stored.look_up("handwriting")?.word == 2
}

test "the index is the same however the text is cut, and with a byte-order mark or CR LF" {
  expected = built(sample, Sizes { segment: 3 })
  text = each(sample, "\u{feff}" + sample.replace("\n", "\r\n"))
  expect built(text, Sizes { segment: 3, piece: each(1, 20), round: each(1, 50) }) == expected
}

// Saves the text as several files, which may be empty, in the ways that editors do. Then joins
// them.
fn saved_and_joined(edit rng: random.Rng, text: Str) -> Text {
  var joined = "", rest = text.lines()[..]
  while not rest.is_empty() {
    count = min(rng.below(4), rest.size)
    joined.add(if rng.chance(0.5) { "\u{feff}" } else { "" })
    ending = if rng.chance(0.5) { "\r\n" } else { "\n" }
    for line in rest[..count] { joined.add(line + ending) }
    rest = rest[count..]
  }

  joined
}

test "the index is the same however a transcript's files were saved and joined" (seed: u32) {
  var rng = random.new(seed)
  text = "# A comment\n\n" + model.transcript_of(model.draw_lines(edit rng, 30, 9))
  sizes = Sizes { piece: rng.between(1, 500) }
  expect built(saved_and_joined(edit rng, text), sizes) == built(text)
}

// A reading, or a comment or a name that ends in an ASCII letter, a digit or a full stop.
fn draw_last_line(edit rng: random.Rng, file: Size) -> Text {
  starts: List<Text> = ["# ", "\t# é\u{a0}", "page ", "page f", "manuscript {file}"]
  ends = "azAZ09.".char_list()
  if rng.chance(0.2) { return pick(edit rng, ["a:0", "?", "#"]) }

  "{pick(edit rng, starts)}{pick(edit rng, ends)}"
}

test "joined files give their own index, unless a line is run into the next" (seed: u32) {
  var rng = random.new(seed), joined = "", whole = "", run_on = List<Int>()
  count = 2 + rng.below(2)
  for file in 0..count {
    text = "manuscript M{file}\npage p{file}\nw{file}:0\n{draw_last_line(edit rng, file)}"
    ending = pick(edit rng, ["", "\n", "\r\n"])
    whole.add(text + "\n")
    joined.add("\u{feff}".repeat(rng.below(3)) + text + ending)
    if ending == "" and file < count - 1 { run_on.push(joined.lines().size) }
  }

  sizes = Sizes { piece: rng.between(1, 200) }
  if run_on.first() is some(first) {
    expect built(joined, sizes) fails BadTranscript { line, .. } and line == first
  } else {
    expect built(joined, sizes) == built(whole)
  }
}

test "no two lines are taken for one, whichever mix of CR and LF ends them" (seed: u32) {
  var rng = random.new(seed)
  plain = "# A comment\n" + model.transcript_of(model.draw_lines(edit rng, 12, 9))
  lines = plain.lines()
  endings = lines.map(_ => match rng.below(20) {
    0 => pick(edit rng, ["\r", "\r\r", " \r\t"])
    else => pick(edit rng, ["\n", "\r\n", "\r\r\n", "\n\r", "\r \n"])
  })

  text = List.filled_by(lines.size, i => lines[i] + endings[i]).join("")
  sizes = Sizes { piece: rng.between(1, 500) }
  if endings[..lines.size - 1].find_where(ending => not ending.has('\n')) is some(joined) {
    expect built(text, sizes) fails BadTranscript { line, mistake, .. }
      and line == joined + 1
      and mistake.message.contains("CR alone")
  } else {
    expect built(text, sizes) == built(plain)
  }
}

test "another line ending is refused at its line, wherever it is" (seed: u32) {
  var rng = random.new(seed)
  plain = "# A comment\n \n" + model.transcript_of(model.draw_lines(edit rng, 4, 9)) + "# end"
  at = rng.below(plain.size + 1)
  sizes = Sizes { piece: rng.between(1, 200) }
  for ending in ["\u{85}", "\u{2028}", "\u{2029}"] {
    text = "{plain[..at]}{ending}{plain[at..]}"
    expect built(text, sizes) fails BadTranscript { line, mistake, .. }
      and line == plain[..at].count("\n") + 1
      and mistake.message.contains("U+0085")
  }
}

// Some are the same word, some look like other kinds of line, and some have an accent to compose.
const words = ["a", "A", "é", "e\u{301}", "ß", "page", "#", "?", "c:1", "a\u{200d}", "twelve_bytes"]

test "the index is the same whatever unseen characters its words have" (seed: u32) {
  var rng = random.new(seed), plain = "manuscript M\npage 1\n", marked = copy plain
  for _ in 0..40 {
    word = pick(edit rng, words)
    ending = ":{rng.below(3)}{if rng.chance(0.5) { " " } else { "\n" }}"
    plain.add(word + ending)
    marked.add(model.with_unseen(edit rng, word) + ending)
  }

  expect built(marked, Sizes { piece: rng.between(1, 500) }) == built(plain)
}

test "a manuscript may have no pages or places" {
  expect index_of(each("manuscript A", "manuscript A\npage 1\n")).look_up("a") is none
}

test "a transcript with no manuscript is refused, wherever its pieces and rounds end" {
  io.save("good", "#\nmanuscript A\n#\n")
  io.save("empty", each("", "\u{feff}", "#\n\n#\n", "#\n# a"))
  sizes = Sizes { piece: each(1, 2, 5, 17, 1000), round: each(1, 1000) }
  expect build(["empty", "good"], "index", sizes) fails NoManuscript { source: 0 }
  expect build(["good", "empty"], "index", sizes) fails NoManuscript { source: 1 }
  expect not io.exists("index")
}

test "the first mistake is reported with its source and line, however the text is cut" {
  io.save("good", sample)
  io.save("bad", "manuscript C\npage 1\n\na:1\nb\npage 1\n")
  io.save("headless", "\npage 2\n")
  sizes = Sizes { piece: each(1, 1000), round: each(1, 1000) }
  expect build(["good", "bad", "missing"], "index", sizes) fails BadTranscript {
    source: 1,
    line: 5,
    mistake: :bad_reading,
  }

  expect build(["good", "headless"], "index", sizes) fails BadTranscript {
    source: 1,
    line: 2,
    mistake: :no_manuscript,
  }

  expect build(["good", "missing", "bad"], "index", sizes) fails io.Error { reason: :missing, .. }
  expect not io.exists("index")
}
