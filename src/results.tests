// Tests of the whole path, from a transcript to the lines that a search prints.
import io
import random
import system { FakeDisk }
import ./builder { BadTranscript, NoManuscript, Sizes }
import ./fixtures { built, first_chunks, forged, index_of, open_index }
import ./model { Line, draw_lines, draw_word, pick }
import ./v1/fixtures as v1
import ./v1/transcript as v1_transcript

with Fs, Disk, FileInfo, FileControl = FakeDisk.new()

fn output_of(
  stored: Index,
  words: [Text],
  allowance: Int,
  one_per_page: Bool = false,
  as_patterns: Bool = false,
) -> Text {
  spellings = words.map(word => word[..])
  phrase = Phrase.new(spellings, as_patterns)
  listed = Listing.new(stored, phrase.find(stored, allowance), words.size, one_per_page)
  printer = Printer.new(stored, phrase, listed)
  List.filled_by(printer.piece_count(), number => printer.piece(number).text).flatten().utf8_lossy()
}

fn pattern_output_of(
  stored: Index,
  words: [Text],
  allowance: Int,
  one_per_page: Bool = false,
) -> Text {
  output_of(stored, words, allowance, one_per_page, as_patterns: true)
}

// Segments are small, so that phrases often cross them.
fn draw_index(edit rng: random.Rng, lines: [Line]) -> Index {
  sizes = Sizes {
    segment: 1 + lines.size / 12 + rng.below(lines.size + 1),
    piece: rng.between(50, 5000),
  }

  index_of(model.transcript_of(lines), sizes)
}

fn check_against_model(seed: u32, line_count: Size, max_penalty: Int) {
  var rng = random.new(seed)
  lines = draw_lines(edit rng, line_count, max_penalty)
  stored = draw_index(edit rng, lines)
  for length in 1..=5 {
    phrase = List.filled_by(length, _ => draw_word(edit rng))
    for allowance in [0, rng.below(length * max_penalty / 2 + 1), Int.max_value()] {
      expected = model.expected_output(lines, phrase, allowance)
      expect output_of(stored, phrase, allowance) == expected
      expect output_of(stored, phrase, allowance, one_per_page: true)
        == model.one_per_page(expected)
    }
  }
}

table Scale   | max_penalty: Int {
  mostly_ties | 2
  small       | 20
  largest     | 4_294_967_295
}

test "a search prints what the model does" (seed: u32, line_count: u8, scale: Scale) {
  check_against_model(seed, line_count, scale.max_penalty)
}

test "a search prints what the model does, when tiers have many blocks" {
  set_time_limit(120s)
  check_against_model(1, 4000, each(Scale.all).max_penalty)
}

test "a search prints what the model does, when many words share each shelf" (seed: u32) {
  var rng = random.new(seed)
  lines = model.with_rare_words(edit rng, draw_lines(edit rng, 500, 9))
  stored = draw_index(edit rng, lines)

  // A phrase is quoted from the archive, since few others would be found.
  quotable =
    lines.filter_map(line => if line is :place(rivals) { rng.choice(rivals)?.word } else { none })
  for length in [1, 1, 1, 2, 2, 2, 3, 4] {
    start = rng.below(quotable.size - length)
    (phrase, allowance) = (quotable[start..start + length], rng.below(9 * length))
    expect output_of(stored, phrase, allowance) == model.expected_output(lines, phrase, allowance)
  }
}

// This doesn't use the model's answers, so it would catch a mistake that the two shared.
test "raising the allowance only adds results, at the end, that cost just that much" (seed: u32) {
  var rng = random.new(seed)
  lines = draw_lines(edit rng, 60, 9)
  stored = draw_index(edit rng, lines)
  phrase = List.filled_by(1 + rng.below(3), _ => draw_word(edit rng))
  for one_per_page in [false, true] {
    var before = ""
    for allowance in 0..28 {
      after = output_of(stored, phrase, allowance, one_per_page)
      expect after.starts_with(before)
      expect after[before.size..].lines().all(line => line.starts_with("{allowance}\t"))
      before = after
    }
  }
}

test "a search prints what the model does, when every word is too common to sort" {
  set_time_limit(120s)
  var rng = random.new(3)
  lines = draw_lines(edit rng, 6000, 9)
  stored = index_of(model.transcript_of(lines), Sizes { segment: 3000 })
  phrase: List<Text> = each(["a", "b"], ["b", "a", "a"])
  rarest = try stored.look_up("b")
  expect rarest.place_count / stored.shelves_of(rarest.word).size >= 1000
  expect output_of(stored, phrase, 5) == model.expected_output(lines, phrase, 5)
}

test "a phrase of common words is found once, even across the end of a segment" {
  set_time_limit(120s)
  stored = index_of("manuscript M\npage 1\n" + "a:0\n".repeat(3100), Sizes { segment: 1040 })
  expect output_of(stored, ["a", "a", "a"], 0)
    == List.filled_by(3098, i => "0\tM\t1 word {i + 1}\ta a a\n").join("")
}

test "a common word's departures are marked, across batches and pieces" {
  set_time_limit(120s)
  places = List.filled_by(9000, i => if i % 7 == 0 { "a:1\n" } else { "r{i % 100}:0 a:1\n" })
  lines = List.filled_by(
    9000,
    i => "1\tM\t1 word {i + 1}\t{if i % 7 == 0 { "a" } else { "[a|r{i % 100}]" }}\n",
  )
  expect output_of(index_of("manuscript M\npage 1\n" + places.join("")), ["a"], 1) == lines.join("")
}

test "a lone match may begin in one record of pages and end in the next" {
  // The manuscript's heading is place 0, so "b" is place 2,048.
  stored = index_of("manuscript M\npage 1\n" + "?\n".repeat(2046) + "a:0\npage 2\nb:0")
  expect output_of(stored, ["a", "b"], 0) == "0\tM\t1 word 2047 to 2 word 1\ta b\n"
}

test "no control character in a likeliest word is printed" {
  stored = index_of("manuscript M\npage 1\nx{each("\u{0}", "\u{1f}", "\u{7f}", "\u{9b}")}x:0 y:1")
  expect output_of(stored, ["y"], 1) == "1\tM\t1 word 1\t[y|x\u{fffd}x]\n"
}

test "brackets and bars in a word are printed as they are" {
  stored = index_of("manuscript M\npage 1\n[a|b]:0 c|:1")
  expect output_of(stored, ["[a|b]"], 0) == "0\tM\t1 word 1\t[a|b]\n"
  expect output_of(stored, ["c|"], 1) == "1\tM\t1 word 1\t[c||[a|b]]\n"
}

test "a phrase may span many segments" {
  stored = index_of("manuscript M\npage 1\n" + "a:0\n".repeat(6) + "b:1 c:0", Sizes {
    segment: each(1, 2),
  })

  expect output_of(stored, ["a", "a", "a", "a", "a", "b"], 1) == "1\tM\t1 word 2\ta a a a a [b|c]\n"
  expect output_of(stored, ["b", "a", "a"], 1) == ""
}

test "names, words and pages of any length are printed whole, in as many pieces as it takes" {
  set_time_limit(120s)
  long = "x".repeat(each(31, 32, 33, 300))
  stored = index_of("manuscript M{long}\npage {long}\n" + "{long}:0 y{long}:1\n".repeat(2100))
  expect output_of(stored, ["Y{long}"], 1)
    == List.filled_by(2100, i => "1\tM{long}\t{long} word {i + 1}\t[y{long}|{long}]\n").join("")
}

const odd_words = [
  "a",
  "A",
  "b",
  "page",
  "#",
  "?",
  "c:d",
  "12",
  "É",
  "e\u{301}",
  "ſ",
  "s",
  "x\u{1b}",
  "\u{e}",
  "twelve_bytes",
  "thirteen_byte",
  "Thirteen_BYTE",
  "\u{feff}a\u{200f}",
  "e\u{ad}\u{301}",
  "a\u{200d}",
]

const odd_penalties = ["0", "0", "0", "1", "7", "15", "64", "09", "300", "0000000001", "4294967295"]
const odd_allowances = [0, 8, 64, 400, 1 << 40]
const odd_spaces = [" ", " ", " ", "  ", "\t", "\u{c}"]

const odd_tails = [
  "manuscript J",
  "\n# a.\u{feff}manuscript J",
  "\npage 2manuscript J",
  "\n# (manuscript J",
  "\u{85}",
  "\u{2028}a:1",
  "\n# \u{2029}",
]

const bad_fields = [
  "a",
  "a:",
  ":1",
  ":",
  "a:1x",
  "a::",
  "a:-1",
  "a:1\rb:2",
  "\r",
  "a:4294967296",
  "\u{a0}:1",
  "\u{b}:1",
  "\u{a0}a:1",
  "a\u{b}b:1",
  "a:0\u{2003}b:300",
  "\u{ad}\u{feff}:1",
  "a:1\u{200e}",
  "?",
  "page",
  "manuscript",
  "#",
]

// Every line is odd in some way, and about one transcript in two has a mistake.
fn draw_odd_transcript(edit rng: random.Rng, line_count: Size) -> List<u8> {
  var text = concat([if rng.below(10) == 0 { "" } else { "manuscript M\npage 1\n" }])
  for line in 0..line_count {
    name = if rng.below(line_count) == 0 { "1" } else { "n:{line}" }
    match rng.below(20) {
      0 => text.extend("manuscript\t{name}  x\npage 1")
      1 => text.extend(" page {name}")
      2 => text.extend(pick(edit rng, ["", " ", "?", " ? ", "# a:1 b", "#"]))
      else => for field in 0..rng.between(1, 7) {
        if field > 0 or rng.below(9) == 0 { text.extend(pick(edit rng, odd_spaces)) }
        match rng.below(12 * line_count) {
          0 | 1 => text.extend(pick(edit rng, bad_fields))
          2 => text.extend([u8(0xff), ':', '1'])
          else => text.extend("{pick(edit rng, odd_words)}:{pick(edit rng, odd_penalties)}")
        }
      }
    }

    if rng.below(2 * line_count) == 0 { text.extend(pick(edit rng, odd_tails)) }
    text.extend(pick(edit rng, ["\n", "\n", "\n", "\r\n", " \n", "\r\r\n", "\n\r"]))
  }

  text.truncate(max(text.size - rng.below(2), 0))
  text
}

test "odd transcripts give the first format's results, or its mistake" (seed: u32, line_count: u8) {
  var rng = random.new(seed)
  text = draw_odd_transcript(edit rng, line_count)
  sizes = Sizes {
    segment: rng.between(20, 300),
    piece: rng.between(200, 6000),
    round: rng.between(1, 9000),
  }

  var plain = v1.index_of(text) catch e {
    match e {
      v1_transcript.BadLine(expected) => {
        expect index_of(text, sizes) fails BadTranscript { line, mistake, .. }
          and line == expected.number
          and mistake.message == expected.message
      }
      v1_transcript.NoManuscript(_) => { expect index_of(text, sizes) fails NoManuscript { .. } }
      else => fail e
    }

    return
  }

  stored = index_of(text, sizes)
  for length in [1, 1, 2, 2, 3] {
    phrase = List<Text>.filled_by(length, _ => pick(edit rng, odd_words))
    allowance = pick(edit rng, odd_allowances)
    expect output_of(stored, phrase, allowance) == v1.output_of(edit plain, phrase, allowance)
  }
}

test "both readers ignore a byte-order mark before a word of a name" {
  text = "manuscript M \u{feff}\npage \u{feff}\u{feff}1\na:0"
  var plain = v1.index_of(text)
  expect v1.output_of(edit plain, ["a"], 0) == "0\tM\t1 word 1\ta\n"
  expect output_of(index_of(text), ["a"], 0) == "0\tM\t1 word 1\ta\n"
}

// Checksums stop accidents, but anyone can write a file whose checksums match.
test "an index that's been altered and given new checksums can't crash or hang a search" {
  set_time_limit(120s)
  var rng = random.new(7), refused = 0, tried = 0
  good = built(model.transcript_of(draw_lines(edit rng, 30, 9)), Sizes { segment: 20 })
  for chunk in first_chunks() {
    for at in chunk.start..min(chunk.end, chunk.start + 250) {
      for byte in [0, 0x7f, 0xff, good[at] ^ 1, good[at] ^ 0x20] {
        io.save("index", forged(good, chunk, at, byte), durable: false)
        tried += 1
        {
          stored = open_index()
          _ = output_of(stored, ["a", "b"], 99)
          _ = output_of(stored, ["c"], 99)
        } catch BadIndex(bad) {
          // A changed reference leads to bytes whose checksums don't match.
          expect bad is :malformed | :bad_checksum
          refused += Int(bad is :malformed)
        }

        _ = pattern_output_of(open_index(), ["a|b", "*"], 99) catch BadIndex(bad) {
          expect bad is :malformed | :bad_checksum
        }

        _ = output_of(open_index(), ["a"], 99, one_per_page: true) catch BadIndex(bad) {
          expect bad is :malformed | :bad_checksum
        }
      }
    }
  }

  expect refused > tried / 10
}

fn check_patterns_against_model(edit rng: random.Rng, lines: [Line], max_penalty: Int) {
  stored = draw_index(edit rng, lines)
  for length in [1, 2, 2, 3, 4] {
    phrase = List.filled_by(length, _ => model.draw_pattern(edit rng, 2))
    spellings = phrase.map(pattern => pattern.text())
    for allowance in [rng.below(length * max_penalty / 2 + 1), Int.max_value()] {
      expected = model.expected_pattern_output(lines, phrase, allowance)
      expect pattern_output_of(stored, spellings, allowance) == expected
      expect pattern_output_of(stored, spellings, allowance, one_per_page: true)
        == model.one_per_page(expected)
    }
  }
}

test "a pattern search prints what the model does" (seed: u32, line_count: u8, scale: Scale) {
  var rng = random.new(seed)
  lines = draw_lines(edit rng, line_count, scale.max_penalty)
  check_patterns_against_model(
    edit rng,
    model.with_spellings(edit rng, lines, 12),
    scale.max_penalty,
  )
}

test "a pattern search prints what the model does, with long lists or many words to a shelf" {
  set_time_limit(120s)
  var rng = random.new(5)
  (spelling_count, max_penalty) = each((4, 2), (4, 100), (1500, 9))
  lines = model.with_spellings(edit rng, draw_lines(edit rng, 2000, max_penalty), spelling_count)
  check_patterns_against_model(edit rng, lines, max_penalty)
}

// Returns the total of each line, by its manuscript and its reference.
fn totals_in(output: Str) -> Map<Text, Int> {
  var totals = Map<Text, Int>()
  for line in output.lines() {
    [total, manuscript, reference, _] = line.split('\t').list() else panic("it has four columns")
    expect not totals.has("{manuscript} {reference}")
    totals["{manuscript} {reference}"] = total.to_int() else panic("a total is a number")
  }

  totals
}

// Neither this nor the next uses the model's answers.
test "a pattern search finds what plain searches for all the combinations do" (seed: u32) {
  var rng = random.new(seed), combinations: List<List<Text>> = [[]], spellings = List<Text>()
  stored = draw_index(edit rng, draw_lines(edit rng, 80, 9))
  for _ in 0..1 + rng.below(3) {
    words = List.filled_by(1 + rng.below(3), _ => draw_word(edit rng))
    spellings.push(words.join("|"))
    combinations = combinations.flat_map(shorter => words.map(word => shorter + [word]))
  }

  var lowest = Map<Text, Int>()
  allowance = rng.below(12)
  for combination in combinations {
    for start, total in totals_in(output_of(stored, combination, allowance)) {
      lowest[start] = min(total, lowest.get(start) else total)
    }
  }

  expect totals_in(pattern_output_of(stored, spellings, allowance)) == lowest
}

test "raising a pattern search's allowance only adds lines, at the end" (seed: u32) {
  var rng = random.new(seed)
  stored = draw_index(edit rng, model.with_spellings(edit rng, draw_lines(edit rng, 60, 6), 12))
  spellings = List.filled_by(1 + rng.below(3), _ => model.draw_pattern(edit rng, 2).text())
  for one_per_page in [false, true] {
    var before = ""
    for allowance in 0..19 {
      after = pattern_output_of(stored, spellings, allowance, one_per_page)
      expect after.starts_with(before)
      expect after[before.size..].lines().all(line => line.starts_with("{allowance}\t"))
      before = after
    }
  }
}

test "a lone star takes a place's likeliest reading, and stops where nothing was read" {
  text = "manuscript M\npage 1\nb:2 a:2 c:3\n.:0\n?\nd:0\nmanuscript N\npage 1\ne:0"
  stored = index_of(text, Sizes { segment: each(1, 2, 100) })
  expect pattern_output_of(stored, ["*", "*"], 1) == ""
  expect pattern_output_of(stored, ["*", "*"], 99) == "2\tM\t1 word 1\tb .\n"
}

test "a pattern is tried on a control character, though that isn't printed" {
  stored = index_of("manuscript M\npage 1\nx\u{1b}:0")
  expect pattern_output_of(stored, ["x\u{1b}"], 0) == "0\tM\t1 word 1\tx\u{fffd}\n"
  expect pattern_output_of(stored, ["x\u{fffd}"], 0) == ""
}

test "each match of a pattern has its own words, across pieces" {
  set_time_limit(120s)
  long = "x".repeat(each(1, 40))
  places = List.filled_by(3000, i => "r{i % 7}:0 {long}{i}:1\n")
  lines = List.filled_by(3000, i => "1\tM\t1 word {i + 1}\t[{long}{i}|r{i % 7}]\n")
  expect pattern_output_of(index_of("manuscript M\npage 1\n" + places.join("")), ["x*"], 1)
    == lines.join("")
}

test "a page's one line is its cheapest match, and of those the earliest" {
  stored = index_of("manuscript M\npage 1\na:2\nb:0 a:1\na:1\npage 2\na:0\na:0")
  expect output_of(stored, ["a"], each(1, 2), one_per_page: true)
    == "0\tM\t2 word 1\ta\n1\tM\t1 word 2\t[a|b]\n"
}

test "a match that runs on neither stands for the next page nor hides it" {
  text = "manuscript M\npage 1\na:0\npage blank\npage 2\na:0\n"
  first = "0\tM\t1 word 1 to 2 word 1\ta a\n"
  expect output_of(index_of(text), ["a", "a"], 1, one_per_page: true) == first
  expect output_of(index_of(text + "a:1"), ["a", "a"], 1, one_per_page: true)
    == first + "1\tM\t2 word 1\ta a\n"
}

test "pages are told apart, even if their names are the same or are printed the same" {
  stored = index_of("manuscript M\npage 1\na:0\nmanuscript N\npage 1\na:0")
  expect output_of(stored, ["a"], 0, one_per_page: true) == "0\tM\t1 word 1\ta\n0\tN\t1 word 1\ta\n"

  alike = index_of("manuscript M\npage \u{1}\na:0\na:0\npage \u{2}\na:0")
  expect output_of(alike, ["a"], 0, one_per_page: true) == "0\tM\t\u{fffd} word 1\ta\n".repeat(2)
}

test "a page is listed once, though it spans several segments and records of pages" {
  set_time_limit(120s)
  gap = "?\n".repeat(2100)
  text = "manuscript M\npage 1\na:1\n{gap}a:0\n{gap}a:0\npage 2\na:1\n{gap}a:1"
  stored = index_of(text, Sizes { segment: each(1000, 10_000) })
  expect output_of(stored, ["a"], 1, one_per_page: true)
    == "0\tM\t1 word 2102\ta\n1\tM\t2 word 1\ta\n"
}

test "each short page has its own line, across pieces and past totals that have none left" {
  set_time_limit(120s)
  text = List.filled_by(3000, i => "page {i}\nr{i % 7}:0 a:{1 + i % 2 * 2}\na:{2 + i % 2 * 2}\n")
  order = List.filled_by(3000, i => i).sorted_by(i => i % 2)
  expect output_of(index_of("manuscript M\n" + text.join("")), ["a"], 4, one_per_page: true)
    == order.map(i => "{1 + i % 2 * 2}\tM\t{i} word 1\t[a|r{i % 7}]\n").join("")
}
