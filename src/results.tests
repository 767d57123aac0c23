// Tests of how lines are printed. Other modules' tests search through the two helpers here.
import system { FakeDisk }
import ./fixtures { index_of }

with Fs, Disk, FileInfo, FileControl = FakeDisk.new()

pub fn output_of(
  stored: Index,
  words: [Text],
  allowance: Int,
  one_per_page: Bool = false,
  as_patterns: Bool = false,
) -> Text {
  spellings = words.map(word => word[..])
  phrase = Phrase.new(spellings, as_patterns)
  listed = Listing.new(stored, phrase.find(stored, allowance), words.size, one_per_page)
  printer = Printer.new(stored, phrase, listed)
  List.filled_by(printer.piece_count(), number => printer.piece(number).text).flatten().utf8_lossy()
}

pub fn pattern_output_of(
  stored: Index,
  words: [Text],
  allowance: Int,
  one_per_page: Bool = false,
) -> Text {
  output_of(stored, words, allowance, one_per_page, as_patterns: true)
}

test "a common word's departures are marked, across batches and pieces" {
  set_time_limit(120s)
  places = List.filled_by(9000, i => if i % 7 == 0 { "a:1\n" } else { "r{i % 100}:0 a:1\n" })
  lines = List.filled_by(
    9000,
    i => "1\tM\t1 word {i + 1}\t{if i % 7 == 0 { "a" } else { "[a|r{i % 100}]" }}\n",
  )
  expect output_of(index_of("manuscript M\npage 1\n" + places.join("")), ["a"], 1) == lines.join("")
}

test "a lone match may begin in one record of pages and end in the next" {
  // The manuscript's heading is place 0, so "b" is place 2,048.
  stored = index_of("manuscript M\npage 1\n" + "?\n".repeat(2046) + "a:0\npage 2\nb:0")
  expect output_of(stored, ["a", "b"], 0) == "0\tM\t1 word 2047 to 2 word 1\ta b\n"
}

test "no control character in a likeliest word is printed" {
  stored = index_of("manuscript M\npage 1\nx{each("\u{0}", "\u{1f}", "\u{7f}", "\u{9b}")}x:0 y:1")
  expect output_of(stored, ["y"], 1) == "1\tM\t1 word 1\t[y|x\u{fffd}x]\n"
}

test "brackets and bars in a word are printed as they are" {
  stored = index_of("manuscript M\npage 1\n[a|b]:0 c|:1")
  expect output_of(stored, ["[a|b]"], 0) == "0\tM\t1 word 1\t[a|b]\n"
  expect output_of(stored, ["c|"], 1) == "1\tM\t1 word 1\t[c||[a|b]]\n"
}

test "names, words and pages of any length are printed whole, in as many pieces as it takes" {
  set_time_limit(120s)
  long = "x".repeat(each(31, 32, 33, 300))
  stored = index_of("manuscript M{long}\npage {long}\n" + "{long}:0 y{long}:1\n".repeat(2100))
  expect output_of(stored, ["Y{long}"], 1)
    == List.filled_by(2100, i => "1\tM{long}\t{long} word {i + 1}\t[y{long}|{long}]\n").join("")
}

test "each match of a pattern has its own words, across pieces" {
  set_time_limit(120s)
  long = "x".repeat(each(1, 40))
  places = List.filled_by(3000, i => "r{i % 7}:0 {long}{i}:1\n")
  lines = List.filled_by(3000, i => "1\tM\t1 word {i + 1}\t[{long}{i}|r{i % 7}]\n")
  expect pattern_output_of(index_of("manuscript M\npage 1\n" + places.join("")), ["x*"], 1)
    == lines.join("")
}
