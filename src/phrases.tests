// Tests of what a search finds, on the whole path from a transcript to the lines that are printed.
import random
import system { FakeDisk }
import ./builder { Sizes }
import ./fixtures { index_of }
import ./model { Line, draw_lines, draw_word }
import ./results { output_of, pattern_output_of }

with Fs, Disk, FileInfo, FileControl = FakeDisk.new()

// Segments are small, so that phrases often cross them.
fn draw_index(edit rng: random.Rng, lines: [Line]) -> Index {
  sizes = Sizes {
    segment: 1 + lines.size / 12 + rng.below(lines.size + 1),
    piece: rng.between(50, 5000),
  }

  index_of(model.transcript_of(lines), sizes)
}

table Scale   | max_penalty: Int {
  mostly_ties | 2
  small       | 20
  largest     | 4_294_967_295
}

fn check_against_model(seed: u32, line_count: Size, max_penalty: Int) {
  var rng = random.new(seed)
  lines = draw_lines(edit rng, line_count, max_penalty)
  stored = draw_index(edit rng, lines)
  for length in 1..=5 {
    phrase = List.filled_by(length, _ => draw_word(edit rng))
    for allowance in [0, rng.below(length * max_penalty / 2 + 1), Int.max_value()] {
      expected = model.expected_output(lines, phrase, allowance)
      expect output_of(stored, phrase, allowance) == expected
      expect output_of(stored, phrase, allowance, one_per_page: true)
        == model.one_per_page(expected)
    }
  }
}

test "a search prints what the model does" (seed: u32, line_count: u8, scale: Scale) {
  check_against_model(seed, line_count, scale.max_penalty)
}

test "a search prints what the model does, when tiers have many blocks" {
  set_time_limit(120s)
  check_against_model(1, 4000, each(Scale.all).max_penalty)
}

test "a search prints what the model does, when many words share each shelf" (seed: u32) {
  var rng = random.new(seed)
  lines = model.with_rare_words(edit rng, draw_lines(edit rng, 500, 9))
  stored = draw_index(edit rng, lines)

  // A phrase is quoted from the archive, since few others would be found.
  quotable =
    lines.filter_map(line => if line is :place(rivals) { rng.choice(rivals)?.word } else { none })
  for length in [1, 1, 1, 2, 2, 2, 3, 4] {
    start = rng.below(quotable.size - length)
    (phrase, allowance) = (quotable[start..start + length], rng.below(9 * length))
    expect output_of(stored, phrase, allowance) == model.expected_output(lines, phrase, allowance)
  }
}

test "a search prints what the model does, when every word is too common to sort" {
  set_time_limit(120s)
  var rng = random.new(3)
  lines = draw_lines(edit rng, 6000, 9)
  stored = index_of(model.transcript_of(lines), Sizes { segment: 3000 })
  phrase: List<Text> = each(["a", "b"], ["b", "a", "a"])
  rarest = try stored.look_up("b")
  expect rarest.place_count / stored.shelves_of(rarest.word).size >= 1000
  expect output_of(stored, phrase, 5) == model.expected_output(lines, phrase, 5)
}

test "a phrase of common words is found once, even across the end of a segment" {
  set_time_limit(120s)
  stored = index_of("manuscript M\npage 1\n" + "a:0\n".repeat(3100), Sizes { segment: 1040 })
  expect output_of(stored, ["a", "a", "a"], 0)
    == List.filled_by(3098, i => "0\tM\t1 word {i + 1}\ta a a\n").join("")
}

test "a phrase may span many segments" {
  stored = index_of("manuscript M\npage 1\n" + "a:0\n".repeat(6) + "b:1 c:0", Sizes {
    segment: each(1, 2),
  })

  expect output_of(stored, ["a", "a", "a", "a", "a", "b"], 1) == "1\tM\t1 word 2\ta a a a a [b|c]\n"
  expect output_of(stored, ["b", "a", "a"], 1) == ""
}

fn check_patterns_against_model(edit rng: random.Rng, lines: [Line], max_penalty: Int) {
  stored = draw_index(edit rng, lines)
  for length in [1, 2, 2, 3, 4] {
    phrase = List.filled_by(length, _ => model.draw_pattern(edit rng, 2))
    spellings = phrase.map(pattern => pattern.text())
    for allowance in [rng.below(length * max_penalty / 2 + 1), Int.max_value()] {
      expected = model.expected_pattern_output(lines, phrase, allowance)
      expect pattern_output_of(stored, spellings, allowance) == expected
      expect pattern_output_of(stored, spellings, allowance, one_per_page: true)
        == model.one_per_page(expected)
    }
  }
}

test "a pattern search prints what the model does" (seed: u32, line_count: u8, scale: Scale) {
  var rng = random.new(seed)
  lines = draw_lines(edit rng, line_count, scale.max_penalty)
  check_patterns_against_model(
    edit rng,
    model.with_spellings(edit rng, lines, 12),
    scale.max_penalty,
  )
}

test "a pattern search prints what the model does, with long lists or many words to a shelf" {
  set_time_limit(120s)
  var rng = random.new(5)
  (spelling_count, max_penalty) = each((4, 2), (4, 100), (1500, 9))
  lines = model.with_spellings(edit rng, draw_lines(edit rng, 2000, max_penalty), spelling_count)
  check_patterns_against_model(edit rng, lines, max_penalty)
}

// Returns the total of each line, by its manuscript and its reference.
fn totals_in(output: Str) -> Map<Text, Int> {
  var totals = Map<Text, Int>()
  for line in output.lines() {
    [total, manuscript, reference, _] = line.split('\t').list() else panic("it has four columns")
    expect not totals.has("{manuscript} {reference}")
    totals["{manuscript} {reference}"] = total.to_int() else panic("a total is a number")
  }

  totals
}

// This doesn't use the model's answers.
test "a pattern search finds what plain searches for all the combinations do" (seed: u32) {
  var rng = random.new(seed), combinations: List<List<Text>> = [[]], spellings = List<Text>()
  stored = draw_index(edit rng, draw_lines(edit rng, 80, 9))
  for _ in 0..1 + rng.below(3) {
    words = List.filled_by(1 + rng.below(3), _ => draw_word(edit rng))
    spellings.push(words.join("|"))
    combinations = combinations.flat_map(shorter => words.map(word => shorter + [word]))
  }

  var lowest = Map<Text, Int>()
  allowance = rng.below(12)
  for combination in combinations {
    for start, total in totals_in(output_of(stored, combination, allowance)) {
      lowest[start] = min(total, lowest.get(start) else total)
    }
  }

  expect totals_in(pattern_output_of(stored, spellings, allowance)) == lowest
}

test "a lone star takes a place's likeliest reading, and stops where nothing was read" {
  text = "manuscript M\npage 1\nb:2 a:2 c:3\n.:0\n?\nd:0\nmanuscript N\npage 1\ne:0"
  stored = index_of(text, Sizes { segment: each(1, 2, 100) })
  expect pattern_output_of(stored, ["*", "*"], 1) == ""
  expect pattern_output_of(stored, ["*", "*"], 99) == "2\tM\t1 word 1\tb .\n"
}

test "a pattern is tried on a control character, though that isn't printed" {
  stored = index_of("manuscript M\npage 1\nx\u{1b}:0")
  expect pattern_output_of(stored, ["x\u{1b}"], 0) == "0\tM\t1 word 1\tx\u{fffd}\n"
  expect pattern_output_of(stored, ["x\u{fffd}"], 0) == ""
}

// This doesn't use the model's answers, so it would catch a mistake that the two shared.
fn check_raising(stored: Index, words: [Text], max_allowance: Int, as_patterns: Bool) {
  for one_per_page in [false, true] {
    var before = ""
    for allowance in 0..=max_allowance {
      after = output_of(stored, words, allowance, one_per_page, as_patterns)
      expect after.starts_with(before)
      expect after[before.size..].lines().all(line => line.starts_with("{allowance}\t"))
      before = after
    }
  }
}

// This doesn't use the model's answers, so it would catch a mistake that the two shared.
test "raising the allowance only adds results, at the end, that cost just that much" (seed: u32) {
  var rng = random.new(seed)
  lines = draw_lines(edit rng, 60, 9)
  stored = draw_index(edit rng, lines)
  phrase = List.filled_by(1 + rng.below(3), _ => draw_word(edit rng))
  check_raising(stored, phrase, max_allowance: 27, as_patterns: false)
}

test "raising a pattern search's allowance only adds lines, at the end" (seed: u32) {
  var rng = random.new(seed)
  stored = draw_index(edit rng, model.with_spellings(edit rng, draw_lines(edit rng, 60, 6), 12))
  spellings = List.filled_by(1 + rng.below(3), _ => model.draw_pattern(edit rng, 2).text())
  check_raising(stored, spellings, max_allowance: 18, as_patterns: true)
}
