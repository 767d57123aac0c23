// Tests of the whole path, from a transcript to the lines that a search prints.
import random
import system { FakeDisk }
import ./builder { Sizes }
import ./fixtures { index_of }
import ./model { Line, draw_lines, draw_word }
import ./search

with Fs, Disk, FileInfo, FileControl = FakeDisk.new()

fn output_of(stored: Index, words: [Text], allowance: Int) -> Text {
  spellings = words.map(word => word[..])
  phrase = search.look_up(stored, spellings) else return ""
  printer = Printer.new(stored, spellings, search.find(stored, phrase, allowance))
  List.filled_by(printer.piece_count(), number => printer.piece(number)).flatten().utf8_lossy()
}

// Segments are small, so that phrases often cross them.
fn draw_index(edit rng: random.Rng, lines: [Line]) -> Index {
  sizes = Sizes {
    segment: 1 + lines.size / 12 + rng.below(lines.size + 1),
    piece: rng.between(50, 5000),
  }

  index_of(model.transcript_of(lines), sizes)
}

fn check_against_model(seed: u32, line_count: Size, max_penalty: Int) {
  var rng = random.new(seed)
  lines = draw_lines(edit rng, line_count, max_penalty)
  stored = draw_index(edit rng, lines)
  for length in 1..=5 {
    phrase = List.filled_by(length, _ => draw_word(edit rng))
    for allowance in [0, rng.below(length * max_penalty / 2 + 1), Int.max_value()] {
      expect output_of(stored, phrase, allowance) == model.expected_output(lines, phrase, allowance)
    }
  }
}

table Scale   | max_penalty: Int {
  mostly_ties | 2
  small       | 20
  largest     | 4_294_967_295
}

test "a search prints what the model does" (seed: u32, line_count: u8, scale: Scale) {
  check_against_model(seed, line_count, scale.max_penalty)
}

test "a search prints what the model does, when tiers have many blocks" {
  set_time_limit(120s)
  check_against_model(1, 4000, each(Scale.all).max_penalty)
}

// This doesn't use the model's answers, so it would catch a mistake that the two shared.
test "raising the allowance only adds results, at the end, that cost just that much" (seed: u32) {
  var rng = random.new(seed)
  lines = draw_lines(edit rng, 60, 9)
  stored = draw_index(edit rng, lines)
  var before = ""
  phrase = List.filled_by(1 + rng.below(3), _ => draw_word(edit rng))
  for allowance in 0..28 {
    after = output_of(stored, phrase, allowance)
    expect after.starts_with(before)
    expect after[before.size..].lines().all(line => line.starts_with("{allowance}\t"))
    before = after
  }
}

test "a phrase may span many segments" {
  stored = index_of("manuscript M\npage 1\n" + "a:0\n".repeat(6) + "b:1 c:0", Sizes {
    segment: each(1, 2),
  })

  expect output_of(stored, ["a", "a", "a", "a", "a", "b"], 1) == "1\tM\t1 word 2\ta a a a a [b|c]\n"
  expect output_of(stored, ["b", "a", "a"], 1) == ""
}

test "names, words and pages of any length are printed whole, in as many pieces as it takes" {
  set_time_limit(120s)
  long = "x".repeat(each(31, 32, 33, 300))
  stored = index_of("manuscript M{long}\npage {long}\n" + "{long}:0 y{long}:1\n".repeat(2100))
  expect output_of(stored, ["Y{long}"], 1)
    == List.filled_by(2100, i => "1\tM{long}\t{long} word {i + 1}\t[y{long}|{long}]\n").join("")
}
