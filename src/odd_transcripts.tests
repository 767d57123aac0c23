// Compares how a build reads odd and faulty transcripts with how the plain reader in src/v1 does.
import random
import system { FakeDisk }
import ./builder { BadTranscript, NoManuscript, Sizes }
import ./fixtures { index_of }
import ./model { pick }
import ./results { output_of }
import ./v1/fixtures as v1
import ./v1/transcript as v1_transcript

with Fs, Disk, FileInfo, FileControl = FakeDisk.new()

const odd_words = [
  "a",
  "A",
  "b",
  "page",
  "#",
  "?",
  "c:d",
  "12",
  "É",
  "e\u{301}",
  "ſ",
  "s",
  "x\u{1b}",
  "\u{e}",
  "twelve_bytes",
  "thirteen_byte",
  "Thirteen_BYTE",
  "\u{feff}a\u{200f}",
  "e\u{ad}\u{301}",
  "a\u{200d}",
]

const odd_penalties = ["0", "0", "0", "1", "7", "15", "64", "09", "300", "0000000001", "4294967295"]
const odd_allowances = [0, 8, 64, 400, 1 << 40]
const odd_spaces = [" ", " ", " ", "  ", "\t", "\u{c}"]

const odd_tails = [
  "manuscript J",
  "\n# a.\u{feff}manuscript J",
  "\npage 2manuscript J",
  "\n# (manuscript J",
  "\u{85}",
  "\u{2028}a:1",
  "\n# \u{2029}",
]

const bad_fields = [
  "a",
  "a:",
  ":1",
  ":",
  "a:1x",
  "a::",
  "a:-1",
  "a:1\rb:2",
  "\r",
  "a:4294967296",
  "\u{a0}:1",
  "\u{b}:1",
  "\u{a0}a:1",
  "a\u{b}b:1",
  "a:0\u{2003}b:300",
  "\u{ad}\u{feff}:1",
  "a:1\u{200e}",
  "?",
  "page",
  "manuscript",
  "#",
]

// Every line is odd in some way, and about one transcript in two has a mistake.
fn draw_odd_transcript(edit rng: random.Rng, line_count: Size) -> List<u8> {
  var text = concat([if rng.below(10) == 0 { "" } else { "manuscript M\npage 1\n" }])
  for line in 0..line_count {
    name = if rng.below(line_count) == 0 { "1" } else { "n:{line}" }
    match rng.below(20) {
      0 => text.extend("manuscript\t{name}  x\npage 1")
      1 => text.extend(" page {name}")
      2 => text.extend(pick(edit rng, ["", " ", "?", " ? ", "# a:1 b", "#"]))
      else => for field in 0..rng.between(1, 7) {
        if field > 0 or rng.below(9) == 0 { text.extend(pick(edit rng, odd_spaces)) }
        match rng.below(12 * line_count) {
          0 | 1 => text.extend(pick(edit rng, bad_fields))
          2 => text.extend([u8(0xff), ':', '1'])
          else => text.extend("{pick(edit rng, odd_words)}:{pick(edit rng, odd_penalties)}")
        }
      }
    }

    if rng.below(2 * line_count) == 0 { text.extend(pick(edit rng, odd_tails)) }
    text.extend(pick(edit rng, ["\n", "\n", "\n", "\r\n", " \n", "\r\r\n", "\n\r"]))
  }

  text.truncate(max(text.size - rng.below(2), 0))
  text
}

test "odd transcripts give the first format's results, or its mistake" (seed: u32, line_count: u8) {
  var rng = random.new(seed)
  text = draw_odd_transcript(edit rng, line_count)
  sizes = Sizes {
    segment: rng.between(20, 300),
    piece: rng.between(200, 6000),
    round: rng.between(1, 9000),
  }

  var plain = v1.index_of(text) catch e {
    match e {
      v1_transcript.BadLine(expected) => {
        expect index_of(text, sizes) fails BadTranscript { line, mistake, .. }
          and line == expected.number
          and mistake.message == expected.message
      }
      v1_transcript.NoManuscript(_) => { expect index_of(text, sizes) fails NoManuscript { .. } }
      else => fail e
    }

    return
  }

  stored = index_of(text, sizes)
  for length in [1, 1, 2, 2, 3] {
    phrase = List<Text>.filled_by(length, _ => pick(edit rng, odd_words))
    allowance = pick(edit rng, odd_allowances)
    expect output_of(stored, phrase, allowance) == v1.output_of(edit plain, phrase, allowance)
  }
}

test "both readers ignore a byte-order mark before a word of a name" {
  text = "manuscript M \u{feff}\npage \u{feff}\u{feff}1\na:0"
  var plain = v1.index_of(text)
  expect v1.output_of(edit plain, ["a"], 0) == "0\tM\t1 word 1\ta\n"
  expect output_of(index_of(text), ["a"], 0) == "0\tM\t1 word 1\ta\n"
}
