// Tests of the whole path, from a transcript to the lines that a search prints.
import random
import system { FakeDisk }
import /src/bad_index { BadIndex }
import ./fixtures { contents_for, index_of, open_contents, output_of }
import /src/model { draw_lines, draw_word }

with Fs, Disk, FileInfo, FileControl = FakeDisk.new()

fn check_against_model(seed: u32, line_count: Size, max_penalty: Int) {
  var rng = random.new(seed)
  lines = draw_lines(edit rng, line_count, max_penalty)
  var stored = index_of(model.transcript_of(lines))
  for length in 1..=5 {
    phrase = List.filled_by(length, _ => draw_word(edit rng))
    for allowance in [0, rng.below(length * max_penalty / 2 + 1), Int.max_value()] {
      expect output_of(edit stored, phrase, allowance)
        == model.expected_output(lines, phrase, allowance)
    }
  }
}

table Scale   | max_penalty: Int {
  mostly_ties | 2
  small       | 20
  largest     | 4_294_967_295
}

test "a search prints what the model does" (seed: u32, line_count: u8, scale: Scale) {
  check_against_model(seed, line_count, scale.max_penalty)
}

test "a search prints what the model does, when tiers have many blocks" {
  set_time_limit(120s)
  check_against_model(1, 4000, each(Scale.all).max_penalty)
}

// This doesn't use the model's answers, so it would catch a mistake that the two shared.
test "raising the allowance only adds results, at the end, that cost just that much" (seed: u32) {
  var rng = random.new(seed)
  var stored = index_of(model.transcript_of(draw_lines(edit rng, 60, 9))), before = ""
  phrase = List.filled_by(1 + rng.below(3), _ => draw_word(edit rng))
  for allowance in 0..28 {
    after = output_of(edit stored, phrase, allowance)
    expect after.starts_with(before)
    expect after[before.size..].lines().all(line => line.starts_with("{allowance}\t"))
    before = after
  }
}

// Checksums stop accidents, but anyone can write a file whose checksums match.
test "an index that's been altered and given new checksums can't crash or hang a search" {
  set_time_limit(120s)
  var rng = random.new(7)
  good = contents_for(model.transcript_of(draw_lines(edit rng, 40, 9)))
  var refused = 0
  for at in 0..good.size {
    for byte in [0, 0x7f, 0xff, good[at] ^ 1, good[at] ^ 0x20] {
      var contents = copy good
      contents[at] = byte
      {
        var stored = open_contents(contents)
        _ = output_of(edit stored, ["a", "b"], 99)
        _ = output_of(edit stored, ["c"], 99)
      } catch BadIndex(bad) {
        expect bad is :malformed
        refused += 1
      }
    }
  }

  expect refused > good.size
}
