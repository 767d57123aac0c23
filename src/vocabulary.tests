import io
import system { FakeDisk }
import ./lexicon { Lexicon }
import ./saving
import ./spellings { Spellings }
import ./transcript { Lines }

with Fs, Disk, FileInfo, FileControl = FakeDisk.new()

// Half of them share their first 8 bytes, and some differ only by a zero at the end.
fn sample(i: Size) -> Text {
  "{if i % 2 == 0 { "" } else { "longword" }}{i / 4}{if i % 4 < 2 { "" } else { "\u{0}" }}"
}

// Writes a vocabulary of this many samples to "file".
fn write_samples(count: Size) -> List<Records> {
  var lexicon = Lexicon.new(), levels = List<Records>()
  text = List.filled_by(count, i => "{sample(i)}:0\n").join("")
  var piece = transcript.parse(Lines.of(text), Spellings.new())
  lexicon.learn(edit piece, Spellings.new())
  _ = saving.save("file", (edit out) => {
    levels = write(edit out, lexicon.keys, sort(lexicon.keys, word => 2 * word))
    []
  })

  levels
}

test "just the words that it has are found, however many levels there are" {
  set_time_limit(120s)
  (count, level_count) = each((0, 0), (1, 1), (64, 1), (65, 2), (4097, 3))
  levels = write_samples(count)
  expect levels.size == level_count
  file = PartFile.new(io.open("file"))
  for i in 0..count {
    expect find(file, levels, sample(i)) == Entry { word: u32(i + 1), place_count: u32(2 * i + 2) }
  }

  for key in ["", "!", "0!", "longword", "z", sample(count)] {
    expect find(file, levels, key) is none
  }
}

test "each pattern gets all the words that it fits, in order, however many groups they're in" {
  set_time_limit(120s)
  count = each(0, 1, 65, 2 * 256 * node_size + 1)
  levels = write_samples(count)
  in_order = List.filled_by(count, i => i).sorted_by(i => sample(i))
  ending = in_order.filter(i => sample(i).ends_with("7"))
  beginning = in_order.filter(i => sample(i).starts_with("longword12"))
  expected = [in_order, ending, beginning, []].map(samples => {
    samples.map(i => Entry { word: u32(i + 1), place_count: u32(2 * i + 2) })
  })

  sought = ["*", "*7", "longword12*", "z*"].map(spelling => patterns.parse(spelling))
  expect fitting(PartFile.new(io.open("file")), levels, sought) == expected
}

test "a shared prefix ends between characters" {
  expect shared_prefix(["abè", "abèx", "abé"]) == "ab" and shared_prefix(["ab", "abc"]) == "ab"
}
