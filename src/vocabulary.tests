import io
import system { FakeDisk }
import ./lexicon { Lexicon }
import ./spellings { Spellings }
import ./transcript { Lines }

with Fs, Disk, FileInfo, FileControl = FakeDisk.new()

// Half of them share their first 8 bytes, and some differ only by a zero at the end.
fn sample(i: Size) -> Text {
  "{if i % 2 == 0 { "" } else { "longword" }}{i / 4}{if i % 4 < 2 { "" } else { "\u{0}" }}"
}

test "just the words that it has are found, however many levels there are" {
  set_time_limit(120s)
  (count, level_count) = each((0, 0), (1, 1), (64, 1), (65, 2), (4097, 3))
  var lexicon = Lexicon.new(), levels = List<Records>()
  text = List.filled_by(count, i => "{sample(i)}:0\n").join("")
  var piece = transcript.parse(Lines.of(text), Spellings.new())
  lexicon.learn(edit piece, Spellings.new())
  parts.save("file", (edit out) => {
    levels = write(edit out, lexicon.keys, sort(lexicon.keys, word => 2 * word))
    []
  })

  expect levels.size == level_count
  file = PartFile.new(io.open("file"))
  for i in 0..count {
    expect find(file, levels, sample(i)) == Entry { word: u32(i + 1), place_count: u32(2 * i + 2) }
  }

  for key in ["", "!", "0!", "longword", "z", sample(count)] {
    expect find(file, levels, key) is none
  }
}
