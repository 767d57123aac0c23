import system { FakeDisk }
import ./fixtures { contents_for, index_of, open_contents }

with Fs, Disk, FileInfo, FileControl = FakeDisk.new()

const sample = """
  manuscript A
  page 1r
  the:0
  ring:1 king:5
  page 1v
  page 2r
  king:0
  manuscript Empty
  manuscript B
  page 1r
  ?
  and:2
  """

test "the vocabulary is sorted, and gives each word's tiers" {
  var stored = index_of(sample)
  expect List.filled_by(5, word => stored.word_text(word)) == ["", "and", "king", "ring", "the"]

  entry = try stored.look_up("KING")
  expect stored.word_text(entry.word) == "king" and entry.word == 2
  expect entry.tiers.map(tier => Int(tier.lowest)) == [0, 5]
  expect stored.look_up(each("a", "kin", "kings", "zebra")) is none
}

test "each place has its likeliest word" {
  var stored = index_of(sample)
  expect List.filled_by(8, place => Int(stored.likeliest_word(place))) == [0, 4, 3, 2, 0, 0, 0, 1]
}

test "a place is on its own page, and not on a blank one beside it" {
  var stored = index_of(sample)
  expect stored.page_at(each(1, 2)) == Page { manuscript: "A", name: "1r", start: 1, end: 3 }
  expect stored.page_at(3) == Page { manuscript: "A", name: "2r", start: 3, end: 6 }
  expect stored.page_at(7) == Page { manuscript: "B", name: "1r", start: 6, end: 8 }
}

test "an archive may be empty" {
  var stored = open_contents(encode(Archive.new()))
  expect stored.look_up("a") is none
}

test "the tables have to fill the file" {
  expect open_contents(concat([contents_for(sample), "x"])) fails BadIndex.malformed
}
