import system { FakeDisk }
import ./fixtures { index_of }

with Fs, Disk, FileInfo, FileControl = FakeDisk.new()

fn one_page(places: Str) -> Index { index_of("manuscript M\npage 1\n{places}") }

// Returns each match as (start, penalty). The first page's places are numbered from 1.
fn matches(edit stored: Index, phrase: Str, allowance: Allowance) -> List<(Int, Int)> {
  entries = look_up(edit stored, phrase.words().list()) else return []
  find(edit stored, entries, allowance).map(hit => (Int(hit.start), Int(hit.penalty)))
}

test "the allowance is for the whole phrase, and may be met exactly" {
  var stored = one_page("x:0 a:2\ny:0 b:3")
  expect matches(edit stored, "a b", 4) == []
  expect matches(edit stored, "a b", 5) == [(1, 5)]
  expect matches(edit stored, "x b", 3) == [(1, 3)]
  expect matches(edit stored, "x y", 0) == [(1, 0)]
  expect matches(edit stored, each("b a", "a z", "z"), 99) == []
}

test "a tier may be only partly affordable" {
  var stored = one_page("a:4\nb:7\na:7\nb:4\na:5\nb:5\nb:4")
  expect matches(edit stored, "a", 5) == [(1, 4), (5, 5)]
  expect matches(edit stored, "a b", 10) == [(5, 10)]
  expect matches(edit stored, "a b", 11) == [(5, 10), (1, 11), (3, 11)]
}

test "rival readings of one place aren't neighbors" {
  var stored = one_page("the:0 king:0 the:1\nof:0")
  expect matches(edit stored, each("the king", "king the", "the the", "the king of"), 99) == []
}

test "a phrase may repeat a word, and overlap itself" {
  var stored = one_page("a:1\na:0\na:0\na:2")
  expect matches(edit stored, "a a", 9) == [(2, 0), (1, 1), (3, 2)]
  expect matches(edit stored, "a a a a a", 9) == []
}

test "a phrase crosses pages, but not an unread place or the end of a manuscript" {
  var stored = one_page("a:0\npage 2\npage 3\nb:0\n?\nc:0\nmanuscript N\npage 1\nd:0")
  expect matches(edit stored, "a b", 0) == [(1, 0)]
  expect matches(edit stored, each("b c", "c d"), 99) == []
}

test "the rarest word may be too near the start for the phrase to fit" {
  var stored = one_page("b:0\na:0\na:0\na:0\nb:0")
  expect matches(edit stored, "a a a b", 0) == [(2, 0)]
}

test "the largest penalties add up exactly" {
  var stored = one_page("a:4294967295\nb:4294967295")
  expect matches(edit stored, "a b", 8_589_934_589) == []
  expect matches(edit stored, "a b", each(8_589_934_590, Int.max_value())) == [(1, 8_589_934_590)]
}

test "a blank word doesn't match a place that has no readings" {
  var stored = one_page("?")
  expect matches(edit stored, "\u{a0}", 9) == []
}
