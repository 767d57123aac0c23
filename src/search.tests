import system { FakeDisk }
import ./builder { Sizes }
import ./fixtures { index_of }

with Fs, Disk, FileInfo, FileControl = FakeDisk.new()

fn one_page(places: Str) -> Index {
  index_of("manuscript M\npage 1\n{places}", Sizes { segment: each(1, 3, 1000) })
}

// Returns each match as (start, penalty). The first page's places are numbered from 1.
fn found_in(stored: Index, phrase: Str, allowance: Allowance) -> List<(Int, Int)> {
  entries = look_up(stored, phrase.words().list()) else return []
  find(stored, entries, allowance).flat_map(run => run.starts.map(start => (Int(start), run.total)))
}

test "the allowance is for the whole phrase, and may be met exactly" {
  stored = one_page("x:0 a:2\ny:0 b:3")
  expect found_in(stored, "a b", 4) == []
  expect found_in(stored, "a b", 5) == [(1, 5)]
  expect found_in(stored, "x b", 3) == [(1, 3)]
  expect found_in(stored, "x y", 0) == [(1, 0)]
  expect found_in(stored, each("b a", "a z", "z"), 99) == []
}

test "a tier may be only partly affordable" {
  stored = one_page("a:4\nb:7\na:7\nb:4\na:5\nb:5\nb:4")
  expect found_in(stored, "a", 5) == [(1, 4), (5, 5)]
  expect found_in(stored, "a b", 10) == [(5, 10)]
  expect found_in(stored, "a b", 11) == [(5, 10), (1, 11), (3, 11)]
}

test "rival readings of one place aren't neighbors" {
  stored = one_page("the:0 king:0 the:1\nof:0")
  expect found_in(stored, each("the king", "king the", "the the", "the king of"), 99) == []
}

test "a phrase may repeat a word, and overlap itself" {
  stored = one_page("a:1\na:0\na:0\na:2")
  expect found_in(stored, "a a", 9) == [(2, 0), (1, 1), (3, 2)]
  expect found_in(stored, "a a a a a", 9) == []
}

test "a phrase crosses pages, but not an unread place or the end of a manuscript" {
  stored = one_page("a:0\npage 2\npage 3\nb:0\n?\nc:0\nmanuscript N\npage 1\nd:0")
  expect found_in(stored, "a b", 0) == [(1, 0)]
  expect found_in(stored, each("b c", "c d"), 99) == []
}

test "the rarest word may be too near the start for the phrase to fit" {
  stored = one_page("b:0\na:0\na:0\na:0\nb:0")
  expect found_in(stored, "a a a b", 0) == [(2, 0)]
}

test "the largest penalties add up exactly" {
  stored = one_page("a:4294967295\nb:4294967295")
  expect found_in(stored, "a b", 8_589_934_589) == []
  expect found_in(stored, "a b", each(8_589_934_590, Int.max_value())) == [(1, 8_589_934_590)]
}

test "a blank word doesn't match a place that has no readings" {
  stored = one_page("?")
  expect found_in(stored, "\u{a0}", 9) == []
}
