import system { FakeDisk }
import ./builder { Sizes }
import ./fixtures { index_of }
import ./results { output_of }

with Fs, Disk, FileInfo, FileControl = FakeDisk.new()

test "a page's one line is its cheapest match, and of those the earliest" {
  stored = index_of("manuscript M\npage 1\na:2\nb:0 a:1\na:1\npage 2\na:0\na:0")
  expect output_of(stored, ["a"], each(1, 2), one_per_page: true)
    == "0\tM\t2 word 1\ta\n1\tM\t1 word 2\t[a|b]\n"
}

test "a match that runs on neither stands for the next page nor hides it" {
  text = "manuscript M\npage 1\na:0\npage blank\npage 2\na:0\n"
  first = "0\tM\t1 word 1 to 2 word 1\ta a\n"
  expect output_of(index_of(text), ["a", "a"], 1, one_per_page: true) == first
  expect output_of(index_of(text + "a:1"), ["a", "a"], 1, one_per_page: true)
    == first + "1\tM\t2 word 1\ta a\n"
}

test "pages are told apart, even if their names are the same or are printed the same" {
  stored = index_of("manuscript M\npage 1\na:0\nmanuscript N\npage 1\na:0")
  expect output_of(stored, ["a"], 0, one_per_page: true) == "0\tM\t1 word 1\ta\n0\tN\t1 word 1\ta\n"

  alike = index_of("manuscript M\npage \u{1}\na:0\na:0\npage \u{2}\na:0")
  expect output_of(alike, ["a"], 0, one_per_page: true) == "0\tM\t\u{fffd} word 1\ta\n".repeat(2)
}

test "a page is listed once, though it spans several segments and records of pages" {
  set_time_limit(120s)
  gap = "?\n".repeat(2100)
  text = "manuscript M\npage 1\na:1\n{gap}a:0\n{gap}a:0\npage 2\na:1\n{gap}a:1"
  stored = index_of(text, Sizes { segment: each(1000, 10_000) })
  expect output_of(stored, ["a"], 1, one_per_page: true)
    == "0\tM\t1 word 2102\ta\n1\tM\t2 word 1\ta\n"
}

test "each short page has its own line, across pieces and past totals that have none left" {
  set_time_limit(120s)
  text = List.filled_by(3000, i => "page {i}\nr{i % 7}:0 a:{1 + i % 2 * 2}\na:{2 + i % 2 * 2}\n")
  order = List.filled_by(3000, i => i).sorted_by(i => i % 2)
  expect output_of(index_of("manuscript M\n" + text.join("")), ["a"], 4, one_per_page: true)
    == order.map(i => "{1 + i % 2 * 2}\tM\t{i} word 1\t[a|r{i % 7}]\n").join("")
}
