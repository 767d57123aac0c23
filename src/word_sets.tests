import system { FakeDisk }
import ./builder { Sizes }
import ./fixtures { index_of }
import ./wanted { Filter, Span }

with Fs, Disk, FileInfo, FileControl = FakeDisk.new()

// Returns PLACE:WORD:PENALTY for each choice. The places are numbered from 1.
fn chosen_from(places: Str, words: [Str], budget: Allowance, span: Span) -> Text {
  stored = index_of("manuscript M\npage 1\n{places}", Sizes { segment: each(1, 3, 1000) })
  entries = words.map(word => stored.look_up(word) else panic("each word is offered"))
  set = WordSet.new(stored, entries)
  set.choose(stored, Wanted { filter: Filter.open(), span }, budget)
    .map(reading => {
      position =
        entries.find_where(entry => entry.word == set.word_of(reading)) else panic("no word")
      "{reading.place}:{words[position]}:{reading.penalty}"
    })
    .join(" ")
}

test "each place gets the set's cheapest word, if that's within the budget" {
  places = "x:0 b:2 a:3\nx:0\n?\nb:9 a:5\na:6 x:0"
  expect chosen_from(places, ["a", "b"], 99, Span.everywhere()) == "1:b:2 4:a:5 5:a:6"
  expect chosen_from(places, ["a", "b"], 5, Span.everywhere()) == "1:b:2 4:a:5"
  expect chosen_from(places, ["a", "b"], 99, Span { lowest: 2, highest: 4 }) == "4:a:5"
}

test "a tie goes to the likeliest reading, or else to the set's first word" {
  places = "c:1 b:1 a:1\nx:1 c:1 b:1\nb:1 c:1 a:1\nc:2 a:2 x:0"
  expect chosen_from(places, ["a", "b", "c"], 2, Span.everywhere()) == "1:c:1 2:b:1 3:b:1 4:a:2"
}
