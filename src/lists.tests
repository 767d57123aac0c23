// The search is proved right for an index whose shelves hold the archive (`search.is_index_of`),
// and so is a pattern search (`pattern_search.is_index_of`). This tests that a build writes such an
// index.
import random
import system { FakeDisk }
import ./blocks { Posting }
import ./builder { Sizes }
import ./fixtures { index_of }
import ./index { Index }
import ./model { Line }
import ./parts { Range }

with Fs, Disk, FileInfo, FileControl = FakeDisk.new()

// Returns the lowest penalty of each word at each place, and each place's likeliest word.
fn offers_in(stored: Index, lines: [Line]) -> (Map<(WordId, Int), Size>, Map<Int, WordId>) {
  var penalties = Map<(WordId, Int), Size>(), likeliest = Map<Int, WordId>(), place = 0
  for line in lines {
    if line is not :page { place += 1 }
    :place(rivals) = line else continue
    for rival in rivals.sorted_by(rival => rival.penalty) {
      entry = stored.look_up(rival.word) else panic("a word is missing")
      _ = penalties.get_or_insert((entry.word, place), rival.penalty)
      _ = likeliest.get_or_insert(place, entry.word)
    }
  }

  (penalties, likeliest)
}

// A shelf that was read from the index, and the postings that it should have.
data Written { part: Part, bytes: List<u8>, postings: List<Posting> }

// The claim is the proof's own condition, so this would notice if no real index could meet it.
fn check_word(
  word: WordId,
  written: [Written],
  penalties: Map<(WordId, Int), Size>,
  segment_size: Size,
) {
  spec shelves = shelves_of(written)
  spec contents = Contents {
    archive: Archive { penalties: SpecMap.of(penalties) },
    segment_size,
    shelves,
  }

  tested claim contents.has_word(word, written.map(shelf => shelf.part))
  tested claim every _, shelf in shelves { shelf.is_sorted() }
}

spec fn shelves_of(written: [Written]) -> SpecMap<Part, Shelf> {
  last = written.last() else return SpecMap<Part, Shelf>()
  shelves_of(written[..written.size - 1])
    .with_entry(last.part, Shelf { bytes: last.bytes, postings: last.postings, bounds: [] })
}

// Compares each shelf with what the transcript offers, and returns them by shelf and segment.
fn check_shelves(stored: Index, lines: [Line]) -> List<List<Written>> {
  size = stored.root.segment_size
  (penalties, likeliest) = offers_in(stored, lines)
  var expected = Map<(Int, Int), List<Posting>>(), all = List<List<Written>>()
  for (word, place), penalty in penalties {
    expect place < stored.root.place_count
    tier = [1, 2, 4, 8, 16, 32, 64].count(lowest => penalty >= lowest)
    expected.get_or_insert((word % 256, place / size), []).push(Posting {
      key: (Int(word) / 256 * 8 + tier) * (1 << 22) + place % size,
      penalty: u32(penalty),
      departure: if likeliest[place] == word { 0 } else { likeliest[place] },
    })
  }

  for shelf in 0..256 {
    var written = List<Written>()
    for segment, part in stored.shelves_of(u32(shelf)) {
      postings = (expected.swap_remove((shelf, segment)) else []).sorted_by(posting => posting.key)
      bytes = stored.file.read(part, Range { start: 0, end: part.size })
      expect bytes == shelves.encode(postings)
      written.push(Written { part, bytes, postings })
    }

    all.push(written)
  }

  expect expected.is_empty()
  all
}

fn draw_archive(seed: u32, max_penalty: Int) -> (Index, List<Line>) {
  var rng = random.new(seed)
  lines = model.with_rare_words(edit rng, model.draw_lines(edit rng, 400, max_penalty))
  sizes = Sizes { segment: rng.between(100, 450), piece: rng.between(50, 5000) }
  (index_of(model.transcript_of(lines), sizes), lines)
}

test "each shelf of a built index has exactly its words' offers" (seed: u32, is_costly: Bool) {
  (stored, lines) = draw_archive(seed, if is_costly { u32.max_value() } else { 100 })
  _ = check_shelves(stored, lines)
}

test "a built index meets the condition of the search's claim" {
  set_max_claim_steps(50_000_000)
  (stored, lines) = draw_archive(1, 100)
  word: WordId = each(1, 257)  // These share a shelf.
  var penalties = offers_in(stored, lines).0
  penalties.retain((key, _) => key.0 % 256 == 1)
  expect penalties.any((key, _) => key.0 == word)
  check_word(word, check_shelves(stored, lines)[1], penalties, stored.root.segment_size)
}
