// The first format of the index file. The program still searches it, but only the tests write it,
// as the plain version of what they check. Its contents are these tables, in this order:
//
//   vocabulary        strings  the words, sorted. Below, a word is its position here
//   lists             strings  each word's places (postings.stet)
//   likeliest         numbers  each place's likeliest word
//   page_starts       numbers  each page's first place
//   page_manuscripts  numbers  each page's manuscript
//   page_names        strings
//   manuscript_names  strings
import io
import parallel
import ./archive { Archive }
import /src/bad_index { BadIndex }
import ./checked_file { CheckedFile }
import ./postings { Tier }
import ./tables { Numbers, Strings }

pub fn encode(all: Archive) -> List<u8> {
  sorted_ids = all.words.sorted_indexes((a, b) => a.key < b.key)
  var positions = List.filled(all.words.size, u32(0))
  for position, id in sorted_ids { positions[id] = u32(position) }
  lists = parallel.map(sorted_ids, id => postings.encode(all.words[id].postings))

  var out = List<u8>()
  tables.write_strings(edit out, sorted_ids.map(id => all.words[id].key.bytes))
  tables.write_strings(edit out, lists.map(list => list[..]))
  tables.write_numbers(edit out, all.likeliest.size, place => positions[all.likeliest[place]])
  tables.write_numbers(edit out, all.pages.size, page => all.pages[page].first_place)
  tables.write_numbers(edit out, all.pages.size, page => all.pages[page].manuscript)
  tables.write_strings(edit out, all.pages.map(page => page.name.bytes))
  manuscripts = all.manuscripts.keys()
  tables.write_strings(edit out, manuscripts.map(name => name.bytes))
  out
}

pub type Index {
  pub file: CheckedFile,
  vocabulary: Strings,
  lists: Strings,
  likeliest: Numbers,
  page_starts: Numbers,
  page_manuscripts: Numbers,
  page_names: Strings,
  manuscript_names: Strings,
}

pub fn Index.open(take opened: io.File) -> Index {
  var file = CheckedFile.open(opened), at: Size = 0
  vocabulary = Strings.open(edit file, edit at)
  lists = Strings.open(edit file, edit at)
  likeliest = Numbers.open(edit file, edit at)
  page_starts = Numbers.open(edit file, edit at)
  page_manuscripts = Numbers.open(edit file, edit at)
  page_names = Strings.open(edit file, edit at)
  manuscript_names = Strings.open(edit file, edit at)
  if at != file.size { fail BadIndex.malformed }

  Index {
    file,
    vocabulary,
    lists,
    likeliest,
    page_starts,
    page_manuscripts,
    page_names,
    manuscript_names,
  }
}

// A word of the vocabulary. Its tiers have the lowest penalties first.
pub data Entry { word: Size, tiers: List<Tier> }

pub fn Index.look_up(edit self, spelling: Str) -> Entry? {
  word = try @vocabulary.find(edit @file, archive.word_key(spelling))
  extent = @lists.extent(edit @file, word)
  Entry { word, tiers: postings.read_tiers(edit @file, extent) }
}

pub fn Index.likeliest_word(edit self, place: Int) -> Size { @likeliest.get(edit @file, place) }

pub fn Index.word_text(edit self, word: Size) -> Text { @vocabulary.text(edit @file, word) }

// The page has the places from `start` up to, but not including, `end`.
pub data Page { manuscript: Text, name: Text, start: Size, end: Size }

pub fn Index.page_at(edit self, place: Int) -> Page {
  // A blank page starts where the next one does, so take the last that starts by this place.
  next = @page_starts.count_up_to(edit @file, place)
  manuscript = @page_manuscripts.get(edit @file, next - 1)
  Page {
    manuscript: @manuscript_names.text(edit @file, manuscript),
    name: @page_names.text(edit @file, next - 1),
    start: @page_starts.get(edit @file, next - 1),
    end: if next < @page_starts.count {
      @page_starts.get(edit @file, next)
    } else {
      @likeliest.count
    },
  }
}
