// The manuscripts as they're gathered in memory, before they're packed into an index.
//
// Places are numbered from 0 through the whole archive, so neighbors have consecutive numbers, and
// rival readings have the same one. Each manuscript begins with a place that offers no word, so no
// phrase can run into it from the manuscript before.
import unicode
import ./spellings { Spellings }

pub type Place = u32
pub type Penalty = u32

// A word's position in `Archive.words`.
pub type WordId = u32

// The empty word stands for the likeliest reading of a place that has no readings.
const no_word: WordId = 0

pub data Reading { word: WordId, penalty: Penalty }

// One place that offers a word.
pub data Posting { place: Place, penalty: Penalty }

pub data Word {
  key: Text,
  postings: List<Posting> = [],  // In order of place, with at most one for each.
  last_place: Place? = none,     // Reading this from `postings` would take another cache miss.
}

pub data Page { name: Text, manuscript: Size, first_place: Size }

pub type Archive {
  pub readonly words: List<Word> = [Word { key: "" }],
  pub readonly likeliest: List<WordId> = [],  // One for each place.
  pub readonly pages: List<Page> = [],
  pub readonly manuscripts: Set<Text> = Set(),
  page_names: Set<Text> = Set(),  // Those of the latest manuscript.

  // Has each word's key, and each spelling that's been seen, so that it's only converted once.
  ids: Spellings = Spellings.new(),
}

pub table Refusal     | message: Str {
  repeated_manuscript | "there's already a manuscript of this name"
  repeated_page       | "this manuscript already has a page of this name"
  no_manuscript       | "expected `manuscript NAME` first"
  no_page             | "expected `page NAME` first"
  not_utf8            | "the line isn't UTF-8"
  blank_word          | "a reading has no word"
  space_in_word       | "a word can't hold white space, such as a no-break space"
  too_large           | "an index holds at most 4,294,967,296 places, and as many different words"
}

const unseen = "\u{ad}\u{61c}\u{200b}\u{200e}\u{200f}\u{202a}\u{202b}\u{202c}\u{202d}\u{202e}"
  + "\u{2060}\u{2066}\u{2067}\u{2068}\u{2069}\u{feff}"

// The form in which a word is stored and looked up. It ignores case, how an accent was typed, and
// the unseen characters.
pub fn word_key(spelling: Str) -> Text {
  var seen = copy spelling
  for c in unseen.chars { seen = seen.replace("{c}", "") }
  unicode.name_key(seen)
}

pub fn Archive.new() -> Archive { Archive {} }

pub fn Archive.begin_manuscript(edit self, name: Str) {
  if not @manuscripts.add(name) { fail Refusal.repeated_manuscript }
  @page_names.clear()
  _ = @begin_place()
}

pub fn Archive.begin_page(edit self, name: Str) {
  manuscript = Size.of(@manuscripts.size - 1) else fail Refusal.no_manuscript
  if not @page_names.add(name) { fail Refusal.repeated_page }
  @pages.push(Page { name, manuscript, first_place: @likeliest.size })
}

// A word that's offered twice keeps its lower penalty. The likeliest reading is the first of those
// with the lowest penalty.
pub fn Archive.add_place(edit self, readings: [Reading]) {
  if @page_names.is_empty() { fail Refusal.no_page }
  place = @begin_place()
  if readings.min_by(reading => reading.penalty) is some(best) { @likeliest[place] = best.word }

  for reading in readings {
    edit word = @words[reading.word]
    if word.last_place == place {
      edit last = word.postings[word.postings.size - 1]
      last.penalty = min(last.penalty, reading.penalty)
    } else {
      word.postings.push(Posting { place, penalty: reading.penalty })
      word.last_place = place
    }
  }
}

// Returns the word's id, and adds the word if it's new.
pub fn Archive.word_id(edit self, spelling: [u8]) -> WordId {
  if @ids.get(spelling) is some(id) {
    @words.prefetch(id)  // For `add_place`.
    return id
  }

  text = spelling.utf8() else fail Refusal.not_utf8
  key = word_key(text)
  if key.is_empty() { fail Refusal.blank_word }
  if unicode.words(text) != [text] { fail Refusal.space_in_word }
  id = @ids.get(key) else @add_word(key)
  @ids.put(spelling, id)
  id
}

fn Archive.add_word(edit self, key: Str) -> WordId {
  id = WordId.of(@words.size) else fail Refusal.too_large
  @words.push(Word { key })
  @ids.put(key, id)
  id
}

fn Archive.begin_place(edit self) -> Place {
  place = Place.of(@likeliest.size) else fail Refusal.too_large
  @likeliest.push(no_word)
  place
}
