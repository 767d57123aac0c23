// The words that a build has met so far.
import ./blocks { WordId, no_word }
import ./offsets { Offsets }
import ./spellings { Spellings }
import ./transcript { Piece }

// Each word's key, by its number. That of `no_word` is empty.
pub type Keys { bytes: List<u8> = [], bounds: Offsets }

fn Keys.new() -> Keys {
  var keys = Keys { bounds: Offsets.new() }
  keys.bounds.push(0)
  keys.push([])
  keys
}

inline fn Keys.push(edit self, key: [u8]) {
  @bytes.extend(key)
  @bounds.push(@bytes.size)
}

pub fn Keys.count(self) -> Size { @bounds.count() - 1 }

pub inline fn Keys.get(self, word: Size) -> [u8] {
  @bytes[@bounds.get(word)..@bounds.get(word + 1)]
}

// The spellings are in two tables. Parsers read the large one, `known`, on all cores, while new
// spellings go into `recent`, which is small enough to stay in the cache. Between them they have
// each word's key, and each spelling that's been seen, so that it's only converted once.
pub type Lexicon { pub readonly keys: Keys = Keys.new(), recent: Spellings = Spellings.new() }

pub fn Lexicon.new() -> Lexicon { Lexicon {} }

pub fn Lexicon.into_keys(take self) -> Keys { take @keys }

// Every piece that was parsed with `known` has to have been learned first.
pub fn Lexicon.publish(edit self, edit known: Spellings) { known.take_from(edit @recent) }

// There's no number left for a word on this line of the piece.
pub data TooManyWords { line: Size }

// Gives each of the piece's unknown readings its word. Pieces have to come in order, so that the
// words get the same numbers however the text was cut.
pub simd fn Lexicon.learn(edit self, edit piece: Piece, known: Spellings) {
  unknowns = piece.unknowns.take()

  // Another core may have had these last. In a loop of their own, the cache misses overlap.
  for unknown in unknowns {
    @recent.prefetch(piece.spelling_of(unknown))
    piece.readings.words.prefetch(unknown.reading)
  }

  for unknown in unknowns {
    word = @word_for(piece.spelling_of(unknown), piece.key_of(unknown), known)
      else fail TooManyWords { line: piece.line_of(piece.readings.places[unknown.reading]) }
    piece.readings.words[unknown.reading] = word
  }

  piece.unknown_bytes = []
}

// The spelling isn't in `known`, though its key may be.
inline fn Lexicon.word_for(edit self, spelling: [u8], key: [u8], known: Spellings) -> WordId? {
  var word = @recent.find(spelling)
  if word != no_word { return word }
  if key == spelling { return @add_word(key) }

  word = known.find(key)
  if word == no_word { word = @recent.find(key) }
  if word == no_word { word = try @add_word(key) }
  @recent.add(spelling, word)
  word
}

inline fn Lexicon.add_word(edit self, key: [u8]) -> WordId? {
  word = try WordId.of(@keys.count())
  @keys.push(key)
  @recent.add(key, word)
  word
}
