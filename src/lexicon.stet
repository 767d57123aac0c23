// The words that a build has met so far.
import ./blocks { WordId, no_word }
import ./spellings { Spellings }
import ./transcript { Piece }

// Each word's key, by its number. That of `no_word` is empty.
pub type Keys { bytes: List<u8> = [], bounds: List<Size> = [0, 0] }

pub fn Keys.count(self) -> Size { @bounds.size - 1 }

pub inline fn Keys.get(self, word: Size) -> [u8] { @bytes[@bounds[word]..@bounds[word + 1]] }

pub type Lexicon {
  pub readonly keys: Keys = Keys {},

  // Has each word's key, and each spelling that's been seen, so that it's only converted once.
  pub readonly spellings: Spellings = Spellings.new(),
}

pub fn Lexicon.new() -> Lexicon { Lexicon {} }

pub fn Lexicon.into_keys(take self) -> Keys { take @keys }

// There's no number left for a word on this line of the piece.
pub data TooManyWords { line: Size }

// Gives each of the piece's unknown readings its word. Pieces have to come in order, so that the
// words get the same numbers however the text was cut.
pub simd fn Lexicon.learn(edit self, edit piece: Piece) {
  unknowns = piece.unknowns.take()
  for batch in unknowns.chunks(32) {
    // In a loop of their own, the cache misses overlap.
    for unknown in batch {
      @spellings.prefetch_new(unknown.hash, unknown.is_long)
      piece.readings.words.prefetch(unknown.reading)
    }

    for unknown in batch {
      word = @word_for(piece.spelling_of(unknown), piece.key_of(unknown))
        else fail TooManyWords { line: piece.line_of(piece.readings.places[unknown.reading]) }
      piece.readings.words[unknown.reading] = word
    }
  }
}

inline fn Lexicon.word_for(edit self, spelling: [u8], key: [u8]) -> WordId? {
  // It may have been learned since the piece was parsed.
  var word = @spellings.find(spelling)
  if word != no_word { return word }
  if key == spelling { return @add_word(key) }

  word = @spellings.find(key)
  if word == no_word { word = try @add_word(key) }
  @spellings.add(spelling, word)
  word
}

inline fn Lexicon.add_word(edit self, key: [u8]) -> WordId? {
  word = try WordId.of(@keys.count())
  @keys.bytes.extend(key)
  @keys.bounds.push(@keys.bytes.size)
  @spellings.add(key, word)
  word
}
