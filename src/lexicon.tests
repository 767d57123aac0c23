import ./transcript { Lines }

fn words_of(edit lexicon: Lexicon, known: Spellings, text: Str) -> List<WordId> {
  var piece = transcript.parse(Lines.of(text), known)
  lexicon.learn(edit piece, known)
  piece.readings.words
}

test "words are numbered as they first appear, whatever their case or how an accent is typed" {
  var lexicon = Lexicon.new(), known = Spellings.new()
  expect words_of(edit lexicon, known, "King:5 extraordinarily:1 KING:2\nking:3 cafe\u{301}:0")
    == [1, 2, 1, 1, 3]
  if each(false, true) { lexicon.publish(edit known) }
  expect words_of(edit lexicon, known, "cafe:2 CAFÉ:1 King:0 ExtraOrdinarily:0") == [4, 3, 1, 2]

  keys = lexicon.into_keys()
  expect List.filled_by(keys.count(), word => keys.get(word).utf8_lossy())
    == ["", "king", "extraordinarily", "café", "cafe"]
}
