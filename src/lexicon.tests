import ./transcript { Lines }

fn words_of(edit lexicon: Lexicon, text: Str) -> List<Int> {
  var piece = transcript.parse(Lines.of(text), lexicon.spellings)
  lexicon.learn(edit piece)
  piece.readings.words.map(word => Int(word))
}

test "words are numbered as they first appear, whatever their case or how an accent is typed" {
  var lexicon = Lexicon.new()
  expect words_of(edit lexicon, "King:5 extraordinarily:1 KING:2\nking:3 cafe\u{301}:0")
    == [1, 2, 1, 1, 3]
  expect words_of(edit lexicon, "cafe:2 CAFÉ:1 King:0 ExtraOrdinarily:0") == [4, 3, 1, 2]

  keys = lexicon.into_keys()
  expect List.filled_by(keys.count(), word => keys.get(word).utf8_lossy())
    == ["", "king", "extraordinarily", "café", "cafe"]
}
