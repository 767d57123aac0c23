// What `search --pattern` prints, and what it refuses.
import server/scenarios { CommandResult, run_command }
import /src/main { failure, printed, with_first_format, with_index_of, with_roll, with_tool }

const scribes = """
  manuscript Letters 12
  page f.3r
  the:0
  Kynge,:0 king:2
  of:0
  ?
  the:0
  ring:0 kyng:3 king:3 kinge:5
  of:1 if:1
  “The:0
  page f.3v
  kyng:1 king:1
  if:0 of:2
  the:0
  kingdom:0 king's:1
  of:0
  manuscript Roll 7
  page m.1
  (Cafe\u{301}):0
  Straße:0
  whys:0 why?!:2
  cafe:0
  strasse:0
  why:0
  """

test "a pattern search finds every spelling, and shows the words that it used" with scenarios {
  with_index_of(scribes, () => {
    expect run_command("search index 'the k(i|y)ng(e|) of' --pattern -a 4") == printed([
      "0\tLetters 12\tf.3r word 1\tthe kynge, of",
      "3\tLetters 12\tf.3r word 8 to f.3v word 2\t“the kyng [of|if]",
      "4\tLetters 12\tf.3r word 5\tthe [king|ring] of",
    ])

    expect run_command("search index -p 'if|OF' '*' -a 9")
      == printed(["0\tLetters 12\tf.3v word 2\tif the", "1\tLetters 12\tf.3r word 7\tof “the"])
    expect run_command(`search index -p 'CAF? str*??e why\?' -a 2`)
      == printed(["2\tRoll 7\tm.1 word 1\t(café) strasse [why?!|whys]"])
    expect run_command("search index -p '*ng*,|*dom' -a 9")
      == printed(["0\tLetters 12\tf.3r word 2\tkynge,", "0\tLetters 12\tf.3v word 4\tkingdom"])
    for phrase in ["k?ng* k?ng*", "the nowhere", "the ()"] {
      expect run_command("search index -p '{phrase}' -a 99") == CommandResult { exit_code: 1 }
    }
  })
}

test "without the option, no character is special and punctuation counts" with scenarios {
  with_index_of(scribes, () => {
    expect run_command("search index 'the king of' -a 4") == printed([
      "2\tLetters 12\tf.3r word 1\tthe [king|kynge,] of",
      "4\tLetters 12\tf.3r word 5\tthe [king|ring] of",
    ])

    expect run_command("search index '(café)'") == printed(["0\tRoll 7\tm.1 word 1\t(café)"])
    for word in ["kynge", "k?ng", "*", "k(i|yng"] {
      expect run_command("search index '{word}' -a 9") == CommandResult { exit_code: 1 }
    }
  })
}

test "a straight apostrophe doesn't find a curly one, but a pattern finds both" with scenarios {
  with_roll(() => {
    (curly, straight) =
      ("0\tRoll\u{fffd} 9\tm.2 word 5\tking’s", "1\tRoll\u{fffd} 9\tm.2 word 6\tking's")
    expect run_command(`search index "king's" -a 1`) == printed([straight])
    expect run_command("search index -p king?s -a 1") == printed([curly, straight])
  })
}

test "the first bad pattern is quoted, even if another word is nowhere" with scenarios {
  with_index_of(scribes, () => {
    for (phrase, message) in [
      ("nowhere k(i|yng of|", "'k(i|yng': a ( has no ) after it"),
      ("the King)", "'King)': a ) has no ( before it"),
      ("k((i))ng", "'k((i))ng': round brackets can't be nested"),
      ("king | rex", "'|': a choice outside round brackets is empty"),
      (`the\ king`, `'the\': it ends in a lone \`),
    ] {
      expect run_command("search index -p '{phrase}'") == failure("bad pattern {message}")
    }
  })
}

test "a bad pattern is reported even if the index is missing" with scenarios {
  with_tool(() => {
    expect run_command("search missing -p 'the k((i))ng'")
      == failure("bad pattern 'k((i))ng': round brackets can't be nested")
  })
}

test "a phrase of patterns is divided as a plain one is, without unseen characters" with scenarios {
  with_index_of(scribes, () => {
    expect run_command("search index -p '\u{200e}The\u{a0}\u{200b} k?\u{ad}ng(e|\u{ad})'")
      == printed(["0\tLetters 12\tf.3r word 1\tthe kynge,"])
    expect run_command("search index -p '\u{200e} '") == failure("the phrase has no words")
  })
}

test "an index in the first format refuses patterns, and says to build it again" with scenarios {
  with_first_format(() => {
    expect run_command("search index -p king")
      == failure("index: this index is too old for --pattern, so build it again")
    expect run_command("search letters -p king")
      == failure("letters: this isn't an index that this version can read")
  })
}
