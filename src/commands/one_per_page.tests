// What `search --one-per-page` prints, and what it refuses.
import server/scenarios { CommandResult, run_command }
import /src/main { failure, printed, with_first_format, with_index_of, with_roll }

const registers = """
  manuscript Register A
  page f.1r
  the:0
  ring:0 king:1
  and:0
  the:0
  king:1
  the:0
  page f.1v
  kind:0 king:2
  the:0
  king:0
  the:0
  Kyng,:0 king:3
  page f.2r
  ?
  the:0
  page f.2v
  king:2
  the:0
  kynge:0
  page f.3r
  amen:0
  amen:0
  amen:0
  manuscript Register B
  page f.1r
  the:0
  king:0
  the:0
  king:0
  """

test "--one-per-page lists only the first of the matches that start on each page" with scenarios {
  with_index_of(registers, () => {
    expect run_command("search index 'the king' -a 3") == printed([
      "0\tRegister A\tf.1v word 2\tthe king",
      "0\tRegister B\tf.1r word 1\tthe king",
      "0\tRegister B\tf.1r word 3\tthe king",
      "1\tRegister A\tf.1r word 1\tthe [king|ring]",
      "1\tRegister A\tf.1r word 4\tthe king",
      "2\tRegister A\tf.1r word 6 to f.1v word 1\tthe [king|kind]",
      "2\tRegister A\tf.2r word 2 to f.2v word 1\tthe king",
      "3\tRegister A\tf.1v word 4\tthe [king|kyng,]",
    ])

    expect run_command("search index 'the king' -a 3 --one-per-page") == printed([
      "0\tRegister A\tf.1v word 2\tthe king",
      "0\tRegister B\tf.1r word 1\tthe king",
      "1\tRegister A\tf.1r word 1\tthe [king|ring]",
      "2\tRegister A\tf.2r word 2 to f.2v word 1\tthe king",
    ])

    expect run_command("search index 'the king' --one-per-page")
      == printed(["0\tRegister A\tf.1v word 2\tthe king", "0\tRegister B\tf.1r word 1\tthe king"])

    expect run_command("search index 'amen amen' --one-per-page")
      == printed(["0\tRegister A\tf.3r word 1\tamen amen"])
    expect run_command("search index 'king of' -a 9 --one-per-page")
      == CommandResult { exit_code: 1 }
  })
}

test "--one-per-page works with patterns" with scenarios {
  with_index_of(registers, () => {
    expect run_command("search index 'the k(i|y)ng(e|)' -p -a 3 --one-per-page") == printed([
      "0\tRegister A\tf.1v word 2\tthe king",
      "0\tRegister A\tf.2v word 2\tthe kynge",
      "0\tRegister B\tf.1r word 1\tthe king",
      "1\tRegister A\tf.1r word 1\tthe [king|ring]",
      "2\tRegister A\tf.2r word 2 to f.2v word 1\tthe king",
    ])

    expect run_command("search index '* the' -p --one-per-page") == printed([
      "0\tRegister A\tf.1r word 3\tand the",
      "0\tRegister A\tf.1v word 1\tkind the",
      "0\tRegister B\tf.1r word 2\tking the",
    ])

    expect run_command("search index -p 'k* of' --one-per-page") == CommandResult { exit_code: 1 }
  })
}

test "a page's one line keeps the words and the departures of its own match" with scenarios {
  with_roll(() => {
    expect run_command("search index -p 'k?ng* sa(i|y)d' -a 5 --one-per-page") == printed([
      "1\tRoll\u{fffd} 9\tm.1 word 3\t[king,|kind] said",
      "4\tRoll\u{fffd} 9\tm.2 word 2\tkynge [said|laid]",
    ])
  })
}

test "an index in the first format refuses --one-per-page, whatever is sought" with scenarios {
  with_first_format(() => {
    expect run_command("search index {each("king", "queen")} --one-per-page")
      == failure("index: this index is too old for --one-per-page, so build it again")
    expect run_command("search index -p king --one-per-page")
      == failure("index: this index is too old for --pattern or --one-per-page, so build it again")
    expect run_command("search letters king --one-per-page")
      == failure("letters: this isn't an index that this version can read")
  })
}
