// What a plain `search` prints, and how it fails, with an index of this version or an earlier one.
import server/scenarios { CommandResult, read_file_bytes, run_command, start_command, write_file }
import /src/main {
  failure, printed, with_first_format, with_index, with_roll, with_tool, write_index,
}

test "a search prints references, best first, and marks departures" with scenarios {
  with_index(() => {
    expect run_command("search index the king of") == printed(["0\tLedger\t1 word 2\tthe king of"])
    expect run_command("search index 'The  KING' of --allowance 3") == printed([
      "0\tLedger\t1 word 2\tthe king of",
      "1\tLetters 12\tf.3r word 6 to f.3v word 2\tthe king [of|if]",
      "3\tLetters 12\tf.3r word 1\tthe [king|ring] of",
    ])

    // A likeliest reading isn't marked, though it may have a penalty.
    expect run_command("search index of france -a 1")
      == printed(["1\tLetters 12\tf.3r word 3\tof france"])
  })
}

test "a phrase may begin with a hyphen, cross a blank page and cost the most" with scenarios {
  with_roll(() => {
    expect run_command("search index -a 8589934590 -- -ward viz:")
      == printed(["8589934590\tRoll\u{fffd} 9\tm.1 word 5 to m.2 word 1\t[-ward|word] viz:"])
  })
}

test "results that take many pieces are printed cheapest first" with scenarios {
  set_time_limit(120s)
  with_tool(() => {
    // There are enough for the search to use several cores too.
    penalties = List.filled_by(21_000, i => i * i % 11)
    write_file(
      "long",
      "manuscript M\npage 1\n" + penalties.map(penalty => "a:{penalty}\n").join(""),
    )
    expect run_command("build long -o index") == CommandResult {}

    order = List.filled_by(penalties.size, i => i).sorted_by(i => penalties[i])
    stdout = order.map(i => "{penalties[i]}\tM\t1 word {i + 1}\ta\n").join("")
    expect run_command("search index a -a 10") == CommandResult { stdout }
  })
}

test "a search that finds nothing exits with 1" with scenarios {
  with_index(() => {
    for phrase in ["ring king -a 99", "of france", "queen", "spain the -a 99"] {
      expect run_command("search index {phrase}") == CommandResult { exit_code: 1 }
    }
  })
}

test "a search that can't be made says why" with scenarios {
  with_index(() => {
    expect run_command("search index ' '") == failure("the phrase has no words")
    expect run_command("search x the") == failure("x: no such file or folder")
    expect run_command("search letters the")
      == failure("letters: this isn't an index that this version can read")
    for arguments in ["", "the -a -1", "the -a 1.5", "the -a 9223372036854775808"] {
      expect run_command("search index {arguments}").exit_code == 2
    }

    var stored = read_file_bytes("index") else panic("it was just built")
    last = stored.size - 1
    stored[last] ^= 1
    write_file("index", stored)
    expect run_command("search index the")
      == failure("index: the index is damaged: a checksum doesn't match")
  })
}

test "whichever byte of the index is damaged, a search is right or prints nothing" with scenarios {
  set_time_limit(120s)
  with_index(() => {
    search = each(
      "search index the king of -a 3",
      "search index -p the k?ng '*f' -a 3",
      "search index king -a 3 --one-per-page",
    )
    (right, good) = (run_command(search), read_file_bytes("index") else panic("it was just built"))
    var refused = 0
    for at in 0..good.size {
      var stored = copy good
      stored[at] ^= 3  // This turns the format's version into the earlier one, too.
      write_file("index", stored)
      result = run_command(search)
      if result == right { continue }
      expect result.exit_code == 2 and result.stdout == ""
      expect result.stderr.contains("is damaged") or result.stderr.contains("isn't an index")
      refused += 1
    }

    expect right.stdout.lines().size == 3 and refused > 500
  })
}

test "a reader that goes away ends the search with 141" with scenarios {
  with_index(() => {
    process = start_command("search index the")
    process.close_output()
    expect process.wait_for_exit(1m) == 141
  })
}

test "an index in the first format can still be searched, and replaced" with scenarios {
  with_first_format(() => {
    expect run_command("search index the king of -a 3") == printed([
      "1\tLetters 12\tf.3r word 6 to f.3v word 2\tthe king [of|if]",
      "3\tLetters 12\tf.3r word 1\tthe [king|ring] of",
    ])

    expect run_command("search index queen") == CommandResult { exit_code: 1 }
    expect run_command("build ledger -o index") == CommandResult {}
    expect run_command("search index king") == printed(["0\tLedger\t1 word 3\tking"])
  })
}

// Earlier versions made this from an empty transcript.
const empty_index: List<Text> = [
  "48414e444944583251000000000000005c00000000000000dc3cceea3764a35d1000000000000000150000000000",
  "00000205000500387287d0200000000000000015000000000000004bc71d654fa1df970000400000000000000000",
  "00000000002000000000000000000000000000000000000000390000000000000014000000000000007ca1f10901",
  "0000000000000051000000000000000000000000000000000000000000000000000000e8bbd7f3",
]

test "an index of no manuscripts can still be searched" with scenarios {
  with_tool(() => {
    write_index(empty_index)
    expect run_command("search index king") == CommandResult { exit_code: 1 }
    expect run_command("search index -p '*'") == CommandResult { exit_code: 1 }
  })
}
