// These tests run the real main on a simulated machine.
import codec
import random
import server/scenarios { CommandResult, check_concurrent, read_file_bytes }
import server/scenarios { run_command, start_command, write_file }
import ./model { pick }

pub const letters = """
  manuscript Letters 12
  page f.3r
  the:0
  ring:0 king:3
  of:0
  France:1 Frame:2
  and:0
  the:0 she:4
  page f.3v
  king:0 kind:2
  of:1 if:0
  Spain:0
  """

pub const ledger = """
  manuscript Ledger
  page 1
  ?
  the:0
  king:0
  of:0
  """

const roll = """
  manuscript Empty
  manuscript  Roll\u{200f}\t9
  page m.1
  ring:0 kyng:4
  Sayd:1 paid:0
  kind:0 King,:2 king,:1
  ſaid:0 sayd:0
  -ward:4294967295 word:7
  page m.1d
  page m.2
  viz::4294967295
  kynge:3
  laid:0\tsayd.:1 said:1
  #checked:3
  King’s:0
  king's:1
  """

// The program that wrote the first format made this from example/letters.txt.
const first_format: List<Text> = [
  "48414e4449445831fd0000000000000067e4f0cd0b000000000000000640b13451756dde68026672616d65667261",
  "6e636569666b696e646b696e676f6672696e67736865737061696e7468650b000000000000000701c58453b21da1",
  "59f11a00010102000201050304010101000201050304010100000201090408010102000201080307020100000201",
  "01030002010803070302020201000002010101000201040203090408010100000201030202010104000201070306",
  "0101000002010a04090102000002010703210a0000000000000004a067025a930200000000000000033902000000",
  "000000000002000000000000000484662e3372662e33760100000000000000040a4c6574746572732031325c1f53",
  "70",
]

pub fn with_tool(scene: fn()) {
  scenarios.run(
    main,
    autostart: false,
    files: [("letters", letters), ("ledger", ledger), ("bad", "manuscript A\npage 1\nthe\n")],
    scene,
  )
}

pub fn with_index(scene: fn()) {
  with_tool(() => {
    expect run_command("build letters ledger -o index") == CommandResult {}
    scene()
  })
}

pub fn with_index_of(transcript: Str, scene: fn()) {
  with_tool(() => {
    expect run_command("build - -o index", input: transcript) == CommandResult {}
    scene()
  })
}

pub fn with_roll(scene: fn()) {
  with_tool(() => {
    write_file("roll.txt", "{roll}\n".replace("\n", "\r\n"))
    expect run_command("build roll.txt -o index") == CommandResult {}
    scene()
  })
}

pub fn write_index(hex: [Text]) {
  write_file("index", codec.from_hex(hex.join("")) else panic("it's hex"))
}

pub fn with_first_format(scene: fn()) {
  with_tool(() => {
    write_index(first_format)
    scene()
  })
}

pub fn printed(lines: [Str]) -> CommandResult { CommandResult { stdout: lines.join("\n") + "\n" } }

pub fn failure(message: Str) -> CommandResult {
  CommandResult { exit_code: 2, stderr: "handsearch: {message}\n" }
}

test "a search prints references, best first, and marks departures" with scenarios {
  with_index(() => {
    expect run_command("search index the king of") == printed(["0\tLedger\t1 word 2\tthe king of"])
    expect run_command("search index 'The  KING' of --allowance 3") == printed([
      "0\tLedger\t1 word 2\tthe king of",
      "1\tLetters 12\tf.3r word 6 to f.3v word 2\tthe king [of|if]",
      "3\tLetters 12\tf.3r word 1\tthe [king|ring] of",
    ])

    // A likeliest reading isn't marked, though it may have a penalty.
    expect run_command("search index of france -a 1")
      == printed(["1\tLetters 12\tf.3r word 3\tof france"])
  })
}

test "results that take many pieces are printed cheapest first" with scenarios {
  set_time_limit(120s)
  with_tool(() => {
    // There are enough for the search to use several cores too.
    penalties = List.filled_by(21_000, i => i * i % 11)
    write_file(
      "long",
      "manuscript M\npage 1\n" + penalties.map(penalty => "a:{penalty}\n").join(""),
    )
    expect run_command("build long -o index") == CommandResult {}

    order = List.filled_by(penalties.size, i => i).sorted_by(i => penalties[i])
    stdout = order.map(i => "{penalties[i]}\tM\t1 word {i + 1}\ta\n").join("")
    expect run_command("search index a -a 10") == CommandResult { stdout }
  })
}

test "a search that finds nothing exits with 1" with scenarios {
  with_index(() => {
    for phrase in ["ring king -a 99", "of france", "queen", "spain the -a 99"] {
      expect run_command("search index {phrase}") == CommandResult { exit_code: 1 }
    }
  })
}

test "a search that can't be made says why" with scenarios {
  with_index(() => {
    expect run_command("search index ' '") == failure("the phrase has no words")
    expect run_command("search x the") == failure("x: no such file or folder")
    expect run_command("search letters the")
      == failure("letters: this isn't an index that this version can read")
    for arguments in ["", "the -a -1", "the -a 1.5", "the -a 9223372036854775808"] {
      expect run_command("search index {arguments}").exit_code == 2
    }

    var stored = read_file_bytes("index") else panic("it was just built")
    last = stored.size - 1
    stored[last] ^= 1
    write_file("index", stored)
    expect run_command("search index the")
      == failure("index: the index is damaged: a checksum doesn't match")
  })
}

test "whichever byte of the index is damaged, a search is right or prints nothing" with scenarios {
  set_time_limit(120s)
  with_index(() => {
    search = each(
      "search index the king of -a 3",
      "search index -p the k?ng '*f' -a 3",
      "search index king -a 3 --one-per-page",
    )
    (right, good) = (run_command(search), read_file_bytes("index") else panic("it was just built"))
    var refused = 0
    for at in 0..good.size {
      var stored = copy good
      stored[at] ^= 3  // This turns the format's version into the earlier one, too.
      write_file("index", stored)
      result = run_command(search)
      if result == right { continue }
      expect result.exit_code == 2 and result.stdout == ""
      expect result.stderr.contains("is damaged") or result.stderr.contains("isn't an index")
      refused += 1
    }

    expect right.stdout.lines().size == 3 and refused > 500
  })
}

test "a soft hyphen or a direction mark doesn't hide a word" with scenarios {
  with_tool(() => {
    input = """
      manuscript Letters 12
      page f.3r
      the:0
      king\u{ad}dom:0 kingdom:4 ringdom:1
      if:0 \u{200f}of:2 of:5
      page f.3v
      ring\u{ad}dom:0 kingdom:1
      """

    expect run_command("build - -o index", input: input) == CommandResult {}
    expect run_command("search index 'the kingdom of' -a 2")
      == printed(["2\tLetters 12\tf.3r word 1\tthe kingdom [of|if]"])
    expect run_command("search index kingdom -a 4") == printed([
      "0\tLetters 12\tf.3r word 2\tkingdom",
      "1\tLetters 12\tf.3v word 1\t[kingdom|ringdom]",
    ])

    expect run_command("search index '\u{200e}The \u{200b} king\u{ad}dom'")
      == printed(["0\tLetters 12\tf.3r word 1\tthe kingdom"])
    expect run_command("search index '\u{200e} \u{ad}'") == failure("the phrase has no words")
    expect run_command("build - -o index", input: "manuscript A\npage 1\na:0 \u{ad}\u{200e}:1")
      == failure("-:3: a reading has no word")
  })
}

test "a no-break space divides a phrase" with scenarios {
  with_index(() => {
    expect run_command("search index '\u{200e}The\u{a0}ki\u{ad}ng of'")
      == printed(["0\tLedger\t1 word 2\tthe king of"])
  })
}

test "a no-break space between readings is refused, though a name may have one" with scenarios {
  with_tool(() => {
    start = "manuscript Roll\u{a0}7\npage m.\u{a0}1\nthe:0\n"
    write_file("pasted", start + "ring:0\u{a0}king:1\n")
    expect run_command("build pasted -o index")
      == failure("pasted:4: a word can't hold white space, such as a no-break space")

    expect run_command("build - -o index", input: start + "# a\u{a0}note") == CommandResult {}
    expect run_command("search index the") == printed(["0\tRoll\u{a0}7\tm.\u{a0}1 word 1\tthe"])
  })
}

test "control characters in a transcript don't reach the terminal" with scenarios {
  with_tool(() => {
    input = "manuscript A\u{1b}\npage 1\u{7}\nx\u{1b}:0 y:1"
    expect run_command("build - -o index", input: input) == CommandResult {}
    expect run_command("search index y -a 1")
      == printed(["1\tA\u{fffd}\t1\u{fffd} word 1\t[y|x\u{fffd}]"])
  })
}

test "a reader that goes away ends the search with 141" with scenarios {
  with_index(() => {
    process = start_command("search index the")
    process.close_output()
    expect process.wait_for_exit(1m) == 141
  })
}

table Concurrent | arguments: Str {
  build_letters  | "build letters -o index"
  build_ledger   | "build ledger -o index"
  search         | "search index the king -a 3"
  pattern_search | "search index -p the '*ing' -a 3"
  one_per_page   | "search index the -a 3 --one-per-page"
}

test "two commands at once act as if one ran after the other" (
  first: Concurrent,
  second: Concurrent,
) with scenarios {
  with_index(() => check_concurrent(first.arguments, second.arguments))
}

test "an index in the first format can still be searched, and replaced" with scenarios {
  with_first_format(() => {
    expect run_command("search index the king of -a 3") == printed([
      "1\tLetters 12\tf.3r word 6 to f.3v word 2\tthe king [of|if]",
      "3\tLetters 12\tf.3r word 1\tthe [king|ring] of",
    ])

    expect run_command("search index queen") == CommandResult { exit_code: 1 }
    expect run_command("build ledger -o index") == CommandResult {}
    expect run_command("search index king") == printed(["0\tLedger\t1 word 3\tking"])
  })
}

// Runs the scene on an index of `letters` in each format.
fn with_either_format(scene: fn()) {
  with_first_format(() => {
    scene()
    expect run_command("build letters -o index") == CommandResult {}
    scene()
  })
}

const samples = ["the king of", " The  KING ", "of france", "ring king", "kingdom", " ", ""]

test "unseen characters in a phrase never change what a search prints" (seed: u32) with scenarios {
  var rng = random.new(seed)
  phrase = pick(edit rng, samples)
  marked = model.with_unseen(edit rng, phrase)
  with_either_format(() => {
    expect run_command("search index '{marked}' -a 3")
      == run_command("search index '{phrase}' -a 3")
  })
}

test "any white space divides a phrase as a space does" with scenarios {
  with_either_format(() => {
    plain = run_command("search index the king of -a 3")
    for c in model.white_space {
      expect run_command("search index '{c}the{c}king{c}{c}of{c}' -a 3") == plain
      expect run_command("search index '{c}'") == failure("the phrase has no words")
    }
  })
}

fn draw_char(edit rng: random.Rng, other: Char) -> Char {
  choices: List<Char> = match rng.below(5) {
    0 => model.white_space.filter(c => not " \t\n\r\u{c}".contains("{c}"))  // Those part readings.
    1 => model.unseen
    2 if Int(other) > 127 => [other]
    else => "aÉ:1[|\u{301}\u{a8}\u{1c}\u{180e}\u{200c}\u{200d}".char_list()
  }

  pick(edit rng, choices)
}

test "a word is found whole, unless it's blank or has white space, and then it's refused" (
  others: [Char; 4],
  seed: u32,
) with scenarios {
  var rng = random.new(seed)
  chars = others[..1 + rng.below(4)].map(other => draw_char(edit rng, other))
  word = chars.map(c => "{c}").join("")
  with_tool(() => {
    build = run_command("build - -o index", input: "manuscript M\npage 1\nx:0 {word}:1\n")
    if chars.any(c => model.white_space.has(c)) or chars.all(c => model.unseen.has(c)) {
      expect build.exit_code == 2 and build.stderr.starts_with("handsearch: -:3: ")
    } else {
      expect build == CommandResult {}
      expect run_command("search index '{word}' -a 1").stdout.starts_with("1\tM\t1 word 1\t[")
    }
  })
}

// Earlier versions made this from an empty transcript.
const empty_index: List<Text> = [
  "48414e444944583251000000000000005c00000000000000dc3cceea3764a35d1000000000000000150000000000",
  "00000205000500387287d0200000000000000015000000000000004bc71d654fa1df970000400000000000000000",
  "00000000002000000000000000000000000000000000000000390000000000000014000000000000007ca1f10901",
  "0000000000000051000000000000000000000000000000000000000000000000000000e8bbd7f3",
]

test "an index of no manuscripts can still be searched" with scenarios {
  with_tool(() => {
    write_index(empty_index)
    expect run_command("search index king") == CommandResult { exit_code: 1 }
    expect run_command("search index -p '*'") == CommandResult { exit_code: 1 }
  })
}

const scribes = """
  manuscript Letters 12
  page f.3r
  the:0
  Kynge,:0 king:2
  of:0
  ?
  the:0
  ring:0 kyng:3 king:3 kinge:5
  of:1 if:1
  “The:0
  page f.3v
  kyng:1 king:1
  if:0 of:2
  the:0
  kingdom:0 king's:1
  of:0
  manuscript Roll 7
  page m.1
  (Cafe\u{301}):0
  Straße:0
  whys:0 why?!:2
  cafe:0
  strasse:0
  why:0
  """

test "a pattern search finds every spelling, and shows the words that it used" with scenarios {
  with_index_of(scribes, () => {
    expect run_command("search index 'the k(i|y)ng(e|) of' --pattern -a 4") == printed([
      "0\tLetters 12\tf.3r word 1\tthe kynge, of",
      "3\tLetters 12\tf.3r word 8 to f.3v word 2\t“the kyng [of|if]",
      "4\tLetters 12\tf.3r word 5\tthe [king|ring] of",
    ])

    expect run_command("search index -p 'if|OF' '*' -a 9")
      == printed(["0\tLetters 12\tf.3v word 2\tif the", "1\tLetters 12\tf.3r word 7\tof “the"])
    expect run_command(`search index -p 'CAF? str*??e why\?' -a 2`)
      == printed(["2\tRoll 7\tm.1 word 1\t(café) strasse [why?!|whys]"])
    expect run_command("search index -p '*ng*,|*dom' -a 9")
      == printed(["0\tLetters 12\tf.3r word 2\tkynge,", "0\tLetters 12\tf.3v word 4\tkingdom"])
    for phrase in ["k?ng* k?ng*", "the nowhere", "the ()"] {
      expect run_command("search index -p '{phrase}' -a 99") == CommandResult { exit_code: 1 }
    }
  })
}

test "without the option, no character is special and punctuation counts" with scenarios {
  with_index_of(scribes, () => {
    expect run_command("search index 'the king of' -a 4") == printed([
      "2\tLetters 12\tf.3r word 1\tthe [king|kynge,] of",
      "4\tLetters 12\tf.3r word 5\tthe [king|ring] of",
    ])

    expect run_command("search index '(café)'") == printed(["0\tRoll 7\tm.1 word 1\t(café)"])
    for word in ["kynge", "k?ng", "*", "k(i|yng"] {
      expect run_command("search index '{word}' -a 9") == CommandResult { exit_code: 1 }
    }
  })
}

test "the first bad pattern is quoted, even if another word is nowhere" with scenarios {
  with_index_of(scribes, () => {
    for (phrase, message) in [
      ("nowhere k(i|yng of|", "'k(i|yng': a ( has no ) after it"),
      ("the King)", "'King)': a ) has no ( before it"),
      ("k((i))ng", "'k((i))ng': round brackets can't be nested"),
      ("king | rex", "'|': a choice outside round brackets is empty"),
      (`the\ king`, `'the\': it ends in a lone \`),
    ] {
      expect run_command("search index -p '{phrase}'") == failure("bad pattern {message}")
    }
  })
}

test "a bad pattern is reported even if the index is missing" with scenarios {
  with_tool(() => {
    expect run_command("search missing -p 'the k((i))ng'")
      == failure("bad pattern 'k((i))ng': round brackets can't be nested")
  })
}

test "a phrase of patterns is divided as a plain one is, without unseen characters" with scenarios {
  with_index_of(scribes, () => {
    expect run_command("search index -p '\u{200e}The\u{a0}\u{200b} k?\u{ad}ng(e|\u{ad})'")
      == printed(["0\tLetters 12\tf.3r word 1\tthe kynge,"])
    expect run_command("search index -p '\u{200e} '") == failure("the phrase has no words")
  })
}

test "an index in the first format refuses patterns, and says to build it again" with scenarios {
  with_first_format(() => {
    expect run_command("search index -p king")
      == failure("index: this index is too old for --pattern, so build it again")
    expect run_command("search letters -p king")
      == failure("letters: this isn't an index that this version can read")
  })
}

const registers = """
  manuscript Register A
  page f.1r
  the:0
  ring:0 king:1
  and:0
  the:0
  king:1
  the:0
  page f.1v
  kind:0 king:2
  the:0
  king:0
  the:0
  Kyng,:0 king:3
  page f.2r
  ?
  the:0
  page f.2v
  king:2
  the:0
  kynge:0
  page f.3r
  amen:0
  amen:0
  amen:0
  manuscript Register B
  page f.1r
  the:0
  king:0
  the:0
  king:0
  """

test "--one-per-page lists only the first of the matches that start on each page" with scenarios {
  with_index_of(registers, () => {
    expect run_command("search index 'the king' -a 3") == printed([
      "0\tRegister A\tf.1v word 2\tthe king",
      "0\tRegister B\tf.1r word 1\tthe king",
      "0\tRegister B\tf.1r word 3\tthe king",
      "1\tRegister A\tf.1r word 1\tthe [king|ring]",
      "1\tRegister A\tf.1r word 4\tthe king",
      "2\tRegister A\tf.1r word 6 to f.1v word 1\tthe [king|kind]",
      "2\tRegister A\tf.2r word 2 to f.2v word 1\tthe king",
      "3\tRegister A\tf.1v word 4\tthe [king|kyng,]",
    ])

    expect run_command("search index 'the king' -a 3 --one-per-page") == printed([
      "0\tRegister A\tf.1v word 2\tthe king",
      "0\tRegister B\tf.1r word 1\tthe king",
      "1\tRegister A\tf.1r word 1\tthe [king|ring]",
      "2\tRegister A\tf.2r word 2 to f.2v word 1\tthe king",
    ])

    expect run_command("search index 'the king' --one-per-page")
      == printed(["0\tRegister A\tf.1v word 2\tthe king", "0\tRegister B\tf.1r word 1\tthe king"])

    expect run_command("search index 'amen amen' --one-per-page")
      == printed(["0\tRegister A\tf.3r word 1\tamen amen"])
    expect run_command("search index 'king of' -a 9 --one-per-page")
      == CommandResult { exit_code: 1 }
  })
}

test "--one-per-page works with patterns" with scenarios {
  with_index_of(registers, () => {
    expect run_command("search index 'the k(i|y)ng(e|)' -p -a 3 --one-per-page") == printed([
      "0\tRegister A\tf.1v word 2\tthe king",
      "0\tRegister A\tf.2v word 2\tthe kynge",
      "0\tRegister B\tf.1r word 1\tthe king",
      "1\tRegister A\tf.1r word 1\tthe [king|ring]",
      "2\tRegister A\tf.2r word 2 to f.2v word 1\tthe king",
    ])

    expect run_command("search index '* the' -p --one-per-page") == printed([
      "0\tRegister A\tf.1r word 3\tand the",
      "0\tRegister A\tf.1v word 1\tkind the",
      "0\tRegister B\tf.1r word 2\tking the",
    ])

    expect run_command("search index -p 'k* of' --one-per-page") == CommandResult { exit_code: 1 }
  })
}

test "an index in the first format refuses --one-per-page, whatever is sought" with scenarios {
  with_first_format(() => {
    expect run_command("search index {each("king", "queen")} --one-per-page")
      == failure("index: this index is too old for --one-per-page, so build it again")
    expect run_command("search index -p king --one-per-page")
      == failure("index: this index is too old for --pattern or --one-per-page, so build it again")
    expect run_command("search letters king --one-per-page")
      == failure("letters: this isn't an index that this version can read")
  })
}

test "a phrase may begin with a hyphen, cross a blank page and cost the most" with scenarios {
  with_roll(() => {
    expect run_command("search index -a 8589934590 -- -ward viz:")
      == printed(["8589934590\tRoll\u{fffd} 9\tm.1 word 5 to m.2 word 1\t[-ward|word] viz:"])
  })
}

test "a page's one line keeps the words and the departures of its own match" with scenarios {
  with_roll(() => {
    expect run_command("search index -p 'k?ng* sa(i|y)d' -a 5 --one-per-page") == printed([
      "1\tRoll\u{fffd} 9\tm.1 word 3\t[king,|kind] said",
      "4\tRoll\u{fffd} 9\tm.2 word 2\tkynge [said|laid]",
    ])
  })
}

test "a straight apostrophe doesn't find a curly one, but a pattern finds both" with scenarios {
  with_roll(() => {
    (curly, straight) =
      ("0\tRoll\u{fffd} 9\tm.2 word 5\tking’s", "1\tRoll\u{fffd} 9\tm.2 word 6\tking's")
    expect run_command(`search index "king's" -a 1`) == printed([straight])
    expect run_command("search index -p king?s -a 1") == printed([curly, straight])
  })
}
