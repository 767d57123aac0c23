// How both commands treat unseen characters, white space and control characters.
import random
import server/scenarios { CommandResult, run_command, write_file }
import /src/main { failure, printed, with_first_format, with_index, with_tool }
import /src/model { pick }

test "a soft hyphen or a direction mark doesn't hide a word" with scenarios {
  with_tool(() => {
    input = """
      manuscript Letters 12
      page f.3r
      the:0
      king\u{ad}dom:0 kingdom:4 ringdom:1
      if:0 \u{200f}of:2 of:5
      page f.3v
      ring\u{ad}dom:0 kingdom:1
      """

    expect run_command("build - -o index", input: input) == CommandResult {}
    expect run_command("search index 'the kingdom of' -a 2")
      == printed(["2\tLetters 12\tf.3r word 1\tthe kingdom [of|if]"])
    expect run_command("search index kingdom -a 4") == printed([
      "0\tLetters 12\tf.3r word 2\tkingdom",
      "1\tLetters 12\tf.3v word 1\t[kingdom|ringdom]",
    ])

    expect run_command("search index '\u{200e}The \u{200b} king\u{ad}dom'")
      == printed(["0\tLetters 12\tf.3r word 1\tthe kingdom"])
    expect run_command("search index '\u{200e} \u{ad}'") == failure("the phrase has no words")
    expect run_command("build - -o index", input: "manuscript A\npage 1\na:0 \u{ad}\u{200e}:1")
      == failure("-:3: a reading has no word")
  })
}

test "a no-break space divides a phrase" with scenarios {
  with_index(() => {
    expect run_command("search index '\u{200e}The\u{a0}ki\u{ad}ng of'")
      == printed(["0\tLedger\t1 word 2\tthe king of"])
  })
}

test "a no-break space between readings is refused, though a name may have one" with scenarios {
  with_tool(() => {
    start = "manuscript Roll\u{a0}7\npage m.\u{a0}1\nthe:0\n"
    write_file("pasted", start + "ring:0\u{a0}king:1\n")
    expect run_command("build pasted -o index")
      == failure("pasted:4: a word can't hold white space, such as a no-break space")

    expect run_command("build - -o index", input: start + "# a\u{a0}note") == CommandResult {}
    expect run_command("search index the") == printed(["0\tRoll\u{a0}7\tm.\u{a0}1 word 1\tthe"])
  })
}

test "control characters in a transcript don't reach the terminal" with scenarios {
  with_tool(() => {
    input = "manuscript A\u{1b}\npage 1\u{7}\nx\u{1b}:0 y:1"
    expect run_command("build - -o index", input: input) == CommandResult {}
    expect run_command("search index y -a 1")
      == printed(["1\tA\u{fffd}\t1\u{fffd} word 1\t[y|x\u{fffd}]"])
  })
}

// Runs the scene on an index of `letters` in each format.
fn with_either_format(scene: fn()) {
  with_first_format(() => {
    scene()
    expect run_command("build letters -o index") == CommandResult {}
    scene()
  })
}

const samples = ["the king of", " The  KING ", "of france", "ring king", "kingdom", " ", ""]

test "unseen characters in a phrase never change what a search prints" (seed: u32) with scenarios {
  var rng = random.new(seed)
  phrase = pick(edit rng, samples)
  marked = model.with_unseen(edit rng, phrase)
  with_either_format(() => {
    expect run_command("search index '{marked}' -a 3")
      == run_command("search index '{phrase}' -a 3")
  })
}

test "any white space divides a phrase as a space does" with scenarios {
  with_either_format(() => {
    plain = run_command("search index the king of -a 3")
    for c in model.white_space {
      expect run_command("search index '{c}the{c}king{c}{c}of{c}' -a 3") == plain
      expect run_command("search index '{c}'") == failure("the phrase has no words")
    }
  })
}

fn draw_char(edit rng: random.Rng, other: Char) -> Char {
  choices: List<Char> = match rng.below(5) {
    0 => model.white_space.filter(c => not " \t\n\r\u{c}".contains("{c}"))  // Those part readings.
    1 => model.unseen
    2 if Int(other) > 127 => [other]
    else => "aÉ:1[|\u{301}\u{a8}\u{1c}\u{180e}\u{200c}\u{200d}".char_list()
  }

  pick(edit rng, choices)
}

test "a word is found whole, unless it's blank or has white space, and then it's refused" (
  others: [Char; 4],
  seed: u32,
) with scenarios {
  var rng = random.new(seed)
  chars = others[..1 + rng.below(4)].map(other => draw_char(edit rng, other))
  word = chars.map(c => "{c}").join("")
  with_tool(() => {
    build = run_command("build - -o index", input: "manuscript M\npage 1\nx:0 {word}:1\n")
    if chars.any(c => model.white_space.has(c)) or chars.all(c => model.unseen.has(c)) {
      expect build.exit_code == 2 and build.stderr.starts_with("handsearch: -:3: ")
    } else {
      expect build == CommandResult {}
      expect run_command("search index '{word}' -a 1").stdout.starts_with("1\tM\t1 word 1\t[")
    }
  })
}
