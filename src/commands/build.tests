// Which transcripts `build` accepts, and how it refuses the others.
import random
import server/scenarios { CommandResult, read_file, read_file_bytes, run_command, write_file }
import /src/main { failure, ledger, letters, printed, with_index, with_roll, with_tool }
import /src/model { pick }

test "transcripts give the same index from files or from standard input" with scenarios {
  with_tool(() => {
    expect run_command("build letters ledger -o a") == CommandResult {}
    expect run_command("build - -o b", input: "{letters}\r\n{ledger}") == CommandResult {}
    expect read_file_bytes("a") is some(built) and read_file_bytes("b") == built
  })
}

test "files that begin with a byte-order mark may be joined and piped in" with scenarios {
  with_tool(() => {
    files = ["manuscript A\npage 1\nthe:0\n", "king:0\n"].map(text => "\u{feff}" + text)
    expect run_command("build - -o index", input: files.join("")) == CommandResult {}
    expect run_command("search index the king") == printed(["0\tA\t1 word 1\tthe king"])
  })
}

test "a build that's refused says why, and leaves the old files" with scenarios {
  with_tool(() => {
    expect run_command("build ledger -o index") == CommandResult {}
    before = read_file_bytes("index")

    expect run_command("build letters bad -o index") == failure("bad:3: expected WORD:PENALTY")
    expect run_command("build letters x -o index") == failure("x: no such file or folder")
    for arguments in ["letters ledger -o ./ledger", "-o ./ledger letters"] {
      expect run_command("build {arguments}")
        == failure("./ledger: this isn't an index, so it won't be replaced")
    }

    expect run_command("build letters -o .")
      == failure(".: this isn't an index, so it won't be replaced")
    expect run_command(each("build -o index", "build letters", "")).exit_code == 2
    expect read_file_bytes("index") == before and read_file("ledger") == ledger
  })
}

test "a transcript whose lines end with CR alone is refused, and not left out" with scenarios {
  with_tool(() => {
    write_file("old_mac", letters.replace("\n", "\r"))
    expect run_command("build ledger old_mac -o index")
      == failure("old_mac:1: a line has to end with LF or CR LF, and not with CR alone")
  })
}

test "a transcript with another line ending is refused, and leaves the old index" with scenarios {
  with_index(() => {
    before = read_file_bytes("index")
    message = "a line has to end with LF or CR LF, and can't hold U+0085, U+2028 or U+2029"
    write_file("host.txt", "manuscript A\u{85}page 1\u{85}king:0\u{85}")
    write_file("note.txt", "manuscript C\npage 1\n# checked\u{2028}the:0\nking:0\n")
    expect run_command("build host.txt -o index") == failure("host.txt:1: {message}")
    expect run_command("build ledger note.txt -o index") == failure("note.txt:3: {message}")
    expect run_command("build - -o index", input: "manuscript C\npage 1\u{2029}the:0\nking:0\n")
      == failure("-:2: {message}")
    expect read_file_bytes("index") == before
  })
}

const joined_heading = "a line ending may be missing before `manuscript`"

test "a heading that's joined to the last line of another file is refused" with scenarios {
  with_index(() => {
    before = read_file_bytes("index")
    for last in ["# end", "page 2", "page f.12\u{feff}", "manuscript C"] {
      input = "manuscript A\npage 1\nthe:0\n{last}" + "manuscript B\npage 2\nking:0\n"
      expect run_command("build - -o index", input: input) == failure("-:4: {joined_heading}")
    }

    write_file("joined", "# a preface." + ledger)
    expect run_command("build letters joined -o index") == failure("joined:1: {joined_heading}")
    expect read_file_bytes("index") == before
  })
}

test "a missing heading outranks a bad penalty, but not a sign of a join" with scenarios {
  with_roll(() => {
    expect run_command("build - -o index", input: "the:x\nmanuscript A\n")
      == failure("-:1: expected `manuscript NAME` first")
    expect run_command("build - -o index", input: "# preface.manuscript A\npage 1\nthe:0\n")
      == failure("-:1: {joined_heading}")
  })
}

test "a comment may speak of a manuscript, and a file may lack its last line ending"
    with scenarios {
  with_tool(() => {
    write_file(
      "a.txt",
      """
        manuscript A
        # see (manuscript B),\u{a0}and the end of manuscript C
        page titlepage 1
        the:0
        ring:0 king:3
        the:0
        king:0
        page 1v
        fitzwilliam,:0 william:2
        robert:1 macrobert:1
        williams:0
        hubert:0 derobert:2
        # end
        """,
    )
    write_file("b.txt", "manuscript B\npage 2\nthe:0\nking:1 kind:0")
    expect run_command("build a.txt b.txt -o index") == CommandResult {}
    expect run_command("search index 'the king' -a 3 --one-per-page")
      == printed(["0\tA\ttitlepage 1 word 3\tthe king", "1\tB\t2 word 1\tthe [king|kind]"])
    expect run_command("search index -p '*(william|robert|henry)' -a 2") == printed([
      "0\tA\t1v word 1\tfitzwilliam,",
      "1\tA\t1v word 2\trobert",
      "2\tA\t1v word 4\t[derobert|hubert]",
    ])
  })
}

test "a # with no space after it begins a word, and not a comment" with scenarios {
  with_roll(() => {
    expect run_command("search index '#checked' -a 3")
      == printed(["3\tRoll\u{fffd} 9\tm.2 word 4\t#checked"])
  })
}

test "a dead pipe or an empty file fails the build, and leaves the old index" with scenarios {
  with_index(() => {
    before = read_file_bytes("index")
    write_file("notes", "# to be read next week\n\n")
    for out in ["index", "new"] {
      expect run_command("build - -o {out}") == failure("-: there's no manuscript in it")
      expect run_command("build letters ./notes -o {out}")
        == failure("./notes: there's no manuscript in it")
    }

    expect read_file_bytes("index") == before and read_file_bytes("new") is none
  })
}

type Source = whole | heading_only | no_manuscript | mistaken | missing

// Draws lines that say nothing, though some look as if they did.
fn draw_filler(edit rng: random.Rng) -> Text {
  lines = ["\n", " \t\r\n", "\u{feff}", "\u{feff}\n", "#\n", "# manuscript M\n"]
  List.filled_by(rng.below(4), _ => pick(edit rng, lines)).join("")
}

test "a build has a manuscript from every transcript, or names the first faulty one" (
  sources: [Source; 3],
  seed: u32,
) with scenarios {
  with_index(() => {
    var rng = random.new(seed), names = List<Text>(), input = "", problems = List<Text>()
    (given, piped) = (sources[..1 + rng.below(3)], rng.below(4))
    for i, source in given {
      name: Text = if i == piped and source is not :missing { "-" } else { "t{i}" }
      names.push(name)
      filler = draw_filler(edit rng)
      text: Text = match source {
        :whole => "{filler}manuscript M{i}\npage 1\nw{i}:0\n{draw_filler(edit rng)}"
        :heading_only => "{filler}manuscript M{i}"
        :no_manuscript => {
          problems.push("{name}: there's no manuscript in it")
          filler
        }
        :mistaken => {
          problems.push("{name}:1: expected `manuscript NAME` first")
          "page 1\n{filler}"
        }
        :missing => {
          problems.push("{name}: no such file or folder")
          continue
        }
      }

      if name == "-" { input = text } else { write_file(name, text) }
    }

    before = read_file_bytes("index")
    result = run_command("build {names.join(" ")} -o index", input: input)
    if problems.first() is some(first) {
      expect result == failure(first) and read_file_bytes("index") == before
    } else {
      expect result == CommandResult {}
      for i, source in given {
        expect run_command("search index w{i}").exit_code == if source is :whole { 0 } else { 1 }
      }
    }
  })
}
