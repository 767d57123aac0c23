// These tests run the real main on a simulated machine.
import server/scenarios { CommandResult, check_all_or_nothing, read_file, read_file_bytes }
import server/scenarios { run_command }

const letters = """
  manuscript Letters 12
  page f.3r
  the:0
  ring:0 king:3
  of:0
  France:1 Frame:2
  and:0
  the:0 she:4
  page f.3v
  king:0 kind:2
  of:1 if:0
  Spain:0
  """

const ledger = """
  manuscript Ledger
  page 1
  ?
  the:0
  king:0
  of:0
  """

fn with_tool(scene: fn()) {
  scenarios.run(
    main,
    autostart: false,
    files: [("letters", letters), ("ledger", ledger), ("bad", "manuscript A\npage 1\nthe\n")],
    scene,
  )
}

fn failure(message: Str) -> CommandResult {
  CommandResult { exit_code: 2, stderr: "handsearch: {message}\n" }
}

test "transcripts give the same index from files or from standard input" with scenarios {
  with_tool(() => {
    expect run_command("build letters ledger -o a") == CommandResult {}
    expect run_command("build - -o b", input: "{letters}\r\n{ledger}") == CommandResult {}
    expect read_file_bytes("a") is some(built) and read_file_bytes("b") == built
  })
}

test "a build that's refused says why, and leaves the old files" with scenarios {
  with_tool(() => {
    expect run_command("build ledger -o index") == CommandResult {}
    before = read_file_bytes("index")

    expect run_command("build letters bad -o index") == failure("bad:3: expected WORD:PENALTY")
    expect run_command("build letters x -o index") == failure("x: no such file or folder")
    expect run_command("build letters ledger -o ./ledger")
      == failure("./ledger: the index would replace this transcript")
    expect run_command(each("build -o index", "build letters", "")).exit_code == 2
    expect read_file_bytes("index") == before and read_file("ledger") == ledger
  })
}

test "whatever fails during a build, the index is the old one or the new one" with scenarios {
  with_tool(() => {
    expect run_command("build ledger -o index") == CommandResult {}
    check_all_or_nothing("build letters ledger -o index")
  })
}
