// Runs the real main on a simulated machine. These helpers serve the tests of each command, which
// are in src/commands.
import codec
import server/scenarios { CommandResult, check_concurrent, run_command, write_file }

pub const letters = """
  manuscript Letters 12
  page f.3r
  the:0
  ring:0 king:3
  of:0
  France:1 Frame:2
  and:0
  the:0 she:4
  page f.3v
  king:0 kind:2
  of:1 if:0
  Spain:0
  """

pub const ledger = """
  manuscript Ledger
  page 1
  ?
  the:0
  king:0
  of:0
  """

const roll = """
  manuscript Empty
  manuscript  Roll\u{200f}\t9
  page m.1
  ring:0 kyng:4
  Sayd:1 paid:0
  kind:0 King,:2 king,:1
  ſaid:0 sayd:0
  -ward:4294967295 word:7
  page m.1d
  page m.2
  viz::4294967295
  kynge:3
  laid:0\tsayd.:1 said:1
  #checked:3
  King’s:0
  king's:1
  """

// The program that wrote the first format made this from example/letters.txt.
const first_format: List<Text> = [
  "48414e4449445831fd0000000000000067e4f0cd0b000000000000000640b13451756dde68026672616d65667261",
  "6e636569666b696e646b696e676f6672696e67736865737061696e7468650b000000000000000701c58453b21da1",
  "59f11a00010102000201050304010101000201050304010100000201090408010102000201080307020100000201",
  "01030002010803070302020201000002010101000201040203090408010100000201030202010104000201070306",
  "0101000002010a04090102000002010703210a0000000000000004a067025a930200000000000000033902000000",
  "000000000002000000000000000484662e3372662e33760100000000000000040a4c6574746572732031325c1f53",
  "70",
]

pub fn with_tool(scene: fn()) {
  scenarios.run(
    main,
    autostart: false,
    files: [("letters", letters), ("ledger", ledger), ("bad", "manuscript A\npage 1\nthe\n")],
    scene,
  )
}

pub fn with_index(scene: fn()) {
  with_tool(() => {
    expect run_command("build letters ledger -o index") == CommandResult {}
    scene()
  })
}

pub fn with_index_of(transcript: Str, scene: fn()) {
  with_tool(() => {
    expect run_command("build - -o index", input: transcript) == CommandResult {}
    scene()
  })
}

pub fn with_roll(scene: fn()) {
  with_tool(() => {
    write_file("roll.txt", "{roll}\n".replace("\n", "\r\n"))
    expect run_command("build roll.txt -o index") == CommandResult {}
    scene()
  })
}

pub fn write_index(hex: [Text]) {
  write_file("index", codec.from_hex(hex.join("")) else panic("it's hex"))
}

pub fn with_first_format(scene: fn()) {
  with_tool(() => {
    write_index(first_format)
    scene()
  })
}

pub fn printed(lines: [Str]) -> CommandResult { CommandResult { stdout: lines.join("\n") + "\n" } }

pub fn failure(message: Str) -> CommandResult {
  CommandResult { exit_code: 2, stderr: "handsearch: {message}\n" }
}

table Concurrent | arguments: Str {
  build_letters  | "build letters -o index"
  build_ledger   | "build ledger -o index"
  search         | "search index the king -a 3"
  pattern_search | "search index -p the '*ing' -a 3"
  one_per_page   | "search index the -a 3 --one-per-page"
}

test "two commands at once act as if one ran after the other" (
  first: Concurrent,
  second: Concurrent,
) with scenarios {
  with_index(() => check_concurrent(first.arguments, second.arguments))
}
