// Reads the text that the handwriting machine writes. Each line is one of these, or is blank:
//
//   manuscript NAME               begins a manuscript
//   page NAME                     begins a page of it
//   WORD:PENALTY WORD:PENALTY …   one place, with its rival readings
//   ?                             one place where nothing could be read
//   # TEXT                        a comment
import ./archive { Archive, Penalty, Reading, Refusal }

pub table Mistake | message: Str {
  no_name         | "expected a name"
  lone_cr         | "a line has to end with LF or CR LF, and not with CR alone"
  other_ending    | "a line has to end with LF or CR LF, and can't hold U+0085, U+2028 or U+2029"
  joined_heading  | "a line ending may be missing before `manuscript`"
  bad_reading     | "expected WORD:PENALTY"
  bad_penalty     | "a penalty is a whole number from 0 to 4,294,967,295"
}

pub data BadLine { number: Int, message: Text }
pub data NoManuscript {}

// Reads one transcript. Each has to name its own manuscript, so that a file which lacks that line
// isn't taken for more of the file before it.
pub type Parser {
  line_number: Int = 0,
  has_manuscript: Bool = false,
  readings: List<Reading> = [],  // Scratch space for one place.
}

pub fn Parser.new() -> Parser { Parser {} }

pub fn Parser.add_line(edit self, edit into: Archive, line: [u8]) fails BadLine {
  @line_number += 1
  @parse(edit into, line) catch e {
    message = match e {
      Mistake(mistake) => mistake.message
      Refusal(refusal) => refusal.message
    }

    fail BadLine { number: @line_number, message }
  }
}

pub fn Parser.finish(self) {
  if not @has_manuscript { fail NoManuscript {} }
}

fn Parser.parse(edit self, edit into: Archive, line: [u8]) {
  if line.trim().has('\r') { fail Mistake.lone_cr }
  if line.utf8_lossy().chars.any(c => c is '\u{85}' | '\u{2028}' | '\u{2029}') {
    fail Mistake.other_ending
  }

  first = line.words().first() else return
  if first == "#".bytes { return refuse_joined_heading(line.utf8_lossy()) }

  if first == "manuscript".bytes {
    into.begin_manuscript(heading_name(line))
    @has_manuscript = true
  } else if not @has_manuscript {
    fail Refusal.no_manuscript
  } else if first == "page".bytes {
    into.begin_page(heading_name(line))
  } else if line.trim() == "?".bytes {
    into.add_place([])
  } else {
    @readings.clear()
    for field in line.words() { @readings.push(parse_reading(edit into, field)) }
    into.add_place(@readings)
  }
}

// Returns the words after the first, with one space between them.
fn heading_name(line: [u8]) -> Text {
  text = line.utf8() else fail Refusal.not_utf8
  words = text.words().map(word => without_leading_marks(word)).filter(word => word != "")
  if words.size < 2 { fail Mistake.no_name }
  name = words[1..].join(" ")
  refuse_joined_heading(name)
  name
}

fn without_leading_marks(word: Str) -> Text {
  var rest = word
  while rest.strip_prefix("\u{feff}") is some(shorter) { rest = shorter }
  rest
}

fn refuse_joined_heading(comment_or_name: Str) {
  text = comment_or_name.replace("\u{feff}", "")
  for at, byte in text.bytes {
    if (byte.is_letter() or byte.is_digit() or byte == '.')
        and text.bytes[at + 1..].starts_with("manuscript ") {
      fail Mistake.joined_heading
    }
  }
}

// The penalty follows the last colon, so a word may have colons of its own.
fn parse_reading(edit into: Archive, field: [u8]) -> Reading {
  (spelling, some(digits)) = field.cut_last(':') else fail Mistake.bad_reading
  number = digits.parse_digits(10) else fail Mistake.bad_penalty
  penalty = Penalty.of(number) else fail Mistake.bad_penalty
  Reading { word: into.word_id(spelling), penalty }
}
