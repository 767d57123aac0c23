// Reads the text that the handwriting machine writes. Each line is one of these, or is blank:
//
//   manuscript NAME               begins a manuscript
//   page NAME                     begins a page of it
//   WORD:PENALTY WORD:PENALTY …   one place, with its rival readings
//   ?                             one place where nothing could be read
//   # TEXT                        a comment
//
// A transcript is read in pieces of whole lines, each on any core. What depends on the pieces
// before is left for later: numbering new words (lexicon.stet), and checking headings
// (catalog.stet).
import masks
import unicode
import ./batches { Reading }
import ./blocks { Penalty, no_word }
import ./spellings { Code, Spellings, max_short_size }

pub table Mistake     | message: Str {
  no_name             | "expected a name"
  bad_reading         | "expected WORD:PENALTY"
  bad_penalty         | "a penalty is a whole number from 0 to 4,294,967,295"
  not_utf8            | "the line isn't UTF-8"
  blank_word          | "a reading has no word"
  repeated_manuscript | "there's already a manuscript of this name"
  repeated_page       | "this manuscript already has a page of this name"
  no_manuscript       | "expected `manuscript NAME` first"
  no_page             | "expected `page NAME` first"
  too_large           | "an index holds at most 4,294,967,296 places, and as many different words"
}

// The form in which a word is stored and looked up. It ignores case, and how an accent was typed.
pub fn word_key(spelling: Str) -> Text { unicode.name_key(spelling) }

pub type Event = manuscript(Text) | page(Text) | bad_manuscript(Mistake) | mistake(Mistake)

// Something on a line, after this many of the piece's places.
pub data Mark { line: Size, place: Size, event: Event }

// A reading whose spelling wasn't known. That and then its key are in `Piece.unknown_bytes`.
pub data Unknown { reading: Size, start: Size, key_start: Size, end: Size }

// A manuscript's heading counts as a place that offers no word, so no phrase can run through it.
pub data Piece {
  readings: List<Reading> = [],
  place_count: Size = 0,
  marks: List<Mark> = [],        // Only the last can be a mistake, since that ends the piece.
  other_lines: List<Size> = [],  // For each line that isn't a place, how many places precede it.
  unknowns: List<Unknown> = [],
  unknown_bytes: List<u8> = [],
}

pub fn Piece.line_count(self) -> Size { @place_count + @other_lines.size }

// Lines are numbered from 1.
pub fn Piece.line_of(self, place: Size) -> Size {
  place + @other_lines.partition_point(before => before <= place) + 1
}

// Whole lines, with margins that let any field be read with loads of a fixed size.
pub type Lines { bytes: List<u8>, end: Size }

const margin = 64

pub fn Lines.of(text: [u8]) -> Lines {
  var bytes = List<u8>()
  bytes.reserve_exact(text.size + 2 * margin + 1)
  bytes.grow_by(margin, 0)
  bytes.extend(text)
  if text.last() is some(last) and last != '\n' { bytes.push('\n') }
  end = bytes.size
  bytes.grow_by(margin, 0)
  Lines { bytes, end }
}

// The text is handled a window at a time, in three passes. The first finds the spaces. The second
// parses the fields between them, and prefetches their slots. The third looks up the spellings.
const window_size = 2048

// A reading whose spelling is still to be looked up. Only a short one has a code and a hash.
data Pending { code: Code = Code {}, hash: u64 = 0, start: Size = 0, size: Size = 0 }

// After a mistake, the readings are incomplete.
pub simd fn parse(lines: Lines, known: Spellings) -> Piece {
  text = lines.bytes[..]
  var piece = Piece {}, start: Size = margin, count: Size = 0, is_stopped = false
  var spaces = [u16(0); window_size + 16], pending = [Pending {}; window_size / 2 + 1]
  piece.readings.reserve(text.size / 8)

  for window in margin..lines.end by window_size {
    space_count = find_spaces(text, window, min(window + window_size, lines.end), edit spaces)
    piece.readings.grow_to(count + space_count, Reading {})
    var waiting = 0, next = 0
    while next < space_count and not is_stopped {
      (next, start, waiting, piece.place_count) = parse_common_fields(
        text,
        window,
        spaces[..space_count],
        Progress { next, start, waiting, place: u32(piece.place_count) },
        known,
        edit piece.readings[count..],
        edit pending,
      )

      if next == space_count { break }
      end = window + spaces[next]
      next += 1
      if end < start { continue }  // The rest of this line has been read already.

      start = piece.parse_field(text, start, end, count + waiting, found => {
        known.prefetch(text[found.start..found.start + found.size])
        pending[waiting] = found
        waiting += 1
      }) else {
        is_stopped = true
        break
      }
    }

    if not piece.look_up(text, pending[..waiting], count, known) or is_stopped { return piece }
    count += waiting
  }

  piece.readings.truncate(count)
  piece
}

// Returns how many there are. Their offsets from `start` are put in `spaces`.
inline fn find_spaces(text: [u8], start: Size, end: Size, edit spaces: [u16]) -> Size {
  var count = 0
  for at in start..end by 64 {
    block = text[at..at + 64]
    var bits = masks.bitmask_x64(k => {
      (block[k] == ' ') | ((block[k] -% '\t' <= '\r' - '\t') & (block[k] != 11))
    })

    // Ten offsets are stored at a time, needed or not, so that the loop usually runs just once.
    found = bits.count_ones()
    var stored = 0
    loop {
      edit batch = spaces[count + stored..count + stored + 10]
      for k in 0..10 {
        batch[k] = u16.wrap(at - start + masks.first_set_bit(bits))
        bits = masks.clear_first_set_bit(bits)
      }

      stored += 10
      if stored >= found { break }
    }

    count += found
  }

  count
}

// The next space, where its field starts, how many readings are pending, and the place.
data Progress { next: Size, start: Size, waiting: Size, place: u32 }

// Parses fields for as long as each is a short spelling with a penalty of one or two digits. It
// takes no branch that depends on which, or on where a line ends.
inline fn parse_common_fields(
  text: [u8],
  window: Size,
  spaces: [u16],
  from: Progress,
  known: Spellings,
  edit readings: [Reading],
  edit pending: [Pending],
) -> (Size, Size, Size, Size) {
  var next = from.next, start = from.start, waiting = from.waiting, place = from.place
  while next < spaces.size {
    end = window + spaces[next]
    ending = text.load_le32(end - 3)
    ones = u8.wrap(ending >> 16) -% '0'
    tens = u8.wrap(ending >> 8) -% '0'
    has_tens = tens <= 9
    colon = u8.wrap(ending >> (8 * Int(not has_tens)))
    size = end - start - 2 - Int(has_tens)
    if ones > 9 or colon != ':' or not (1 <= size <= max_short_size) { break }

    code = Code.of(text.load_le64(start), text.load_le32(start + 8), size)
    hash = code.hash()
    known.prefetch_short(hash)
    pending[waiting] = Pending { code, hash, start, size }
    readings[waiting] = Reading { penalty: 10 * u32(tens) * u32(has_tens) + ones, place }
    waiting += 1
    place += u32(ending >> 24 == '\n')
    start = end + 1
    next += 1
  }

  (next, start, waiting, place)
}

// Parses any field, or the whole line if it isn't one of readings. Returns where the next field
// starts, or none after a mistake.
inline fn Piece.parse_field(
  edit self,
  text: [u8],
  start: Size,
  end: Size,
  count: Size,
  defer: fn(Pending),
) -> Size? {
  field = text[start..end]
  has_readings = count > 0 and @readings[count - 1].place == @place_count
  if field.is_empty() {
    if text[end] == '\n' {
      if has_readings { @place_count += 1 } else { @other_lines.push(@place_count) }
    }

    return end + 1
  }

  {
    // The penalty follows the last colon, so a word may have colons of its own.
    (spelling, some(digits)) = field.cut_last(':') else {
      if has_readings { fail Mistake.bad_reading }
      line_end = end + text[end..].find_or_end('\n')
      return if @parse_other_line(field, text[start..line_end]) { line_end + 1 } else { none }
    }

    number = digits.parse_digits(10) else fail Mistake.bad_penalty
    penalty = Penalty.of(number) else fail Mistake.bad_penalty
    if spelling.is_empty() { fail Mistake.blank_word }
    @readings[count] = Reading { penalty, place: u32(@place_count) }
    defer(Pending.of(text, start, spelling.size))
  } catch Mistake(mistake) {
    @mark(:mistake(mistake))
    return none
  }

  @place_count += Int(text[end] == '\n')
  end + 1
}

inline fn Pending.of(text: [u8], start: Size, size: Size) -> Pending {
  if size > max_short_size { return Pending { start, size } }
  code = Code.of(text.load_le64(start), text.load_le32(start + 8), size)
  Pending { code, hash: code.hash(), start, size }
}

// Returns false for a bad manuscript heading, which is a mistake wherever it is.
fn Piece.parse_other_line(edit self, first: [u8], line: [u8]) -> Bool {
  if first == "manuscript".bytes {
    name = heading_name(line) catch Mistake(mistake) {
      @mark(:bad_manuscript(mistake))
      return false
    }

    @mark(:manuscript(name))
    @place_count += 1
  } else if first == "page".bytes {
    @mark(:page(heading_name(line)))
    @other_lines.push(@place_count)
  } else if first == "#".bytes {
    @other_lines.push(@place_count)
  } else if line.trim() == "?".bytes {
    @place_count += 1
  } else {
    fail Mistake.bad_reading
  }

  true
}

fn Piece.mark(edit self, take event: Event) {
  @marks.push(Mark { line: @line_count() + 1, place: @place_count, event })
}

// Returns the words after the first, with one space between them.
fn heading_name(line: [u8]) -> Text {
  text = line.utf8() else fail Mistake.not_utf8
  words = text.words().list()
  if words.size < 2 { fail Mistake.no_name }
  words[1..].join(" ")
}

// Gives the readings from `first` on their words. Returns false after a mistake.
inline fn Piece.look_up(
  edit self,
  text: [u8],
  pending: [Pending],
  first: Size,
  known: Spellings,
) -> Bool {
  for i, waiting in pending {
    word = if waiting.size <= max_short_size {
      known.find_short(waiting.code, waiting.hash)
    } else {
      known.find(text[waiting.start..waiting.start + waiting.size])
    }

    @readings[first + i].word = word
    if word != no_word { continue }
    @add_unknown(first + i, text[waiting.start..waiting.start + waiting.size]) catch mistake {
      // This comes before whatever the second pass found on later lines, or later on this one.
      place = @readings[first + i].place
      line = @line_of(place)
      @marks.retain(mark => mark.line < line)
      @marks.push(Mark { line, place, event: :mistake(mistake) })
      return false
    }
  }

  true
}

const own_key_bytes = ascii_set_where(c => c is '!'..='@' | '['..='~')

fn Piece.add_unknown(edit self, reading: Size, spelling: [u8]) {
  start = @unknown_bytes.size
  @unknown_bytes.extend(spelling)
  var key_start = start
  if spelling.skip(0, own_key_bytes) < spelling.size {
    key = word_key(spelling.utf8() else fail Mistake.not_utf8)
    if key.is_empty() { fail Mistake.blank_word }
    key_start = @unknown_bytes.size
    @unknown_bytes.extend(key)
  }

  @unknowns.push(Unknown { reading, start, key_start, end: @unknown_bytes.size })
}

pub inline fn Piece.spelling_of(self, unknown: Unknown) -> [u8] {
  end = if unknown.key_start == unknown.start { unknown.end } else { unknown.key_start }
  @unknown_bytes[unknown.start..end]
}

pub inline fn Piece.key_of(self, unknown: Unknown) -> [u8] {
  @unknown_bytes[unknown.key_start..unknown.end]
}
