// Reads the text that the handwriting machine writes. Each line is one of these, or is blank:
//
//   manuscript NAME               begins a manuscript
//   page NAME                     begins a page of it
//   WORD:PENALTY WORD:PENALTY …   one place, with its rival readings
//   ?                             one place where nothing could be read
//   # TEXT                        a comment
//
// A transcript is read in pieces of whole lines, each on any core. What depends on the pieces
// before is left for later: numbering new words (lexicon.stet), and checking headings
// (catalog.stet).
import masks
import unicode
import cpu/simd
import ./batches { Readings }
import ./blocks { Penalty, WordId, no_word }
import ./spellings { Code, Spellings, max_short_size }
import ./unseen

pub table Mistake     | message: Str {
  no_name             | "expected a name"
  bad_reading         | "expected WORD:PENALTY"
  bad_penalty         | "a penalty is a whole number from 0 to 4,294,967,295"
  not_utf8            | "the line isn't UTF-8"
  lone_cr             | "a line has to end with LF or CR LF, and not with CR alone"
  other_ending        | "a line has to end with LF or CR LF, and can't hold U+0085, U+2028 or U+2029"
  joined_heading      | "a line ending may be missing before `manuscript`"
  blank_word          | "a reading has no word"
  space_in_word       | "a word can't hold white space, such as a no-break space"
  repeated_manuscript | "there's already a manuscript of this name"
  repeated_page       | "this manuscript already has a page of this name"
  no_manuscript       | "expected `manuscript NAME` first"
  no_page             | "expected `page NAME` first"
  too_large           | "an index holds at most 4,294,967,296 places, and as many different words"
}

// The form in which a word is stored and looked up. It ignores case, how an accent was typed, and
// unseen characters. Those go first, since one may stand between a letter and its accent.
pub fn word_key(spelling: Str) -> Text { unicode.name_key(unseen.remove(spelling)) }

// Refuses a word that no search could find, since a phrase is divided at any white space.
fn reading_key(spelling: Str) -> Text {
  key = word_key(spelling)
  if key.is_empty() { fail Mistake.blank_word }
  if spelling.chars.any(c => c.is_space()) { fail Mistake.space_in_word }
  key
}

// A faulty line may have been meant to begin a manuscript: it's a bad heading, or a heading may
// have been run into it. Its own mistake is then reported, even if no manuscript has been named
// yet.
pub type Event = manuscript(Text) | page(Text) | mistake(Mistake, may_begin_manuscript: Bool)

// Something on a line, after this many of the piece's places.
pub data Mark { line: Size, place: Size, event: Event }

// A reading whose spelling wasn't known. That and then its key are in `Piece.unknown_bytes`.
pub data Unknown { reading: Size, start: Size, key_start: Size, end: Size }

// A manuscript's heading counts as a place that offers no word, so no phrase can run through it.
pub data Piece {
  readings: Readings = Readings {},
  place_count: Size = 0,
  marks: List<Mark> = [],        // Only the last can be a mistake, since that ends the piece.
  other_lines: List<Size> = [],  // For each line that isn't a place, how many places precede it.
  unknowns: List<Unknown> = [],
  unknown_bytes: List<u8> = [],
}

pub fn Piece.line_count(self) -> Size { @place_count + @other_lines.size }

// Lines are numbered from 1.
pub fn Piece.line_of(self, place: Size) -> Size {
  place + @other_lines.partition_point(before => before <= place) + 1
}

// Whole lines, with margins that let any field be read with loads of a fixed size.
pub type Lines { bytes: List<u8>, end: Size }

const margin = 64

pub fn Lines.of(text: [u8]) -> Lines {
  var bytes = List<u8>()
  bytes.reserve_exact(text.size + view_size + 1)
  bytes.grow_by(margin, 0)
  bytes.extend(text)
  if text.last() is some(last) and last != '\n' { bytes.push('\n') }
  end = bytes.size
  bytes.grow_to((end - margin).round_up(window_size) + 2 * margin, 0)
  Lines { bytes, end }
}

const byte_order_mark = "\u{feff}"

// Files may have been joined, so any line may begin with byte-order marks. They become spaces.
fn Lines.blank_byte_order_marks(edit self) {
  var at: Size = margin
  while @bytes[at..@end].find_bytes(byte_order_mark) is some(offset) {
    start = at + offset
    at = start + byte_order_mark.size
    if start == margin or @bytes[start - 1].is_space() { @bytes[start..at].fill(' ') }
  }
}

const other_endings = ["\u{85}", "\u{2028}", "\u{2029}"]

// One of those, or a CR between two words, may have been meant to end the line. Reading on would
// make neighbors into rivals, or hide them in a name or a comment. So this drops the first line
// that has one, and all after it, and returns that line's mistake.
fn Lines.cut_at_bad_ending(edit self) -> Mistake? {
  var mistake: Mistake? = none
  if @line_with_lone_cr() is some(start) {
    @end = start
    mistake = :lone_cr
  }

  for ending in other_endings {
    offset = @bytes[margin..@end].find_bytes(ending) else continue
    @end = @start_of_line(margin + offset)
    mistake = :other_ending
  }

  @bytes[@end..].fill(0)
  mistake
}

// Returns where the first one starts.
fn Lines.line_with_lone_cr(self) -> Size? {
  var at: Size = margin
  while @bytes[at..@end].find('\r') is some(offset) {
    cr = at + offset
    at = cr + 1
    if @bytes[at] == '\n' { continue }

    start = @start_of_line(cr)
    at += @bytes[at..].find_or_end('\n')
    if @bytes[start..at].trim().has('\r') { return start }
  }

  none
}

fn Lines.start_of_line(self, at: Size) -> Size {
  if @bytes[..at].find_last('\n') is some(before) { before + 1 } else { margin }
}

// The text is handled a window at a time, in three passes. The first finds the spaces. The second
// parses the fields between them, 16 at a time, as if each were a common one: a spelling and a
// penalty of one or two digits. The third looks up the spellings, and parses the other fields
// properly.
const window_size = 4096
const view_size = window_size + 2 * margin
const max_fields = window_size + 64

// What the second pass finds. A long spelling has a code that no spelling has, and so does a field
// that isn't common, whose size is 0.
type Fields {
  count: Size = 0,

  // Field i is between the spaces at i and i + 1. They're offsets from `margin` before the window.
  spaces: [u16; max_fields] = [0; max_fields],
  sizes: [u32; max_fields] = [0; max_fields],
  a: [u32; max_fields] = [0; max_fields],
  b: [u32; max_fields] = [0; max_fields],
  c: [u32; max_fields] = [0; max_fields],
  hashes: [u32; max_fields] = [0; max_fields],
  penalties: [Penalty; max_fields] = [0; max_fields],
  line_ends: [u32; max_fields] = [0; max_fields],  // 1 if the field ends its line.

  // These are the third pass's.
  words: [WordId; max_fields] = [0; max_fields],
  places: [u32; max_fields] = [0; max_fields],
}

// After a mistake, the readings are incomplete.
pub simd fn parse(take given: Lines, known: Spellings) -> Piece {
  var lines = given
  lines.blank_byte_order_marks()
  bad_ending = lines.cut_at_bad_ending()

  text = lines.bytes[..]
  var piece = Piece {}, fields = Fields {}, long_hashes = List<u32>(), start: Size = margin
  piece.readings.reserve(text.size / 8)
  for window in margin..lines.end by window_size {
    origin = window - margin
    view = text[origin..origin + view_size]
    fields.spaces[0] = u16((start - 1 - origin).clamp(0, margin - 1))
    fields.count = find_spaces(view, min(window_size, lines.end - window), edit fields.spaces[1..])
    fields.parse_as_common(view)
    fields.prefetch(view, known, edit long_hashes)

    var next = 0
    loop {
      // The rest of a heading or a comment has been read already.
      while next < fields.count and origin + fields.spaces[next + 1] < start { next += 1 }
      end = piece.add_common(edit fields, next, view, known) else return piece
      if end > next { start = origin + fields.spaces[end] + 1 }
      if end == fields.count { break }
      start = piece.add_field(text, start, origin + fields.spaces[end + 1], known) else return piece
      next = end + 1
    }
  }

  if bad_ending is some(mistake) { piece.mark(:mistake(mistake, may_begin_manuscript: true)) }
  piece
}

// Returns how many there are. Their offsets in the view are put in `spaces`.
inline fn find_spaces(view: [u8], size: Size, edit spaces: [u16]) -> Size {
  var count = 0
  for at in margin..margin + size by 64 {
    block = view[at..at + 64]
    var bits = masks.bitmask_x64(k => {
      (block[k] == ' ') | ((block[k] -% '\t' <= '\r' - '\t') & (block[k] != 11))
    })

    // Ten offsets are stored at a time, needed or not, so that the loop usually runs just once.
    found = bits.count_ones()
    var stored = 0
    loop {
      edit batch = spaces[count + stored..count + stored + 10]
      for k in 0..10 {
        batch[k] = u16.wrap(at + masks.first_set_bit(bits))
        bits = masks.clear_first_set_bit(bits)
      }

      stored += 10
      if stored >= found { break }
    }

    count += found
  }

  count
}

inline fn Fields.parse_as_common(edit self, view: [u8]) {
  require view.size == view_size

  simd.enable_gathers()
  for at in 0..min(@count, window_size) by 16 {
    var starts = [u32(0); 16], ends = [u32(0); 16]
    for k in 0..16 {
      // These limits only change the lanes that are past the last field.
      starts[k] = min(u32(@spaces[at + k]) + 1, view_size - 12)
      ends[k] = u32(@spaces[at + k + 1]).clamp(3, view_size - 1)
    }

    // For a field that isn't common the sums may wrap, and then their results aren't used.
    var endings = [u32(0); 16], a = [u32(0); 16], b = [u32(0); 16], c = [u32(0); 16]
    for k in 0..16 { endings[k] = view.load_le32(ends[k] - 3) }
    for k in 0..16 { a[k] = view.load_le32(starts[k]) }
    for k in 0..16 { b[k] = view.load_le32(starts[k] + 4) }
    for k in 0..16 { c[k] = view.load_le32(starts[k] + 8) }
    for k in 0..16 {
      (ones, tens) = (((endings[k] >> 16) & 255) -% '0', ((endings[k] >> 8) & 255) -% '0')
      has_tens = tens <= 9
      colon = (if has_tens { endings[k] } else { endings[k] >> 8 }) & 255
      size = ends[k] -% starts[k] -% if has_tens { 3 } else { 2 }

      // A field that began in the window before isn't all in view.
      is_common = (ones <= 9) & (colon == ':') & (size < view_size) & (starts[k] > 1)
      code = Code.of(a[k], b[k], c[k], if is_common & (size <= max_short_size) { size } else { 0 })
      @sizes[at + k] = if is_common { size } else { 0 }
      (@a[at + k], @b[at + k], @c[at + k]) = (code.a, code.b, code.c)
      @hashes[at + k] = code.hash()
      @penalties[at + k] = if has_tens { 10 *% tens +% ones } else { ones }
      @line_ends[at + k] = u32(endings[k] >> 24 == '\n')
    }
  }
}

inline fn Fields.prefetch(self, view: [u8], known: Spellings, edit long_hashes: List<u32>) {
  long_hashes.clear()
  for at in 0..min(@count, window_size) by 64 {
    var long = masks.bitmask_x64(k => @sizes[at + k] > max_short_size)
    while long != 0 and at + masks.first_set_bit(long) < @count {
      hash = spellings.long_hash(@spelling(view, at + masks.first_set_bit(long)))
      known.prefetch_long(hash)
      long_hashes.push(hash)
      long = masks.clear_first_set_bit(long)
    }
  }

  for i in 0..lookahead { known.prefetch_short(@hashes[i]) }
  for hash in long_hashes { known.prefetch_long_bytes(hash) }
}

inline fn Fields.spelling(self, view: [u8], i: Size) -> [u8] { view[@spaces[i] + 1..][..@sizes[i]] }

// A spelling's slot is fetched this many fields ahead.
const lookahead = 32

// Adds the readings from this field on, and returns the first that isn't common, or none after a
// mistake.
inline fn Piece.add_common(
  edit self,
  edit fields: Fields,
  first: Size,
  view: [u8],
  known: Spellings,
) -> Size? {
  var end = first, place = u32(@place_count)
  count = min(fields.count, window_size)
  while end < count {
    known.prefetch_short(fields.hashes[end + lookahead])
    code = Code { a: fields.a[end], b: fields.b[end], c: fields.c[end] }
    var word = if code.a | code.b | code.c == 0 {
      no_word
    } else {
      known.find_short(code, fields.hashes[end])
    }

    if word == no_word {
      if fields.sizes[end] == 0 { break }
      @place_count = place
      spelling = fields.spelling(view, end)
      word = try @look_up_slowly(spelling, @readings.count() + end - first, known)
    }

    fields.words[end] = word
    fields.places[end] = place
    place += fields.line_ends[end]
    end += 1
  }

  @place_count = place
  @readings.extend(
    fields.words[first..end],
    fields.penalties[first..end],
    fields.places[first..end],
  )
  end
}

// Returns `no_word` for a spelling that's new, and none after a mistake.
fn Piece.look_up_slowly(edit self, spelling: [u8], reading: Size, known: Spellings) -> WordId? {
  word = known.find(spelling)
  if word != no_word { return word }
  @add_unknown(reading, spelling) catch mistake {
    @mark(:mistake(mistake, may_begin_manuscript: false))
    return none
  }

  no_word
}

// Adds any field, or its whole line if that isn't one of readings. Returns where the next field
// starts, or none after a mistake.
inline fn Piece.add_field(
  edit self,
  text: [u8],
  start: Size,
  end: Size,
  known: Spellings,
) -> Size? {
  field = text[start..end]
  has_readings = @readings.places.last() is some(last) and last == @place_count
  if field.is_empty() {
    if text[end] == '\n' {
      if has_readings { @place_count += 1 } else { @other_lines.push(@place_count) }
    }

    return end + 1
  }

  {
    // The penalty follows the last colon, so a word may have colons of its own.
    (spelling, some(digits)) = field.cut_last(':') else {
      if has_readings { fail Mistake.bad_reading }
      line_end = end + text[end..].find_or_end('\n')
      @parse_other_line(field, text[start..line_end])
      return line_end + 1
    }

    number = digits.parse_digits(10) else fail Mistake.bad_penalty
    penalty = Penalty.of(number) else fail Mistake.bad_penalty
    if spelling.is_empty() { fail Mistake.blank_word }
    word = try @look_up_slowly(spelling, @readings.count(), known)
    @readings.push(word, penalty, u32(@place_count))
  } catch Mistake(mistake) {
    // A comment's only mistake is to run on into a heading.
    may_begin_manuscript = not has_readings and (field == "manuscript".bytes or field == "#".bytes)
    @mark(:mistake(mistake, may_begin_manuscript))
    return none
  }

  @place_count += Int(text[end] == '\n')
  end + 1
}

// Adds a heading, a comment or a `?`, or fails with the line's mistake. `first` is its first word.
fn Piece.parse_other_line(edit self, first: [u8], line: [u8]) {
  if first == "manuscript".bytes {
    @mark(:manuscript(heading_name(line)))
    @place_count += 1
  } else if first == "page".bytes {
    @mark(:page(heading_name(line)))
    @other_lines.push(@place_count)
  } else if first == "#".bytes {
    if has_joined_heading(line) { fail Mistake.joined_heading }
    @other_lines.push(@place_count)
  } else if line.trim() == "?".bytes {
    @place_count += 1
  } else {
    fail Mistake.bad_reading
  }
}

fn Piece.mark(edit self, take event: Event) {
  @marks.push(Mark { line: @line_count() + 1, place: @place_count, event })
}

// Returns the words after the first, with one space between them.
fn heading_name(line: [u8]) -> Text {
  text = line.utf8() else fail Mistake.not_utf8
  words = text.words().list()
  if words.size < 2 { fail Mistake.no_name }
  name = words[1..].join(" ")
  if has_joined_heading(name) { fail Mistake.joined_heading }
  name
}

// Whether this comment or name seems to have been a file's last line, with no line ending, and to
// run on into the next file's heading. That one's pages would be filed under the wrong manuscript.
fn has_joined_heading(text: [u8]) -> Bool {
  plain = text.replace(byte_order_mark, "")
  var from: Size = 0
  while plain[from..].find_bytes("manuscript ") is some(offset) {
    at = from + offset
    if at > 0 and plain[at - 1] is 'a'..='z' | 'A'..='Z' | '0'..='9' | '.' { return true }
    from = at + 1
  }

  false
}

const own_key_bytes = ascii_set_where(c => c is '!'..='@' | '['..='~')

fn Piece.add_unknown(edit self, reading: Size, spelling: [u8]) {
  start = @unknown_bytes.size
  @unknown_bytes.extend(spelling)
  var key_start = start
  if spelling.skip(0, own_key_bytes) < spelling.size {
    key = reading_key(spelling.utf8() else fail Mistake.not_utf8)
    key_start = @unknown_bytes.size
    @unknown_bytes.extend(key)
  }

  @unknowns.push(Unknown { reading, start, key_start, end: @unknown_bytes.size })
}

pub inline fn Piece.spelling_of(self, unknown: Unknown) -> [u8] {
  end = if unknown.key_start == unknown.start { unknown.end } else { unknown.key_start }
  @unknown_bytes[unknown.start..end]
}

pub inline fn Piece.key_of(self, unknown: Unknown) -> [u8] {
  @unknown_bytes[unknown.key_start..unknown.end]
}
