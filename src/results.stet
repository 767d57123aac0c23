// Writes a line for each match. It has four columns, with tabs between them:
//
//   3    Letters 12    f.3r word 1    the [king|ring] of
//
// They're the total penalty, the manuscript, where the phrase is, and its words. Where the match
// departs from the likeliest reading, the word is shown as [MATCHED|LIKELIEST].
import cores
import hint
import io
import printf
import ./bad_index { BadIndex }
import ./blocks { no_word }
import ./index { Index, texts_per_record }
import ./pages
import ./records { Loaded, Wanted, padding }
import ./search { Found }
import ./strings
import ./transcript

// The lines are made in pieces of about this many bytes, each on any core.
const piece_size = 256 * 1024

// Text that has `padding` more bytes after it, so that if it's short it can be copied with a fixed
// size.
type Padded { bytes: List<u8>, size: Size }

fn Padded.of(text: Str) -> Padded {
  Padded { bytes: concat([text, [u8(0); padding]]), size: text.size }
}

// How one of the phrase's words is shown, along with the tab or the space before it.
data Shown { plain: Padded, before_likeliest: Padded }

// It has read all that it needs from the index. Everything here is safe to print, and can't add a
// column or a line.
pub type Printer {
  found: Found,
  ends: List<Size>,  // For each ranked run, how many lines there are by its end.
  lines_per_piece: Size,
  words: List<Shown>,
  plain_phrase: Padded,
  texts: Loaded,
  pages: Loaded,
}

pub fn Printer.new(stored: Index, spellings: [Str], take found: Found) -> Printer {
  var words = List<Shown>(), plain_phrase = ""
  for spelling in spellings {
    before = if words.is_empty() { "\t" } else { " " }
    text = printf.replace_control_chars(transcript.word_key(spelling))
    plain_phrase.add(before + text)
    words.push(Shown {
      plain: Padded.of(before + text),
      before_likeliest: Padded.of("{before}[{text}|"),
    })
  }

  var ends = List<Size>(), end = 0
  for ranked in found.ranked {
    end += ranked.run.end - ranked.run.first
    ends.push(end)
  }

  var texts = Wanted.new(stored.root.texts), on_pages = Wanted.new(stored.root.pages)
  for segment in found.segments {
    add_wanted(edit texts, edit on_pages, segment.rows, words.size)
  }

  Printer {
    found,
    ends,
    lines_per_piece: piece_size.ceil_div(40 + plain_phrase.size),
    words,
    plain_phrase: Padded.of(plain_phrase + "\n"),
    texts: stored.root.texts.load(stored.file, texts),
    pages: stored.root.pages.load(stored.file, on_pages),
  }
}

simd fn add_wanted(edit texts: Wanted, edit on_pages: Wanted, rows: [u32], word_count: Size) {
  for row in rows.chunks(1 + word_count) {
    on_pages.add(pages.record_of(row[0]))
    on_pages.add(pages.record_of(row[0] + word_count - 1))
    for departure in row[1..] { texts.add(departure / texts_per_record) }
  }
}

pub fn Printer.print(self) {
  numbers = List.filled_by(@piece_count(), number => number)

  // Any core may print, which `with_stdout`'s own function can't. It still reports lost output.
  io.with_stdout(_ => {
    if numbers.size == 1 { return Stdout.write(@piece(0)) }
    _ = cores.fold(
      numbers,
      :in_order,
      0,
      number => @piece(number),
      (edit _, take piece) => Stdout.write(piece),
    )
  })
}

fn Printer.piece_count(self) -> Size { (@ends.last() else 0).ceil_div(@lines_per_piece) }

fn Printer.piece(self, number: Size) -> List<u8> {
  var line = number * @lines_per_piece, out = Output {}
  end = min(line + @lines_per_piece, @ends[@ends.size - 1])
  out.bytes.grow_to((end - line) * (40 + @plain_phrase.size), 0)
  width = 1 + @words.size
  var position = @ends.partition_point(run_end => run_end <= line)
  while line < end {
    ranked = @found.ranked[position]
    count = min(@ends[position], end) - line
    first = ranked.run.end - (@ends[position] - line)
    rows = @found.segments[ranked.segment].rows[first * width..(first + count) * width]
    @add_lines(edit out, Padded.of("{ranked.run.total}\t"), rows)
    line += count
    position += 1
  }

  out.bytes.truncate(out.size)
  take out.bytes
}

simd fn Printer.add_lines(self, edit out: Output, total: Padded, rows: [u32]) {
  var page = @page_at(rows[0])
  for row in rows.chunks(1 + @words.size) {
    start = Int(row[0])
    if not (page.before < start <= page.last) { page = @page_at(start) }
    out.add_padded(total)
    out.add_string(page.names, page.manuscript)
    out.add_short("\t")
    out.add_position(page, start)

    last = start + @words.size - 1
    if last > page.last {
      out.add_short(" to ")
      out.add_position(@page_at(last), last)
    }

    var departures = no_word
    for departure in row[1..] { departures |= departure }
    if departures == no_word {
      out.add_padded(@plain_phrase)
    } else {
      @add_words(edit out, row[1..])
    }
  }
}

inline fn Printer.page_at(self, place: Size) -> pages.Found {
  page = pages.find(@pages.bytes_from(pages.record_of(place)), place)
  if place <= page.before { fail BadIndex.malformed }
  page
}

inline fn Printer.add_words(self, edit out: Output, departures: [u32]) {
  for i, word in @words {
    likeliest = departures[i]
    if likeliest == no_word {
      out.add_padded(word.plain)
    } else {
      out.add_padded(word.before_likeliest)
      out.add_string(@texts.bytes_from(likeliest / texts_per_record), likeliest % texts_per_record)
      out.add_short("]")
    }
  }

  out.add_short("\n")
}

// The text is the first `size` bytes. The rest are room for writes of a fixed size.
type Output { bytes: List<u8> = [], size: Size = 0 }

inline fn Output.make_room(edit self, more: Size) {
  if @size + more > @bytes.size {
    hint.cold_path()
    @bytes.grow_by(more + @size / 4, 0)
  }
}

// Adds the first `size` of these bytes.
inline fn Output.add(edit self, from: [u8], size: Size) {
  if size <= padding and from.size >= padding {
    @make_room(padding)
    @bytes[@size..@size + padding].copy_from(from[..padding])
  } else {
    @make_room(size)
    @bytes[@size..@size + size].copy_from(from[..size])
  }

  @size += size
}

inline fn Output.add_padded(edit self, text: Padded) { @add(text.bytes, text.size) }

inline fn Output.add_string(edit self, table: [u8], position: Size) {
  range = strings.range_of(table, position)
  @add(table[range.start..], range.end - range.start)
}

// The text has at most 8 bytes.
inline fn Output.add_short(edit self, text: Str) {
  @add_word(text.bytes.load_le64_padded(), text.size)
}

inline fn Output.add_word(edit self, bytes: u64, size: Size) {
  @make_room(8)
  @bytes.store_le64(@size, bytes)
  @size += size
}

// Each number's digits, with their count in the top byte.
const small_numbers: List<u32> = List.filled_by(1000, number => {
  digits = "{number}"
  u32(digits.bytes.load_le64_padded()) | (u32(digits.size) << 24)
})

inline fn Output.add_position(edit self, page: pages.Found, place: Size) {
  @add_string(page.names, page.name)
  @add_short(" word ")
  number = place - page.before
  if small_numbers.get(number) is some(digits) {
    @add_word(digits, digits >> 24)
  } else {
    text = "{number}"
    @add(text, text.size)
  }
}
