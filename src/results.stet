// Writes a line for each match. It has four columns, with tabs between them:
//
//   3    Letters 12    f.3r word 1    the [king|ring] of
//
// They're the total penalty, the manuscript, where the phrase is, and its words. Where the match
// departs from the likeliest reading, the word is shown as [MATCHED|LIKELIEST].
import cores
import io
import printf
import ./bad_index { BadIndex }
import ./blocks { WordId }
import ./index { Index, texts_per_record }
import ./matches { Run }
import ./pages
import ./records { Loaded, Wanted }
import ./strings
import ./transcript

// The lines are made in pieces of about this many bytes, each on any core.
const piece_size = 64 * 1024

// Text is copied this many bytes at a time, even if that's more than it has.
const stride = 32

// Text with `stride` more bytes after it.
type Padded { bytes: List<u8>, size: Size }

fn Padded.of(text: Str) -> Padded {
  Padded { bytes: concat([text, [u8(0); stride]]), size: text.size }
}

// How one of the phrase's words is shown, along with the tab or the space before it.
data Shown { plain: Padded, before_likeliest: Padded }

// It has read all that it needs from the index. Everything here is safe to print, and can't add a
// column or a line.
pub type Printer {
  runs: List<Run>,
  ends: List<Size>,  // For each run, how many lines there are by its end.
  words: List<Shown>,
  plain_phrase: Padded,
  texts: Loaded,
  pages: Loaded,
}

pub fn Printer.new(stored: Index, spellings: [Str], take runs: List<Run>) -> Printer {
  var words = List<Shown>(), plain_phrase = ""
  for spelling in spellings {
    before = if words.is_empty() { "\t" } else { " " }
    text = printf.replace_control_chars(transcript.word_key(spelling))
    plain_phrase.add(before + text)
    words.push(Shown {
      plain: Padded.of(before + text),
      before_likeliest: Padded.of("{before}[{text}|"),
    })
  }

  var ends = List<Size>(), line_count = 0
  var texts = Wanted.new(stored.root.texts), on_pages = Wanted.new(stored.root.pages)
  for run in runs {
    line_count += run.starts.size
    ends.push(line_count)
    for departure in run.departures { texts.add(departure / texts_per_record) }
  }

  if line_count > stored.root.pages.count {
    on_pages.add_all()
  } else {
    for run in runs {
      for start in run.starts {
        on_pages.add(pages.record_of(start))
        on_pages.add(pages.record_of(start + words.size - 1))
      }
    }
  }

  Printer {
    runs,
    ends,
    words,
    plain_phrase: Padded.of(plain_phrase + "\n"),
    texts: stored.root.texts.load(stored.file, texts),
    pages: stored.root.pages.load(stored.file, on_pages),
  }
}

pub fn Printer.print(self) {
  numbers = List.filled_by(@piece_count(), number => number)

  // Any core may print, which `with_stdout`'s own function can't. It still reports lost output.
  io.with_stdout(_ => {
    if numbers.size == 1 { return Stdout.write(@piece(0)) }
    _ = cores.fold(
      numbers,
      :in_order,
      0,
      number => @piece(number),
      (edit _, take piece) => Stdout.write(piece),
    )
  })
}

fn Printer.line_count(self) -> Size { @ends.last() else 0 }

fn Printer.usual_line_size(self) -> Size { 40 + @plain_phrase.size }

fn Printer.lines_per_piece(self) -> Size { piece_size.ceil_div(@usual_line_size()) }

fn Printer.piece_count(self) -> Size { @line_count().ceil_div(@lines_per_piece()) }

fn Printer.piece(self, number: Size) -> List<u8> {
  var line = number * @lines_per_piece()
  end = min(line + @lines_per_piece(), @line_count())
  var out = List.filled((end - line) * @usual_line_size() + 2 * stride, u8(0)), size = 0
  var position = @ends.partition_point(run_end => run_end <= line)
  while line < end {
    run = @runs[position]
    first = run.starts.size - (@ends[position] - line)
    count = min(@ends[position], end) - line
    departures = if run.departures.is_empty() {
      run.departures[..]
    } else {
      run.departures[first * @words.size..(first + count) * @words.size]
    }

    total = Padded.of("{run.total}\t")
    size = @add_lines(edit out, size, total, run.starts[first..first + count], departures)
    line += count
    position += 1
  }

  out.truncate(size)
  out
}

// Here and below, the text is the bytes of `out` before `at`, and the result is its new end.
simd fn Printer.add_lines(
  self,
  edit out: List<u8>,
  from: Size,
  total: Padded,
  starts: [u32],
  departures: [WordId],
) -> Size {
  var at = from, next = 0
  word_count = @words.size

  // Fetching these first, in a loop that has no surprises, lets their cache misses overlap.
  likeliest = departures.map(departure => @text_of(departure))
  while next < starts.size {
    // A page's first line is the model for its others, as far as the word's number.
    page = @page_at(starts[next])
    model_at = at
    at = put(edit out, at, total.bytes, total.size)
    at = put_string(edit out, at, page.names, page.manuscript)
    at = put_short(edit out, at, "\t")
    at = put_page(edit out, at, page)
    model_size = at - model_at
    loop {
      start = Int(starts[next])
      at = put_number(edit out, at, start - page.before)
      if start + word_count - 1 > page.last {
        at = @put_ending(edit out, at, start + word_count - 1)
      }

      at = if departures.is_empty() {
        put(edit out, at, @plain_phrase.bytes, @plain_phrase.size)
      } else {
        @put_words(edit out, at, likeliest.chunk(next, word_count))
      }

      next += 1
      if next == starts.size or starts[next] > page.last { break }
      at = repeat(edit out, at, model_at, model_size)
    }
  }

  at
}

// A word's text is the first `size` of these bytes. That of `no_word` is empty.
data WordText { bytes: [u8], size: Size }

inline fn Printer.text_of(self, word: WordId) -> WordText {
  table = @texts.bytes_from(word / texts_per_record)
  range = strings.range_of(table, word % texts_per_record)
  table.prefetch(range.start)
  table.prefetch(range.start + stride - 1)
  WordText { bytes: table[range.start..], size: range.end - range.start }
}

inline fn Printer.page_at(self, place: u32) -> pages.Found {
  record = @pages.bytes_from(pages.record_of(place))

  // The records that come next are the likeliest to be wanted next.
  for ahead in [768, 832, 896] { record.prefetch(ahead) }
  pages.find(record, place)
}

fn Printer.put_ending(self, edit out: List<u8>, at: Size, last: Size) -> Size {
  page = @page_at(u32.of(last) else fail BadIndex.malformed)
  put_number(
    edit out,
    put_page(edit out, put_short(edit out, at, " to "), page),
    last - page.before,
  )
}

inline fn put_page(edit out: List<u8>, at: Size, page: pages.Found) -> Size {
  put_short(edit out, put_string(edit out, at, page.names, page.name), " word ")
}

inline fn Printer.put_words(self, edit out: List<u8>, from: Size, likeliest: [WordText]) -> Size {
  var at = from
  for i, word in @words {
    if likeliest[i].size == 0 {
      at = put(edit out, at, word.plain.bytes, word.plain.size)
    } else {
      at = put(edit out, at, word.before_likeliest.bytes, word.before_likeliest.size)
      at = put_short(edit out, put(edit out, at, likeliest[i].bytes, likeliest[i].size), "]")
    }
  }

  put_short(edit out, at, "\n")
}

inline fn make_room(edit out: List<u8>, end: Int) {
  if end > out.size { out.grow_to(end + end / 4, 0) }
}

// Adds the first `size` of these bytes.
inline fn put(edit out: List<u8>, at: Size, bytes: [u8], size: Size) -> Size {
  if size <= stride and bytes.size >= stride and at + stride <= out.size {
    out[at..at + stride].copy_from(bytes[..stride])
  } else {
    put_exactly(edit out, at, bytes[..size])
  }

  at + size
}

fn put_exactly(edit out: List<u8>, at: Size, bytes: [u8]) {
  make_room(edit out, at + bytes.size + stride)
  out[at..at + bytes.size].copy_from(bytes)
}

// Adds a copy of some of the text.
inline fn repeat(edit out: List<u8>, at: Size, from: Size, size: Size) -> Size {
  make_room(edit out, at + size + stride)
  for offset in 0..size by stride { out.copy32(from + offset, at + offset) }
  at + size
}

inline fn put_string(edit out: List<u8>, at: Size, table: [u8], position: Size) -> Size {
  range = strings.range_of(table, position)
  put(edit out, at, table[range.start..], range.end - range.start)
}

// The text has at most 8 bytes.
inline fn put_short(edit out: List<u8>, at: Size, text: Str) -> Size {
  make_room(edit out, at + 8)
  out.store_le64(at, text.bytes.load_le64_padded())
  at + text.size
}

// Each number's digits, with their count in the top byte.
const small_numbers: List<u32> = List.filled_by(1000, number => {
  digits = "{number}"
  u32(digits.bytes.load_le64_padded()) | (u32(digits.size) << 24)
})

inline fn put_number(edit out: List<u8>, at: Size, number: Int) -> Size {
  digits = small_numbers.get(number) else {
    text = "{number}"
    put_exactly(edit out, at, text)
    return at + text.size
  }

  make_room(edit out, at + 4)
  out.store_le32(at, digits)
  at + (digits >> 24)
}
