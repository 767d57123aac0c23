// Writes a line for each match. It has four columns, with tabs between them:
//
//   3    Letters 12    f.3r word 1    the [king|ring] of
//
// They're the total penalty, the manuscript, where the phrase is, and its words. Where the match
// departs from the likeliest reading, the word is shown as [MATCHED|LIKELIEST].
import cores
import io
import printf
import ./bad_index { BadIndex }
import ./blocks { WordId }
import ./index { Index, texts_per_record }
import ./lines { has_lines, heading, totals_of }
import ./listing { Listing }
import ./pages
import ./phrases { Phrase }
import ./records { Loaded, Selection }
import ./stdout
import ./strings
import ./transcript

// The lines are made in pieces of about this many bytes, each on any core.
const piece_size = 64 * 1024

// Text is copied this many bytes at a time, even if that's more than it has.
const stride = 32

// Text with `stride` more bytes after it.
type Padded { bytes: List<u8>, size: Size }

spec fn Padded.has(self, text: [u8]) -> Bool { @size == text.size and text.is_prefix_of(@bytes) }

fn Padded.of(text: Str) -> Padded {
  claim result.has(text)

  Padded { bytes: concat([text, [u8(0); stride]]), size: text.size }
}

// How one of the phrase's words is shown, along with the tab or the space before it.
data Shown { plain: Padded, before_likeliest: Padded }

// `unmarked` is the end of a line that has no departures.
type PlainPhrase { words: List<Shown>, unmarked: Padded }
  claim 0 < @unmarked.size <= @unmarked.bytes.size and @unmarked.bytes[@unmarked.size - 1] == '\n'

fn PlainPhrase.new(spellings: [Str]) -> PlainPhrase {
  var words = List<Shown>(), unmarked = ""
  for spelling in spellings {
    before = if words.is_empty() { "\t" } else { " " }
    text = printf.replace_control_chars(transcript.word_key(spelling))
    unmarked.add(before + text)
    words.push(Shown {
      plain: Padded.of(before + text),
      before_likeliest: Padded.of("{before}[{text}|"),
    })
  }

  PlainPhrase { words, unmarked: Padded.of(unmarked + "\n") }
}

// Every line of a plain search shows the same words, so they're prepared once. A line of a pattern
// search shows those that its own match used.
type Wording = same(PlainPhrase) | by_match

// It has read all that it needs from the index. Everything here is safe to print, and can't add a
// column or a line.
pub type Printer {
  pub readonly listing: Listing,
  ends: List<Size>,  // For each run, how many lines there are by its end.
  word_count: Size,
  wording: Wording,
  texts: Loaded,
}
  claim @ends.size == @listing.runs.size
    and every i, end in @ends { end == totals_of(@listing.runs[..i + 1]).size }

// The total of each match that it's to print, in order.
pub spec fn Printer.totals(self) -> [Int] { totals_of(@listing.runs) }

pub fn Printer.new(stored: Index, phrase: Phrase, take listed: Listing) -> Printer {
  claim if succeeds { identical(result.listing, listed) }

  wording: Wording = match phrase {
    :plain(spellings) => :same(PlainPhrase.new(spellings))
    :patterns(_) => :by_match
  }

  var ends = List<Size>(), line_count = 0, texts = Selection.new(stored.root.texts)
  for done, run in listed.runs {
    invariant line_count == totals_of(listed.runs[..done]).size and ends.size == done

    line_count += run.starts.size
    ends.push(line_count)
    for departure in run.departures { texts.add(departure / texts_per_record) }
    for word in run.words { texts.add(word / texts_per_record) }
  }

  Printer {
    listing: listed,
    ends,
    word_count: phrase.word_count(),
    wording,
    texts: stored.root.texts.load(stored.file, texts),
  }
}

// Returns what it printed, for proofs.
pub fn Printer.print(self) -> Output {
  claim if succeeds {
    has_lines(result.text, @totals()) and lines.never_fall(@totals())
  }

  claim if succeeds { Output.write.calls.size == @piece_count() }
  claim never uses Stdout except [Output.write]

  numbers = List.filled_by(@piece_count(), number => number)
  var output = Output.new()

  if numbers.size == 1 {
    output.write(@piece(0))
  } else {
    output = cores.fold(
      numbers,
      :in_order,
      Output.new(),
      number => @piece(number),
      (edit so_far, take piece) => so_far.write(piece),
    )
  }

  prove output.totals
    == numbers.flat_map(number => lines.piece_of(@totals(), @lines_per_piece(), number))
  prove numbers == range_list(0, @piece_count())
  proof lines.pieces_join(@totals(), @lines_per_piece(), @piece_count())
  proof lines.totals_never_fall(@listing.runs)
  output
}

// Some whole lines.
type Piece { text: List<u8>, totals: ProofOnly<List<Int>> }
  claim has_lines(@text, @totals)

pub type Output { pub readonly text: ProofOnly<List<u8>>, totals: ProofOnly<List<Int>> }
  claim has_lines(@text, @totals)

fn Output.new() -> Output { Output { text: proof_only([]), totals: proof_only([]) } }

fn Output.write(edit self, piece: Piece) {
  claim if succeeds {
    io.printed() == piece.text
      and @text == old @text + piece.text
      and @totals == old @totals + piece.totals
  }

  io.with_stdout(add => stdout.write(add, piece.text))
  proof lines.lines_join(@text, @totals, piece.text, piece.totals)
  self = Output { text: proof_only(@text + piece.text), totals: proof_only(@totals + piece.totals) }
}

fn Printer.line_count(self) -> Size {
  claim result == @totals().size

  @ends.last() else 0
}

// These are guesses, which only set the sizes of pieces and buffers. The first is for a line's
// first three columns, and the second for a word and the space before it.
const usual_reference_size = 40
const usual_word_size = 9

fn Printer.usual_line_size(self) -> Int {
  match @wording {
    :same(phrase) => usual_reference_size + phrase.unmarked.size
    :by_match => usual_reference_size + @word_count * usual_word_size + 1
  }
}

fn Printer.lines_per_piece(self) -> Size { piece_size.ceil_div(@usual_line_size()) }

fn Printer.piece_count(self) -> Size { @line_count().ceil_div(@lines_per_piece()) }

fn Printer.piece(self, number: Size) -> Piece {
  require number < @piece_count()
  claim if succeeds {
    result.totals == lines.piece_of(@totals(), @lines_per_piece(), number)
  }

  first = number * @lines_per_piece()
  end = min(first + @lines_per_piece(), @line_count())
  Piece { text: @text_of_lines(first, end), totals: proof_only(@totals()[first..end]) }
}

fn Printer.text_of_lines(self, start: Size, end: Size) -> List<u8> {
  require start < end <= @line_count()
  claim if succeeds { has_lines(result, @totals()[start..end]) }

  var out = List.filled((end - start) * @usual_line_size() + 2 * stride, u8(0)), size = 0
  var line = start, position = @ends.partition_point(run_end => run_end <= line)
  proof lines.no_lines()
  while line < end {
    invariant line == end
      or (0 <= position < @listing.runs.size
        and totals_of(@listing.runs[..position]).size <= line <= @ends[position])

    proof lines.run_has_its_lines(@listing.runs, position)
    run = @listing.runs[position]
    first = run.starts.size - (@ends[position] - line)
    count = min(@ends[position], end) - line
    starts = run.starts[first..first + count]
    (departures, used) = (@rows_of(run.departures, first, count), @rows_of(run.words, first, count))

    spec (text, totals) = (out[..size], @totals()[start..line])
    size = @add_lines(edit out, size, run.total, starts, departures, used)
    proof {
      lines.lines_join(text, totals, out[text.size..size], lines.repeated(run.total, count))
    }

    line += count
    position += 1
  }

  out.truncate(size)
  out
}

// Returns some matches' share of a run's departures or words.
inline fn Printer.rows_of(self, all: [WordId], first: Int, count: Int) -> [WordId] {
  if all.is_empty() { all } else { all[first * @word_count..(first + count) * @word_count] }
}

// Here and below, the text is the bytes of `out` before `at`, and the result is its new end.
spec fn adds_to(before: [u8], at: Int, out: [u8], end: Int) -> Bool {
  0 <= at <= end <= out.size and at <= before.size and every k in 0..at { out[k] == before[k] }
}

simd fn Printer.add_lines(
  self,
  edit out: List<u8>,
  from: Size,
  total: Int,
  starts: [u32],
  departures: [WordId],
  used: [WordId],
) -> Size {
  proved require from <= out.size
  claim if succeeds {
    adds_to(old out, from, out, result)
      and has_lines(out[from..result], lines.repeated(total, starts.size))
  }

  var at = from, next = 0
  (word_count, first_column) = (@word_count, Padded.of("{total}\t"))

  // Fetching these first, in a loop that has no surprises, lets their cache misses overlap.
  likeliest = departures.map(departure => @text_of(departure))
  used_texts = used.map(word => @text_of(word))
  while next < starts.size {
    // A page's first line is the model for its others, as far as the word's number.
    page = pages.at(@listing.pages, starts[next])
    model_at = at
    spec var done = out[from..at]
    at = put(edit out, at, first_column.bytes, first_column.size)
    at = put_string(edit out, at, page.names, page.manuscript)
    at = put_short(edit out, at, "\t")
    at = put_page(edit out, at, page)
    model_size = at - model_at
    loop {
      invariant 0 <= next < starts.size
        and adds_to(old out, from, out, at)
        and has_lines(done, lines.repeated(total, next))
      invariant model_at <= at - model_size
        and from + done.size == at - model_size
        and heading(total).size <= model_size
      invariant has_heading(out, model_at, total) and has_heading(out, at - model_size, total)

      spec line_at = at - model_size
      start = Int(starts[next])
      at = put_number(edit out, at, start - page.before)
      if start + word_count - 1 > page.last {
        at = @put_ending(edit out, at, start + word_count - 1)
      }

      at = match @wording {
        :same(phrase) if departures.is_empty() =>
          put(edit out, at, phrase.unmarked.bytes, phrase.unmarked.size)
        :same(phrase) => phrase.put_marked(edit out, at, likeliest.chunk(next, word_count))
        :by_match => put_used(
          edit out,
          at,
          used_texts.chunk(next, word_count),
          likeliest.chunk(next, word_count),
        )
      }

      proof {
        prove out[from..line_at] == done
        line_is_added(out, from, line_at, at, total, next)
      }

      next += 1
      if next == starts.size or starts[next] > page.last { break }
      spec done = out[from..at]
      at = repeat(edit out, at, model_at, model_size)
    }
  }

  at
}

spec fn has_heading(out: [u8], at: Int, total: Int) -> Bool {
  0 <= at <= out.size - heading(total).size
    and every k in 0..heading(total).size { out[at + k] == heading(total)[k] }
}

proof fn line_is_added(out: [u8], from: Int, at: Int, end: Int, total: Int, count: Int) {
  require 0 <= from <= at, at + heading(total).size <= end <= out.size, 0 <= count
  require has_lines(out[from..at], lines.repeated(total, count)),
    has_heading(out, at, total),
    out[end - 1] == '\n'
  claim has_lines(out[from..end], lines.repeated(total, count + 1))

  lines.one_line(out[at..end], total)
  lines.lines_join(out[from..at], lines.repeated(total, count), out[at..end], [total])
}

// A word's text is the first `size` of these bytes. That of `no_word` is empty.
data WordText { bytes: [u8], size: Size }

inline fn Printer.text_of(self, word: WordId) -> WordText {
  table = @texts.bytes_from(word / texts_per_record)
  range = strings.range_of(table, word % texts_per_record)
  table.prefetch(range.start)
  table.prefetch(range.start + stride - 1)
  WordText { bytes: table[range.start..], size: range.end - range.start }
}

fn Printer.put_ending(self, edit out: List<u8>, at: Size, last: Size) -> Size {
  proved require at <= out.size
  claim if succeeds { adds_to(old out, at, out, result) }

  page = pages.at(@listing.pages, u32.of(last) else fail BadIndex.malformed)
  put_number(
    edit out,
    put_page(edit out, put_short(edit out, at, " to "), page),
    last - page.before,
  )
}

inline fn put_page(edit out: List<u8>, at: Size, page: pages.Found) -> Size {
  proved require at <= out.size
  claim if succeeds { adds_to(old out, at, out, result) }

  put_short(edit out, put_string(edit out, at, page.names, page.name), " word ")
}

inline fn PlainPhrase.put_marked(
  self,
  edit out: List<u8>,
  from: Size,
  likeliest: [WordText],
) -> Size {
  proved require from <= out.size
  claim adds_to(old out, from, out, result) and from < result and out[result - 1] == '\n'

  var at = from
  for i, word in @words {
    if likeliest[i].size == 0 {
      at = put(edit out, at, word.plain.bytes, word.plain.size)
    } else {
      at = put(edit out, at, word.before_likeliest.bytes, word.before_likeliest.size)
      at = put_short(edit out, put(edit out, at, likeliest[i].bytes, likeliest[i].size), "]")
    }
  }

  put_short(edit out, at, "\n")
}

// Adds the words that a match of patterns used.
fn put_used(edit out: List<u8>, from: Size, used: [WordText], likeliest: [WordText]) -> Size {
  proved require from <= out.size
  claim adds_to(old out, from, out, result) and from < result and out[result - 1] == '\n'

  var at = from
  for i, word in used {
    invariant adds_to(old out, from, out, at)

    at = if i == 0 { put_short(edit out, at, "\t") } else { put_short(edit out, at, " ") }
    other = likeliest[i]
    if other.size > 0 {
      at = put(edit out, put_short(edit out, at, "["), word.bytes, word.size)
      at = put(edit out, put_short(edit out, at, "|"), other.bytes, other.size)
      at = put_short(edit out, at, "]")
    } else {
      at = put(edit out, at, word.bytes, word.size)
    }
  }

  put_short(edit out, at, "\n")
}

inline fn make_room(edit out: List<u8>, end: Int) {
  if end > out.size { out.grow_to(end + end / 4, 0) }
}

// Adds the first `size` of these bytes.
inline fn put(edit out: List<u8>, at: Size, bytes: [u8], size: Size) -> Size {
  proved require at <= out.size
  claim adds_to(old out, at, out, result)
  claim result == at + size and every k in 0..size { out[at + k] == bytes[k] }

  if size <= stride and bytes.size >= stride and at + stride <= out.size {
    out[at..at + stride].copy_from(bytes[..stride])
  } else {
    put_exactly(edit out, at, bytes[..size])
  }

  at + size
}

fn put_exactly(edit out: List<u8>, at: Size, bytes: [u8]) {
  proved require at <= out.size
  claim adds_to(old out, at, out, at + bytes.size)
    and every k, byte in bytes { out[at + k] == byte }

  make_room(edit out, at + bytes.size + stride)
  out[at..at + bytes.size].copy_from(bytes)
}

// Adds a copy of some of the text.
inline fn repeat(edit out: List<u8>, at: Size, from: Size, size: Size) -> Size {
  proved require from + size <= at <= out.size
  claim adds_to(old out, at, out, result) and result == at + size
  claim every k in 0..size { out[at + k] == out[from + k] }

  make_room(edit out, at + size + stride)
  for offset in 0..size by stride { out.copy32(from + offset, at + offset) }

  at + size
}

inline fn put_string(edit out: List<u8>, at: Size, table: [u8], position: Size) -> Size {
  proved require at <= out.size
  claim if succeeds { adds_to(old out, at, out, result) }

  range = strings.range_of(table, position)
  put(edit out, at, table[range.start..], range.end - range.start)
}

// The text has at most 8 bytes.
inline fn put_short(edit out: List<u8>, at: Size, text: Str) -> Size {
  proved require at <= out.size and 1 <= text.size <= 8
  claim adds_to(old out, at, out, result) and result == at + text.size and out[at] == text[0]

  make_room(edit out, at + 8)
  out.store_le64(at, text.bytes.load_le64_padded())
  at + text.size
}

// Each number's digits, with their count in the top byte.
const small_numbers: List<u32> = List.filled_by(1000, number => {
  digits = "{number}"
  u32(digits.bytes.load_le64_padded()) | (u32(digits.size) << 24)
})

inline fn put_number(edit out: List<u8>, at: Size, number: Int) -> Size {
  proved require at <= out.size
  claim adds_to(old out, at, out, result)

  digits = small_numbers.get(number) else {
    text = "{number}"
    put_exactly(edit out, at, text)
    return at + text.size
  }

  make_room(edit out, at + 4)
  out.store_le32(at, digits)
  at + (digits >> 24)
}
