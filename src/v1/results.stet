// Writes a line for each match. It has four columns, with tabs between them:
//
//   3    Letters 12    f.3r word 1    the [king|ring] of
//
// They're the total penalty, the manuscript, where the phrase is, and its words. Where the match
// departs from the likeliest reading, the word is shown as [MATCHED|LIKELIEST].
import io
import printf
import ../stdout
import ./hits { Allowance, Hit }
import ./index { Entry, Index, Page }
import ./search

// Searches an index in the first format, and returns whether there were any matches.
pub fn print_matches(take file: io.File, spellings: [Str], allowance: Allowance) -> Bool {
  var stored = Index.open(file)
  phrase = search.look_up(edit stored, spellings) else return false
  found = search.find(edit stored, phrase, allowance)

  var printer = Printer.new(phrase), line = ""
  io.with_stdout(
    print => for hit in found {
      line.clear()
      printer.add_line(edit line, edit stored, hit)
      stdout.write(print, line)
    }
  )

  not found.is_empty()
}

// Everything that's kept here is safe to print, and can't add a column or a line.
pub type Printer {
  phrase: List<Size>,
  word_texts: Map<Size, Text> = Map(),
  page: Page = Page { manuscript: "", name: "", start: 0, end: 0 },  // The latest that was used.
}

pub fn Printer.new(phrase: [Entry]) -> Printer {
  Printer { phrase: phrase.map(entry => entry.word) }
}

pub fn Printer.add_line(edit self, edit out: Text, edit stored: Index, hit: Hit) {
  @turn_to(edit stored, hit.start)
  out.add("{hit.penalty}\t{@page.manuscript}\t")
  @add_position(edit out, hit.start)

  last = hit.start + @phrase.size - 1
  if last >= @page.end {
    @turn_to(edit stored, last)
    out.add(" to ")
    @add_position(edit out, last)
  }

  for offset in 0..@phrase.size {
    out.push(if offset == 0 { '\t' } else { ' ' })
    likeliest = stored.likeliest_word(hit.start + offset)
    @add_match(edit out, edit stored, @phrase[offset], likeliest)
  }

  out.push('\n')
}

fn Printer.turn_to(edit self, edit stored: Index, place: Int) {
  if @page.start <= place < @page.end { return }

  page = stored.page_at(place)
  @page = Page {
    ..page,
    manuscript: printf.replace_control_chars(page.manuscript),
    name: printf.replace_control_chars(page.name),
  }
}

fn Printer.add_position(self, edit out: Text, place: Int) {
  out.add("{@page.name} word {place - @page.start + 1}")
}

fn Printer.add_match(edit self, edit out: Text, edit stored: Index, word: Size, likeliest: Size) {
  if word == likeliest { return @add_word(edit out, edit stored, word) }

  out.push('[')
  @add_word(edit out, edit stored, word)
  out.push('|')
  @add_word(edit out, edit stored, likeliest)
  out.push(']')
}

fn Printer.add_word(edit self, edit out: Text, edit stored: Index, word: Size) {
  out.add(@word_texts.get_or_insert_by(word, () => {
    printf.replace_control_chars(stored.word_text(word))
  }))
}
