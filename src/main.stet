// handsearch build TRANSCRIPT... -o INDEX
// handsearch search INDEX WORD... [-a N] [-p] [--one-per-page]
//
// Like grep, it exits with 0 if all went well, 1 if a search found nothing, and 2 for a failure.
import cli
import file_changes
import io
import system
import unicode
import ./bad_index { BadIndex }
import ./builder { BadTranscript, NoManuscript }
import ./index { Index }
import ./listing { Listing }
import ./matches { Allowance }
import ./parts
import ./patterns { BadPattern }
import ./phrases { Phrase }
import ./results { Printer }
import ./saving
import ./unseen
import ./v1/checked_file { CheckedFile }
import ./v1/results as v1_results

// Searches machine-read manuscripts, through all the rival readings of their words.
data Options { command: Command }

type Command =
  | build(transcripts: Transcripts, BuildOptions)         // index transcripts (- is standard input)
  | search(index: cli.File, words: Words, SearchOptions)  // find a phrase

type Transcripts = List<cli.FileOrDash> where it.size > 0
type Words = List<Text> where it.size > 0

data BuildOptions {
  out: cli.File,  // the index to write
}

data SearchOptions {
  allowance: Allowance = 0,  // the most that a match's penalties may add up to
  pattern: Bool,             // read each word as a pattern, such as 'k(i|y)ng*'
  one_per_page: Bool,        // list only the first result that starts on each page
}

Options is cli.Cli { command as "COMMAND" }
BuildOptions is cli.Cli { out as "-o --out INDEX" }
SearchOptions is cli.Cli { allowance as "-a --allowance N", pattern as "-p --pattern" }

// A failure, worded for the user.
type Problem { message: Text }

fn build_index(transcripts: [cli.FileOrDash], out: cli.File) {
  saved = builder.build(transcripts.map(source => source.path()), out.path()) catch e {
    message = match e {
      BadTranscript(bad) => "{transcripts[bad.source].text()}:{bad.line}: {bad.mistake.message}"
      NoManuscript(empty) => "{transcripts[empty.source].text()}: there's no manuscript in it"
      saving.InTheWay(_) => "{out.text()}: this isn't an index, so it won't be replaced"
      io.Error(error) => fail error
    }

    fail Problem { message }
  }

  if saved is :unconfirmed {
    warning = "{out.text()}: the new index is in place, but may not survive a power cut"
    Log.line("handsearch: {system.unquoted_line(warning)}")
  }
}

// Returns whether there were any matches.
fn search_index(file: cli.File, words: [Text], options: SearchOptions) -> Bool {
  print_matches(file.path(), words.join(" "), options) catch e {
    message: Text = match e {
      NoWords(_) => "the phrase has no words"
      BadPattern(bad) => "bad pattern '{bad.spelling}': {bad.fault.message}"
      BadIndex(bad) => "{file.text()}: {bad.message}"
      TooOld(index) => "{file.text()}: this index is too old for {index.options}, so build it again"
      io.Error(error) => fail error
    }

    fail Problem { message }
  }
}

type NoWords {}

// Returns whether there were any.
fn print_matches(path: Path, text: Str, options: SearchOptions) -> Bool {
  // The phrase is read the same way for both formats, and without its unseen characters.
  claim before unicode.words(divided) { last unseen.remove(text) returned seen and seen == divided }
  claim before Phrase.new(given, as_patterns) {
    as_patterns == options.pattern and last unicode.words returned all and all == given
  }

  claim before v1_results.print_matches(_, given, _) {
    last unicode.words returned all and all == given
  }

  // So a bad pattern is reported whatever the index has, and nothing is printed.
  claim before io.open(_) { Phrase.new returned _ }

  // What's printed is what a search for this phrase found, with these options.
  claim before Phrase.find(phrase, _, given) {
    given == options.allowance and last Phrase.new returned made and identical(phrase, made)
  }

  claim before Listing.new(_, runs, _, given) {
    given == options.one_per_page and last Phrase.find returned found and identical(runs, found)
  }

  claim before Listing.new(_, _, word_count, _) {
    last Phrase.new returned made and word_count == made.word_count()
  }

  claim before Printer.new(_, phrase, _) {
    last Phrase.new returned made and identical(phrase, made)
  }

  claim before Printer.new(_, _, given) {
    last Listing.new returned made and identical(given, made)
  }

  claim before Printer.print(printer) {
    last Printer.new returned made and identical(printer, made)
  }

  claim Printer.print.calls.size <= 1
  claim never uses Stdout except [Printer.print, v1_results.print_matches]
  claim if options.pattern or options.one_per_page { v1_results.print_matches never called }

  claim if succeeds {
    every Phrase.find returned found { result == not found.is_empty() }
  }

  claim if succeeds and result {
    Printer.print returned _ or v1_results.print_matches returned true
  }

  // It only says that there are none after it has looked.
  claim if succeeds and not result {
    Phrase.find returned _ or v1_results.print_matches returned false
  }

  seen = unseen.remove(text)
  spellings = unicode.words(seen)
  if spellings.is_empty() { fail NoWords {} }
  phrase = Phrase.new(spellings, options.pattern)

  file = io.open(path)
  root = parts.root_of(file) else return print_from_first_format(file, spellings, options)
  stored = Index.open(file, root)
  found = phrase.find(stored, options.allowance)
  if found.is_empty() { return false }

  listed = Listing.new(stored, found, phrase.word_count(), options.one_per_page)
  _ = Printer.new(stored, phrase, listed).print()
  true
}

// The index is in the first format, which can't serve these options.
type TooOld { options: Text }

// This fails with a BadIndex if the file isn't in that format either.
fn print_from_first_format(take file: io.File, spellings: [Str], options: SearchOptions) -> Bool {
  refused = match (options.pattern, options.one_per_page) {
    (false, false) => return v1_results.print_matches(file, spellings, options.allowance)
    (true, false) => "--pattern"
    (false, true) => "--one-per-page"
    (true, true) => "--pattern or --one-per-page"
  }

  _ = CheckedFile.open(file)
  fail TooOld { options: refused }
}

fn run(command: Command) -> u8 {
  match command {
    :build(transcripts, options) => {
      build_index(transcripts, options.out)
      0
    }
    :search(file, words, options) => if search_index(file, words, options) { 0 } else { 1 }
  }
}

fn main() -> u8 {
  // A file is only written by replacing it whole, so the index is the old one or the new one.
  claim before file_changes.save_by_writer(path) { saving.is_safe_to_replace(path) returned true }
  claim never uses files except [
    files.read,
    file_changes.save_by_writer,
    file_changes.Writer.add,
    file_changes.Writer.rewrite,
    file_changes.Writer.sync,
    io.sync_parent,
    io.File.sync,
  ]

  options = cli.read<Options>("handsearch") catch e { return cli.report(e) }
  run(options.command) catch e {
    message = match e {
      Problem(problem) => problem.message
      io.Error(error) => error.unquoted()
    }

    io.report(2, "handsearch: {system.unquoted_line(message)}")
  }
}
