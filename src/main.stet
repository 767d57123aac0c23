// handsearch build TRANSCRIPT... -o INDEX
// handsearch search INDEX WORD... [-a N] [-p] [--one-per-page]
//
// Like grep, it exits with 0 if all went well, 1 if a search found nothing, and 2 for a failure.
import cli
import file_changes
import io
import system
import unicode
import ./bad_index { BadIndex }
import ./builder { BadTranscript, NoManuscript }
import ./index { Index }
import ./listing { Listing }
import ./matches { Allowance }
import ./parts
import ./pattern_search
import ./patterns { BadPattern }
import ./results { Printer }
import ./search
import ./unseen
import ./v1/checked_file { CheckedFile }
import ./v1/results as v1_results

// Searches machine-read manuscripts, through all the rival readings of their words.
data Options { command: Command }

type Command =
  | build(transcripts: Transcripts, BuildOptions)         // index transcripts (- is standard input)
  | search(index: cli.File, words: Words, SearchOptions)  // find a phrase

type Transcripts = List<cli.FileOrDash> where it.size > 0
type Words = List<Text> where it.size > 0

data BuildOptions {
  out: cli.File,  // the index to write
}

data SearchOptions {
  allowance: Allowance = 0,  // the most that a match's penalties may add up to
  pattern: Bool,             // read each word as a pattern, such as 'k(i|y)ng*'
  one_per_page: Bool,        // list only the first result that starts on each page
}

Options is cli.Cli { command as "COMMAND" }
BuildOptions is cli.Cli { out as "-o --out INDEX" }
SearchOptions is cli.Cli { allowance as "-a --allowance N", pattern as "-p --pattern" }

// A failure, worded for the user.
type Problem { message: Text }

fn no_words() -> Problem { Problem { message: "the phrase has no words" } }

// The index is in the first format, which can't serve these options.
type TooOld { options: Text }

fn refuse_first_format(take file: io.File, options: Str) -> never {
  _ = CheckedFile.open(file)  // This fails unless it's in the first format.
  fail TooOld { options }
}

fn build_index(transcripts: [cli.FileOrDash], out: cli.File) {
  saved = builder.build(transcripts.map(source => source.path()), out.path()) catch e {
    message = match e {
      BadTranscript(bad) => "{transcripts[bad.source].text()}:{bad.line}: {bad.mistake.message}"
      NoManuscript(empty) => "{transcripts[empty.source].text()}: there's no manuscript in it"
      parts.InTheWay(_) => "{out.text()}: this isn't an index, so it won't be replaced"
      io.Error(error) => fail error
    }

    fail Problem { message }
  }

  if saved is :unsynced {
    warning = "{out.text()}: the new index is in place, but may not survive a power cut"
    Log.line("handsearch: {system.unquoted_line(warning)}")
  }
}

// Returns whether there were any.
fn print_matches(path: Path, text: Str, allowance: Allowance, one_per_page: Bool) -> Bool {
  // The phrase is read the same way for both formats, and without its unseen characters.
  claim before unicode.words(divided) { last unseen.remove(text) returned seen and seen == divided }
  claim before search.look_up(_, given) { last unicode.words returned all and all == given }
  claim before v1_results.print_matches(_, given, _) {
    last unicode.words returned all and all == given
  }

  // What's printed is what a search with this allowance found.
  claim never uses Stdout except [Printer.print, v1_results.print_matches]
  claim Printer.print.calls.size <= 1
  claim before Printer.print(printer) {
    last Printer.new returned made and identical(printer, made)
  }

  claim before search.find(_, _, given) { given == allowance }
  claim before search.find(_, sought, _) {
    last search.look_up returned entries and entries is some(all) and all == sought
  }

  claim before Printer.new(_, _, given) {
    last Listing.new returned made and identical(given, made)
  }

  claim before Listing.new(_, runs, _, given) {
    given == one_per_page and last search.find returned found and identical(runs, found)
  }

  claim if one_per_page { v1_results.print_matches never called }

  claim if succeeds {
    every search.find returned found { result == not found.is_empty() }
  }

  claim if succeeds and result {
    Printer.print returned _ or v1_results.print_matches returned true
  }

  // It only says that there are none after it has looked.
  claim if succeeds and not result {
    search.find returned _
      or search.look_up returned none
      or v1_results.print_matches returned false
  }

  seen = unseen.remove(text)
  spellings = unicode.words(seen)
  if spellings.is_empty() { fail no_words() }

  file = io.open(path)
  root = parts.root_of(file) else {
    if one_per_page { refuse_first_format(file, "--one-per-page") }
    return v1_results.print_matches(file, spellings, allowance)
  }

  stored = Index.open(file, root)
  phrase = search.look_up(stored, spellings) else return false
  found = search.find(stored, phrase, allowance)
  if found.is_empty() { return false }

  listed = Listing.new(stored, found, spellings.size, one_per_page)
  _ = Printer.new(stored, :plain(spellings), listed).print()
  true
}

// Does the same for a phrase of patterns.
fn print_pattern_matches(path: Path, text: Str, allowance: Allowance, one_per_page: Bool) -> Bool {
  claim before unicode.words(divided) { last unseen.remove(text) returned seen and seen == divided }
  claim before patterns.parse_all(given) { last unicode.words returned all and all == given }

  // So a bad pattern is reported whatever the index has, and nothing is printed.
  claim before io.open(_) { patterns.parse_all returned _ }
  claim before pattern_search.look_up(_, given) {
    last patterns.parse_all returned all and identical(all[..], given)
  }

  // What's printed is what a search with this allowance found.
  claim never uses Stdout except [Printer.print]
  claim Printer.print.calls.size <= 1
  claim before Printer.print(printer) {
    last Printer.new returned made and identical(printer, made)
  }

  claim before pattern_search.find(_, sought, given) {
    given == allowance
      and last pattern_search.look_up returned entries
      and entries is some(all)
      and all == sought
  }

  claim before Printer.new(_, _, given) {
    last Listing.new returned made and identical(given, made)
  }

  claim before Listing.new(_, runs, _, given) {
    given == one_per_page and last pattern_search.find returned found and identical(runs, found)
  }

  claim if succeeds {
    every pattern_search.find returned found { result == not found.is_empty() }
  }

  claim if succeeds and result { Printer.print returned _ }
  claim if succeeds and not result {
    pattern_search.find returned _ or pattern_search.look_up returned none
  }

  seen = unseen.remove(text)
  spellings = unicode.words(seen)
  if spellings.is_empty() { fail no_words() }

  parsed = patterns.parse_all(spellings) catch BadPattern(bad) {
    fail Problem { message: "bad pattern '{bad.spelling}': {bad.fault.message}" }
  }

  file = io.open(path)
  root = parts.root_of(file) else {
    refuse_first_format(
      file,
      if one_per_page { "--pattern or --one-per-page" } else { "--pattern" },
    )
  }

  stored = Index.open(file, root)
  phrase = pattern_search.look_up(stored, parsed) else return false
  found = pattern_search.find(stored, phrase, allowance)
  if found.is_empty() { return false }

  listed = Listing.new(stored, found, phrase.size, one_per_page)
  _ = Printer.new(stored, :patterns(parsed), listed).print()
  true
}

fn run(command: Command) -> u8 {
  match command {
    :build(transcripts, options) => {
      build_index(transcripts, options.out)
      0
    }
    :search(file, words, options) => {
      text = words.join(" ")
      has_any = (if options.pattern {
        print_pattern_matches(file.path(), text, options.allowance, options.one_per_page)
      } else {
        print_matches(file.path(), text, options.allowance, options.one_per_page)
      }) catch e {
        message: Text = match e {
          BadIndex(bad) => bad.message
          TooOld(index) => "this index is too old for {index.options}, so build it again"
          else => fail e
        }

        fail Problem { message: "{file.text()}: {message}" }
      }

      if has_any { 0 } else { 1 }
    }
  }
}

fn main() -> u8 {
  // A file is only written by replacing it whole, so the index is the old one or the new one.
  claim before file_changes.save_by_writer(path) { parts.is_safe_to_replace(path) returned true }
  claim never uses files except [
    files.read,
    file_changes.save_by_writer,
    file_changes.Writer.add,
    file_changes.Writer.rewrite,
    file_changes.Writer.sync,
    io.sync_parent,
    io.File.sync,
  ]

  options = cli.read<Options>("handsearch") catch e { return cli.report(e) }
  run(options.command) catch e {
    message = match e {
      Problem(problem) => problem.message
      io.Error(error) => error.unquoted()
    }

    io.report(2, "handsearch: {system.unquoted_line(message)}")
  }
}
