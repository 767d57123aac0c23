// Helpers that several modules' tests share.
import io
import ./archive { Archive }
import ./checked_file
import ./index { Index }
import ./results { Printer }
import ./search
import ./transcript { Parser }

pub fn contents_for(text: [u8]) -> List<u8> {
  var all = Archive.new(), parser = Parser.new()
  for line in text.lines() { parser.add_line(edit all, line) }
  parser.finish()
  index.encode(all)
}

pub fn open_contents(contents: [u8]) -> Index {
  checked_file.save("index", contents)
  Index.open(io.open("index"))
}

pub fn index_of(text: [u8]) -> Index { open_contents(contents_for(text)) }

pub fn output_of(edit stored: Index, words: [Text], allowance: Int) -> Text {
  phrase = search.look_up(edit stored, words.map(word => word[..])) else return ""
  var printer = Printer.new(phrase), out = ""
  for hit in search.find(edit stored, phrase, allowance) {
    printer.add_line(edit out, edit stored, hit)
  }

  out
}
