// Helpers that several modules' tests share.
import io
import ./archive { Archive }
import ./checked_file
import ./index { Index }
import ./transcript { Parser }

pub fn contents_for(text: Str) -> List<u8> {
  var all = Archive.new(), parser = Parser.new()
  for line in text.lines() { parser.add_line(edit all, line) }
  index.encode(all)
}

pub fn open_contents(contents: [u8]) -> Index {
  checked_file.save("index", contents)
  Index.open(io.open("index"))
}

pub fn index_of(text: Str) -> Index { open_contents(contents_for(text)) }
