// The index file (parts.stet). Its root has these, in this order:
//
//   8 bytes     how many places a segment has
//   8 bytes     how many places there are
//   reference   to the shelves' references (shelves.stet), by shelf and then by segment
//   records     each word's text, for printing. A record has 32, made safe to print (strings.stet)
//   records     the pages (pages.stet)
//   records     each level of the vocabulary, from the top down (vocabulary.stet)
import file_changes { Writer }
import io
import printf
import ./bad_index { BadIndex }
import ./blocks { WordId }
import ./lexicon { Keys }
import ./parts { Part, PartFile, Range, load_size, reference_size }
import ./records { Records, description_size }
import ./shelves
import ./strings
import ./transcript
import ./vocabulary { Entry }

pub const texts_per_record = 32

pub type SegmentSize = Int where 1 <= it <= shelves.max_segment_size
pub type PlaceCount = Int where 0 <= it <= 1 << 32

pub data Root {
  segment_size: SegmentSize,
  place_count: PlaceCount,
  shelves: Part,
  texts: Records,
  pages: Records,
  levels: List<Records>,
}

pub fn Root.encode(self) -> List<u8> {
  var out = List<u8>()
  out.put_le64(u64(@segment_size))
  out.put_le64(u64(@place_count))
  @shelves.write(edit out)
  for table in [@texts, @pages] + @levels { table.describe(edit out) }
  out
}

fn Root.decode(file: PartFile, bytes: [u8]) -> Root {
  tables_at = 16 + reference_size
  table_count = (bytes.size - tables_at) / description_size
  if table_count < 2 or bytes.size != tables_at + table_count * description_size {
    fail BadIndex.malformed
  }

  tables = bytes[tables_at..].chunks(description_size).map(table => Records.open(file, table))
  Root {
    segment_size: SegmentSize.of(load_size(bytes, 0)) else fail BadIndex.malformed,
    place_count: PlaceCount.of(load_size(bytes, 8)) else fail BadIndex.malformed,
    shelves: Part.read(bytes[16..tables_at]),
    texts: tables[0],
    pages: tables[1],
    levels: tables[2..],
  }
}

const printable = ascii_set_where(c => c is ' '..='~')

pub fn write_texts(edit out: Writer, keys: Keys) -> Records {
  records.write(edit out, keys.count().ceil_div(texts_per_record), (number, edit record) => {
    first = number * texts_per_record
    texts = List.filled_by(min(texts_per_record, keys.count() - first), i => keys.get(first + i))
    if texts.all(text => text.skip(0, printable) == text.size) {
      strings.write(edit record, texts)
    } else {
      safe =
        texts.map(text => printf.replace_control_chars(text.utf8() else panic("a key is text")))
      strings.write(edit record, safe.map(text => text.bytes))
    }
  })
}

pub data Index { file: PartFile, root: Root }

pub fn Index.open(take opened: io.File, root: Part) -> Index {
  file = PartFile.new(opened)
  decoded = Root.decode(file, file.read(root, Range { start: 0, end: root.size }))
  Index { file, root: decoded }
}

pub fn Index.look_up(self, spelling: Str) -> Entry? {
  vocabulary.find(@file, @root.levels, transcript.word_key(spelling))
}

// Returns the word's shelf in each segment.
pub fn Index.shelves_of(self, word: WordId) -> List<Part> {
  size = @root.place_count.ceil_div(@root.segment_size) * reference_size
  start = shelves.shelf_of(word) * size
  references = @file.read(@root.shelves, Range { start, end: start + size })
  references.chunks(reference_size).map(reference => Part.read(reference))
}
