// Helpers that several modules' tests share.
import crc
import io
import ./builder { Sizes }
import ./index { Index }
import ./parts { Part, Range }

pub fn built(text: [u8], sizes: Sizes = Sizes {}) -> List<u8> {
  io.save("transcript", text)
  _ = builder.build(["transcript"], "index", sizes)
  io.read("index")
}

pub fn open_index() -> Index {
  file = io.open("index")
  root = parts.root_of(file) else panic("it was just built")
  Index.open(file, root)
}

pub fn index_of(text: [u8], sizes: Sizes = Sizes {}) -> Index {
  _ = built(text, sizes)
  open_index()
}

// Where a chunk is in the file, and what its checksum starts from.
pub data Chunk { start: Size, end: Size, seed: u32 }

// Returns the first chunk of each of the index's parts.
pub fn first_chunks() -> List<Chunk> {
  stored = open_index()
  var all: List<Part> = [parts.root_of(io.open("index")) else panic("it was just built")]
  for table in [stored.root.shelves]
      + ([stored.root.texts, stored.root.pages] + stored.root.levels).map(
        records => records.groups
      ) {
    all.push(table)
    references = stored.file.read(table, Range { start: 0, end: table.size })
    for reference in references.chunks(parts.reference_size) { all.push(Part.read(reference)) }
  }

  all.map(part => Chunk { start: part.at, end: part.at + min(part.size, 1024), seed: part.seed })
}

pub fn forged(good: [u8], chunk: Chunk, at: Size, byte: u8) -> List<u8> {
  var bytes = copy good
  bytes[at] = byte
  checksum = crc.crc32c(chunk.seed, bytes[chunk.start..chunk.end])
  bytes.store_le32(chunk.end, checksum)
  bytes
}
