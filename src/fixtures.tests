// Helpers that several modules' tests share.
import io
import ./builder { Sizes }
import ./index { Index }
import ./parts

pub fn built(text: [u8], sizes: Sizes = Sizes {}) -> List<u8> {
  io.save("transcript", text)
  builder.build(["transcript"], "index", sizes)
  io.read("index")
}

pub fn open_index() -> Index {
  file = io.open("index")
  root = parts.root_of(file) else panic("it was just built")
  Index.open(file, root)
}

pub fn index_of(text: [u8], sizes: Sizes = Sizes {}) -> Index {
  _ = built(text, sizes)
  open_index()
}
