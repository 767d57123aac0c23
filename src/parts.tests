import system { FakeDisk }
import ./saving

with Fs, Disk, FileInfo, FileControl = FakeDisk.new()

pub fn sample(size: Size) -> List<u8> { List.filled_by(size, i => u8(i % 251)) }

pub fn saved(contents: [u8]) -> List<u8> {
  expect saving.save("file", (edit _) => copy contents) == :durable
  io.read("file")
}

pub fn open_root() -> (PartFile, Part) {
  file = io.open("file")
  root = root_of(file) else fail BadIndex.not_an_index
  (PartFile.new(file), root)
}

fn contents_of(stored: [u8]) -> List<u8> {
  io.save("file", stored)
  (file, root) = open_root()
  file.read(root, Range { start: 0, end: root.size })
}

test "contents of any size read back" {
  contents = sample(each(0, 1, 1023, 1024, 1025, 2048, 10_000))
  expect contents_of(saved(contents)) == contents
}

test "any range reads back, within a chunk or across several" {
  contents = sample(3300)
  _ = saved(contents)
  (file, root) = open_root()
  edges = [3300, 2049, 0, 1, 1023, 1024, 1025, 3299]
  for start in edges {
    for end in edges {
      if start <= end {
        expect file.read(root, Range { start, end }) == contents[start..end]
      }
    }
  }
}

test "ranges read back whether they're near, far apart or out of order" {
  contents = sample(150_000)
  _ = saved(contents)
  (file, root) = open_root()
  starts = [0, 10, 10, 5, 9000, 140_000] + List.filled_by(40, i => 3000 * i)
  var found = List<List<u8>>()
  file.read_each(root, starts.map(start => Range { start, end: start + 10 }), (i, bytes) => {
    expect i == found.size
    found.push(bytes)
  })

  expect found == starts.map(start => copy contents[start..start + 10])
}

test "a range outside its part, or a part outside the file, is refused" {
  _ = saved(sample(10))
  (file, root) = open_root()
  (start, end) = each((-1, 0), (1, 0), (0, 11), (11, 11), (0, Int.max_value()))
  expect file.read(root, Range { start, end }) fails BadIndex.malformed
  expect file.read(
    Part { ..root, size: 1 << 50 },
    Range { start: 0, end: 1 << 50 },
  ) fails BadIndex.malformed
}

test "a flipped bit anywhere is noticed" {
  good = saved(sample(12))
  for bit in 0..good.size * 8 {
    var stored = copy good
    stored[bit / 8] ^= u8(1) << (bit % 8)
    reason: BadIndex = if bit / 8 < signature.size { :not_an_index } else { :bad_checksum }
    expect contents_of(stored) fails BadIndex(found) and found == reason
  }
}

test "a file that's been cut short or added to is refused" {
  good = saved(sample(2000))
  expect contents_of(good[..each(32, 1060, good.size - 1)]) fails BadIndex.wrong_size
  expect contents_of(concat([good, "x"])) fails BadIndex.wrong_size
}

test "a file that's cut short after it was opened is refused" {
  good = saved(sample(2000))
  (file, root) = open_root()
  Fs.files["file"] = copy good[..each(32, 1060, good.size - 1)]
  expect file.read(root, Range { start: 0, end: 2000 }) fails BadIndex.wrong_size
}

test "a chunk from elsewhere in the file, or from another file, is refused" {
  good = saved(sample(2048))
  other = saved(List.filled(2048, u8(7)))
  expect contents_of(concat([good[..1060], good[32..1060]])) fails BadIndex.bad_checksum
  expect contents_of(concat([good[..1060], other[1060..]])) fails BadIndex.bad_checksum
}
