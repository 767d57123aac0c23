import system { FakeDisk }

with Fs, Disk, FileInfo, FileControl = FakeDisk.new()

fn sample(size: Size) -> List<u8> { List.filled_by(size, i => u8(i % 251)) }

fn saved(contents: [u8]) -> List<u8> {
  save("file", contents)
  io.read("file")
}

fn contents_of(stored: [u8]) -> List<u8> {
  io.save("file", stored)
  var file = CheckedFile.open(io.open("file"))
  file.bytes(0, file.size)
}

test "contents of any size read back" {
  contents = sample(each(0, 1, 4095, 4096, 4097, 8192, 10_000))
  expect contents_of(saved(contents)) == contents
}

test "any range reads back, within a chunk or across several" {
  contents = sample(13_000)
  save("file", contents)
  var file = CheckedFile.open(io.open("file"))
  edges = [13_000, 8193, 0, 1, 4095, 4096, 4097, 12_999]
  for start in edges {
    for end in edges {
      if start <= end {
        expect file.bytes(start, end - start) == contents[start..end]
      }
    }
  }
}

test "a range outside the contents is refused" {
  save("file", sample(10))
  var file = CheckedFile.open(io.open("file"))
  (at, size) = each((-1, 1), (0, -1), (0, 11), (11, 0), (Int.max_value(), Int.max_value()))
  expect file.bytes(at, size) fails BadIndex.malformed
}

test "a flipped bit anywhere is noticed" {
  good = saved(sample(12))
  for bit in 0..good.size * 8 {
    var stored = copy good
    stored[bit / 8] ^= u8(1) << (bit % 8)
    reason: BadIndex = match bit / 8 {
      0..=7 => :not_an_index
      8..=15 => :wrong_size
      else => :bad_checksum
    }

    expect contents_of(stored) fails BadIndex(found) and found == reason
  }
}

test "a file that's been cut short or added to is refused" {
  good = saved(sample(5000))
  expect contents_of(good[..each(20, 4120, good.size - 1)]) fails BadIndex.wrong_size
  expect contents_of(concat([good, "x"])) fails BadIndex.wrong_size
  expect contents_of([]) fails BadIndex.not_an_index
}

test "a chunk from elsewhere in the file, or from another file, is refused" {
  good = saved(sample(8192))
  other = saved(List.filled(8192, u8(7)))
  expect contents_of(concat([good[..4120], good[20..4120]])) fails BadIndex.bad_checksum
  expect contents_of(concat([good[..4120], other[4120..]])) fails BadIndex.bad_checksum
}
