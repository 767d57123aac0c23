import io
import system { FakeDisk }
import ./saving

with Fs, Disk, FileInfo, FileControl = FakeDisk.new()

fn sample(number: Size) -> List<u8> { "{number}".repeat(number % 5).into_bytes() }

fn stored(count: Size) -> (PartFile, Records) {
  _ = saving.save("file", (edit out) => {
    var root = List<u8>()
    write(edit out, count, (number, edit record) => record.extend(sample(number)))
      .describe(edit root)
    root
  })

  opened = io.open("file")
  root = parts.root_of(opened) else panic("it was just saved")
  file = PartFile.new(opened)
  records = Records.open(file, file.read(root, Range { start: 0, end: root.size }))
  (file, records)
}

test "each record reads back" {
  count = each(0, 1, 256, 257, 600)
  (file, records) = stored(count)
  for number in 0..count { expect records.read(file, number) == sample(number) }
  expect records.read(file, each(-1, count)) fails BadIndex.malformed
}

test "the wanted records load, whether they're few or many" {
  (file, records) = stored(1100)
  step = each(1, 7, 600)
  var wanted = Selection.new(records)
  for number in 3..1100 by step { wanted.add(number) }
  expect wanted.add(1100) fails BadIndex.malformed

  loaded = records.load(file, wanted)
  for number in 3..1100 by step {
    expect loaded.bytes_from(number).starts_with(sample(number))
    expect loaded.bytes_from(number).size >= sample(number).size + padding
  }
}

test "a count that's out of proportion to the file is refused" {
  (file, _) = stored(1)
  var description = List<u8>()
  Records { groups: Part { size: each(20, 20 << 40) }, count: 256 << 40 }.describe(edit description)
  expect Records.open(file, description) fails BadIndex.malformed
}
