import io
import system { FakeDisk }
import ./checked_file

with Fs, Disk, FileInfo, FileControl = FakeDisk.new()

fn file_of(contents: [u8]) -> CheckedFile {
  checked_file.save("file", contents)
  CheckedFile.open(io.open("file"))
}

test "the format, worked by hand" {
  var out = List<u8>()
  write_strings(edit out, ["a".bytes, "bc".bytes])
  expect out == [2, 0, 0, 0, 0, 0, 0, 0, 2, 0b11_01, 'a', 'b', 'c']
}

test "tables read back, one after the other" (numbers: List<Packable>, texts: List<Text>) {
  var out = List<u8>()
  write_strings(edit out, texts.map(text => text.bytes))
  write_numbers(edit out, numbers.size, i => numbers[i])

  var file = file_of(out), at: Size = 0
  strings = Strings.open(edit file, edit at)
  stored = Numbers.open(edit file, edit at)
  expect at == out.size and stored.count == numbers.size
  for i, text in texts { expect strings.text(edit file, i) == text }
  for i, number in numbers { expect stored.get(edit file, i) == number }
  expect stored.get(edit file, numbers.size) fails BadIndex.malformed
}

test "a sorted table finds just the texts that it has" (drawn: Set<Text>, other: Text) {
  texts = drawn.keys().sorted()
  var out = List<u8>()
  write_strings(edit out, texts.map(text => text.bytes))

  var file = file_of(out), at: Size = 0
  strings = Strings.open(edit file, edit at)
  for text in texts + [other] { expect strings.find(edit file, text) == texts.find(text) }
}

test "counting up to a limit includes its ties" {
  numbers = [2, 4, 4, 4, 7]
  var out = List<u8>()
  write_numbers(edit out, numbers.size, i => numbers[i])

  var file = file_of(out), at: Size = 0
  stored = Numbers.open(edit file, edit at)
  for limit in 0..9 {
    expect stored.count_up_to(edit file, limit) == numbers.count(number => number <= limit)
  }
}

test "a table that can't fit in its file is refused" {
  (count, width) = each((u64(9), u8(8)), (u64(1) << 56, u8(56)), (~u64(0), u8(0)), (u64(1), u8(57)))
  var file = file_of(concat([count.le_bytes(), [width], "12345678"])), at: Size = 0
  expect Numbers.open(edit file, edit at) fails BadIndex.malformed
}
