fn table_of(all: [List<u8>]) -> List<u8> {
  var out = List<u8>()
  write(edit out, all.map(string => string[..]))
  out
}

test "the format, worked by hand" {
  expect table_of([['a'], ['b', 'c']]) == [2, 7, 0, 8, 0, 10, 0, 'a', 'b', 'c']
}

test "strings read back" (all: List<List<u8>>) {
  table = table_of(all)
  for i, string in all { expect get(table, i) == string }
}

test "strings read back when offsets only just fit in two bytes, or don't" {
  all = [List.filled(each(65_527, 65_528), u8(1)), List.filled(1, u8(2))]
  table = table_of(all)
  expect get(table, 0) == all[0] and get(table, 1) == [2]
}

test "a string outside its table is refused" {
  expect get(table_of([['a']])[..each(0, 3, 5)], 0) fails BadIndex.malformed
}
