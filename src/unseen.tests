import ./model

test "of all characters, just the listed ones are removed" {
  var removed = List<Char>()
  for code in 0..=0x10_ffff {
    c = Char.of(u32(code)) else continue
    left = remove("a{c}b")
    if left == "ab" { removed.push(c) } else { expect left == "a{c}b" }
  }

  expect removed == model.unseen
}
