test "the table agrees with a Map" (entries: List<(List<u8>, u32)>, other: List<u8>) {
  var spellings = Spellings.new(), model = Map<List<u8>, u32>()
  for (spelling, number) in entries {
    expect spellings.get(spelling) == model.get(spelling)
    spellings.put(spelling, number)
    model[spelling] = number
  }

  for spelling in model.keys() + [other] { expect spellings.get(spelling) == model.get(spelling) }
}

test "spellings that differ only in one byte, or in their size, are kept apart" {
  var all = List<List<u8>>()
  for size in 0..=17 {
    all.push(List.filled(size, u8(0)))
    for at in 0..size {
      for byte in [u8(1), u8(255)] {
        all.push(List.filled_by(size, i => if i == at { byte } else { 0 }))
      }
    }
  }

  var spellings = Spellings.new()
  for number, spelling in all { spellings.put(spelling, u32(number)) }
  for number, spelling in all { expect spellings.get(spelling) == u32(number) }
}
