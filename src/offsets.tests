test "offsets read back, however far apart they are" (steps: List<(u32, u8)>) {
  var offsets = Offsets.new(), model = List<Int>(), offset = 0
  for (step, times) in steps + [(u32.max_value(), u8(1)), (u32(1), u8(1))] {
    offset += Int(step) * (times % 4)
    offsets.push(offset)
    model.push(offset)
  }

  expect List.filled_by(offsets.count(), i => Int(offsets.get(i))) == model
}
