fn packed(numbers: [Int], width: Width) -> List<u8> {
  var out = List<u8>()
  pack(edit out, numbers.size, width, i => numbers[i])
  out
}

test "the format, worked by hand" {
  expect packed([6, 1, 4], 3) == [0b00_001_110, 0b1]
  expect packed([0, 0], 0) == [] and packed([], 9) == []
}

test width_for {
  0             => 0
  1             => 1
  7             => 3
  8             => 4
  (1 << 56) - 1 => 56
}

// A round trip would pass if both directions shared a mistake, so this follows the format a bit at
// a time.
test "packing matches a plain version, and unpacking undoes it" (drawn: List<u64>, width: Width) {
  numbers = drawn.map(number => Int(number % (u64(1) << width)))
  var expected = List.filled((numbers.size * width + 7) / 8, u8(0))
  for bit in 0..numbers.size * width {
    if (numbers[bit / width] >> (bit % width)) & 1 == 1 { expected[bit / 8] |= u8(1) << (bit % 8) }
  }

  expect packed(numbers, width) == expected
  for i, number in numbers { expect unpack(expected, i * width, width) == number }
}

test "the largest number of each width doesn't spill into its neighbors" {
  width = each(0..57)
  numbers = List.filled_by(24, i => if i % 3 == 0 { 0 } else { (1 << width) - 1 })
  bytes = packed(numbers, width)
  expect List.filled_by(24, i => Int(unpack(bytes, i * width, width))) == numbers
}
