test "the numbers come back as they were" (numbers: List<Int>, shift: u8, offset: i32) {
  narrowed = numbers.map(number => (number >> (1 + shift % 63)) + offset)
  packed = Packed.new(narrowed.size, i => narrowed[i])
  expect List.filled_by(packed.size, i => packed.get(i)) == narrowed
}

expect Packed.new(3, i => 1_000_000 + 127 * i).width == 1
expect Packed.new(3, i => 1_000_000 + 128 * i).width == 2
