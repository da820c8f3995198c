test "the places are those of the numbers that were wanted" (numbers: [u32; 64], limit: u32) {
  var found = List.filled(1 + 64 + slack, u32(7))
  count = write(mask_of(numbers, number => number < limit), 100, edit found, 1)
  wanted = List.filled_by(64, i => u32(i)).filter(i => numbers[i] < limit)
  expect found[..count] == [u32(7)].list() + wanted.map(i => 100 + i)
}
