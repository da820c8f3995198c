test "a set knows its members, and how many are below any number" (numbers: List<u8>, asked: u8) {
  var bits = Bits.new(256)
  for number in numbers { bits.add(number) }
  members = Set.of(numbers).keys().sorted()
  expect bits.members() == members.map(number => u32(number))
  expect bits.has(asked) == members.has(asked)

  ranked = Ranked.new(bits)
  expect ranked.count_below(asked) == members.count(number => number < asked)
  expect ranked.count_below(256) == members.size
}
