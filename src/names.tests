fn Numbering.number_of(edit self, name: Str) -> u32 {
  text = concat(["before", name, "a name isn't changed by what follows it"])
  key = @hasher.key(text, 6, name.size)
  @number(name, key, @hasher.hash(key))
}

// These names have every size up to 60, and differ in one byte at most, which may be a zero.
fn similar_name(choice: (u8, u8)) -> Text {
  size = Int(choice.0 % 61)
  at = Int(choice.1) / 2 % (size + 1)
  odd = if choice.1 % 2 == 0 { "\u{0}" } else { "z" }
  "{"n".repeat(at)}{odd}{"n".repeat(size)}"[..size]
}

test "names are numbered and sorted as a Map's would be" (
  seed: u64,
  first: List<(u8, u8)>,
  later: List<(u8, u8)>,
) {
  var numbering = Numbering.new(Hasher.new(seed)), other = copy numbering
  var expected = Map<Text, u32>()
  for name in (first + first).map(similar_name) {
    expect numbering.number_of(name) == expected.get_or_insert(name, u32(expected.size))
  }

  in_other = later.map(choice => other.number_of(similar_name(choice)))
  absorbed = numbering.absorb(other)
  for i, name in later.map(similar_name) {
    expect absorbed[in_other[i]] == expected.get_or_insert(name, u32(expected.size))
  }

  (sorted, positions) = numbering.sorted()
  expect List.filled_by(sorted.count(), i => "{sorted.get(i)}") == expected.keys().sorted()
  for name, number in expected { expect sorted.get(positions[number]) == name }
}

test "long names with the same key are told apart" {
  var numbering = Numbering.new(Hasher.new(1))
  key = Key { first: 1, second: 2, third: 3, size: 30 }
  expect ["a", "b", "a"].map(letter => numbering.number(letter.repeat(30), key, 7)) == [0, 1, 0]
}

test "a cleared numbering starts again" {
  var numbering = Numbering.new(Hasher.new(1))
  for i in 0..99 { _ = numbering.number_of("{i}") }
  numbering.clear()
  expect numbering.number_of("7") == 0 and numbering.count() == 1
}
