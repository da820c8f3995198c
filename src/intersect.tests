import random

fn shared(left: [u32], right: [u32]) -> List<Match> {
  var matches: List<Match> = [Match { left: 99, right: 99 }]  // This is left from an earlier call.
  find_shared(left, right, edit matches)
  matches
}

fn expect_same_as_merge(left: [u32], right: [u32]) {
  var expected = List<Match>()
  plain_merge(left, right, edit expected)
  expect shared(left, right) == expected
}

// Returns `size` different products out of the first `catalog_size`.
fn any_list(edit rng: random.Rng, size: Size, catalog_size: Size) -> List<u32> {
  rng.sample(List.filled_by(catalog_size, i => u32(i)), size).sorted()
}

test "shared products are found with their places in both lists" {
  expect shared([1, 4, 9], [0, 1, 2, 9])
    == [Match { left: 0, right: 1 }, Match { left: 2, right: 3 }]
  expect shared([1, 4, 9], [2, 3]) == []
  expect shared([], [2, 3]) == []
}

test "the lowest and highest ids aren't mistaken for padding" {
  expect shared([0, 0xffff_ffff], [5]) == []
  expect shared([5], [0, 0xffff_ffff]) == []
  expect shared([0, 0xffff_ffff], [0xffff_ffff]) == [Match { left: 1, right: 0 }]
}

test "every pair of sizes around a block's edges agrees with a plain merge" {
  var rng = random.new(1)
  for left_size in 0..=33 {
    for right_size in 0..=33 {
      expect_same_as_merge(any_list(edit rng, left_size, 40), any_list(edit rng, right_size, 40))
    }
  }
}

test "any two lists agree with a plain merge" (left: List<u32>, right: List<u32>, both: List<u32>) {
  expect_same_as_merge(Set.of(left + both).keys().sorted(), Set.of(right + both).keys().sorted())
}

test "a short list and a long one agree with a plain merge" (seed: u32, short_size: u8) {
  var rng = random.new(seed)
  short = any_list(edit rng, short_size % 16, 600)
  long = any_list(edit rng, 400, 600)
  expect_same_as_merge(short, long)
  expect_same_as_merge(long, short)
}
