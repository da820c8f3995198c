import random
import ./codes { Code, no_code }
import ./samples { Row }
import ./timeline { Sizes }

// Swaps two reviews' authors, even if a shuffle wouldn't.
fn swap_authors(edit history: History, first: Size, second: Size) {
  history.codes.swap(history.slots[first], history.slots[second])
  history.slots.swap(first, second)
}

test "a repeat is found even if its author has only those two reviews" {
  rows = [
    Row { reviewer: "ann", product: "hat", time: 0 },
    Row { reviewer: "ann", product: "mug", time: 1 },
    Row { reviewer: "bob", product: "mug", time: 2 },
    Row { reviewer: "cat", product: "pen", time: 3 },
  ]
  timeline =
    Timeline.new(samples.records_of(rows), 99, sizes: Sizes { max_codes: each(1, no_code) })
  var history = copy timeline.real
  expect not has_repeat(timeline, history)
  swap_authors(edit history, 0, 2)
  expect has_repeat(timeline, history)
}

test "a repeat is found just when there is one" (seed: u32, size: u8, codes: u8) {
  rows = samples.lopsided_shop(seed, 20 + Int(size), 100)
  timeline =
    Timeline.new(samples.records_of(rows), 999, sizes: Sizes { max_codes: 1 + Code(codes) })
  count = timeline.products.size
  var history = copy timeline.real, rng = random.new(seed)
  for _ in 0..min(count, 20) {
    written = List.filled_by(count, i => {
      (timeline.layout.owner(history.slots[i]).rank, timeline.products[i])
    })

    expect has_repeat(timeline, history) == (Set.of(written).size < count)
    swap_authors(edit history, rng.below(count), rng.below(count))
  }
}
