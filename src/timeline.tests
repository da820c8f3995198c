import random
import ./plain
import ./samples { Row }

test "bestsellers are left out, and the busiest reviewer comes first" {
  input = samples.parse("""
    reviewer,product,time,rating
    ann,hit,1970-01-01T00:00:01Z,5
    bob,hit,1970-01-01T00:00:02Z,5
    cat,hit,1970-01-01T00:00:03Z,5
    dan,hit,1970-01-01T00:00:04Z,5
    bob,mug,1970-01-01T00:00:20Z,5
    cat,mug,1970-01-01T00:00:10Z,5
    cat,pen,1970-01-01T00:00:30Z,5
    """)
  timeline = Timeline.new(input, 3)
  expect timeline.rarities == [0, 100, 200]
  expect timeline.products == [1, 1, 2] and [0, 1, 2].map(i => timeline.times.of(i)) == [10, 20, 30]
  expect timeline.real.slots.map(slot => timeline.layout.owner(slot).rank) == [0, 1, 0]
  expect timeline.real.slots.map(slot => timeline.real.codes[slot]) == [0, 0, 1]
  expect timeline.reviewers.map(reviewer => "{input.name_of(reviewer)}") == ["cat", "bob"]
  expect timeline.layout.classes.map(class => (class.count, class.size)) == [(2, 1), (1, 1)]
}

test "reviews are in the plain version's order" (seed: u32, size: u8, span: u8, strays: List<u32>) {
  var rng = random.new(seed)
  rows = samples.lopsided_shop(seed, 2 * Int(size), 1 << (span % 37)) + strays.map(time => Row {
    reviewer: "r{rng.below(9)}",
    product: "p0",
    time: 50 * (Int(time) - (1 << 30)),
  })

  input = samples.records_of(rows)
  timeline = Timeline.new(input, 12)
  times = List.filled_by(timeline.products.size, i => timeline.times.of(i))
  found = List.filled_by(times.size, i => Row {
    reviewer: input.name_of(timeline.reviewers[timeline.layout.owner(timeline.real.slots[i]).rank]),
    product: input.products.get(timeline.products[i]),
    time: times[i],
  })

  expect found == plain.Shop.new(rows, 12).reviews
  expect Set.of(timeline.real.slots).size == times.size
  expect timeline.layout.classes.sum(class => class.count * class.size) == times.size
}
