import ./codes { no_code }
import ./plain
import ./records { Records }
import ./samples { Row }

const day = 86_400

fn timeline_of(rows: [Row], max_codes: Code = no_code, least: Size = 500) -> Timeline {
  Timeline.new(samples.records_of(rows), Int.max_value(), max_codes, least)
}

fn authors_in(timeline: Timeline, history: History) -> List<u32> {
  history.slots.map(slot => timeline.layout.owner(slot).rank)
}

// Who reviewed what and when, in order.
fn reviews_in(input: Records, timeline: Timeline, history: History) -> List<(Text, Text, Int)> {
  authors = authors_in(timeline, history)
  List
    .filled_by(
      authors.size,
      i => (
        "{input.name_of(timeline.reviewers[authors[i]])}",
        "{input.products.get(timeline.products[i])}",
        Int(timeline.time_at(timeline.long_periods.place_in_time(u32(i), history.slots[i]))),
      ),
    )
    .sorted()
}

fn plain_reviews(history: plain.History) -> List<(Text, Text, Int)> {
  history.reviews.map(row => (row.reviewer, row.product, row.time)).sorted()
}

// Returns how many different products each reviewer has, and how many different reviewers each
// product has. So a shuffle that repeats a review comes up short.
fn distinct_counts(timeline: Timeline, history: History) -> (Map<u32, Int>, Map<u32, Int>) {
  authors = authors_in(timeline, history)
  var by_reviewer = Map<u32, Int>(), by_product = Map<u32, Int>()
  for (author, product) in Set.of(
    List.filled_by(authors.size, i => (authors[i], timeline.products[i]))
  ) {
    by_reviewer.increment(author)
    by_product.increment(product)
  }

  (by_reviewer, by_product)
}

test "a shuffle keeps every reviewer's and every product's count" (seed: u32, size: u8, least: u8) {
  timeline = timeline_of(samples.crowded_shop(seed, 2 * Int(size), 4 * day), least: least)
  var rng = random.new(seed)
  history = Shuffler.new(timeline).shuffle(edit rng)
  expect distinct_counts(timeline, history) == distinct_counts(timeline, timeline.real)
}

// Some reviewers here have runs of several rows. Codes may be shared.
test "a shuffle is the plain version's" (seed: u32, size: u8, least: u8, codes: u8) {
  rows = samples.lopsided_shop(seed, 2 * Int(size), 4 * day)
  input = samples.records_of(rows)
  timeline = Timeline.new(input, Int.max_value(), 1 + u16(codes), least)
  var rng = random.new(seed), plain_rng = random.new(seed)
  history = Shuffler.new(timeline).shuffle(edit rng)
  expected = plain.History.new(rows, Int.max_value()).shuffled(least, edit plain_rng)
  expect reviews_in(input, timeline, history) == plain_reviews(expected)
  expect history.slots.map(slot => history.codes[slot])
    == timeline.products.map(product => timeline.codes.of_product[product])
}

fn ends_of(times: [Int], min_reviews: Size) -> List<Size> {
  rows = List.filled_by(times.size, i => Row { reviewer: "r{i}", product: "p{i}", time: times[i] })
  timeline_of(rows, least: min_reviews).period_ends
}

test "a period lasts a day, has enough reviews and doesn't split a tie" {
  expect ends_of([0, 1, day - 1, day, 2 * day], 1) == [3, 4, 5]
  expect ends_of([0, day, 2 * day, 3 * day, 4 * day], 2) == [2, 5]
  expect ends_of([0, day, day, 2 * day, 3 * day], 2) == [3, 5]
  expect ends_of([], 500) == [0]
}

test "the reviews of any 24 hours are in at most two periods" (hours: List<u8>, least: u8) {
  times = hours.map(count => 3600 * Int(count)).sorted()
  ends = ends_of(times, least % 8)
  for first, time in times {
    last = times.partition_point(other => other <= time + day) - 1
    expect ends.count(end => first < end <= last) <= 1
  }
}

test "reviewers stay in their own periods, and every order there is equally likely" {
  rows = List.filled_by(6, i => Row { reviewer: "r{i}", product: "p{i}", time: i / 3 * day })
  timeline = timeline_of(rows, least: 1)
  shuffler = Shuffler.new(timeline)
  var rng = random.new(1), seen = Map<List<u32>, Int>()
  for _ in 0..3600 {
    seen.increment(authors_in(timeline, shuffler.shuffle(edit rng)))
  }

  expect seen.size == 6 * 6
  for authors, count in seen {
    expect authors[..3].sorted() == authors_in(timeline, timeline.real)[..3].sorted()
    expect 60 < count < 140
  }
}

test "reviewers keep their times if a period spans two days, and otherwise products do" {
  span = each(2 * day - 1, 2 * day)
  input = samples.records_of([
    Row { reviewer: "ann", product: "hat", time: 0 },
    Row { reviewer: "bob", product: "mug", time: span },
  ])
  timeline = Timeline.new(input, 9)
  swapped = History { ..timeline.real, slots: timeline.real.slots.reversed() }
  (anns, bobs) = if span == 2 * day { (0, span) } else { (span, 0) }
  expect reviews_in(input, timeline, swapped) == [("ann", "mug", anns), ("bob", "hat", bobs)]
}

test "a shared code doesn't stop a swap, and a repeated product does" {
  rows = [
    Row { reviewer: "ann", product: "hat", time: 0 },
    Row { reviewer: "ann", product: "mug", time: 0 },
    Row { reviewer: "bob", product: "mug", time: 1 },
    Row { reviewer: "cat", product: "pen", time: 2 },
  ]
  timeline = timeline_of(rows, 1)
  shuffler = Shuffler.new(timeline)
  real = timeline.real
  var no_giants = GiantReviews()
  expect not shuffler.approve(real, edit no_giants, 0, 2)
  expect not shuffler.approve(real, edit no_giants, 2, 0)
  expect shuffler.approve(real, edit no_giants, 0, 3)
}

test "reviewers with runs of every length are shuffled as in the plain version" {
  set_time_limit(120s)
  var rng = random.new(1), plain_rng = random.new(2), rows = List<Row>()
  for reviewer, count in [400, 300, 200, 129, 128, 65, 64, 33, 33, 32, 17] + [3].repeat(300) {
    for product in rng.sample(samples.items(0, 900), count) {
      rows.push(Row { reviewer: "r{reviewer}", product, time: rng.below(day) })
    }
  }

  input = samples.records_of(rows)
  timeline = Timeline.new(input, Int.max_value(), each(no_code, 500))
  rng = random.new(2)
  history = Shuffler.new(timeline, giant_size: 300).shuffle(edit rng)
  expected = plain.History.new(rows, Int.max_value()).shuffled(500, edit plain_rng)
  expect reviews_in(input, timeline, history) == plain_reviews(expected)
}

test "a shuffle with a catalog is the plain version's, and keeps everyone's count in each pool" (
  seed: u32,
  size: u8,
  least: (u8, u8),
) {
  rows = samples.lopsided_shop(seed, 2 * Int(size), 4 * day)
  (input, listings) = (samples.records_of(rows), samples.random_catalog(seed, rows))
  (period_size, pool_size) = (least.0, 1 + least.1 % 40)
  timeline = Timeline.new(input, 9, no_code, period_size, samples.catalog_of(listings), pool_size)
  var rng = random.new(seed), plain_rng = random.new(seed)
  history = Shuffler.new(timeline).shuffle(edit rng)
  authors = authors_in(timeline, history).map(rank => "{input.name_of(timeline.reviewers[rank])}")
  real = plain.History.new(rows, 9, listings)
  expect reviews_in(input, timeline, history)
    == plain_reviews(real.shuffled(period_size, edit plain_rng, pool_size))

  pools = real.pools(period_size, pool_size)
  expect List.filled_by(pools.size, i => (pools[i], authors[i])).sorted()
    == List.filled_by(pools.size, i => (pools[i], real.reviews[i].reviewer)).sorted()
}
