import ./samples { Row }

const day = 86_400

fn timeline_of(rows: [Row]) -> Timeline { Timeline.new(samples.records_of(rows), Int.max_value()) }

// Returns how many different products each reviewer has, and how many different reviewers each
// product has. So a shuffle that repeats a review comes up short.
fn distinct_counts(timeline: Timeline, authors: [u32]) -> (Map<u32, Int>, Map<u32, Int>) {
  var by_reviewer = Map<u32, Int>(), by_product = Map<u32, Int>()
  for (author, product) in Set.of(
    List.filled_by(authors.size, i => (authors[i], timeline.products[i]))
  ) {
    by_reviewer.increment(author)
    by_product.increment(product)
  }

  (by_reviewer, by_product)
}

test "a shuffle keeps every reviewer's and every product's count" (seed: u32, size: u8, least: u8) {
  timeline = timeline_of(samples.crowded_shop(seed, 2 * Int(size), 4 * day))
  var rng = random.new(seed)
  authors = shuffled_authors(timeline, Periods.new(timeline.times, least), edit rng)
  expect distinct_counts(timeline, authors) == distinct_counts(timeline, timeline.authors)
}

test "a period lasts a day, has enough reviews and doesn't split a tie" {
  expect Periods.new([0, 1, day - 1, day, 2 * day], 1).ends == [3, 4, 5]
  expect Periods.new([0, day, 2 * day, 3 * day, 4 * day], 2).ends == [2, 5]
  expect Periods.new([0, day, day, 2 * day, 3 * day], 2).ends == [3, 5]
  expect Periods.new([day, 0], 1).reviews == [1, 0]
  expect Periods.new([]).ends == [0]
}

test "reviewers stay in their own periods, and every order there is equally likely" {
  timeline = timeline_of(List.filled_by(6, i => Row {
    reviewer: "r{i}",
    product: "p{i}",
    time: i / 3 * day,
  }))

  periods = Periods.new(timeline.times, 1)
  var rng = random.new(1), seen = Map<List<u32>, Int>()
  for _ in 0..3600 {
    seen.increment(shuffled_authors(timeline, periods, edit rng))
  }

  expect seen.size == 6 * 6
  for authors, count in seen {
    expect authors[..3].sorted() == [0, 1, 2] and 60 < count < 140
  }
}

test "a false alarm from the filter doesn't stop a swap, and a repeated product does" {
  timeline = timeline_of([
    Row { reviewer: "ann", product: "hat", time: 0 },
    Row { reviewer: "ann", product: "mug", time: 0 },
    Row { reviewer: "bob", product: "mug", time: 1 },
    Row { reviewer: "cat", product: "pen", time: 0 },
  ])
  var authors = copy timeline.authors, seen = Seen { words: [0xffff_ffff_ffff_ffff] }
  swap_if_allowed(timeline, edit authors, edit seen, 0, 2)
  swap_if_allowed(timeline, edit authors, edit seen, 2, 0)
  expect authors == [0, 0, 1, 2]
  swap_if_allowed(timeline, edit authors, edit seen, 0, 3)
  expect authors == [2, 0, 1, 0]
}
