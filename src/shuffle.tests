import ./codes { no_code }
import ./plain { Rules }
import ./samples { Row, day, records_of, reviews_in, timeline_of }

fn authors_in(timeline: Timeline, history: History) -> List<u32> {
  history.slots.map(slot => timeline.layout.owner(slot).rank)
}

fn plain_reviews(shop: plain.Shop) -> List<(Text, Text, Int)> {
  shop.reviews.map(row => (row.reviewer, row.product, row.time)).sorted()
}

// Returns how many different products each reviewer has, and how many different reviewers each
// product has. So a shuffle that repeats a review comes up short.
fn distinct_counts(timeline: Timeline, history: History) -> (Map<u32, Int>, Map<u32, Int>) {
  authors = authors_in(timeline, history)
  var by_reviewer = Map<u32, Int>(), by_product = Map<u32, Int>()
  for (author, product) in Set.of(
    List.filled_by(authors.size, i => (authors[i], timeline.products[i]))
  ) {
    by_reviewer.increment(author)
    by_product.increment(product)
  }

  (by_reviewer, by_product)
}

test "a shuffle keeps every reviewer's and every product's count" (seed: u32, size: u8, least: u8) {
  input = records_of(samples.crowded_shop(seed, 2 * Int(size), 4 * day))
  timeline = timeline_of(input, Rules { min_period_reviews: least })
  var rng = random.new(seed)
  history = Shuffler.new(timeline).shuffle(edit rng)
  expect distinct_counts(timeline, history) == distinct_counts(timeline, timeline.real)
}

// Some reviewers here have runs of several rows. Codes may be shared.
test "a shuffle is the plain version's" (seed: u32, size: u8, least: u8, codes: u8) {
  rows = samples.lopsided_shop(seed, 2 * Int(size), 4 * day)
  input = records_of(rows)
  rules = Rules { min_period_reviews: least }
  timeline = timeline_of(input, rules, max_codes: 1 + u16(codes))
  var rng = random.new(seed), plain_rng = random.new(seed)
  history = Shuffler.new(timeline).shuffle(edit rng)
  expected = plain.Shop.new(rows, Int.max_value()).shuffled(rules, edit plain_rng)
  expect reviews_in(input, timeline, history) == plain_reviews(expected)
  expect history.slots.map(slot => history.codes[slot])
    == timeline.products.map(product => timeline.codes.of_product[product])
}

test "reviewers stay in their own periods, and every order there is equally likely" {
  rows = List.filled_by(6, i => Row { reviewer: "r{i}", product: "p{i}", time: i / 3 * day })
  timeline = timeline_of(records_of(rows), Rules { min_period_reviews: 1 })
  shuffler = Shuffler.new(timeline)
  var rng = random.new(1), seen = Map<List<u32>, Int>()
  for _ in 0..3600 {
    seen.increment(authors_in(timeline, shuffler.shuffle(edit rng)))
  }

  expect seen.size == 6 * 6
  for authors, count in seen {
    expect authors[..3].sorted() == authors_in(timeline, timeline.real)[..3].sorted()
    expect 60 < count < 140
  }
}

test "a shared code doesn't stop a swap, and a repeated product does" {
  rows = [
    Row { reviewer: "ann", product: "hat", time: 0 },
    Row { reviewer: "ann", product: "mug", time: 0 },
    Row { reviewer: "bob", product: "mug", time: 1 },
    Row { reviewer: "cat", product: "pen", time: 2 },
  ]
  timeline = timeline_of(records_of(rows), Rules {}, max_codes: 1)
  shuffler = Shuffler.new(timeline)
  real = timeline.real
  var no_giants = GiantReviews()
  expect not shuffler.approve(real, edit no_giants, 0, 2)
  expect not shuffler.approve(real, edit no_giants, 2, 0)
  expect shuffler.approve(real, edit no_giants, 0, 3)
}

test "reviewers with runs of every length are shuffled as in the plain version" {
  set_time_limit(120s)
  var rng = random.new(1), plain_rng = random.new(2), rows = List<Row>()
  for reviewer, count in [400, 300, 200, 129, 128, 65, 64, 33, 33, 32, 17] + [3].repeat(300) {
    for product in rng.sample(samples.items(0, 900), count) {
      rows.push(Row { reviewer: "r{reviewer}", product, time: rng.below(day) })
    }
  }

  input = records_of(rows)
  timeline = timeline_of(input, Rules {}, max_codes: each(no_code, 500))
  rng = random.new(2)
  history = Shuffler.new(timeline, giant_size: 300).shuffle(edit rng)
  expected = plain.Shop.new(rows, Int.max_value()).shuffled(Rules {}, edit plain_rng)
  expect reviews_in(input, timeline, history) == plain_reviews(expected)
}

test "a shuffle with a catalog is the plain version's, and keeps everyone's count in each pool" (
  seed: u32,
  size: u8,
  least: (u8, u8, u8),
) {
  rows = samples.lopsided_shop(seed, 2 * Int(size), 4 * day)
  rules = Rules {
    bestseller_size: 9,
    min_period_reviews: least.0,
    catalog: samples.random_catalog(seed, rows),
    min_pool_reviews: 1 + least.1 % 40,
    min_pool_products: 1 + least.2 % 40,
  }

  input = records_of(rows)
  timeline = timeline_of(input, rules)
  var rng = random.new(seed), plain_rng = random.new(seed)
  history = Shuffler.new(timeline).shuffle(edit rng)
  authors = authors_in(timeline, history).map(rank => "{input.name_of(timeline.reviewers[rank])}")
  real = plain.Shop.new(rows, rules.bestseller_size, rules.catalog)
  expect reviews_in(input, timeline, history) == plain_reviews(real.shuffled(rules, edit plain_rng))

  pools = real.pools(rules)
  expect List.filled_by(pools.size, i => (pools[i], authors[i])).sorted()
    == List.filled_by(pools.size, i => (pools[i], real.reviews[i].reviewer)).sorted()
}
