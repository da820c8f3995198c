// Made-up records for the tests of several modules.
import random
import time
import ./catalog { Catalog }
import ./codes { Code, no_code }
import ./names { Hasher }
import ./pairs { Criteria }
import ./plain { Rules, Scored }
import ./reading
import ./records { Records }
import ./scoreboard { Pair }
import ./timeline { History, Sizes, Timeline }

pub data Row { reviewer: Text, product: Text, time: Int, stars: Int = 5 }

pub fn csv_of(rows: [Row]) -> Text {
  var text = "reviewer,product,time,rating\n"
  for row in rows {
    text.add("{row.reviewer},{row.product},{written_time(row.time)},{row.stars}\n")
  }

  text
}

fn written_time(seconds: Int) -> Text {
  if 100_000_000 <= seconds <= 9_999_999_999 { return "{seconds}" }
  time.format(Moment.from_seconds(seconds)).replace(".000Z", "Z")
}

pub fn parse(
  text: [u8],
  hasher: Hasher = Hasher.new(0),
  workers: Size = 2,
  piece_size: Size = reading.piece_bytes,
) -> Records {
  var at: Size = 0
  (all, _) = reading.read(hasher, none, piece_size, (edit into) => {
    count = min(into.size, text.size - at)
    into[..count].copy_from(text[at..at + count])
    at += count
    count
  })

  Records.new([all], workers)
}

pub fn records_of(rows: [Row]) -> Records {
  parse(csv_of(rows)) catch _ { panic("a sample is valid") }
}

// A row of a catalog.
pub data Listed { product: Text, category: Text = "", family: Text = "" }

pub fn catalog_csv(listings: [Listed]) -> Text {
  "product,category,family\n"
    + listings.map(row => "{row.product},{row.category},{row.family}\n").join("")
}

// It's none if there are no listings.
pub fn catalog_of(listings: [Listed]) -> Catalog? {
  if listings.is_empty() { return none }
  Catalog.parse(catalog_csv(listings)) catch _ { panic("a sample is valid") }
}

// Lists most of the rows' products, in a few categories with families across them.
pub fn random_catalog(seed: u32, rows: [Row]) -> List<Listed> {
  var rng = random.new(seed), listings = List<Listed>()
  (category_count, family_count) = (rng.between(1, 6), rng.between(1, 12))
  for product in Set.of(rows.map(row => row.product)) {
    if rng.chance(0.1) { continue }
    category = if rng.chance(0.9) { "c{rng.below(category_count)}" } else { "" }
    family = if rng.chance(0.3) { "f{rng.below(family_count)}" } else { "" }
    listings.push(Listed { product, category, family })
  }

  listings
}

// These two give the program the rules that the plain version has.
pub fn timeline_of(input: Records, rules: Rules, max_codes: Code = no_code) -> Timeline {
  sizes = Sizes {
    max_codes,
    min_period_reviews: rules.min_period_reviews,
    min_pool_reviews: rules.min_pool_reviews,
    min_pool_products: rules.min_pool_products,
  }

  Timeline.new(input, rules.bestseller_size, catalog_of(rules.catalog), sizes)
}

pub fn criteria_of(rules: Rules) -> Criteria {
  Criteria { window: rules.window, min_shared: rules.min_shared }
}

// The records' reviews, in order of time, product and reviewer.
pub fn rows_in(input: Records) -> List<Row> {
  var rows = List<Row>()
  for reviewer in 0..u32(input.reviewer_count) {
    for review in input.reviews_by(reviewer) {
      rows.push(Row {
        reviewer: input.name_of(reviewer),
        product: input.products.get(review.product),
        time: review.time,
        stars: review.stars,
      })
    }
  }

  rows.sorted_by(row => (row.time, row.product[..], row.reviewer[..]))
}

// Who reviewed what and when in a history, in order.
pub fn reviews_in(input: Records, timeline: Timeline, history: History) -> List<(Text, Text, Int)> {
  var reviews = List<(Text, Text, Int)>()
  for i, slot in history.slots {
    reviewer = input.name_of(timeline.reviewers[timeline.layout.owner(slot).rank])
    time = timeline.time_at(timeline.long_periods.place_in_time(u32(i), slot))
    reviews.push((reviewer, input.products.get(timeline.products[i]), time))
  }

  reviews.sorted()
}

// The pairs by name, in order.
pub fn named(found: [Pair], input: Records, timeline: Timeline) -> List<Scored> {
  scored = found.map(pair => {
    a = input.name_of(timeline.reviewers[pair.busier.rank])
    b = input.name_of(timeline.reviewers[pair.quieter.rank])
    Scored { first: min(a, b), second: max(a, b), score: pair.score }
  })

  scored.sorted_by(pair => (pair.first[..], pair.second[..]))
}

// A small, crowded shop, where overlaps, repeated reviews and equal times are common. Some
// reviewers and some products have far more reviews than others.
pub fn crowded_shop(seed: u32, row_count: Size, time_span: Int) -> List<Row> {
  var rng = random.new(seed), rows = List<Row>()
  for _ in 0..row_count {
    rows.push(Row {
      reviewer: "r{min(rng.below(24), rng.below(24))}",
      product: "p{min(rng.below(30), rng.below(30))}",
      time: rng.below(time_span),
      stars: rng.between(1, 5),
    })
  }

  rows
}

// A shop with more products, where a few reviewers write most of the reviews.
pub fn lopsided_shop(seed: u32, row_count: Size, time_span: Int) -> List<Row> {
  var rng = random.new(seed)
  List.filled_by(row_count, _ => Row {
    reviewer: "r{if rng.chance(0.6) { min(rng.below(4), rng.below(4)) } else { rng.below(60) }}",
    product: "p{rng.below(1 + rng.below(300))}",
    time: rng.below(time_span),
  })
}

pub const hour = 3600
pub const day = 24 * hour

// Ten days of honest shopping, with half of it on the fifth. Everyone reviews some of five
// bestsellers and some of 400 other products, in one sitting, and one in 100 is ten times as busy.
pub fn festival(seed: u32, shopper_count: Size) -> List<Row> {
  var rng = random.new(seed), rows = List<Row>()
  for shopper in 0..shopper_count {
    reviewer = "shopper{shopper}"
    start = if rng.chance(0.5) { 4 * day + rng.below(day) } else { rng.below(10 * day) }
    for _ in 0..3 {
      rows.push(Row { reviewer, product: "hit{rng.below(5)}", time: start + rng.below(hour) })
    }

    for _ in 0..rng.between(1, 5) * if shopper % 100 == 0 { 10 } else { 1 } {
      rows.push(Row {
        reviewer,
        product: "item{min(rng.below(400), rng.below(400))}",
        time: start + rng.below(hour),
        stars: rng.between(1, 5),
      })
    }
  }

  rows
}

// Up to two years of a small shop, of any shape. Each customer picks products by themselves, and
// reviews them in one sitting. Some come on one of a few busy days.
pub fn small_shop(seed: u32) -> List<Row> {
  var rng = random.new(seed), rows = List<Row>()
  (products, largest_order) = (items(0, rng.between(60, 120)), rng.between(15, 40))
  (day_count, busy_share) = (rng.between(90, 730), 0.4 * rng.float())
  busy_days = List.filled_by(rng.between(1, 5), _ => rng.below(day_count))
  for shopper in 0..rng.between(100, 300) {
    is_busy = rng.chance(busy_share)
    date = if is_busy { busy_days[rng.below(busy_days.size)] } else { rng.below(day_count) }
    start = date * day + rng.below(day)
    for product in rng.sample(products, rng.between(1, largest_order)) {
      rows.push(Row { reviewer: "shopper{shopper}", product, time: start + rng.below(hour) })
    }
  }

  rows
}

// Up to 20 days of 20,000 shoppers, who mostly write a few reviews in one sitting. They may pick
// evenly from the products, or favor some.
pub fn busy_shop(edit rng: random.Rng) -> List<Row> {
  (product_count, is_even, day_count) = (rng.between(100, 600), rng.chance(0.7), rng.between(1, 20))
  var rows = List<Row>(), start = 0
  for shopper in 0..20_000 {
    for i in 0..(2.0 / (rng.float() + 0.002).pow(0.6)).to_int_clamped(2, 99) {
      if i % 5 == 0 { start = rng.below(day_count * day) }
      product = rng.below(if is_even { product_count } else { 1 + rng.below(4 * product_count) })
      rows.push(Row {
        reviewer: "r{shopper}",
        product: "p{product}",
        time: start + rng.below(hour),
      })
    }
  }

  rows
}

// Members NAME0, NAME1 and so on each review all the products, within hours of each other, starting
// in the middle of the festival's rush.
pub fn ring(name: Str, member_count: Size, products: [Text]) -> List<Row> {
  var rows = List<Row>()
  for member in 0..member_count {
    for i, product in products {
      time = 4 * day + i * 5 * hour + member * 600
      rows.push(Row { reviewer: "{name}{member}", product, time })
    }
  }

  rows
}

pub fn items(first: Int, count: Size) -> List<Text> {
  List.filled_by(count, i => "item{first + i}")
}
