import ./plain { Rules, Scored }
import ./samples { Row, criteria_of, day, hour, timeline_of }

const usual = Criteria { window: 72 * hour, min_shared: 3 }

// Returns the links of anyone who isn't one of the festival's shoppers. Those have the odd link by
// chance, since each bar is only the best of 19 tries, but it takes six links to make a group.
fn added_links(rows: [Row]) -> List<(Text, Text)> {
  linked_names(rows).filter(((a, b)) => not (a.starts_with("shopper") and b.starts_with("shopper")))
}

fn linked_names(rows: [Row]) -> List<(Text, Text)> {
  input = samples.records_of(rows)
  named(input, find(input, Timeline.new(input, 100), usual, 19, 1))
    .map(((pair, _)) => (pair.first, pair.second))
}

// Returns each link with its bar.
fn named(input: Records, found: Links) -> List<(Scored, Int)> {
  found.all.map(link => {
    first = input.name_of(found.reviewers[link.first])
    second = input.name_of(found.reviewers[link.second])
    (Scored { first, second, score: link.score }, link.bar)
  })
}

test "a ring's pairs are linked, and none of them to a shopper" {
  rows = samples.festival(1, 600) + samples.ring("ring", 3, samples.items(300, 6))
  expect added_links(rows) == [("ring0", "ring1"), ("ring0", "ring2"), ("ring1", "ring2")]
}

test "a flash sale explains its buyers' overlap" {
  // Ninety people each review six of the same ten products in an hour, on an otherwise quiet day.
  var rows = samples.festival(1, 300), rng = random.new(2)
  for buyer in 0..90 {
    for product in rng.sample(samples.items(500, 10), 6) {
      rows.push(Row { reviewer: "buyer{buyer}", product, time: 20 * day + rng.below(hour) })
    }
  }

  expect added_links(rows) == []
}

test "a score that only ties with a shuffled one isn't a link" {
  // There's nobody to swap with, so every shuffle has the same pair.
  rows = samples.ring("pair", 2, samples.items(0, 5))
    + [Row { reviewer: "other", product: "x", time: 0 }]
  expect linked_names(rows) == []
}

// The burst comes before the festival or after it, and may score several times as much as the ring.
test "a burst of any strength doesn't hide the ring of another period" (seed: u32) {
  var rng = random.new(seed), rows = samples.festival(seed, 100)
  (start, products) = ([-9, 20][rng.below(2)] * day, samples.items(500, rng.between(6, 20)))
  for buyer in 0..rng.between(10, 19) {
    for product in rng.sample(products, products.size - rng.below(2)) {
      rows.push(Row { reviewer: "buyer{buyer}", product, time: start + rng.below(hour) })
    }
  }

  // The members' other reviews make them as busy as many bursts' buyers.
  rows.extend(samples.ring("ring", 3, samples.items(400, 5)))
  for i in 0..9 {
    rows.push(Row { reviewer: "ring{i % 3}", product: "own{i}", time: 0 })
  }

  // These end the festival's last period.
  for i in 0..50 {
    rows.push(Row { reviewer: "late{i}", product: "late{i}", time: 15 * day })
  }

  input = samples.records_of(rows)
  timeline = timeline_of(input, Rules { bestseller_size: 40, min_period_reviews: 50 })
  found = find(input, timeline, usual, 3, seed)
  names = named(input, found).map(((pair, _)) => "{pair.first} {pair.second}")
  expect ["ring0 ring1", "ring0 ring2", "ring1 ring2"].all(pair => names.has(pair))
}

// The shop is open for a day or more, and a few stray reviews shift where the later periods end.
test "a burst of up to a day doesn't hide another period's ring, wherever it falls" (seed: u32) {
  var rng = random.new(seed)
  shoppers = List.filled_by(100 * [1, 1, 2, 3][rng.below(4)], i => {
    Row { reviewer: "shopper{i}", product: "own{i}", time: 4 * day + i * day / 100 }
  })

  strays = List.filled_by(rng.between(1, 20), i => {
    Row { reviewer: "stray{i}", product: "stray{i}", time: 8 * day + rng.below(9 * day) }
  })

  // The members' other reviews make them as busy as the burst's buyers.
  var rows = shoppers + strays + samples.ring("ring", 3, samples.items(400, 4))
  for i in 0..36 {
    rows.push(Row { reviewer: "ring{i % 3}", product: "other{i}", time: 4 * day })
  }

  (start, length) = ([-9, 20][rng.below(2)] * day, rng.between(1, day))
  for buyer in 0..rng.between(5, 20) {
    time = start + rng.between(0, length)
    for product in rng.sample(samples.items(500, 20), rng.between(12, 20)) {
      rows.push(Row { reviewer: "buyer{buyer}", product, time })
    }
  }

  input = samples.records_of(rows)
  timeline = timeline_of(input, Rules { bestseller_size: 40, min_period_reviews: 50 })
  found = find(input, timeline, usual, 3, seed)
  names = named(input, found).map(((pair, _)) => "{pair.first} {pair.second}")
  expect ["ring0 ring1", "ring0 ring2", "ring1 ring2"].all(pair => names.has(pair))
}

fn expect_plain_links(
  rows: [Row],
  rules: Rules,
  shuffles: ShuffleCount,
  seed: Int,
  limits: Limits = Limits {},
) -> Size {
  input = samples.records_of(rows)
  (timeline, criteria) = (timeline_of(input, rules), criteria_of(rules))
  found = named(input, find(input, timeline, criteria, shuffles, seed, limits: limits))
  expect found == plain.links(rows, rules, shuffles, seed)
  found.size
}

test "a crowded shop has the plain version's links" (seed: u32, size: u8, a: u8, b: u8, c: u8) {
  rules = Rules { window: 1 + a % 24, min_shared: 2 + b % 4, bestseller_size: 25 - Int(c % 24) }
  _ = expect_plain_links(samples.crowded_shop(seed, size, 20), rules, 1 + seed % 3, seed)
}

// Times are whole days, so that periods often tie for a pair's points, and pairs with their bars.
test "a shop with many periods has the plain version's links, by either search" (
  seed: u32,
  size: u8,
  settings: (u8, u8, u8),
  most: u8,
) {
  (a, b, c) = settings
  rows = samples.crowded_shop(seed, 60 + Int(size), 1 + a % 12)
    .map(row => Row { ..row, time: row.time * day })
  rules = Rules {
    window: (1 + b % 6) * day,
    min_shared: 2 + seed % 2,
    bestseller_size: 99,
    min_period_reviews: 1 + c % 40,
  }

  limits = Limits { max_count: u16(most % 48), first_shortlist_size: 1, max_shortlist_size: 16 }
  _ = expect_plain_links(rows, rules, 1 + seed % 3, seed, limits)
}

test "a shop with a catalog has the plain version's links, by either search" (
  seed: u32,
  size: u8,
  settings: (u8, u8, u8),
  most: u8,
) {
  (a, b, c) = settings
  rows = samples.crowded_shop(seed, 100 + Int(size), 1 + a % 6)
    .map(row => Row { ..row, time: row.time * day })
  rules = Rules {
    window: (1 + b % 6) * day,
    min_shared: 2 + seed % 2,
    bestseller_size: 10 + seed % 16,
    min_period_reviews: 1 + c % 80,
    catalog: samples.random_catalog(seed, rows),
    min_pool_reviews: 1 + seed / 16 % 24,
    min_pool_products: 1 + seed / 16 % 24,
  }

  limits = Limits { max_count: u16(most % 48), first_shortlist_size: 1, max_shortlist_size: 16 }
  _ = expect_plain_links(rows, rules, 1 + seed % 3, seed, limits)
}

test "a festival has the plain version's links" {
  set_time_limit(120s)
  rows = samples.festival(1, 600) + samples.ring("ring", 5, samples.items(300, 6))
  rules = Rules { window: 72 * hour, min_shared: each(2, 3), bestseller_size: each(100, 9999) }
  expect expect_plain_links(rows, rules, 2, 7) >= 10
}

test "a shop that's searched by crowds has the plain version's links" {
  rows = List.filled_by(40 * 20, i => Row {
    reviewer: "r{i / 20}",
    product: "p{i % 20}",
    time: i * day,
  })
    + samples.ring("other", 99, ["other"])
    + samples.ring("ring", 3, samples.items(0, 4))
  rules = Rules { window: day, min_shared: 3, bestseller_size: 999 }
  expect expect_plain_links(rows, rules, 3, 1) == 3
}

test "the links are the same wherever the search by codes gives up" (
  seed: u32,
  size: u8,
  most: u8,
) {
  rows =
    samples.crowded_shop(seed, 100 + Int(size), 20) + samples.ring("ring", 4, samples.items(0, 5))
  rules = Rules { window: hour, min_shared: 2 + seed % 2, bestseller_size: 99 }
  limits = Limits { max_count: 4 + u16(most % 24), first_shortlist_size: 1, max_shortlist_size: 2 }
  _ = expect_plain_links(rows, rules, 2, seed, limits)
}

test "if the real search gives up partway, each pair is still linked, and only once" {
  // In the real history alone, the codes find one ring and then meet too many prefixes of `late`.
  // The other ring's products are rarer, so it's left to the crowds.
  var rows =
    samples.ring("ring", 3, samples.items(0, 6)) + samples.ring("rare", 3, samples.items(10, 6))
  for i in 0..200 {
    rows.push(Row { reviewer: "fan{i}", product: "item{i % 6}", time: 9 * day + i * hour })
  }

  for i in 0..20 {
    for product in ["item0", "item1", "late"] {
      rows.push(Row { reviewer: "slow{i}", product, time: (30 + i) * day })
    }
  }

  rules = Rules { window: hour, min_shared: 3, bestseller_size: 999 }
  limits = Limits { max_count: 19, first_shortlist_size: 1, max_shortlist_size: 1 }
  expect expect_plain_links(rows, rules, 2, 1, limits) == 6
}

// In a test, `find` finishes each job before it starts the next. On real cores they overlap.
test "the links don't depend on the order in which jobs finish" (seed: u32, size: u8, most: u8) {
  // The shop is open for 20 seconds, or for up to a week.
  shop = samples.crowded_shop(seed, 100 + Int(size), 20)
  rows = shop.map(row => Row { ..row, time: row.time + row.time % (1 + seed % 7) * day })
    + samples.ring("ring", 4, samples.items(0, 5))
  rules = Rules {
    window: each(hour, 3 * day),
    min_shared: 3,
    bestseller_size: 99,
    min_period_reviews: each(500, 10),
  }

  input = samples.records_of(rows)
  (timeline, criteria) = (timeline_of(input, rules), criteria_of(rules))
  (shuffler, limits) = (Shuffler.new(timeline), Limits { max_count: 8 + u16(most % 32) })
  var agenda = Agenda.new(timeline, 5), running = List<Job>(), rng = random.new(seed)
  loop {
    while running.size < 4 and agenda.next() is some(job) { running.push(job) }
    if running.is_empty() { break }
    job = running.swap_remove(rng.below(running.size))
    agenda.finish(run(shuffler, criteria, seed, limits, job))
  }

  expect named(input, numbered(agenda.linked(), agenda.board, input, timeline))
    == plain.links(rows, rules, 5, seed)
}
