import ./plain { Rules, Scored }
import ./samples { Row, day, hour }

const usual = Criteria { window: 72 * hour, min_shared: 3 }

// Returns the links of anyone who isn't one of the festival's shoppers. Those have the odd link by
// chance, since each bar is only the best of 19 tries, but it takes six links to make a group.
fn added_links(rows: [Row]) -> List<(Text, Text)> {
  linked_names(rows).filter(((a, b)) => not (a.starts_with("shopper") and b.starts_with("shopper")))
}

fn linked_names(rows: [Row]) -> List<(Text, Text)> {
  input = samples.records_of(rows)
  named(input, find(input, Timeline.new(input, 100), usual, 19, 1))
    .map(((pair, _)) => (pair.first, pair.second))
}

// Returns each link with its bar.
fn named(input: Records, found: Links) -> List<(Scored, Int)> {
  found.all.map(link => {
    first = input.name_of(found.reviewers[link.first])
    second = input.name_of(found.reviewers[link.second])
    (Scored { first, second, score: link.score }, link.bar)
  })
}

test "a ring's pairs are linked, and none of them to a shopper" {
  rows = samples.festival(1, 600) + samples.ring("ring", 3, samples.items(300, 6))
  expect added_links(rows) == [("ring0", "ring1"), ("ring0", "ring2"), ("ring1", "ring2")]
}

test "a flash sale explains its buyers' overlap" {
  // Ninety people each review six of the same ten products in an hour, on an otherwise quiet day.
  var rows = samples.festival(1, 300), rng = random.new(2)
  for buyer in 0..90 {
    for product in rng.sample(samples.items(500, 10), 6) {
      rows.push(Row { reviewer: "buyer{buyer}", product, time: 20 * day + rng.below(hour) })
    }
  }

  expect added_links(rows) == []
}

test "a score that only ties with a shuffled one isn't a link" {
  // There's nobody to swap with, so every shuffle has the same pair.
  rows = samples.ring("pair", 2, samples.items(0, 5))
    + [Row { reviewer: "other", product: "x", time: 0 }]
  expect linked_names(rows) == []
}

fn expect_plain_links(
  rows: [Row],
  rules: Rules,
  shuffles: ShuffleCount,
  seed: Int,
  limits: Limits = Limits {},
) -> Size {
  input = samples.records_of(rows)
  criteria = Criteria { window: rules.window, min_shared: rules.min_shared }
  timeline = Timeline.new(input, rules.bestseller_size)
  found = named(input, find(input, timeline, criteria, shuffles, seed, limits: limits))
  expect found == plain.links(rows, rules, shuffles, seed)
  found.size
}

test "a crowded shop has the plain version's links" (seed: u32, size: u8, a: u8, b: u8, c: u8) {
  rules = Rules { window: 1 + a % 24, min_shared: 2 + b % 4, bestseller_size: 25 - Int(c % 24) }
  _ = expect_plain_links(samples.crowded_shop(seed, size, 20), rules, 1 + seed % 3, seed)
}

test "a festival has the plain version's links" {
  set_time_limit(120s)
  rows = samples.festival(1, 600) + samples.ring("ring", 5, samples.items(300, 6))
  rules = Rules { window: 72 * hour, min_shared: each(2, 3), bestseller_size: each(100, 9999) }
  expect expect_plain_links(rows, rules, 2, 7) >= 10
}

test "a shop that's searched by crowds has the plain version's links" {
  rows = List.filled_by(40 * 20, i => Row {
    reviewer: "r{i / 20}",
    product: "p{i % 20}",
    time: i * day,
  })
    + samples.ring("other", 99, ["other"])
    + samples.ring("ring", 3, samples.items(0, 4))
  rules = Rules { window: day, min_shared: 3, bestseller_size: 999 }
  expect expect_plain_links(rows, rules, 3, 1) == 3
}

test "the links are the same wherever the search by codes gives up" (
  seed: u32,
  size: u8,
  most: u8,
) {
  rows =
    samples.crowded_shop(seed, 100 + Int(size), 20) + samples.ring("ring", 4, samples.items(0, 5))
  rules = Rules { window: hour, min_shared: 2 + seed % 2, bestseller_size: 99 }
  limits = Limits { max_count: 4 + u16(most % 24), first_shortlist_size: 1, max_shortlist_size: 2 }
  _ = expect_plain_links(rows, rules, 2, seed, limits)
}

test "if the real search gives up partway, each pair is still linked, and only once" {
  // In the real history alone, the codes find one ring and then meet too many prefixes of `late`.
  // The other ring's products are rarer, so it's left to the crowds.
  var rows =
    samples.ring("ring", 3, samples.items(0, 6)) + samples.ring("rare", 3, samples.items(10, 6))
  for i in 0..200 {
    rows.push(Row { reviewer: "fan{i}", product: "item{i % 6}", time: 9 * day + i * hour })
  }

  for i in 0..20 {
    for product in ["item0", "item1", "late"] {
      rows.push(Row { reviewer: "slow{i}", product, time: (30 + i) * day })
    }
  }

  rules = Rules { window: hour, min_shared: 3, bestseller_size: 999 }
  limits = Limits { max_count: 19, first_shortlist_size: 1, max_shortlist_size: 1 }
  expect expect_plain_links(rows, rules, 2, 1, limits) == 6
}

// In a test, `find` finishes each job before it starts the next. On real cores they overlap.
test "the links don't depend on the order in which jobs finish" (seed: u32, size: u8, most: u8) {
  rows =
    samples.crowded_shop(seed, 100 + Int(size), 20) + samples.ring("ring", 4, samples.items(0, 5))
  input = samples.records_of(rows)
  timeline = Timeline.new(input, 99)
  criteria = Criteria { window: hour, min_shared: 3 }
  (shuffler, limits) = (Shuffler.new(timeline), Limits { max_count: 8 + u16(most % 32) })
  var agenda = Agenda { shuffles: 5 }, running = List<Job>(), rng = random.new(seed)
  loop {
    while running.size < 4 and agenda.next() is some(job) { running.push(job) }
    if running.is_empty() { break }
    job = running.swap_remove(rng.below(running.size))
    agenda.finish(run(shuffler, criteria, seed, limits, job))
  }

  expect named(input, numbered(agenda.linked(), agenda.board.bars, input, timeline))
    == plain.links(rows, Rules { window: hour, min_shared: 3, bestseller_size: 99 }, 5, seed)
}
