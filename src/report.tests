import random
import ./names { Hasher }
import ./plain { Rules, Scored }
import ./samples { Listed, Row, day, hour }

const usual = Settings {
  window_seconds: 72 * hour,
  bestseller_size: 75,
  min_shared: 3,
  min_links: 3,
  shuffles: 19,
  seed: 1,
  all_links: false,
}

fn report_on(rows: [Row], settings: Settings = usual) -> Report {
  build(samples.records_of(rows), settings)
}

fn names_in(report: Report) -> List<List<Text>> {
  report.groups.map(group => group.members.map(member => member.reviewer))
}

test "two rings are found in a festival, and nobody else is" {
  rings = samples.ring("a", 4, samples.items(300, 7)) + samples.ring("b", 5, samples.items(306, 7))
  expect names_in(report_on(samples.festival(1, 600) + rings))
    == [["b0", "b1", "b2", "b3", "b4"], ["a0", "a1", "a2", "a3"]]
}

test "an honest festival has no groups" {
  expect report_on(samples.festival(each(1, 2, 3), 600)).groups == []
}

// A bar is only the best of 19 tries, so the odd group is chance, and the seeds are fixed.
test "at most one small, honest shop in 20 has a group, with a catalog or without" {
  set_time_limit(120s)
  var accused = List<u32>()
  for seed in 0..u32(60) {
    rows = samples.small_shop(seed)
    listings: List<Listed> = if seed % 2 == 0 { [] } else { samples.random_catalog(seed, rows) }
    report = build(samples.records_of(rows), usual, samples.catalog_of(listings))
    if not report.groups.is_empty() { accused.push(seed) }
  }

  expect accused.size <= 3
}

test "people who review the same bestsellers in step aren't a group" {
  hits = List.filled_by(5, i => "hit{i}")
  rows = samples.festival(1, 600) + samples.ring("fan", 6, hits + samples.items(300, 2))
  expect report_on(rows).groups == []
}

test "reviewing bestsellers as well doesn't hide a ring" {
  hits = List.filled_by(5, i => "hit{i}")
  rows = samples.festival(1, 600) + samples.ring("a", 4, samples.items(300, 7) + hits)
  expect names_in(report_on(rows)) == [["a0", "a1", "a2", "a3"]]
}

test "the same rare products, weeks apart, aren't evidence" {
  var rows = samples.festival(1, 600)
  for member in 0..4 {
    for product in samples.items(300, 7) {
      rows.push(Row { reviewer: "a{member}", product, time: member * 14 * day })
    }
  }

  expect report_on(rows).groups == []
}

test "a product's rating is given without each group, and without them all" {
  rows = samples.festival(1, 600)
    + samples.ring("a", 5, ["both", "only a"] + samples.items(300, 5))
    + samples.ring("b", 4, ["both"] + samples.items(310, 6))
    + [Row { reviewer: "honest", product: "both", time: 0, stars: 1 }]
  products = report_on(rows).groups[0].products
  expect products[0] == Impact {
    product: "both",
    is_bestseller: false,
    first_by_group: Moment.from_seconds(4 * day),
    last_by_group: Moment.from_seconds(4 * day + 2400),
    overall: Rating { review_count: 10, average: 4.60 },
    by_group: Rating { review_count: 5, average: 5.00 },
    without_group: Rating { review_count: 5, average: 4.20 },
    without_any_group: Rating { review_count: 1, average: 1.00 },
  }

  expect products[6].product == "only a"
    and products[6].without_group == Rating { review_count: 0, average: none }
}

// Holds a report against the rules, going only by the records.
fn expect_sound(input: Records, report: Report) {
  settings = report.settings
  var products_of = Map<Text, Set<Text>>(), popularity = Map<Text, Int>()
  for row in samples.rows_in(input) {
    products_of.get_or_insert(row.reviewer, Set()).add(row.product)
    popularity.increment(row.product)
  }

  for group in report.groups {
    names = group.members.map(member => member.reviewer)
    for member in group.members {
      partners = Set.of(member.links.map(link => link.partner))
      expect partners.size
        == if settings.all_links { member.link_count } else { settings.min_links }
      expect partners.size >= settings.min_links and not partners.has(member.reviewer)
      for link in member.links {
        own = products_of.get(member.reviewer) else panic("that's a reviewer")
        other = products_of.get(link.partner) else panic("that's a reviewer")
        counted = link.shared.filter(shared => shared.points > 0)
        expect names.has(link.partner)
        expect link.shared.map(shared => shared.product) == own.intersection(other).keys().sorted()
        expect counted.sum(shared => shared.points) == link.score and link.score > link.bar
        expect counted.size >= settings.min_shared
        expect counted.all(
          shared => (popularity.get(shared.product) else 0) < settings.bestseller_size
        )
      }
    }
  }
}

fn plain_rating(rows: [Row]) -> Rating {
  stars = rows.sum(row => row.stars)
  if rows.is_empty() { return Rating { review_count: 0, average: none } }
  hundredths = 100 * stars / rows.size + Int(2 * (100 * stars % rows.size) >= rows.size)
  Rating { review_count: rows.size, average: Average.units(hundredths) }
}

// Works out each rating again, from the rows as they were given.
fn expect_plain_ratings(rows: [Row], report: Report) {
  counted = plain.latest(rows)
  everyone = names_in(report).flat_map(names => names)
  for group in report.groups {
    names = group.members.map(member => member.reviewer)
    reviewed = counted.filter(row => names.has(row.reviewer)).map(row => row.product)
    expect group.products.map(impact => impact.product).sorted() == Set.of(reviewed).keys().sorted()
    for impact in group.products {
      all = counted.filter(row => row.product == impact.product)
      expect impact.overall == plain_rating(all)
      expect impact.by_group == plain_rating(all.filter(row => names.has(row.reviewer)))
      expect impact.without_group == plain_rating(all.filter(row => not names.has(row.reviewer)))
      expect impact.without_any_group
        == plain_rating(all.filter(row => not everyone.has(row.reviewer)))
    }
  }
}

test "ratings are those of the reviews that count, when many were replaced" (seed: u32) {
  var rng = random.new(seed)
  rings = samples.ring("a", 4, ["hit0", "both"] + samples.items(300, 8))
    + samples.ring("b", 4, ["both"] + samples.items(320, 9))
  first_drafts = samples.festival(1, 150) + rings
  var rows = first_drafts.flat_map(row => List.filled_by(1 + rng.below(2), _ => {
    Row { ..row, time: row.time + rng.below(2), stars: rng.between(1, 5) }
  }))

  rng.shuffle(edit rows)
  input = samples.parse(samples.csv_of(rows), Hasher.new(seed), 1 + seed % 5)
  report = build(input, Settings { ..usual, bestseller_size: 40, shuffles: 2 })
  expect report.groups.size >= 2
  expect_plain_ratings(rows, report)
}

test "every member's evidence stands up" (seed: u32, size: u8, all_links: Bool) {
  products = List.filled_by(4 + size % 9, i => "p{i * 3}")
  rows = samples.crowded_shop(seed, size, 9 * day) + samples.ring("ring", 3 + size % 4, products)
  input = samples.records_of(rows)
  settings = Settings { ..usual, bestseller_size: 12, min_links: 2, shuffles: 1, seed, all_links }
  expect_sound(input, build(input, settings))
}

test "a large ring's evidence stands up" {
  products = ["hit0"] + samples.items(300, 20)
  input = samples.records_of(samples.festival(1, 600) + samples.ring("a", 12, products))
  report = build(input, Settings { ..usual, all_links: each(false, true) })
  expect report.groups.map(group => group.link_count) == [12 * 11 / 2]
  expect_sound(input, report)
}

// What two reviewers share, worked out from the rows that count.
fn plain_shared(counted: [Row], shop: plain.Shop, names: [Text], window: Int) -> List<Shared> {
  gaps = counted.group_by(row => copy row.product).filter_map((product, reviews) => {
    [own, other] = reviews.filter(row => names.has(row.reviewer)) else return none
    (product, (own.time - other.time).abs())
  })

  shop.earned(gaps, window).sorted_by(earned => earned.product[..]).map(earned => {
    rule = if earned.points < earned.full_points { earned.rule } else { "" }
    Shared {
      product: earned.product,
      gap_seconds: earned.gap,
      points: earned.points,
      lowered_by: Cause.from_name(rule),
      also_in: if rule == "category" { shop.product(earned.product).category } else { none },
    }
  })
}

// `inside` has the links within their group, each with its bar.
fn plain_member(
  name: Str,
  inside: [(Scored, Int)],
  counted: [Row],
  shop: plain.Shop,
  settings: Settings,
) -> Member {
  own = inside
    .filter(((pair, _)) => pair.first == name or pair.second == name)
    .sorted_by(((pair, _)) => -pair.score)
  shown = own.first_items(if settings.all_links { own.size } else { settings.min_links })
  Member {
    reviewer: name,
    review_count: counted.count(row => row.reviewer == name),
    link_count: own.size,
    links: shown.map(((pair, bar)) => Evidence {
      partner: if pair.first == name { pair.second } else { pair.first },
      score: pair.score,
      bar,
      shared: plain_shared(counted, shop, [pair.first, pair.second], settings.window_seconds),
    }),
  }
}

// Works out all that a report says about its groups again, apart from the ratings.
fn expect_plain_findings(
  rows: [Row],
  report: Report,
  catalog: [Listed] = [],
  cleared_names: [Text] = [],
) {
  (settings, counted) = (report.settings, plain.latest(rows))
  rules = Rules {
    window: settings.window_seconds,
    min_shared: settings.min_shared,
    bestseller_size: settings.bestseller_size,
    catalog,
  }

  shop = plain.Shop.new(rows, rules.bestseller_size, catalog)
  all_links = plain.links(rows, rules, settings.shuffles, settings.seed)
  expect report.link_count == all_links.size
  expect names_in(report).sorted()
    == plain.groups(all_links.map(((pair, _)) => pair), settings.min_links, cleared_names)

  var totals = List<Int>()
  for group in report.groups {
    names = group.members.map(member => member.reviewer).sorted()
    inside = all_links.filter(((pair, _)) => names.has(pair.first) and names.has(pair.second))
    totals.push(inside.sum(((pair, _)) => pair.score))
    expect group.link_count == inside.size
    expect group.members == names.map(name => plain_member(name, inside, counted, shop, settings))
    for impact in group.products {
      all = counted.filter(row => row.product == impact.product)
      times = all.filter(row => names.has(row.reviewer)).map(row => row.time)
      expect impact.is_bestseller == (all.size >= settings.bestseller_size)
      expect times.min() == impact.first_by_group.seconds()
      expect times.max() == impact.last_by_group.seconds()
    }
  }

  expect totals.reversed().is_sorted()
}

test "a report says what the plain version does" (seed: u32, shuffles: u8, all_links: Bool) {
  // One ring has more links, and the other has stronger ones.
  var rng = random.new(seed)
  rings = samples.ring("a", 5, ["hit0"] + samples.items(400, 6))
    + samples.ring("b", 4, ["hit1"] + samples.items(410, 16))
  rows =
    samples.festival(seed, 80) + rings.map(row => Row { ..row, time: row.time + rng.below(hour) })
  counted = plain.latest(rows)
  sizes = counted.group_by(row => copy row.product).map((_, reviews) => reviews.size)

  // This is just enough to make the first ring's hit a bestseller.
  bestseller_size = counted.count(row => row.product == "hit0")
  settings = Settings { ..usual, bestseller_size, shuffles: 1 + shuffles % 4, seed, all_links }
  report = report_on(rows, settings)
  expect report.settings == settings and not report.groups.is_empty()
  expect (report.review_count, report.replaced_count) == (counted.size, rows.size - counted.size)
  expect report.reviewer_count == 80 + 5 + 4 and report.product_count == sizes.size
  expect report.bestseller_count == sizes.count(size => size >= bestseller_size)
  expect_plain_findings(rows, report)
}

test "a report with a catalog says what the plain version does, in any order of its rows" (
  seed: u32,
) {
  var rng = random.new(seed)
  ring = samples.ring("a", 4, ["hit0", "hit1"] + samples.items(0, 8) + samples.items(400, 12))
  rows =
    samples.festival(seed, 80) + ring.map(row => Row { ..row, time: row.time + rng.below(hour) })
  var listings = samples.random_catalog(seed, rows)
  settings = Settings { ..usual, bestseller_size: 20, shuffles: 2, seed }
  input = samples.records_of(rows)
  report = build(input, settings, samples.catalog_of(listings))
  expect report.catalog_count == listings.size and not report.groups.is_empty()
  expect_sound(input, report)
  expect_plain_findings(rows, report, listings)

  rng.shuffle(edit listings)
  expect build(input, settings, samples.catalog_of(listings + listings.first_items(9))) == report
}

// The large ring's products are unlisted, or in categories that are too small to be pools. It may
// write more or fewer reviews than a pool needs, and the other ring scores less than it does.
test "a ring outside the large categories hides neither itself nor another ring" (seed: u32) {
  var rng = random.new(seed)
  (stock, targets) = (samples.items(0, 300), samples.items(1000, rng.between(8, 12)))
  listings = stock.map(product => Listed { product, category: "stock" })
    + targets.first_items(rng.below(targets.size))
      .map(product => Listed { product, category: "niche of {product}" })
  large = samples.ring("a", rng.between(4, 70), targets)
  small = samples.ring("b", 4, samples.items(2000, 6))
  shoppers = List.filled_by(4000, i => Row { reviewer: "s{i}", product: stock[i % 300], time: 0 })
  rows = (large + small + shoppers).map(row => Row { ..row, time: rng.below(hour) })

  settings = Settings { ..usual, shuffles: 2, seed }
  report = build(samples.records_of(rows), settings, samples.catalog_of(listings))
  expect names_in(report).sorted()
    == [large, small].map(ring => Set.of(ring.map(row => row.reviewer)).keys().sorted())
}

fn cleared_of(names: [Text]) -> Cleared {
  Cleared.parse("reviewer\n{names.join("\n")}") catch _ { panic("a sample is valid") }
}

// Three rings in a festival. An account in both of the first two joins them, and another hangs on
// to the third.
fn tangled_rings(seed: u32) -> List<Row> {
  var rng = random.new(seed)
  rings = samples.ring("a", rng.between(3, 6), samples.items(400, 8))
    + samples.ring("b", rng.between(3, 6), samples.items(410, 8))
    + samples.ring("c", rng.between(4, 6), ["hit0"] + samples.items(420, 9))
    + samples.ring("bridge", 1, samples.items(400, 8))
    + samples.ring("bridge", 1, samples.items(410, 8))
    + samples.ring("hanger", 1, samples.items(420, 4))
  samples.festival(seed, 80) + rings.map(row => Row { ..row, time: row.time + rng.below(hour) })
}

fn some_reviewers(seed: u32, rows: [Row]) -> List<Text> {
  var rng = random.stream(seed, 1), names = List<Text>()
  for name in Set.of(rows.map(row => row.reviewer)) {
    if rng.chance(0.3) { names.push(name) }
  }

  names
}

test "a report with a cleared list says what the plain version does, in any order of its rows" (
  seed: u32,
  all_links: Bool,
  has_catalog: Bool,
) {
  rows = tangled_rings(seed)
  names = some_reviewers(seed, rows)
  listings: List<Listed> = if has_catalog { samples.random_catalog(seed, rows) } else { [] }
  settings = Settings {
    ..usual,
    bestseller_size: 20,
    min_links: 2 + seed % 2,
    shuffles: 2,
    seed,
    all_links,
  }

  (input, listed) = (samples.records_of(rows), samples.catalog_of(listings))
  report = build(input, settings, listed, cleared_of(names))
  expect report.cleared_count == names.size
  expect_sound(input, report)
  expect_plain_findings(rows, report, listings, names)
  expect_plain_ratings(rows, report)
  expect build(input, settings, listed, cleared_of(names.reversed() + names + ["zoe"])) == report
}

fn links_in(report: Report) -> List<(Text, Evidence)> {
  members = report.groups.flat_map(group => group.members)
  members.flat_map(member => member.links.map(link => (member.reviewer, link)))
}

test "clearing accounts accuses nobody new, and changes no link or count" (seed: u32) {
  rows = tangled_rings(seed)
  (input, names) = (samples.records_of(rows), some_reviewers(seed, rows))
  settings = Settings { ..usual, bestseller_size: 20, shuffles: 2, seed, all_links: true }
  before = build(input, settings)
  after = build(input, settings, cleared: cleared_of(names))
  expect not before.groups.is_empty()
  expect Report { ..after, cleared_count: none, groups: before.groups } == before

  earlier_links = links_in(before)
  for (member, link) in links_in(after) {
    expect not names.has(member) and not names.has(link.partner)
    expect earlier_links.has((member, link))
  }

  expect build(input, settings, cleared: cleared_of([])) == Report { ..before, cleared_count: 0 }
}
