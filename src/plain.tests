// The plainest way to read rows and find links, for tests to compare the program with. It works on
// names, and calls nothing that it checks.
import csv
import random
import time
import ./samples { Listed, Row, day }
import ./sheet { BadInput }

// The names are in order.
pub data Scored { first: Text, second: Text, score: Int }

pub data Rules {
  window: Int = 3 * day,
  min_shared: Int = 3,
  bestseller_size: Int = Int.max_value(),
  min_period_reviews: Int = 500,
  catalog: List<Listed> = [],
  min_pool_reviews: Int = 500,
  min_pool_products: Int = 500,
}

// Reads the whole text with the library. Unlike the program, it refuses any repeated column name.
pub fn parse(text: Str) -> List<Row> {
  var rows = List<Row>()
  {
    var reader = csv.named_reader(text, ',')
    for name in ["reviewer", "product", "time", "rating"] {
      if not reader.names.has(name) {
        fail BadInput { line: reader.line, reason: "the header has no column named {name}" }
      }
    }

    while reader.next() { rows.push(parse_row(reader)) }
  } catch csv.ParseError(e) {
    fail BadInput { line: e.line, reason: "{e.kind.message()}" }
  }

  rows
}

fn parse_row(reader: csv.Reader) -> Row {
  line = reader.line
  for name in ["reviewer", "product"] {
    if cell(reader, name).is_blank() { fail BadInput { line, reason: "the {name} is blank" } }
  }

  written = cell(reader, "time")
  seconds = written.to_int()
      .map(n => if 100_000_000 <= n <= 9_999_999_999 { n } else { Int.max_value() })
    else time.parse(written).map(moment => moment.seconds())
    else time.Date.parse(written).map(date => date.start_of_day().seconds())
    else Int.max_value()
  if not (-62_167_219_200 <= seconds <= 253_402_300_799) {
    reason = "the time must be like 2026-11-11T08:30:00Z, 2026-11-11 or 1794385800"
    fail BadInput { line, reason }
  }

  stars = cell(reader, "rating").to_int() else 0
  if not (1 <= stars <= 5) {
    fail BadInput { line, reason: "the rating must be a whole number from 1 to 5" }
  }

  Row { reviewer: cell(reader, "reviewer"), product: cell(reader, "product"), time: seconds, stars }
}

fn cell(reader: csv.Reader, column: Str) -> Text {
  reader.get(column) else panic("the header has that column")
}

// Keeps each reviewer's latest review of each product, in order of time, product and reviewer.
pub fn latest(rows: [Row]) -> List<Row> {
  var kept = Map<(Text, Text), Row>()
  for row in rows.sorted_by(row => (row.time, row.stars)) {
    kept[(row.reviewer, row.product)] = row
  }

  kept.values().sorted_by(row => (row.time, row.product[..], row.reviewer[..]))
}

// The reviews that can be evidence, in the same order, and what's known of every product.
pub data Shop { reviews: List<Row>, products: Map<Text, Product> }

// A category or family of "" is none.
pub data Product { rarity: Int, category: Text, family: Text, rarity_in_category: Int }

fn rarity_of(size: Int, among: Int) -> Int {
  bits = (F64(among).ln() - F64(size).ln()) / F64(2).ln()
  (100.0 * bits).round().to_int() else panic("that's a small number")
}

pub fn Shop.new(rows: [Row], bestseller_size: Int, catalog: [Listed] = []) -> Shop {
  all = latest(rows)
  everyone = Set.of(all.map(row => row.reviewer)).size
  listings = Map.of(catalog, listed => (listed.product, listed))
  by_product = all.group_by(row => copy row.product)
  var buyers = Map<Text, Set<Text>>(), products = Map<Text, Product>()
  for product, reviews in by_product {
    listed = listings.get(product) else continue
    if reviews.size < bestseller_size {
      buyers.get_or_insert(listed.category, Set()).extend(reviews.map(row => row.reviewer))
    }
  }

  for product, reviews in by_product {
    category = listings.get(product)?.category else ""
    is_bestseller = reviews.size >= bestseller_size
    among = buyers.get(category)?.size else everyone
    products[product] = Product {
      rarity: if is_bestseller { 0 } else { rarity_of(reviews.size, everyone) },
      category,
      family: listings.get(product)?.family else "",
      rarity_in_category: if is_bestseller or category == "" {
        0
      } else {
        rarity_of(reviews.size, among)
      },
    }
  }

  Shop { reviews: all.filter(row => products.get(row.product)?.rarity != 0), products }
}

pub fn Shop.product(self, name: Str) -> read Product {
  @products.get(name) else panic("that's a product")
}

// A shared product, and what it's worth. `rule` is the one that set its points, if any did.
pub data Earned { product: Text, gap: Int, full_points: Int, points: Int, rule: Text }

// `gaps` has the time between a pair's two reviews of each product that they share.
pub fn Shop.earned(self, gaps: [(Text, Int)], window: Int) -> List<Earned> {
  var all = gaps.map(((product, gap)) => {
    points = max(@product(product).rarity * (window - gap) / window, 0)
    Earned { product, gap, full_points: points, points, rule: "" }
  })

  all.sort_by(earned => (-earned.points, earned.product[..]))
  var families = List<Text>(), categories = List<Text>()
  for edit earned in all {
    product = @product(earned.product)
    if product.family != "" and families.has(product.family) {
      (earned.points, earned.rule) = (0, "family")
      continue
    }

    if product.category != "" and categories.has(product.category) {
      earned.points = max(product.rarity_in_category * (window - earned.gap) / window, 0)
      earned.rule = "category"
    }

    families.push(product.family)
    categories.push(product.category)
  }

  all
}

// For each review, this has the number of its period.
pub fn Shop.periods(self, min_period_reviews: Int) -> List<Int> {
  var numbers = List<Int>(), start = 0, number = 0
  for i, row in @reviews {
    if i > 0
        and row.time - @reviews[start].time >= day
        and row.time > @reviews[i - 1].time
        and min(i - start, @reviews.size - i) >= min_period_reviews {
      (start, number) = (i, number + 1)
    }

    numbers.push(number)
  }

  numbers
}

// For each review, this has its period and the name of its pool, which is a category's or "".
pub fn Shop.pools(self, rules: Rules) -> List<(Int, Text)> {
  periods = @periods(rules.min_period_reviews)
  var pools = List<(Int, Text)>()
  for period, places in List.filled_by(periods.size, i => i).group_by(i => periods[i]) {
    categories = places.map(i => @product(@reviews[i].product).category)
    large = categories
      .group_by(name => copy name)
      .filter((name, all) => name != "" and all.size >= rules.min_pool_reviews)
    smallest = large.map((name, all) => (all.size, name)).min()
    others = Set.of(places.map(i => @reviews[i].product))
      .count(name => not large.has(@product(name).category))
    others_pool = if others < rules.min_pool_products and smallest is some((_, name)) {
      name
    } else {
      ""
    }

    for name in categories {
      pools.push((period, if large.has(name) { name } else { others_pool }))
    }
  }

  pools
}

// A Fisher-Yates shuffle of each pool's authors, without the swaps that would repeat a review. In a
// period whose reviews span two days or more, the authors take their times with them.
pub fn Shop.shuffled(self, rules: Rules, edit rng: random.Rng) -> Shop {
  var rows = copy @reviews, so_far = Map<(Int, Text), List<Size>>()
  var written = Set.of(rows.map(row => (row.reviewer, row.product)))
  var spans = Map<Int, (Int, Int)>()
  for i, period in @periods(rules.min_period_reviews) {
    spans[period] = (spans.get(period)?.0 else rows[i].time, rows[i].time)
  }

  for i, pool in @pools(rules) {
    edit members = so_far.get_or_insert(pool, [])
    members.push(i)
    j = members[rng.between(0, members.size - 1)]
    (a, a_product) = (copy rows[i].reviewer, copy rows[i].product)
    (b, b_product) = (copy rows[j].reviewer, copy rows[j].product)
    if a_product != b_product {
      if written.has((a, b_product)) or written.has((b, a_product)) { continue }
      _ = written.swap_remove((a, a_product))
      _ = written.swap_remove((b, b_product))
      written.add((a, b_product))
      written.add((b, a_product))
    }

    rows[i].reviewer = b
    rows[j].reviewer = a
    (first, last) = spans.get(pool.0) else panic("that's a period")
    if last - first >= 2 * day { (rows[i].time, rows[j].time) = (rows[j].time, rows[i].time) }
  }

  Shop { reviews: rows.sorted_by(row => row.time), products: @products }
}

pub fn Shop.scores(self, rules: Rules) -> List<Scored> {
  @scores_with_periods(rules).map(((pair, _)) => pair)
}

// Compares every two reviews of each product, and gives each pair with the period that it belongs
// to.
pub fn Shop.scores_with_periods(self, rules: Rules) -> List<(Scored, Int)> {
  periods = @periods(rules.min_period_reviews)
  var shared = Map<(Text, Text), List<(Size, Int)>>()
  for _, places in List.filled_by(@reviews.size, i => i).group_by(i => copy @reviews[i].product) {
    for i in places {
      for j in places {
        if @reviews[i].reviewer >= @reviews[j].reviewer { continue }
        gap = (@reviews[i].time - @reviews[j].time).abs()
        later = if @reviews[i].time > @reviews[j].time { i } else { j }
        shared.get_or_insert((@reviews[i].reviewer, @reviews[j].reviewer), []).push((later, gap))
      }
    }
  }

  var scored = List<(Scored, Int)>()
  for (first, second), both in shared {
    if both.size < rules.min_shared { continue }
    period_of = Map.of(both, ((later, _)) => (@reviews[later].product, periods[later]))
    earned = @earned(both.map(((later, gap)) => (@reviews[later].product, gap)), rules.window)
      .filter(one => one.points > 0)
      .map(one => (period_of.get(one.product) else panic("it's shared"), one.points))
    if earned.size < rules.min_shared { continue }
    (period, _) = earned.min_by(((own, _)) => {
      (-earned.sum(((other, weight)) => if other == own { weight } else { 0 }), own)
    }) else panic("there are some")

    scored.push((Scored { first, second, score: earned.sum(((_, weight)) => weight) }, period))
  }

  scored.sorted_by(((pair, _)) => (pair.first[..], pair.second[..]))
}

// Returns each pair that beats the bar of its own period and, with four or more, those of at least
// half of all the periods. Each comes with the highest score that wouldn't have.
pub fn links(rows: [Row], rules: Rules, shuffles: Int, seed: Int) -> List<(Scored, Int)> {
  real = Shop.new(rows, rules.bestseller_size, rules.catalog)
  period_count = 1 + (real.periods(rules.min_period_reviews).last() else 0)
  var counts = Map<Text, Int>(), best = Map<(Int, (Int, Int)), Int>()
  for row in real.reviews { counts.increment(row.reviewer) }
  for i in 0..shuffles {
    var rng = random.stream(seed, i)
    shuffled = real.shuffled(rules, edit rng)
    for (pair, period) in shuffled.scores_with_periods(rules) {
      edit score = best.get_or_insert((period, levels(counts, pair)), 0)
      score = max(score, pair.score)
    }
  }

  real.scores_with_periods(rules).filter_map(((pair, own)) => {
    (high, low) = levels(counts, pair)
    var bars = List.filled(period_count, 0)
    for (period, (other_high, other_low)), score in best {
      if other_high <= high and other_low <= low { bars[period] = max(bars[period], score) }
    }

    if not is_enough(pair.score, own, bars) { return none }
    to_beat = bars.filter(bar => not is_enough(bar, own, bars)).max() else panic("a tie loses")
    (pair, to_beat)
  })
}

fn is_enough(score: Int, own: Int, bars: [Int]) -> Bool {
  score > bars[own] and (bars.size <= 3 or 2 * bars.count(bar => score > bar) >= bars.size)
}

fn levels(counts: Map<Text, Int>, pair: Scored) -> (Int, Int) {
  a = (counts.get(pair.first) else panic("that's a reviewer")).bit_width()
  b = (counts.get(pair.second) else panic("that's a reviewer")).bit_width()
  (max(a, b), min(a, b))
}

// The members of each group, in order. A cleared account is in none, and nor is anyone who has too
// few links to those who are left.
pub fn groups(all_links: [Scored], min_links: Int, cleared: [Text]) -> List<List<Text>> {
  ends = all_links.flat_map(pair => [(pair.first, pair.second), (pair.second, pair.first)])
  var left = Set.of(ends.map(((name, _)) => name)).keys().filter(name => not cleared.has(name))
  while left.find_where(name => ends.count(((a, b)) => a == name and left.has(b)) < min_links)
      is some(loose) {
    _ = left.remove(loose)
  }

  var found = left.map(name => [name].list())
  for (a, b) in ends {
    if not (left.has(a) and left.has(b)) { continue }
    joined = found.filter(group => group.has(a) or group.has(b)).flat_map(group => group)
    found.retain(group => not group.has(a) and not group.has(b))
    found.push(joined.sorted())
  }

  found.sorted()
}
