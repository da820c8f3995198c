// The plainest way to find the links, for tests to compare the program with. It works on names, and
// calls nothing that it checks.
import random
import ./samples { Row, day }

// The names are in order.
pub data Scored { first: Text, second: Text, score: Int }

pub data Rules { window: Int, min_shared: Int, bestseller_size: Int }

// Keeps each reviewer's latest review of each product, in order of time, product and reviewer.
pub fn latest(rows: [Row]) -> List<Row> {
  var kept = Map<(Text, Text), Row>()
  for row in rows.sorted_by(row => (row.time, row.stars)) {
    kept[(row.reviewer, row.product)] = row
  }

  kept.values().sorted_by(row => (row.time, row.product[..], row.reviewer[..]))
}

// The reviews that can be evidence, in the same order, and the rarity of each one's product.
pub data History { reviews: List<Row>, rarities: List<Int> }

pub fn History.new(rows: [Row], bestseller_size: Int) -> History {
  all = latest(rows)
  everyone = Set.of(all.map(row => row.reviewer)).size
  var sizes = Map<Text, Int>(), history = History { reviews: [], rarities: [] }
  for row in all { sizes.increment(row.product) }
  for row in all {
    size = sizes.get(row.product) else panic("it was counted")
    bits = (F64(everyone).ln() - F64(size).ln()) / F64(2).ln()
    rarity = (100.0 * bits).round().to_int() else panic("that's a small number")
    if size < bestseller_size and rarity > 0 {
      history.reviews.push(row)
      history.rarities.push(rarity)
    }
  }

  history
}

// A Fisher-Yates shuffle of each period's authors, without the swaps that would repeat a review.
pub fn History.shuffled(self, min_period_reviews: Int, edit rng: random.Rng) -> History {
  var rows = copy @reviews, start = 0
  var written = Set.of(rows.map(row => (row.reviewer, row.product)))
  for i in 0..rows.size {
    if i > 0
        and rows[i].time - rows[start].time >= day
        and rows[i].time > rows[i - 1].time
        and min(i - start, rows.size - i) >= min_period_reviews {
      start = i
    }

    j = rng.between(start, i)
    (a, a_product) = (copy rows[i].reviewer, copy rows[i].product)
    (b, b_product) = (copy rows[j].reviewer, copy rows[j].product)
    if a_product != b_product {
      if written.has((a, b_product)) or written.has((b, a_product)) { continue }
      _ = written.swap_remove((a, a_product))
      _ = written.swap_remove((b, b_product))
      written.add((a, b_product))
      written.add((b, a_product))
    }

    rows[i].reviewer = b
    rows[j].reviewer = a
  }

  History { reviews: rows, rarities: @rarities }
}

// Compares every two reviews of each product.
pub fn History.scores(self, rules: Rules) -> List<Scored> {
  var points = Map<(Text, Text), List<Int>>()
  for _, places in List.filled_by(@reviews.size, i => i).group_by(i => copy @reviews[i].product) {
    for i in places {
      for j in places {
        if @reviews[i].reviewer >= @reviews[j].reviewer { continue }
        gap = (@reviews[i].time - @reviews[j].time).abs()
        weight = @rarities[i] * (rules.window - gap) / rules.window
        if weight > 0 {
          points.get_or_insert((@reviews[i].reviewer, @reviews[j].reviewer), []).push(weight)
        }
      }
    }
  }

  var scored = List<Scored>()
  for (first, second), weights in points {
    if weights.size >= rules.min_shared {
      scored.push(Scored { first, second, score: weights.sum() })
    }
  }

  scored.sorted_by(pair => (pair.first[..], pair.second[..]))
}

// Returns each pair that beats all the shuffled pairs who were at most as busy, and their best.
pub fn links(rows: [Row], rules: Rules, shuffles: Int, seed: Int) -> List<(Scored, Int)> {
  real = History.new(rows, rules.bestseller_size)
  var counts = Map<Text, Int>(), best = Map<(Int, Int), Int>()
  for row in real.reviews { counts.increment(row.reviewer) }
  for i in 0..shuffles {
    var rng = random.stream(seed, i)
    for pair in real.shuffled(500, edit rng).scores(rules) {
      edit score = best.get_or_insert(levels(counts, pair), 0)
      score = max(score, pair.score)
    }
  }

  real.scores(rules).filter_map(pair => {
    (high, low) = levels(counts, pair)
    var bar = 0
    for (other_high, other_low), score in best {
      if other_high <= high and other_low <= low { bar = max(bar, score) }
    }

    if pair.score > bar { (pair, bar) } else { none }
  })
}

fn levels(counts: Map<Text, Int>, pair: Scored) -> (Int, Int) {
  a = (counts.get(pair.first) else panic("that's a reviewer")).bit_width()
  b = (counts.get(pair.second) else panic("that's a reviewer")).bit_width()
  (max(a, b), min(a, b))
}
