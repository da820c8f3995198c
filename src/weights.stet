// What one shared product is worth as evidence. Scores are whole points, so sums and ties are
// exact.
import ./ratings { Tally }

// 100 points for each halving of the share of reviewers who reviewed the product.
pub type Rarity = Int where 0 <= it <= 6400

// The gap in seconds at which two reviews stop being evidence.
pub type Window = Int where 1 <= it < 1 << 48

// A fixed share of the reviewers would call every product in a small shop a bestseller, and almost
// none in a large one, so this grows with the square root. It's 95 of 1,000, and 3,000 of a
// million.
pub fn default_bestseller_size(reviewer_count: Size) -> Int {
  max(9 * reviewer_count - 1, 0).isqrt() + 1
}

// `review_count` is the product's, and `reviewer_count` is the whole marketplace's.
pub fn rarity(review_count: Size, reviewer_count: Size, bestseller_size: Int) -> Rarity {
  require 1 <= review_count <= reviewer_count
  claim if review_count >= bestseller_size { result == 0 }

  if review_count >= bestseller_size { return 0 }
  halvings = (F64(reviewer_count) / F64(review_count)).log2()
  (100.0 * halvings).round().to_int(0, 6400) else panic("a size has fewer than 64 bits")
}

// Each list has an item for each product.
pub spec fn ignore_bestsellers(rarities: [Rarity], tallies: [Tally], bestseller_size: Int) -> Bool {
  rarities.size == tallies.size and every product, tally in tallies {
    tally.reviews < bestseller_size or rarities[product] == 0
  }
}

// Two reviews at the same time earn the product's whole rarity. That falls in a straight line to
// nothing as the gap between them reaches the window.
pub fn weight(product_rarity: Rarity, gap: Int, window: Window) -> Int {
  require gap >= 0
  claim 0 <= result <= product_rarity
  claim if gap == 0 { result == product_rarity }
  claim if gap >= window { result == 0 }

  // A branch here would have to wait for the two times, which are seldom in the cache.
  product_rarity * max(window - gap, 0) / window
}

pub proof fn rarer_and_closer_never_weighs_less(
  rare: Rarity,
  common: Rarity,
  short: Size,
  long: Size,
  window: Window,
) {
  require rare >= common, short <= long
  claim weight(rare, short, window) >= weight(common, long, window)
}

expect default_bestseller_size(1000) == 95 and default_bestseller_size(1_000_000) == 3000
expect default_bestseller_size(0) == 1
expect rarity(1, 1024, 96) == 1000 and rarity(95, 1024, 96) == 343 and rarity(96, 1024, 96) == 0
expect rarity(10, 10, 96) == 0
expect weight(1000, 25, 100) == 750 and weight(1000, 99, 100) == 10 and weight(1000, 100, 100) == 0
