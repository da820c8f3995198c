// The reviews that can be evidence, in columns. A *history* says who wrote each of them. The real
// history is `authors`, and a shuffled one is another list of the same size.
import ./records { Records, UnixTime }
import ./weights { Rarity }

// Reviews of bestsellers are left out, so no amount of them can link two reviewers, or make one
// look busier. Reviewers are renumbered by *rank*, from the one with the most reviews here to the
// one with the fewest, so that those with enough to be linked are together at the front.
pub type Timeline {
  // These have an item for each review, in order of product and then time.
  pub readonly products: List<u32>,
  pub readonly times: List<UnixTime>,
  pub readonly authors: List<u32>,

  // These have an item for each product, and the starts have one more.
  pub readonly rarities: List<Rarity>,
  pub readonly product_starts: List<Int>,

  // These have an item for each rank.
  pub readonly reviewers: List<u32>,
  pub readonly review_counts: List<u32>,
}

pub fn Timeline.new(input: Records, bestseller_size: Int) -> Timeline {
  var products = List<u32>(), times = List<UnixTime>(), authors = List<u32>()
  var rarities = List<Rarity>(), product_starts: List<Int> = [0]
  var counts = List.filled(input.reviewers.size, u32(0))
  for product in 0..input.products.size {
    reviews = input.reviews_of(product)
    rarity = weights.rarity(reviews.size, input.reviewers.size, bestseller_size)
    if rarity > 0 {
      for review in reviews {
        products.push(review.product)
        times.push(review.time)
        authors.push(review.reviewer)
        counts[review.reviewer] += 1
      }
    }

    rarities.push(rarity)
    product_starts.push(products.size)
  }

  var reviewers = List.filled_by(counts.size, i => u32(i)).filter(reviewer => counts[reviewer] > 0)
  reviewers.sort_by_int(reviewer => -Int(counts[reviewer]))

  var ranks = List.filled(counts.size, u32(0))
  for rank, reviewer in reviewers { ranks[reviewer] = u32(rank) }
  for edit author in authors { author = ranks[author] }

  review_counts = reviewers.map(reviewer => counts[reviewer])
  Timeline { products, times, authors, rarities, product_starts, reviewers, review_counts }
}
