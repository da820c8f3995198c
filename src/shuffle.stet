// Shuffled histories, which show how much reviewers overlap when nobody is coordinating.
//
// A shuffle only swaps the authors of two reviews from the same *period*. So every product keeps
// its reviews at their exact times, and every reviewer stays as busy in each period as they really
// were. The rush is still there, and all that's lost is who chose which product.
import parallel
import random
import ./records { UnixTime }
import ./timeline { Timeline }

const min_period_seconds = 24 * 60 * 60

// On a quiet day a ring may write most of the reviews. Swapping those among themselves would leave
// the ring as it was, and make it look like chance, so a period runs on until it has this many.
const min_period_reviews = 500

// The timeline's reviews in order of time, and the positions in that list at which periods end.
pub type Periods { reviews: List<u32>, ends: List<Size> }

pub fn Periods.new(times: [UnixTime], min_reviews: Size = min_period_reviews) -> Periods {
  var reviews = List.filled_by(times.size, i => u32(i))
  parallel.sort_by_int(edit reviews, review => times[review])

  var ends = List<Size>(), start: Size = 0
  for i in 1..reviews.size {
    time = times[reviews[i]]
    is_long_enough = time - times[reviews[start]] >= min_period_seconds and i - start >= min_reviews
    if is_long_enough and reviews.size - i >= min_reviews and time > times[reviews[i - 1]] {
      ends.push(i)
      start = i
    }
  }

  ends.push(reviews.size)
  Periods { reviews, ends }
}

// Returns a new author for each of the timeline's reviews. It's a Fisher-Yates shuffle of each
// period, which skips any swap that would have someone review a product twice.
pub fn shuffled_authors(timeline: Timeline, periods: Periods, edit rng: random.Rng) -> List<u32> {
  // Each product's reviews are a fixed range of this list, so they keep their number too.
  claim result.size == timeline.authors.size
  claim is_permutation(result, timeline.authors)

  var authors = copy timeline.authors, sketches = List.filled(timeline.reviewers.size, u64(0))
  for review, author in authors { sketches[author] |= sketch_bit(timeline.products[review]) }

  var start = 0
  for end in periods.ends {
    for i in start + 1..end {
      first = periods.reviews[i]
      second = periods.reviews[rng.between(start, i)]
      swap_if_allowed(timeline, edit authors, edit sketches, first, second)
    }

    start = end
  }

  authors
}

// A reviewer's *sketch* has this bit set for every product that they've had. A clear bit usually
// saves us from searching the product's authors.
fn sketch_bit(product: u32) -> u64 { u64(1) << (product % 64) }

inline fn swap_if_allowed(
  timeline: Timeline,
  edit authors: [u32],
  edit sketches: [u64],
  first: u32,
  second: u32,
) {
  claim is_permutation(authors, old authors)

  (a, a_product) = (authors[first], timeline.products[first])
  (b, b_product) = (authors[second], timeline.products[second])
  if a_product != b_product {
    if (sketches[a] & sketch_bit(b_product)) != 0
        and has_reviewed(timeline, authors, a, b_product) {
      return
    }

    if (sketches[b] & sketch_bit(a_product)) != 0
        and has_reviewed(timeline, authors, b, a_product) {
      return
    }
  }

  authors.swap(first, second)
  sketches[a] |= sketch_bit(b_product)
  sketches[b] |= sketch_bit(a_product)
}

simd fn has_reviewed(timeline: Timeline, authors: [u32], reviewer: u32, product: Size) -> Bool {
  var is_found = false
  for author in authors[timeline.product_starts[product]..timeline.product_starts[product + 1]] {
    is_found |= author == reviewer
  }

  is_found
}
