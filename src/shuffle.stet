// Shuffled histories, which show how much reviewers overlap when nobody is coordinating.
//
// A shuffle only swaps the authors of two reviews from the same *period*. So every product keeps
// its reviews at their exact times, and every reviewer stays as busy in each period as they really
// were. The rush is still there, and all that's lost is who chose which product.
import parallel
import random
import splitmix
import ./records { UnixTime }
import ./timeline { Timeline }

const min_period_seconds = 24 * 60 * 60

// On a quiet day a ring may write most of the reviews. Swapping those among themselves would leave
// the ring as it was, and make it look like chance, so a period runs on until it has this many.
const min_period_reviews = 500

// A swap spends most of its time waiting for memory, so we fetch what this many need at once.
const batch_size = 64

// The timeline's reviews in order of time, and the positions in that list at which periods end.
pub type Periods { reviews: List<u32>, ends: List<Size> }

pub fn Periods.new(times: [UnixTime], min_reviews: Size = min_period_reviews) -> Periods {
  var reviews = List.filled_by(times.size, i => u32(i))
  parallel.sort_by_int(edit reviews, review => times[review])

  var ends = List<Size>(), start: Size = 0
  for i in 1..reviews.size {
    time = times[reviews[i]]
    is_long_enough = time - times[reviews[start]] >= min_period_seconds and i - start >= min_reviews
    if is_long_enough and reviews.size - i >= min_reviews and time > times[reviews[i - 1]] {
      ends.push(i)
      start = i
    }
  }

  ends.push(reviews.size)
  Periods { reviews, ends }
}

// Returns a new author for each of the timeline's reviews. It's a Fisher-Yates shuffle of each
// period, which skips any swap that would have someone review a product twice.
pub fn shuffled_authors(timeline: Timeline, periods: Periods, edit rng: random.Rng) -> List<u32> {
  // Each product's reviews are a fixed range of this list, so they keep their number too.
  claim result.size == timeline.authors.size
  claim is_permutation(result, timeline.authors)

  var authors = copy timeline.authors, seen = Seen.new(timeline.authors.size)
  for review, author in authors { seen.add(author, timeline.products[review]) }

  var start = 0, partners = [u32(0); batch_size]
  for end in periods.ends {
    for at in start..end by batch_size {
      batch = periods.reviews[at..min(at + batch_size, end)]
      for k in 0..batch.size { partners[k] = periods.reviews[rng.between(start, at + k)] }
      for k, review in batch {
        seen.prefetch(authors[review], timeline.products[partners[k]])
        seen.prefetch(authors[partners[k]], timeline.products[review])
      }

      for k, review in batch {
        swap_if_allowed(timeline, edit authors, edit seen, review, partners[k])
      }
    }

    start = end
  }

  authors
}

inline fn swap_if_allowed(
  timeline: Timeline,
  edit authors: [u32],
  edit seen: Seen,
  first: u32,
  second: u32,
) {
  claim is_permutation(authors, old authors)

  (a, a_product) = (authors[first], timeline.products[first])
  (b, b_product) = (authors[second], timeline.products[second])
  if a_product != b_product {
    if seen.may_have(a, b_product) and has_reviewed(timeline, authors, a, b_product) { return }
    if seen.may_have(b, a_product) and has_reviewed(timeline, authors, b, a_product) { return }
  }

  authors.swap(first, second)
  seen.add(a, b_product)
  seen.add(b, a_product)
}

simd fn has_reviewed(timeline: Timeline, authors: [u32], reviewer: u32, product: Size) -> Bool {
  var is_found = false
  for author in authors[timeline.product_starts[product]..timeline.product_starts[product + 1]] {
    is_found |= author == reviewer
  }

  is_found
}

// A Bloom filter of every product that each reviewer has had so far. It usually saves us from
// searching a product's authors.
type Seen { words: List<u64> }

fn Seen.new(review_count: Size) -> Seen {
  Seen { words: List.filled(review_count / 4 + 1, u64(0)) }
}

inline fn Seen.add(edit self, reviewer: u32, product: u32) {
  (word, bits) = @place(reviewer, product)
  @words[word] |= bits
}

inline fn Seen.may_have(self, reviewer: u32, product: u32) -> Bool {
  (word, bits) = @place(reviewer, product)
  (@words[word] & bits) == bits
}

inline fn Seen.prefetch(self, reviewer: u32, product: u32) {
  @words.prefetch(@place(reviewer, product).0)
}

inline fn Seen.place(self, reviewer: u32, product: u32) -> (Int, u64) {
  hash = splitmix.mix((u64(reviewer) << 32) | product)
  bits = (u64(1) << (hash & 63)) | (u64(1) << ((hash >> 6) & 63)) | (u64(1) << ((hash >> 12) & 63))
  (Int(hash.mul_high(u64(@words.size))), bits)
}
