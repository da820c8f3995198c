// Divides a period's reviews into *pools*. A shuffle only swaps authors within a pool, so people
// keep their tastes in it, and the bars allow for the overlap that those cause.
import random
import ./taxonomy { Taxonomy }

// A ring may write most of a small category's reviews. As with a quiet day, swapping those among
// themselves would make it look like chance. So a category's pool needs this many reviews.
pub const min_pool_reviews = 500

// A ring on a few new products could write that many of the other reviews, so their pool needs this
// many different products.
pub const min_pool_products = 500

// A review's pool, and its place among that pool's reviews.
data Seat { pool: u32, place: u32 }

// The reviews are numbered from the start of their period. If there's only one pool, as there is
// without a catalog, both lists are empty.
pub type Pools { seats: List<Seat> = [], members: List<List<u32>> = [] }
  claim every pool, reviews in @members {
    every review in reviews { review < @seats.size and @seats[review].pool == pool }
  }

pub spec fn Pools.pool_of(self, review: Int) -> Int {
  @seats.get(review).map(seat => seat.pool) else 0
}

pub spec fn Pools.fit(self, review_count: Int) -> Bool {
  @seats.is_empty() or @seats.size == review_count
}

// Each of the period's slots, with the pool of the review that has it.
pub spec fn Pools.paired_with(self, slots: [u32]) -> [(Int, u32)] {
  range_list(0, slots.size).map(review => (@pool_of(review), slots[review]))
}

pub fn Pools.one() -> Pools { Pools {} }

pub fn Pools.is_one(self) -> Bool { @seats.is_empty() }

// `products` are those of the period's reviews.
pub fn Pools.new(
  products: [u32],
  taxonomy: Taxonomy,
  min_reviews: Size,
  min_products: Size,
) -> Pools {
  claim result.fit(products.size)

  categories = products.map(product => taxonomy.kinds[product].category)
  var sizes = Map<u32, Int>()
  for category in categories {
    if category is some(number) { sizes.increment(number) }
  }

  // The large categories' pools are numbered from the smallest, which the rest may have to join.
  large = sizes
    .filter((_, size) => size >= min_reviews)
    .entry_list()
    .sorted_by(entry => (entry.value, taxonomy.category_names[entry.key][..]))
  if large.is_empty() { return Pools.one() }
  var numbers = Map<u32, u32>()
  for i, entry in large { numbers[entry.key] = u32(i) }
  own_pools = categories.map(category => numbers.get(try category))

  var other_products = Set<u32>()
  for review, pool in own_pools {
    if pool is none { other_products.add(products[review]) }
    if other_products.size >= min_products { break }
  }

  rest = if other_products.size < min_products { 0 } else { u32(large.size) }
  Pools.of(own_pools.map(pool => pool else rest), large.size + 1)
}

fn Pools.of(pool_of_each: [u32], pool_count: Size) -> Pools {
  claim result.seats.size == pool_of_each.size
  claim every review, pool in pool_of_each { result.pool_of(review) == pool }

  var seats = List<Seat>(), members = List.filled(pool_count, List<u32>())
  for review, pool in pool_of_each {
    seats.push(Seat { pool, place: u32(members[pool].size) })
    members[pool].push(u32(review))
  }

  Pools { seats, members }
}

// Picks the review itself, or an earlier one of its pool, each being equally likely.
pub inline fn Pools.draw(self, review: Size, edit rng: random.Rng) -> u32 {
  claim @pool_of(result) == @pool_of(review)
  claim every count: Int {
    if @fit(count) { result < count }
  }

  seat = @seats[review]
  @members[seat.pool][rng.between(0, seat.place)]
}
