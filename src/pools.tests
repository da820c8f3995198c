import ./points { Kind }

// Products 0 to 2 are in toys, garden and yarn, and have as many reviews as `sizes` says. Then come
// `unlisted_count` products with two reviews each. This returns the products of each pool, with 3
// standing for those.
fn pools_of(sizes: [Size], unlisted_count: Size) -> List<List<u32>> {
  taxonomy = Taxonomy {
    kinds: List.filled_by(3, i => Kind { category: u32(i) }) + List.filled(unlisted_count, Kind {}),
    category_names: ["toys", "garden", "yarn"],
    listed_count: 3,
  }

  var products = List<u32>()
  for product, size in sizes { products.grow_by(size, u32(product)) }
  for i in 0..2 * unlisted_count { products.push(u32(3 + i % unlisted_count)) }
  found = Pools.new(products, taxonomy, min_pool_reviews, min_pool_products)
  shown = products.map(product => min(product, 3))
  if found.is_one() { return [Set.of(shown).keys()] }
  found.members
    .filter(reviews => not reviews.is_empty())
    .map(reviews => Set.of(reviews.map(review => shown[review])).keys())
    .sorted()
}

test "a category with 500 reviews is a pool, and others of 500 products form one more" {
  expect pools_of([500, 600, 499], 499) == [[0], [1], [2, 3]]
  expect pools_of([500, 600, 500], 500) == [[0], [1], [2], [3]]
  expect pools_of([500, 500, 500], 0) == [[0], [1], [2]]
  expect pools_of([499, 499, 499], each(450, 900)) == [[0, 1, 2, 3]]
  expect pools_of([1, 0, 0], 1) == [[0, 3]]
}

test "others of fewer than 500 products join the smallest category, or the first by name of those" {
  expect pools_of([500, 600, 499], each(1, 498)) == [[0, 2, 3], [1]]
  expect pools_of([600, 600, 600], 499) == [[0], [1, 3], [2]]
}
