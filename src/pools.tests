import ./points { Kind }

// Products 0 to 2 are in toys, garden and yarn, and product 3 has no category. Given how many
// reviews each has, this returns the products of each pool.
fn pools_of(sizes: [Size]) -> List<List<u32>> {
  taxonomy = Taxonomy {
    kinds: [Kind { category: 0 }, Kind { category: 1 }, Kind { category: 2 }, Kind {}],
    category_names: ["toys", "garden", "yarn"],
    listed_count: 3,
  }

  var products = List<u32>()
  for product, size in sizes { products.grow_by(size, u32(product)) }
  found = Pools.new(products, taxonomy, min_pool_reviews)
  if found.is_one() { return [Set.of(products).keys()] }
  found.members
    .filter(reviews => not reviews.is_empty())
    .map(reviews => Set.of(reviews.map(review => products[review])).keys())
    .sorted()
}

test "a category with 500 reviews is a pool, and the others form one more" {
  expect pools_of([500, 600, 499, 1]) == [[0], [1], [2, 3]]
  expect pools_of([500, 500, 500, 0]) == [[0], [1], [2]]
  expect pools_of([499, 499, 499, 900]) == [[0, 1, 2, 3]]
  expect pools_of([1, 0, 0, 1]) == [[0, 3]]
}

test "fewer than 500 others join the smallest category, or the first by name of those" {
  expect pools_of([500, 600, 498, 1]) == [[0, 2, 3], [1]]
  expect pools_of([600, 600, 600, 499]) == [[0], [1, 3], [2]]
}
