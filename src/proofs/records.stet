// Why the products' running totals are those of the reviews that end up in the shards.
part of records

spec fn reviews_in(entries: [Entry], product: Int) -> Int {
  entries.count(entry => entry.product == product)
}

spec fn stars_in(entries: [Entry], product: Int) -> Int {
  entries.sum(entry => if entry.product == product { Int(entry.stamp) % 8 } else { 0 })
}

spec fn adds_up(products: [ProductSoFar], shards: [Shard]) -> Bool {
  every product, so_far in products {
    so_far.reviews == reviews_of(shards, product) and so_far.stars == stars_for(shards, product)
  }
}

spec fn Builder.is_up_to_date(self) -> Bool {
  adds_up(@products, @shards) and every so_far in @products { so_far.last_kept <= @kept_count }
}

proof fn shard_has_entries(shard: Shard, entries: [Entry], product: Int) {
  require shard.products.size == entries.size
  require every at, entry in entries {
    shard.products.number(at) == entry.product and shard.stamps.number(at) == entry.stamp
  }

  claim shard.reviews_of(product) == reviews_in(entries, product)
  claim shard.stars_for(product) == stars_in(entries, product)
}
