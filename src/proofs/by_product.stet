// Why `ByProduct` leaves out no review.
part of by_product

spec fn count_in(products: [u32], product: Int) -> Int { products.count(other => other == product) }

// Each product that's wanted has room for its reviews.
spec fn has_room(starts: [u32], products: [u32], of_product: [Code], first_code: Int) -> Bool {
  0 < starts.size <= of_product.size + 1
    and (every j in 0..starts.size {
      every i in 0..j { starts[i] <= starts[j] }
    })
    and every product in 0..starts.size - 1 {
      of_product[product] < first_code
        or starts[product + 1] == starts[product] + count_in(products, product)
    }
}

// A review comes after its product's earlier ones.
spec fn place_of(starts: [u32], products: [u32], review: Int) -> Int {
  require 0 <= review < products.size, products[review] < starts.size

  starts[products[review]] + count_in(products[..review], products[review])
}
