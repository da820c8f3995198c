// Looks up a timeline's reviews by product.
import ./codes { Code }
import ./timeline { Timeline }

part proofs/by_product

// Some of a timeline's reviews, in order of product and then time.
pub type ByProduct { starts: List<u32>, reviews: List<u32> }

pub spec fn ByProduct.lists(self, product: Int, review: Int) -> Bool {
  0 <= product < @starts.size - 1 and any at in 0..@reviews.size {
    @starts[product] <= at < @starts[product + 1] and @reviews[at] == review
  }
}

// Lists the reviews in `start..end` of the products whose code is `first_code` or later.
pub fn ByProduct.new(timeline: Timeline, first_code: Size, start: Size, end: Size) -> ByProduct {
  claim every review in start..end {
    if timeline.codes.of_product[timeline.products[review]] >= first_code {
      result.lists(timeline.products[review], review)
    }
  }

  (products, of_product) = (timeline.products[start..end], timeline.codes.of_product[..])
  var next = List.filled(of_product.size, u32(0)), starts: List<u32> = [0], total: u32 = 0
  for i, product in products {
    invariant every p in 0..next.size { next[p] == count_in(products[..i], p) }

    next[product] += 1
  }

  for product, code in of_product {
    invariant starts.size == product + 1 and total == starts[product]
    invariant has_room(starts, products, of_product, first_code)

    if code >= first_code { total += next[product] }
    starts.push(total)
  }

  // The other products' reviews all go to one spare place, which is quicker than a branch.
  for product, code in of_product {
    next[product] = if code >= first_code { starts[product] } else { total }
  }

  var reviews = List.filled(Int(total) + 1, u32(0))
  for i, product in products {
    invariant every p in 0..next.size {
      next[p]
        == if of_product[p] >= first_code { starts[p] + count_in(products[..i], p) } else { total }
    }

    invariant every done in 0..i {
      if of_product[products[done]] >= first_code {
        place_of(starts, products, done) < next[products[done]]
          and reviews[place_of(starts, products, done)] == start + done
      }
    }

    edit at = next[product]
    reviews[at] = u32(start + i)
    at += u32(at < total)
  }

  ByProduct { starts, reviews }
}

pub fn ByProduct.of(self, product: Size) -> [u32] {
  claim every review: u32 {
    if @lists(product, review) { result.has(review) }
  }

  @reviews[@starts[product]..@starts[product + 1]]
}
