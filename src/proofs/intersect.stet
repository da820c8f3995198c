// Why both ways of intersecting give what a plain merge does.
part of intersect

pub spec fn all_rise(products: [u32]) -> Bool {
  every j in 0..products.size {
    every i in 0..j { products[i] < products[j] }
  }
}

pub proof fn rises_throughout(products: [u32]) {
  require products.size <= Size.max_items(), is_rising(products)
  claim all_rise(products)
}

// The shared products from `done` on are those from `i` on the left and from `j` on the right.
spec fn are_left_from(left: [u32], right: [u32], done: Int, i: Int, j: Int) -> Bool {
  every a in 0..left.size {
    every b in 0..right.size {
      if left[a] == right[b] { (a >= done) == (a >= i and b >= j) }
    }
  }
}

spec fn is_in_block(product: u32, products: [u32], at: Int) -> Bool {
  any b in 0..products.size { at <= b < at + lanes and products[b] == product }
}

proof fn nothing_between(left: [u32], right: [u32], matches: [Match], done: Int, next: Int) {
  require done <= next <= left.size, are_shared_before(left, right, matches, done)
  require every a in done..next { not right.has(left[a]) }
  claim are_shared_before(left, right, matches, next)
  decreases next - done

  if next > done { nothing_between(left, right, matches, done, next - 1) }
}

proof fn one_more(left: [u32], right: [u32], matches: [Match], next: Match) {
  require are_shared_before(left, right, matches, next.left)
  require next.left < left.size, next.right < right.size, left[next.left] == right[next.right]
  claim are_shared_before(left, right, matches + [next], next.left + 1)
}
