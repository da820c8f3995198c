// The reviews that can be evidence, in order of time, then product, then the reviewer's name.
// Reviews of bestsellers are left out, so no amount of them can link two reviewers, or make one
// look busier.
import parallel
import ./codes { Code, Codes, no_code }
import ./records { Records, UnixTime }
import ./slots { Layout, row_size }
import ./weights { Rarity }

// Says who wrote each of a timeline's reviews, whether really or after a shuffle.
pub data History {
  slots: List<u32>,  // For each review, this has one of its author's slots.
  // For each slot, this has the code of its review's product, and then a spare row.
  codes: List<Code>,
}

pub type Timeline {
  // These have an item for each review.
  pub readonly products: List<u32>,
  pub readonly times: List<UnixTime>,

  pub readonly real: History,
  pub readonly layout: Layout,
  pub readonly reviewers: List<u32>,  // For each rank, this has the number in `Records`.
  pub readonly rarities: List<Rarity>,
  pub readonly codes: Codes,
}

data Item { time: UnixTime, product: u32, slot: u32 }

// Tests ask for fewer codes than there could be.
pub fn Timeline.new(input: Records, bestseller_size: Int, max_codes: Code = no_code) -> Timeline {
  sizes = List.filled_by(input.products.size, product => u32(input.reviews_of(product).size))
  rarities = sizes.map(size => weights.rarity(size, input.reviewers.size, bestseller_size))
  product_codes = Codes.new(sizes, rarities, max_codes)

  var counts = List.filled(input.reviewers.size, u32(0))
  var first_times = List.filled(input.reviewers.size, Int.max_value())
  for review in input.reviews {
    if rarities[review.product] == 0 { continue }
    counts[review.reviewer] += 1
    first_times[review.reviewer] = min(first_times[review.reviewer], review.time)
  }

  // People who shop at the same time get slots that are near each other, which suits the shuffle.
  var reviewers = List.filled_by(counts.size, i => u32(i)).filter(reviewer => counts[reviewer] > 0)
  reviewers.sort_by_int(reviewer => first_times[reviewer])
  reviewers.sort_by_int(reviewer => -Int(counts[reviewer]))

  var layout = Layout.new(), next_slots = List.filled(counts.size, u32(0))
  for same in reviewers.chunks_by(reviewer => counts[reviewer]) {
    layout.add_class(counts[same[0]], u32(same.size))
    class = layout.classes[layout.classes.size - 1]
    for i, reviewer in same { next_slots[reviewer] = class.owner(u32(i)).start }
  }

  var items = List<Item>(), slot_codes = List.filled(layout.slot_count() + row_size, no_code)
  for review in input.reviews {
    if rarities[review.product] == 0 { continue }
    edit slot = next_slots[review.reviewer]
    items.push(Item { time: review.time, product: review.product, slot })
    slot_codes[slot] = product_codes.of_product[review.product]
    slot += 1
  }

  parallel.sort_by_int(edit items, item => item.time)
  Timeline {
    products: items.map(item => item.product),
    times: items.map(item => item.time),
    real: History { slots: items.map(item => item.slot), codes: slot_codes },
    layout,
    reviewers,
    rarities,
    codes: product_codes,
  }
}

// Some of a timeline's reviews, in order of product and then time.
pub type ByProduct { starts: List<u32>, reviews: List<u32> }

// Lists the reviews of the products whose code is `first_code` or later.
pub fn ByProduct.new(timeline: Timeline, first_code: Size) -> ByProduct {
  is_wanted = timeline.codes.of_product.map(code => code >= first_code)
  var starts = List.filled(is_wanted.size + 1, u32(0))
  for product in timeline.products { starts[Int(product) + 1] += u32(is_wanted[product]) }
  for product in 0..is_wanted.size { starts[product + 1] += starts[product] }

  var reviews = List.filled(starts[is_wanted.size], u32(0)), next = copy starts
  for review, product in timeline.products {
    if is_wanted[product] {
      reviews[next[product]] = u32(review)
      next[product] += 1
    }
  }

  ByProduct { starts, reviews }
}

pub fn ByProduct.of(self, product: Size) -> [u32] {
  @reviews[@starts[product]..@starts[product + 1]]
}
