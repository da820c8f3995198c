// The reviews that can be evidence, in order of time, then product, then the reviewer's name.
// Reviews of bestsellers are left out, so no amount of them can link two reviewers, or make one
// look busier.
import parallel
import ./catalog { Catalog }
import ./cells { Cells }
import ./codes { Code, Codes, no_code }
import ./discounts { Discount }
import ./long_periods { LongPeriods, PlaceInTime }
import ./ordering { Times }
import ./periods
import ./pools { Pools }
import ./ranking { Ranking }
import ./records { Records, UnixTime }
import ./slots { Layout, page_size }
import ./taxonomy { Taxonomy }
import ./weights { Rarity }

// Says who wrote each of a timeline's reviews, whether really or after a shuffle.
pub data History {
  slots: List<u32>,  // For each review, this has one of its author's slots.

  // For each slot, this has the code of its review's product. A spare page follows, so that a
  // vector can be read from any slot. The search by codes sorts each run, and then only the runs'
  // contents are right.
  codes: List<Code>,
}

pub fn History.code_of(self, review: Size) -> Code { @codes[@slots[review]] }

pub type Timeline {
  pub readonly products: List<u32>,  // for each review
  pub readonly times: Times,
  pub readonly period_ends: List<Size>,
  pub readonly long_periods: LongPeriods,
  pub readonly pools: List<Pools>,  // for each period
  pub readonly real: History,
  pub readonly layout: Layout,
  pub readonly reviewers: List<u32>,  // For each rank, this has the number in `Records`.
  pub readonly rarities: List<Rarity>,
  pub readonly codes: Codes,
  pub readonly taxonomy: Taxonomy?,        // It's none without a catalog.
  pub readonly discounts: List<Discount>,  // for each code
}
  claim are_in_step(@real.slots, @real.codes, @products, @codes.of_product)
  claim every slot in @real.slots { slot < @layout.slot_count }
  claim @long_periods.fit(@real.slots)
  claim @codes.cover(@rarities)
  claim periods.are_periods(@period_ends, @products.size)
  claim @pools.size == @period_ends.size
    and every i, end in @period_ends { @pools[i].fit(end - periods.start_of(@period_ends, i)) }

pub inline fn Timeline.time_at(self, place: PlaceInTime) -> UnixTime { @times.of(u32(place)) }

pub fn Timeline.period_at(self, place: PlaceInTime) -> Size {
  @period_ends.partition_point(end => end <= u32(place))
}

// Each review has a slot to itself, which has the code of its product.
pub spec fn Timeline.is_in_step(self, slots: [u32], slot_codes: [Code]) -> Bool {
  are_in_step(slots, slot_codes, @products, @codes.of_product)
    and every slot in slots { slot < @layout.slot_count }
}

// Nobody has two reviews of one product.
pub spec fn Timeline.has_no_repeats(self, slots: [u32]) -> Bool {
  slots.size == @products.size and every i in 0..slots.size {
    every j in 0..slots.size {
      i == j or @products[i] != @products[j] or @layout.run_of(slots[i]) != @layout.run_of(slots[j])
    }
  }
}

spec fn are_in_step(slots: [u32], slot_codes: [Code], products: [u32], of_product: [Code]) -> Bool {
  slots.size == products.size
    and (every i in 0..slots.size {
      slots[i] < slot_codes.size
        and products[i] < of_product.size
        and slot_codes[slots[i]] == of_product[products[i]]
        and slot_codes[slots[i]] != no_code
    })
    and every i in 0..slots.size {
      every j in 0..slots.size { i == j or slots[i] != slots[j] }
    }
}

// Only tests change these, so that a small shop can have shared codes, and many periods and pools.
pub data Sizes {
  max_codes: Code = no_code,
  min_period_reviews: Size = periods.min_period_reviews,
  min_pool_reviews: Size = pools.min_pool_reviews,
  min_pool_products: Size = pools.min_pool_products,
}

pub fn Timeline.new(
  input: Records,
  bestseller_size: Int,
  catalog: Catalog? = none,
  sizes: Sizes = Sizes {},
) -> Timeline {
  claim weights.ignore_bestsellers(result.rarities, input.tallies, bestseller_size)

  review_counts = input.tallies.map(tally => u32(tally.reviews))
  rarities =
    review_counts.map(count => weights.rarity(count, input.reviewer_count, bestseller_size))
  product_codes = Codes.new(review_counts, rarities, sizes.max_codes)
  is_evidence = rarities.map(rarity => rarity > 0)

  cells = Cells.new(input, is_evidence)
  ranking = Ranking.new(input, is_evidence, cells)
  (products, review_slots, times) = ordering.sorted_reviews(input, is_evidence, cells, ranking)
  Ranking { layout, reviewers, .. } = take ranking

  real = History.checked(review_slots, layout.slot_count, products, product_codes.of_product)
  period_ends = periods.find_ends(times, products.size, sizes.min_period_reviews)
  taxonomy = catalog.map(given => Taxonomy.new(given, input, bestseller_size))
  period_pools = parallel.filled_by(period_ends.size, i => {
    known = taxonomy else return Pools.one()
    start = if i == 0 { 0 } else { period_ends[i - 1] }
    Pools.new(
      products[start..period_ends[i]],
      known,
      sizes.min_pool_reviews,
      sizes.min_pool_products,
    )
  })

  Timeline {
    products,
    times,
    long_periods: LongPeriods.new(real.slots, times, period_ends),
    period_ends,
    pools: period_pools,
    real,
    layout,
    reviewers,
    rarities,
    discounts: discounts.of_codes(product_codes, rarities, taxonomy),
    codes: product_codes,
    taxonomy,
  }
}

// Panics unless each review has a code and a slot of its own.
fn History.checked(
  take slots: List<u32>,
  slot_count: Size,
  products: [u32],
  of_product: [Code],
) -> History {
  require slots.size == products.size
  claim are_in_step(result.slots, result.codes, products, of_product)
  claim every slot in result.slots { slot < slot_count }

  var slot_codes = List.filled(slot_count + page_size, no_code)
  for i, slot in slots {
    if slots.get(i + 32) is some(soon) { slot_codes.prefetch(soon) }
    code = of_product[products[i]]
    if code == no_code { panic("a review that isn't evidence has a slot") }
    if slot >= slot_count or slot_codes[slot] != no_code { panic("a review's slot isn't free") }
    slot_codes[slot] = code
  }

  History { slots, codes: slot_codes }
}
