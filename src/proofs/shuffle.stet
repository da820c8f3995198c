// Why each swap keeps a shuffle's rules.
part of shuffle

// `slots` are the same as `was`, but for their order in `start..end`.
spec fn is_mixed(slots: [u32], was: [u32], start: Int, end: Int) -> Bool {
  0 <= start <= end <= slots.size
    and slots.size == was.size
    and (every i in 0..slots.size { start <= i < end or slots[i] == was[i] })
    and is_permutation(slots[start..end], was[start..end])
}

// In `start..end`, each pool has the same slots as it had.
spec fn keeps_pools(slots: [u32], was: [u32], start: Int, end: Int, pools: Pools) -> Bool {
  0 <= start <= end <= min(slots.size, was.size)
    and is_permutation(pools.paired_with(slots[start..end]), pools.paired_with(was[start..end]))
}

proof fn swap_keeps_pools(
  slots: [u32],
  was: [u32],
  start: Int,
  end: Int,
  pools: Pools,
  i: Int,
  j: Int,
) {
  require keeps_pools(slots, was, start, end, pools), start <= i < end, start <= j < end
  require pools.pool_of(i - start) == pools.pool_of(j - start)
  claim keeps_pools(slots.swapped(i, j), was, start, end, pools)

  prove pools.paired_with(slots.swapped(i, j)[start..end])
    == pools.paired_with(slots[start..end]).swapped(i - start, j - start)
}

proof fn swap_stays_mixed(slots: [u32], was: [u32], start: Int, end: Int, i: Int, j: Int) {
  require is_mixed(slots, was, start, end), start <= i < end, start <= j < end
  claim is_mixed(slots.swapped(i, j), was, start, end)
}

// The author whose run has `slot` has no review of `product`.
spec fn lacks(timeline: Timeline, slots: [u32], slot: u32, product: u32) -> Bool {
  slots.size == timeline.products.size and every i in 0..slots.size {
    timeline.products[i] != product
      or timeline.layout.run_of(slots[i]) != timeline.layout.run_of(slot)
  }
}

// The run that has `slot` doesn't have `code`.
spec fn run_lacks(layout: Layout, codes: [Code], slot: u32, code: Code) -> Bool {
  every other: u32 {
    if other < layout.slot_count
        and other < codes.size
        and layout.run_of(other) == layout.run_of(slot) {
      codes[other] != code
    }
  }
}

spec fn may_swap(timeline: Timeline, slots: [u32], i: Int, j: Int) -> Bool {
  slots.size == timeline.products.size
    and 0 <= i < slots.size
    and 0 <= j < slots.size
    and (timeline.products[i] == timeline.products[j]
      or (lacks(timeline, slots, slots[i], timeline.products[j])
        and lacks(timeline, slots, slots[j], timeline.products[i])))
}

spec fn has_giants(
  timeline: Timeline,
  slots: [u32],
  end: Int,
  giant_reviews: GiantReviews,
) -> Bool {
  slots.size == timeline.products.size and every i in 0..slots.size {
    slots[i] >= end or giant_reviews.has((timeline.layout.run_of(slots[i]), timeline.products[i]))
  }
}

// Nobody has a product twice, and `giant_reviews` is up to date.
spec fn Shuffler.is_sound(self, slots: [u32], giant_reviews: GiantReviews) -> Bool {
  @timeline.has_no_repeats(slots) and has_giants(@timeline, slots, @ends.giants, giant_reviews)
}

spec fn Ends.fit(self, layout: Layout, giant_size: Int) -> Bool {
  giant_size > page_size
    and layout.is_end_of(@giants, giant_size)
    and layout.is_end_of(@many_pages, page_size + 1)
    and layout.is_end_of(@one_page, 2 * row_size + 1)
    and layout.is_end_of(@two_rows, row_size + 1)
}

spec fn are_page_runs(page_runs: [(u32, u32)], layout: Layout) -> Bool {
  every slot: u32 {
    if slot % page_size == 0 and slot / page_size < page_runs.size {
      page_runs[slot / page_size].0 == layout.run_of(slot)
        and page_runs[slot / page_size].1 == layout.run_of(slot) + layout.count_at(slot)
    }
  }
}

spec fn has_shared_codes(parts: [ByProduct], timeline: Timeline) -> Bool {
  every review, product in timeline.products {
    if timeline.codes.of_product.get(product) is some(code)
        and code >= timeline.codes.first_shared {
      any part in parts { part.lists(product, review) }
    }
  }
}

// What a look at the slot's row shows.
proof fn row_is_enough(shuffler: Shuffler, codes: [Code], slot: u32, code: Code) {
  require shuffler.ends.two_rows <= slot < shuffler.timeline.layout.slot_count
  require every other in 0..codes.size {
    other / row_size != slot / row_size or codes[other] != code
  }

  claim run_lacks(shuffler.timeline.layout, codes, slot, code)
}

// `first ^ (row_bits & (n * row_size))`, without bits.
spec fn row_start(first: Int, row_bits: Int, n: Int) -> Int {
  claim result == 0 or result == 32 or result == 64 or result == 96

  is_odd = (first == 32 or first == 96) != (row_bits > 0 and (n == 1 or n == 3))
  is_high = (first >= 64) != (row_bits == 96 and n >= 2)
  (if is_odd { 32 } else { 0 }) + (if is_high { 64 } else { 0 })
}

// Which of the four rows that `run_has` looks at has `other`.
spec fn row_to_reach(slot: Int, other: Int, row_bits: Int) -> Int {
  claim 0 <= result < 4
  claim if slot >= 0
      and other >= 0
      and (other / row_size == slot / row_size
        or (row_bits == row_size and other / (2 * row_size) == slot / (2 * row_size))
        or (row_bits == 3 * row_size and other / page_size == slot / page_size)) {
    other / page_size == slot / page_size
      and row_start(slot % page_size / row_size * row_size, row_bits, result) + other % row_size
        == other % page_size
  }

  Int(slot / 32 % 2 != other / 32 % 2) + 2 * Int(slot / 64 % 2 != other / 64 % 2)
}
