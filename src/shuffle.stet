// Shuffled histories, which show how much reviewers overlap when nobody is coordinating.
//
// A shuffle only swaps the authors of two reviews from the same period and pool. So every product
// and every reviewer stays as busy in each pool as they really were. The rush is still there, and
// all that's lost is who chose which product. Products keep their exact times, except in a long
// period, where reviewers do (long_periods.stet).
import parallel
import random
import cpu/simd512
import ./by_product { ByProduct }
import ./codes { Code, no_code }
import ./periods { start_of }
import ./pools { Pools }
import ./slots { Layout, Owner, page_size, row_size }
import ./timeline { History, Timeline }

part proofs/shuffle

// Someone with this many reviews is a *giant*. It would take too long to read all of their slots
// for each swap, so their products are kept in a set.
const min_giant_reviews = 4096

// It has the start of each giant's run with each of their products.
type GiantReviews = Set<(u32, u32)>

// What all the shuffles of a timeline need.
pub type Shuffler {
  pub readonly timeline: read Timeline,
  with_shared_codes: List<ByProduct>,  // It's made in parts, in parallel.
  ends: Ends,
  page_runs: List<(u32, u32)>,  // where the run on each page starts and ends, if it has many
  giant_reviews: GiantReviews,
  giant_size: ProofOnly<Size>,
}
  claim @ends.fit(@timeline.layout, @giant_size)
  claim are_page_runs(@page_runs, @timeline.layout)
  claim has_giants(@timeline, @timeline.real.slots, @ends.giants, @giant_reviews)
  claim has_shared_codes(@with_shared_codes, @timeline)

// Tests ask for smaller giants.
pub fn Shuffler.new(timeline: Timeline, giant_size: Size = min_giant_reviews) -> Shuffler {
  require giant_size > page_size

  layout = timeline.layout
  review_count = timeline.products.size
  ends = Ends {
    giants: u32(layout.end_of(giant_size)),
    many_pages: u32(layout.end_of(page_size + 1)),
    one_page: u32(layout.end_of(2 * row_size + 1)),
    two_rows: u32(layout.end_of(row_size + 1)),
  }

  var giant_reviews = GiantReviews()
  if ends.giants > 0 {
    for review, slot in timeline.real.slots {
      invariant every i in 0..review {
        timeline.real.slots[i] >= ends.giants
          or giant_reviews.has((layout.run_of(timeline.real.slots[i]), timeline.products[i]))
      }

      if slot < ends.giants {
        giant_reviews.add((layout.owner(slot).start, timeline.products[review]))
      }
    }
  }

  Shuffler {
    timeline,
    with_shared_codes: parallel.filled_by(4, part => {
      (start, end) = (review_count * part / 4, review_count * (part + 1) / 4)
      ByProduct.new(timeline, timeline.codes.first_shared, start, end)
    }),
    ends,
    page_runs: List.filled_by(ends.many_pages / page_size, page => {
      owner = layout.owner(u32(page * page_size))
      (owner.start, owner.start + owner.count)
    }),
    giant_reviews,
    giant_size: proof_only(giant_size),
  }
}

// A Fisher-Yates shuffle of each pool, which skips any swap that would have someone review a
// product twice.
pub fn Shuffler.shuffle(self, edit rng: random.Rng) -> History {
  spec ends = @timeline.period_ends

  // Each review keeps its product and each slot its owner, so nobody's count changes.
  claim is_permutation(result.slots, @timeline.real.slots)

  // Nor does their count in any one period.
  claim every i, end in ends {
    is_permutation(
      result.slots[start_of(ends, i)..end],
      @timeline.real.slots[start_of(ends, i)..end],
    )
  }

  // Nor in any one pool.
  claim every i, end in ends {
    keeps_pools(result.slots, @timeline.real.slots, start_of(ends, i), end, @timeline.pools[i])
  }

  // A review whose time goes with its author still stays in its period.
  claim every i, end in ends {
    every review: u32 {
      if start_of(ends, i) <= review < end {
        place = @timeline.long_periods.place_in_time(review, result.slots[review])
        start_of(ends, i) <= u32(place) < end
      }
    }
  }

  // The codes that the search reads are those of the products that each slot now has.
  claim @timeline.is_in_step(result.slots, result.codes)

  // Nobody is given a product twice, which would count as one review.
  claim if @timeline.has_no_repeats(@timeline.real.slots) { @timeline.has_no_repeats(result.slots) }

  var history = copy @timeline.real, giant_reviews = copy @giant_reviews, start: Size = 0
  for i, end in @timeline.period_ends {
    invariant start == start_of(ends, i)
    invariant if @timeline.has_no_repeats(@timeline.real.slots) {
      @is_sound(history.slots, giant_reviews)
    }

    invariant is_mixed(history.slots, @timeline.real.slots, 0, start)
    invariant every n in 0..i {
      ends[n] <= start
        and is_permutation(
          history.slots[start_of(ends, n)..ends[n]],
          @timeline.real.slots[start_of(ends, n)..ends[n]],
        )
    }

    invariant every n in 0..i {
      keeps_pools(
        history.slots,
        @timeline.real.slots,
        start_of(ends, n),
        ends[n],
        @timeline.pools[n],
      )
    }

    spec before = history.slots
    @shuffle_period(edit history, edit giant_reviews, start, end, @timeline.pools[i], edit rng)
    prove before[start..end] == @timeline.real.slots[start..end]
    prove history.slots[..start] == before[..start]
    prove every n in 0..i {
      history.slots[start_of(ends, n)..ends[n]] == before[start_of(ends, n)..ends[n]]
    }

    start = end
  }

  history
}

// A swap would spend most of its time waiting for memory. So its partner's slot is fetched twice
// this many swaps ahead, and then the two authors' runs this many ahead.
const lead = 32

// The partners are drawn this many at a time.
const batch_size = 1 << 14

fn Shuffler.shuffle_period(
  self,
  edit history: History,
  edit giant_reviews: GiantReviews,
  start: Size,
  end: Size,
  pools: Pools,
  edit rng: random.Rng,
) {
  proved require start <= end <= history.slots.size and pools.fit(end - start)
  proved require @timeline.is_in_step(history.slots, history.codes)
  claim @timeline.is_in_step(history.slots, history.codes)
  claim is_mixed(history.slots, old history.slots, start, end)
  claim keeps_pools(history.slots, old history.slots, start, end, pools)
  spec was_sound = @is_sound(old history.slots, old giant_reviews)
  claim if was_sound { @is_sound(history.slots, giant_reviews) }

  // The spare partners at the end are only prefetched.
  var partners = List.filled(min(batch_size, end - start) + 2 * lead, u32(start))
  for first in start..end by batch_size {
    invariant @timeline.is_in_step(history.slots, history.codes)
    invariant if was_sound { @is_sound(history.slots, giant_reviews) }

    count = min(batch_size, end - first)
    if pools.is_one() {
      draw(edit partners[..count], start, first, edit rng)
    } else {
      draw_in_pools(edit partners[..count], start, first, pools, edit rng)
    }

    var done: Size = 0
    while done < count {
      done += @swap_until_doubt(
        edit history.slots,
        edit history.codes,
        first + done,
        partners[done..count + 2 * lead],
        proof_only((start, end)),
        proof_only(pools),
      )
      if done == count { break }

      (review, partner) = (first + done, partners[done])
      if @approve(history, edit giant_reviews, review, partner) {
        proof swap_stays_mixed(history.slots, old history.slots, start, end, review, partner)
        proof swap_keeps_pools(history.slots, old history.slots, start, end, pools, review, partner)

        history.codes.swap(history.slots[review], history.slots[partner])
        history.slots.swap(review, partner)
      }

      done += 1
    }
  }
}

simd fn draw(edit partners: [u32], start: Size, first: Size, edit rng: random.Rng) {
  require start <= first, first + partners.size <= u32.max_value()
  claim every i, partner in partners { start <= partner <= first + i }

  var local = copy rng
  for i, edit partner in partners { partner = u32(local.between(start, first + i)) }
  rng = local
}

fn draw_in_pools(
  edit partners: [u32],
  start: Size,
  first: Size,
  pools: Pools,
  edit rng: random.Rng,
) {
  claim every i, partner in partners {
    start <= partner and pools.pool_of(partner - start) == pools.pool_of(first + i - start)
  }

  claim every count: Int {
    if pools.fit(count) {
      every partner in partners { partner < start + count }
    }
  }

  for i, edit partner in partners {
    partner = u32(start + pools.draw(first + i - start, edit rng))
  }
}

// Swaps the reviews from `first` on with their partners, until one of the two authors may already
// have the other's product. Returns how many it has swapped.
simd fn Shuffler.swap_until_doubt(
  self,
  edit slots: [u32],
  edit codes: [Code],
  first: Size,
  partners: [u32],
  period: ProofOnly<(Size, Size)>,
  pools: ProofOnly<Pools>,
) -> Size {
  require partners.size >= 2 * lead, first + partners.size - 2 * lead <= slots.size
  proved require period.0 <= first and first + partners.size - 2 * lead <= period.1 <= slots.size
  proved require every i in 0..partners.size - 2 * lead { period.0 <= partners[i] < period.1 }
  proved require every i in 0..partners.size - 2 * lead {
    pools.pool_of(partners[i] - period.0) == pools.pool_of(first + i - period.0)
  }

  proved require @timeline.is_in_step(slots, codes)
  claim result <= partners.size - 2 * lead
  claim @timeline.is_in_step(slots, codes)
  claim is_mixed(slots, old slots, period.0, period.1)
  claim keeps_pools(slots, old slots, period.0, period.1, pools)
  claim if @timeline.has_no_repeats(old slots) { @timeline.has_no_repeats(slots) }
  claim every k in 0..slots.size { slots[k] >= @ends.giants or slots[k] == (old slots)[k] }

  simd512.enable()
  ends = copy @ends
  for i in 0..partners.size - 2 * lead {
    invariant @timeline.is_in_step(slots, codes)

    slots.prefetch(partners[i + 2 * lead])
    if first + i + lead < slots.size {
      (soon, soon_partner) = (slots[first + i + lead], slots[partners[i + lead]])
      codes.prefetch(soon)
      codes.prefetch(soon_partner)
      busier = min(soon, soon_partner)
      codes.prefetch(busier ^ (u32(busier < ends.two_rows) * row_size))
    }

    (a, b) = (slots[first + i], slots[partners[i]])
    (a_code, b_code) = (codes[a], codes[b])

    // A lower slot is a busier reviewer's.
    if min(a, b) < ends.two_rows {
      (busier, quieter) = (min(a, b), max(a, b))
      if @run_may_have(codes, busier, codes[quieter]) { return i }
      if @row_has(codes, quieter, codes[busier]) { return i }
      if quieter < ends.two_rows and @run_may_have(codes, quieter, codes[busier]) { return i }
    } else {
      if @row_has(codes, a, b_code) { return i }
      if @row_has(codes, b, a_code) { return i }
    }

    proof swap_stays_mixed(slots, old slots, period.0, period.1, first + i, partners[i])
    proof swap_keeps_pools(slots, old slots, period.0, period.1, pools, first + i, partners[i])
    (slots[first + i], slots[partners[i]]) = (b, a)
    (codes[a], codes[b]) = (b_code, a_code)
  }

  partners.size - 2 * lead
}

// The slots before each of these are in runs of at least that length.
data Ends { giants: u32, many_pages: u32, one_page: u32, two_rows: u32 }

// Flipping some of these bits of a slot gives one in each row of its run, if that's at most a page.
inline fn Ends.row_bits(self, slot: Size) -> Size {
  Int(slot < @two_rows) * row_size + Int(slot < @one_page) * 2 * row_size
}

// Looks at the whole row that a slot is in, whoever owns the rest of it.
inline fn Shuffler.row_has(self, codes: [Code], slot: u32, code: Code) -> Bool {
  claim if not result and @ends.two_rows <= slot < @timeline.layout.slot_count {
    run_lacks(@timeline.layout, codes, slot, code)
  } by {
    row_is_enough(self, codes, slot, code)
  }

  row = codes.chunk(slot / row_size, row_size)
  var found: u32 = 0
  for k in 0..row_size {
    found |= if row[k] == code { u32(1) << k } else { 0 }
  }

  found != 0
}

// Looks at the rows that `row_bits` lead to. Looking at some twice is quicker than a branch.
inline fn run_has(codes: [Code], slot: Size, row_bits: Size, code: Code) -> Bool {
  proved require row_bits == 0 or row_bits == row_size or row_bits == 3 * row_size
  claim result or every other in 0..codes.size {
    if other / row_size == slot / row_size
        or (row_bits == row_size and other / (2 * row_size) == slot / (2 * row_size))
        or (row_bits == 3 * row_size and other / page_size == slot / page_size) {
      codes[other] != code
    }
  }

  page = codes.chunk(slot / page_size, page_size)
  first = slot & (3 * row_size)
  var least = [no_code; row_size]
  for n in 0..4 {
    invariant every done in 0..n {
      every k in 0..row_size {
        least[k] == 0 or page[row_start(first, row_bits, done) + k] != code
      }
    }

    prove first ^ (row_bits & (n * row_size)) == row_start(first, row_bits, n)
    row = page[first ^ (row_bits & (n * row_size))..][..row_size]
    spec before = least
    for k in 0..row_size {
      invariant every lane in 0..row_size {
        least[lane] == 0 or (before[lane] != 0 and (lane >= k or row[lane] != code))
      }

      least[k] = min(least[k], row[k] ^ code)
    }
  }

  var found: u32 = 0
  for k in 0..row_size {
    invariant found != 0 or every lane in 0..k { least[lane] != 0 }

    found |= if least[k] == 0 { u32(1) << k } else { 0 }
  }

  prove first == slot % page_size / row_size * row_size
  prove every other in 0..codes.size {
    if found == 0
        and (other / row_size == slot / row_size
          or (row_bits == row_size and other / (2 * row_size) == slot / (2 * row_size))
          or (row_bits == 3 * row_size and other / page_size == slot / page_size)) {
      codes[other] != code
    }
  } by {
    spec n = row_to_reach(slot, other, row_bits)
    prove page[row_start(first, row_bits, n) + other % row_size] != code
    prove codes[other] == page[other % page_size]
  }

  found != 0
}

inline fn Shuffler.run_may_have(self, codes: [Code], slot: u32, code: Code) -> Bool {
  proved require slot < @timeline.layout.slot_count
  claim result or (slot >= @ends.giants and run_lacks(@timeline.layout, codes, slot, code))

  spec layout = @timeline.layout
  if slot >= @ends.many_pages {
    spec row_bits = @ends.row_bits(slot)
    prove every other: u32 {
      if other < layout.slot_count and layout.run_of(other) == layout.run_of(slot) {
        other / row_size == slot / row_size
          or (row_bits == row_size and other / (2 * row_size) == slot / (2 * row_size))
          or (row_bits == 3 * row_size and other / page_size == slot / page_size)
      }
    } by {
      layout.same_run(slot, other)
    }

    return run_has(codes, slot, @ends.row_bits(slot), code)
  }

  if slot < @ends.giants { return true }
  (start, end) = @page_runs[slot / page_size]
  proof layout.same_run(slot, slot)
  prove every other: u32 {
    if other < layout.slot_count and layout.run_of(other) == layout.run_of(slot) {
      start <= other / page_size * page_size < end
    }
  } by {
    layout.same_run(slot, other)
  }

  var is_found = false
  for page in start..end by page_size {
    invariant is_found or every other in start..min(page, codes.size) { codes[other] != code }

    is_found |= run_has(codes, page, 3 * row_size, code)
  }

  is_found
}

// Says whether two reviews may swap authors. If so, it notes the swap in `giant_reviews`. It goes
// by the codes where it can, since they're in the cache and the products aren't.
fn Shuffler.approve(
  self,
  history: History,
  edit giant_reviews: GiantReviews,
  first: Size,
  second: Size,
) -> Bool {
  proved require @timeline.is_in_step(history.slots, history.codes)
  claim result or identical(giant_reviews, old giant_reviews)
  claim if result and @is_sound(history.slots, old giant_reviews) {
    may_swap(@timeline, history.slots, first, second)
      and has_giants(@timeline, history.slots.swapped(first, second), @ends.giants, giant_reviews)
  }

  products = @timeline.products[..]
  code = history.code_of(first)
  if code == history.code_of(second) {
    if not @timeline.codes.is_shared(code) or products[first] == products[second] { return true }
  }

  a = @timeline.layout.owner(history.slots[first])
  b = @timeline.layout.owner(history.slots[second])
  if @has_reviewed(history, giant_reviews, a, proof_only(history.slots[first]), second) {
    return false
  }

  if @has_reviewed(history, giant_reviews, b, proof_only(history.slots[second]), first) {
    return false
  }

  for (owner, lost, gained) in [(a, first, second), (b, second, first)] {
    if owner.start < @ends.giants {
      _ = giant_reviews.swap_remove((owner.start, products[lost]))
      giant_reviews.add((owner.start, products[gained]))
    }
  }

  true
}

// Says whether `owner`, whose run has `slot`, has reviewed the product that `review` is of.
fn Shuffler.has_reviewed(
  self,
  history: History,
  giant_reviews: GiantReviews,
  owner: Owner,
  slot: ProofOnly<u32>,
  review: Size,
) -> Bool {
  spec layout = @timeline.layout
  proved require @timeline.is_in_step(history.slots, history.codes)
  proved require slot < layout.slot_count and review < history.slots.size
  proved require owner.start == layout.run_of(slot) and owner.count == layout.count_at(slot)
  claim if not result and has_giants(@timeline, history.slots, @ends.giants, giant_reviews) {
    lacks(@timeline, history.slots, slot, @timeline.products[review])
  }

  if owner.start < @ends.giants {
    return giant_reviews.has((owner.start, @timeline.products[review]))
  }

  code = history.code_of(review)
  if not history.codes[owner.start..owner.start + owner.count].has(code) { return false }
  if not @timeline.codes.is_shared(code) { return true }

  product = @timeline.products[review]
  @with_shared_codes.any(part => part.of(product).any(other => owner.has(history.slots[other])))
}
