// Shuffled histories, which show how much reviewers overlap when nobody is coordinating.
//
// A shuffle only swaps the authors of two reviews from the same *period*. So every product keeps
// its reviews at their exact times, and every reviewer stays as busy in each period as they really
// were. The rush is still there, and all that's lost is who chose which product.
import hint
import random
import cpu/simd512
import ./codes { Code }
import ./slots { Layout, Owner, row_size }
import ./timeline { ByProduct, History, Timeline, Times }

const min_period_seconds = 24 * 60 * 60

// On a quiet day a ring may write most of the reviews. Swapping those among themselves would leave
// the ring as it was, and make it look like chance, so a period runs on until it has this many.
const min_period_reviews = 500

// Returns where each period ends among the reviews.
fn period_ends(times: Times, min_reviews: Size) -> List<Size> {
  total = Int(times.starts[times.values.size])
  var ends = List<Size>(), first: Size = 0
  for i in 1..times.values.size {
    end = Int(times.starts[i])
    is_long_enough = times.values[i] - times.values[first] >= min_period_seconds
    if is_long_enough and min(end - times.starts[first], total - end) >= min_reviews {
      ends.push(end)
      first = i
    }
  }

  ends.push(total)
  ends
}

// Someone with this many reviews is a *giant*. It would take too long to read all of their slots
// for each swap, so their products are kept in a set.
const min_giant_reviews = 4096

// It has each giant's rank with each of their products.
type GiantReviews = Set<(u32, u32)>

// What all the shuffles of a timeline need.
pub type Shuffler {
  timeline: read Timeline,
  period_ends: List<Size>,
  with_shared_codes: ByProduct,
  giants_end: Size,  // The slots before this one are giants'.
  giant_reviews: GiantReviews,
}

// Tests ask for shorter periods and smaller giants.
pub fn Shuffler.new(
  timeline: Timeline,
  min_reviews: Size = min_period_reviews,
  giant_size: Size = min_giant_reviews,
) -> Shuffler {
  require giant_size > row_size

  giants_end = timeline.layout.end_of(giant_size)
  var giant_reviews = GiantReviews()
  for review, slot in timeline.real.slots {
    if slot < giants_end {
      giant_reviews.add((timeline.layout.owner(slot).rank, timeline.products[review]))
    }
  }

  Shuffler {
    timeline,
    period_ends: period_ends(timeline.times, min_reviews),
    with_shared_codes: ByProduct.new(timeline, timeline.codes.first_shared),
    giants_end,
    giant_reviews,
  }
}

// A Fisher-Yates shuffle of each period, which skips any swap that would have someone review a
// product twice.
pub fn Shuffler.shuffle(self, edit rng: random.Rng) -> History {
  // Each review keeps its product and each slot its owner, so nobody's count changes.
  tested claim is_permutation(result.slots, @timeline.real.slots)

  var history = copy @timeline.real, giant_reviews = copy @giant_reviews, start: Size = 0
  for end in @period_ends {
    @shuffle_period(
      edit history.slots,
      edit history.codes,
      edit giant_reviews,
      start,
      end,
      edit rng,
    )
    start = end
  }

  history
}

// A swap would spend most of its time waiting for memory. So its partner is drawn this many swaps
// ahead, and halfway from there the two authors' rows are fetched.
const lead = 64

simd fn Shuffler.shuffle_period(
  self,
  edit slots: [u32],
  edit codes: [Code],
  edit giant_reviews: GiantReviews,
  start: Size,
  end: Size,
  edit rng: random.Rng,
) {
  require start <= end <= slots.size

  simd512.enable()
  layout = @timeline.layout
  long_end = layout.end_of(row_size + 1)
  var partners = [u32(0); lead]
  for review in start..min(start + lead, end) {
    partners[review % lead] = u32(rng.between(start, review))
  }

  for review in start..end {
    partner = partners[review % lead]
    if review + lead < end {
      drawn = rng.between(start, review + lead)
      partners[review % lead] = u32(drawn)
      slots.prefetch(drawn)

      soon = review + lead / 2
      codes.prefetch(slots[soon])
      codes.prefetch(slots[partners[soon % lead]])
    }

    (a, b) = (slots[review], slots[partner])
    (a_code, b_code) = (codes[a], codes[b])
    var may_repeat = row_has(codes, a, b_code) | row_has(codes, b, a_code)
    if min(a, b) < long_end {
      (long, short) = (min(a, b), max(a, b))
      may_repeat |= long < @giants_end
        or run_has(codes, layout.first_in_row(long), codes[short])
        or (short < long_end and run_has(codes, layout.first_in_row(short), codes[long]))
    }

    if may_repeat and not @approve(slots, codes, edit giant_reviews, review, partner) { continue }
    slots.swap(review, partner)
    (codes[a], codes[b]) = (b_code, a_code)
  }
}

// Looks at the whole row that a slot is in, whoever owns the rest of it.
inline fn row_has(codes: [Code], slot: u32, code: Code) -> Bool {
  row = codes.chunk(slot / row_size, row_size)
  var found: u32 = 0
  for k in 0..row_size {
    found |= if row[k] == code { u32(1) << k } else { 0 }
  }

  found != 0
}

inline fn run_has(codes: [Code], owner: Owner, code: Code) -> Bool {
  var is_found = false
  for slot in owner.start..owner.start + owner.count by row_size {
    is_found |= row_has(codes, slot, code)
  }

  is_found
}

// Says whether two reviews may swap authors. If so, it notes the swap in `giant_reviews`.
fn Shuffler.approve(
  self,
  slots: [u32],
  codes: [Code],
  edit giant_reviews: GiantReviews,
  first: Size,
  second: Size,
) -> Bool {
  hint.no_inline()
  (a, a_product) = (@timeline.layout.owner(slots[first]), @timeline.products[first])
  (b, b_product) = (@timeline.layout.owner(slots[second]), @timeline.products[second])
  if a_product == b_product { return true }
  if @has_reviewed(slots, codes, giant_reviews, a, b_product) { return false }
  if @has_reviewed(slots, codes, giant_reviews, b, a_product) { return false }

  for (owner, lost, gained) in [(a, a_product, b_product), (b, b_product, a_product)] {
    if owner.start < @giants_end {
      _ = giant_reviews.swap_remove((owner.rank, lost))
      giant_reviews.add((owner.rank, gained))
    }
  }

  true
}

fn Shuffler.has_reviewed(
  self,
  slots: [u32],
  codes: [Code],
  giant_reviews: GiantReviews,
  owner: Owner,
  product: u32,
) -> Bool {
  if owner.start < @giants_end { return giant_reviews.has((owner.rank, product)) }

  code = @timeline.codes.of_product[product]
  if not codes[owner.start..owner.start + owner.count].has(code) { return false }
  not @timeline.codes.is_shared(code)
    or @with_shared_codes.of(product).any(review => owner.has(slots[review]))
}
