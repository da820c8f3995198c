// The reviews that can be evidence, in order of time, then product, then the reviewer's name.
// Reviews of bestsellers are left out, so no amount of them can link two reviewers, or make one
// look busier.
import parallel
import sorted/numbers
import ./codes { Code, Codes, no_code }
import ./ranked { Bits, Ranked }
import ./records { Records, Shard, UnixTime }
import ./slots { Layout, page_size }
import ./weights { Rarity }

// Says who wrote each of a timeline's reviews, whether really or after a shuffle.
pub data History {
  slots: List<u32>,  // For each review, this has one of its author's slots.
  // For each slot, this has the code of its review's product, and then a spare page.
  codes: List<Code>,
}

pub fn History.code_of(self, review: Size) -> Code { @codes[@slots[review]] }

pub type Timeline {
  pub readonly products: List<u32>,  // for each review
  pub readonly times: Times,
  pub readonly real: History,
  pub readonly layout: Layout,
  pub readonly reviewers: List<u32>,  // For each rank, this has the number in `Records`.
  pub readonly rarities: List<Rarity>,
  pub readonly codes: Codes,
}

// Each different time, and the set of reviews that are the first at their time.
pub data Times { values: List<UnixTime>, firsts: Ranked }

pub inline fn Times.of(self, review: Size) -> UnixTime {
  @values[@firsts.count_below(review + 1) - 1]
}

// Tests ask for fewer codes than there could be.
pub fn Timeline.new(input: Records, bestseller_size: Int, max_codes: Code = no_code) -> Timeline {
  sizes = input.tallies.map(tally => u32(tally.reviews))
  rarities = sizes.map(size => weights.rarity(size, input.reviewer_count, bestseller_size))
  product_codes = Codes.new(sizes, rarities, max_codes)
  is_evidence = rarities.map(rarity => rarity > 0)

  cells = Cells.new(input, is_evidence)
  (layout, reviewers, first_slots) = seat_reviewers(input, is_evidence, cells)
  (keys, times) = sorted_reviews(input, is_evidence, cells, first_slots, layout, reviewers)

  var products = List.filled(keys.size, u32(0)), review_slots = List.filled(keys.size, u32(0))
  parallel.each_index(keys.size.ceil_div(1 << 16), part => {
    edit some_products = products.chunk_up_to(part, 1 << 16)
    edit some_slots = review_slots.chunk_up_to(part, 1 << 16)
    for i, key in keys.chunk_up_to(part, 1 << 16) {
      (some_products[i], some_slots[i]) = (u32(key >> 32), u32.wrap(key))
    }
  })

  var slot_codes = List.filled(layout.slot_count() + page_size, no_code)
  for i, slot in review_slots {
    if review_slots.get(i + 32) is some(soon) { slot_codes.prefetch(soon) }
    slot_codes[slot] = product_codes.of_product[products[i]]
  }

  real = History { slots: review_slots, codes: slot_codes }
  Timeline { products, times, real, layout, reviewers, rarities, codes: product_codes }
}

// Divides time into equal *cells*. A sample decides their size, so that a few stray times don't
// leave the rest in one cell. The first and last cells take whatever is outside.
data Cells { start: Int, shift: Int } where 0 <= shift < 64

const cell_count = 1024

fn Cells.new(input: Records, is_evidence: [Bool]) -> Cells {
  var sample = List<Int>()
  for shard in input.shards {
    for at in 0..min(Int(shard.starts[shard.reviewer_count()]), 16) {
      if is_evidence[shard.product(at)] { sample.push(shard.time(at)) }
    }
  }

  if sample.is_empty() { return Cells { start: 0, shift: 0 } }
  numbers.sort_ints(edit sample)
  (start, end) = (sample[sample.size / 64], sample[sample.size - 1 - sample.size / 64])
  Cells { start, shift: ((end - start) / cell_count).bit_width() }
}

inline fn Cells.of(self, time: Int) -> Size { ((time - @start) >> @shift).clamp(0, cell_count - 1) }

// Reviewers with up to this many reviews are ranked by when they began, as well as by their count.
// People who shop at the same time then have slots near each other, which suits the shuffle.
const max_count_by_time = 32

// Returns the layout, the reviewer at each rank, and each reviewer's first slot.
fn seat_reviewers(
  input: Records,
  is_evidence: [Bool],
  cells: Cells,
) -> (Layout, List<u32>, List<u32>) {
  // The reviewers are sorted by these keys, highest first.
  keys = parallel.map(input.shards, shard => List.filled_by(shard.reviewer_count(), i => {
    var count = 0, first_time = Int.max_value()
    for at in shard.starts[i]..shard.starts[i + 1] {
      count += Int(is_evidence[shard.product(at)])
      first_time = min(first_time, shard.time(at))
    }

    u32(first_key(count) + if count <= max_count_by_time { cells.of(first_time) } else { 0 })
  }))

  var places = List.filled(first_key(max_count_by_time + 1), u32(0))
  for shard_keys in keys {
    for key in shard_keys {
      if key >= places.size { places.grow_to(Int(key) + 1, 0) }
      places[key] += 1
    }
  }

  // Each place goes from a number of reviewers to the next rank for them.
  var layout = Layout.new()
  var rank: u32 = 0
  var count = max_count_by_time + 1 + places.size - first_key(max_count_by_time + 1)
  while count > 1 {
    count -= 1
    first_rank = rank
    for edit place in places[first_key(count)..first_key(count + 1)] {
      rank += replace(edit place, rank)
    }

    if rank > first_rank { layout.add_class(u32(count), rank - first_rank) }
  }

  var reviewers = List.filled(rank, u32(0))
  for i, shard_keys in keys {
    for at, key in shard_keys {
      if key < first_key(1) { continue }
      reviewers[places[key]] = input.shards[i].first_reviewer + u32(at)
      places[key] += 1
    }
  }

  var first_slots = List.filled(input.reviewer_count, u32(0))
  for class in layout.classes {
    for i in 0..class.size {
      first_slots[reviewers[class.first_rank + i]] = class.owner(i).start
    }
  }

  (layout, reviewers, first_slots)
}

fn first_key(count: Int) -> Int {
  if count <= max_count_by_time {
    count * cell_count
  } else {
    (max_count_by_time + 1) * (cell_count - 1) + count
  }
}

// A key is a review's product, above its slot.
data Item { time: Int, key: u64 }

// Some shards' reviews, in order of cell.
data Batch { items: List<Item>, starts: List<u32> }

const shards_per_batch = 8

// Returns the keys of the reviews in order, and their times.
fn sorted_reviews(
  input: Records,
  is_evidence: [Bool],
  cells: Cells,
  first_slots: [u32],
  layout: Layout,
  reviewers: [u32],
) -> (List<u64>, Times) {
  batches = parallel.map(input.shards.chunks(shards_per_batch).list(), shards => {
    Batch.new(shards, is_evidence, cells, first_slots)
  })

  bounds = List.filled_by(cell_count + 1, cell => batches.sum(batch => Int(batch.starts[cell])))
  var keys = List.filled(bounds[cell_count], u64(0))
  parts = parallel.map_parts(edit keys, bounds, (cell, edit part) => {
    var items = List<Item>(), times = List<UnixTime>(), starts = List<Size>()
    items.reserve(part.size)
    for batch in batches {
      items.extend(batch.items[batch.starts[cell]..batch.starts[cell + 1]])
    }

    items.sort_by_int(item => item.time)
    for i, item in items {
      part[i] = item.key
      if i == 0 or item.time != items[i - 1].time {
        times.push(item.time)
        starts.push(i)
      }
    }

    for i, start in starts {
      sort_same_time(edit part[start..starts.get(i + 1) else part.size], input, layout, reviewers)
    }

    (times, starts)
  })

  var values = List<UnixTime>(), firsts = Bits.new(keys.size)
  for cell, (times, starts) in parts {
    values.extend(times)
    for start in starts { firsts.add(bounds[cell] + start) }
  }

  (keys, Times { values, firsts: Ranked.new(firsts) })
}

fn Batch.new(shards: [Shard], is_evidence: [Bool], cells: Cells, first_slots: [u32]) -> Batch {
  var unsorted = List<Item>(), starts = List.filled(cell_count + 1, u32(0))
  for shard in shards {
    for i in 0..shard.reviewer_count() {
      var slot = first_slots[shard.first_reviewer + i]
      for at in shard.starts[i]..shard.starts[i + 1] {
        if not is_evidence[shard.product(at)] { continue }
        unsorted.push(Item { time: shard.time(at), key: (u64(shard.product(at)) << 32) | slot })
        starts[cells.of(shard.time(at)) + 1] += 1
        slot += 1
      }
    }
  }

  for cell in 0..cell_count { starts[cell + 1] += starts[cell] }
  var items = List.filled(unsorted.size, Item { time: 0, key: 0 }), next = copy starts
  for item in unsorted {
    edit at = next[cells.of(item.time)]
    items[at] = item
    at += 1
  }

  Batch { items, starts }
}

// Sorts by product, and then by the reviewer's name.
fn sort_same_time(edit keys: [u64], input: Records, layout: Layout, reviewers: [u32]) {
  numbers.sort_u64s(edit keys)
  var start: Size = 0
  for end in 1..=keys.size {
    if end < keys.size and (keys[end] >> 32) == (keys[start] >> 32) { continue }
    if end - start > 1 {
      var named = keys[start..end].map(key => {
        (input.name_of(reviewers[layout.owner(u32.wrap(key)).rank]), key)
      })

      named.sort()
      for i, (_, key) in named { keys[start + i] = key }
    }

    start = end
  }
}

// Some of a timeline's reviews, in order of product and then time.
pub type ByProduct { starts: List<u32>, reviews: List<u32> }

// Lists the reviews of the products whose code is `first_code` or later.
pub fn ByProduct.new(timeline: Timeline, first_code: Size) -> ByProduct {
  is_wanted = timeline.codes.of_product.map(code => code >= first_code)
  var starts = List.filled(is_wanted.size + 1, u32(0))
  for product in timeline.products { starts[Int(product) + 1] += u32(is_wanted[product]) }
  for product in 0..is_wanted.size { starts[product + 1] += starts[product] }

  var reviews = List.filled(starts[is_wanted.size], u32(0)), next = copy starts
  for review, product in timeline.products {
    if is_wanted[product] {
      reviews[next[product]] = u32(review)
      next[product] += 1
    }
  }

  ByProduct { starts, reviews }
}

pub fn ByProduct.of(self, product: Size) -> [u32] {
  @reviews[@starts[product]..@starts[product + 1]]
}
