// The reviews that can be evidence, in order of time, then product, then the reviewer's name.
// Reviews of bestsellers are left out, so no amount of them can link two reviewers, or make one
// look busier.
import parallel
import sorted/numbers
import ./codes { Code, Codes, no_code }
import ./ranked { Bits, Ranked }
import ./records { Records, Shard, UnixTime }
import ./slots { Layout, page_size }
import ./weights { Rarity }

// Says who wrote each of a timeline's reviews, whether really or after a shuffle.
pub data History {
  slots: List<u32>,  // For each review, this has one of its author's slots.
  // For each slot, this has the code of its review's product, and then a spare page.
  codes: List<Code>,
}

pub fn History.code_of(self, review: Size) -> Code { @codes[@slots[review]] }

pub type Timeline {
  pub readonly products: List<u32>,  // for each review
  pub readonly times: Times,
  pub readonly real: History,
  pub readonly layout: Layout,
  pub readonly reviewers: List<u32>,  // For each rank, this has the number in `Records`.
  pub readonly rarities: List<Rarity>,
  pub readonly codes: Codes,
}

// Each different time, and the set of reviews that are the first at their time.
pub data Times { values: List<UnixTime>, firsts: Ranked }

pub inline fn Times.of(self, review: Size) -> UnixTime {
  @values[@firsts.count_below(review + 1) - 1]
}

// Tests ask for fewer codes than there could be.
pub fn Timeline.new(input: Records, bestseller_size: Int, max_codes: Code = no_code) -> Timeline {
  sizes = input.tallies.map(tally => u32(tally.reviews))
  rarities = sizes.map(size => weights.rarity(size, input.reviewer_count, bestseller_size))
  product_codes = Codes.new(sizes, rarities, max_codes)
  is_evidence = rarities.map(rarity => rarity > 0)

  cells = Cells.new(input, is_evidence)
  (layout, reviewers, first_slots) = seat_reviewers(input, is_evidence, cells)
  (keys, times) = sorted_reviews(input, is_evidence, cells, first_slots, layout, reviewers)

  var products = List.filled(keys.size, u32(0)), review_slots = List.filled(keys.size, u32(0))
  parallel.each_index(keys.size.ceil_div(1 << 16), part => {
    edit some_products = products.chunk_up_to(part, 1 << 16)
    edit some_slots = review_slots.chunk_up_to(part, 1 << 16)
    for i, key in keys.chunk_up_to(part, 1 << 16) {
      (some_products[i], some_slots[i]) = (u32(key >> 32), u32.wrap(key))
    }
  })

  var slot_codes = List.filled(layout.slot_count() + page_size, no_code)
  for i, slot in review_slots {
    if review_slots.get(i + 32) is some(soon) { slot_codes.prefetch(soon) }
    slot_codes[slot] = product_codes.of_product[products[i]]
  }

  real = History { slots: review_slots, codes: slot_codes }
  Timeline { products, times, real, layout, reviewers, rarities, codes: product_codes }
}

// Divides time into equal *cells*. A sample decides their size, so that a few stray times don't
// leave the rest in one cell. The first and last cells take whatever is outside.
data Cells { start: Int, shift: Int } where 0 <= shift < 64

const cell_count = 1024

fn Cells.new(input: Records, is_evidence: [Bool]) -> Cells {
  var sample = List<Int>()
  for shard in input.shards {
    for at in 0..min(shard.review_count(), 16) {
      if is_evidence[shard.product(at)] { sample.push(shard.time(at)) }
    }
  }

  if sample.is_empty() { return Cells { start: 0, shift: 0 } }
  numbers.sort_ints(edit sample)
  (start, end) = (sample[sample.size / 64], sample[sample.size - 1 - sample.size / 64])
  Cells { start, shift: ((end - start) / cell_count).bit_width() }
}

inline fn Cells.of(self, time: Int) -> Size { ((time - @start) >> @shift).clamp(0, cell_count - 1) }

// Reviewers with up to this many reviews are ranked by when they began, as well as by their count.
// People who shop at the same time then have slots near each other, which suits the shuffle.
const max_count_by_time = 32

// Returns the layout, the reviewer at each rank, and for each shard, its reviewers' first slots.
fn seat_reviewers(
  input: Records,
  is_evidence: [Bool],
  cells: Cells,
) -> (Layout, List<u32>, List<List<u32>>) {
  // The reviewers are sorted by these keys, and then each key is replaced by a first slot.
  var keys = parallel.map(input.shards, shard => sort_keys(shard, is_evidence, cells))
  var places = List.filled(first_key(max_count_by_time + 1), u32(0))
  for shard_keys in keys {
    for key in shard_keys {
      if key >= places.size { places.grow_to(Int(key) + 1, 0) }
      places[key] += 1
    }
  }

  // Each place goes from a number of reviewers to the next rank for them.
  var layout = Layout.new(), rank: u32 = 0
  max_count = count_in(places.size - 1)
  for count in reverse 1..=max_count {
    first_rank = rank
    for edit place in places[first_key(count)..first_key(count + 1)] {
      rank += replace(edit place, rank)
    }

    if rank > first_rank { layout.add_class(u32(count), rank - first_rank) }
  }

  var reviewers = List.filled(rank, u32(0)), classes = List.filled(max_count + 1, u32(0))
  for i, class in layout.classes { classes[class.count] = u32(i) }
  for i, edit shard_keys in keys {
    for at, edit key in shard_keys {
      if key < first_key(1) { continue }
      class = layout.classes[classes[count_in(key)]]
      edit place = places[key]
      reviewers[place] = input.shards[i].first_reviewer + u32(at)
      key = class.owner(place - class.first_rank).start
      place += 1
    }
  }

  (layout, reviewers, keys)
}

fn sort_keys(shard: Shard, is_evidence: [Bool], cells: Cells) -> List<u32> {
  var counts = List.filled(shard.reviewer_count(), u32(0))
  var first_times = List.filled(shard.reviewer_count(), Int.max_value())
  for at, owner in shard.owners() {
    counts[owner] += u32(is_evidence[shard.product(at)])
    first_times[owner] = min(first_times[owner], shard.time(at))
  }

  for i, edit count in counts {
    count =
      u32(first_key(count) + if count <= max_count_by_time { cells.of(first_times[i]) } else { 0 })
  }

  counts
}

fn count_in(key: Int) -> Int {
  min(key / cell_count, max_count_by_time + 1) + max(key - first_key(max_count_by_time + 1), 0)
}

fn first_key(count: Int) -> Int {
  if count <= max_count_by_time {
    count * cell_count
  } else {
    (max_count_by_time + 1) * (cell_count - 1) + count
  }
}

// A key is a review's product, above its slot.
data Item { time: Int, key: u64 }

// Some shards' reviews, in order of cell.
data Batch { items: List<Item>, starts: List<u32> }

const shards_per_batch = 8

// Returns the keys of the reviews in order, and their times.
fn sorted_reviews(
  input: Records,
  is_evidence: [Bool],
  cells: Cells,
  first_slots: [List<u32>],
  layout: Layout,
  reviewers: [u32],
) -> (List<u64>, Times) {
  batches = parallel.filled_by(input.shards.size / shards_per_batch, i => {
    shards = input.shards.chunk(i, shards_per_batch)
    Batch.new(shards, is_evidence, cells, first_slots.chunk(i, shards_per_batch))
  })

  bounds = List.filled_by(cell_count + 1, cell => batches.sum(batch => Int(batch.starts[cell])))
  var keys = List.filled(bounds[cell_count], u64(0))
  parts = parallel.map_parts(edit keys, bounds, (cell, edit part) => {
    var items = List<Item>(), times = List<UnixTime>(), starts = List<Size>()
    items.reserve(part.size)
    for batch in batches {
      items.extend(batch.items[batch.starts[cell]..batch.starts[cell + 1]])
    }

    items.sort_by_int(item => item.time)
    for i, item in items {
      part[i] = item.key
      if i == 0 or item.time != items[i - 1].time {
        times.push(item.time)
        starts.push(i)
      }
    }

    for i, start in starts {
      sort_same_time(edit part[start..starts.get(i + 1) else part.size], input, layout, reviewers)
    }

    (times, starts)
  })

  var values = List<UnixTime>(), firsts = Bits.new(keys.size)
  for cell, (times, starts) in parts {
    values.extend(times)
    for start in starts { firsts.add(bounds[cell] + start) }
  }

  (keys, Times { values, firsts: Ranked.new(firsts) })
}

fn Batch.new(
  shards: [Shard],
  is_evidence: [Bool],
  cells: Cells,
  first_slots: [List<u32>],
) -> Batch {
  size = shards.sum(shard => shard.review_count())
  var unsorted = List.filled(size + 1, Item { time: 0, key: 0 }), count: Size = 0
  for i, shard in shards {
    owners = shard.owners()
    var slots = copy first_slots[i]
    for at, owner in owners {
      product = shard.product(at)
      unsorted[count] = Item { time: shard.time(at), key: (u64(product) << 32) | slots[owner] }
      slots[owner] += u32(is_evidence[product])
      count += Int(is_evidence[product])
    }
  }

  unsorted.truncate(count)
  var starts = List.filled(cell_count + 1, u32(0))
  for item in unsorted { starts[cells.of(item.time) + 1] += 1 }
  for cell in 0..cell_count { starts[cell + 1] += starts[cell] }
  var items = List.filled(unsorted.size, Item { time: 0, key: 0 }), next = copy starts
  for item in unsorted {
    edit at = next[cells.of(item.time)]
    items[at] = item
    at += 1
  }

  Batch { items, starts }
}

// Sorts by product, and then by the reviewer's name.
fn sort_same_time(edit keys: [u64], input: Records, layout: Layout, reviewers: [u32]) {
  numbers.sort_u64s(edit keys)
  var start: Size = 0
  for end in 1..=keys.size {
    if end < keys.size and (keys[end] >> 32) == (keys[start] >> 32) { continue }
    if end - start > 1 {
      var named = keys[start..end].map(key => {
        (input.name_of(reviewers[layout.owner(u32.wrap(key)).rank]), key)
      })

      named.sort()
      for i, (_, key) in named { keys[start + i] = key }
    }

    start = end
  }
}

// Some of a timeline's reviews, in order of product and then time.
pub type ByProduct { starts: List<u32>, reviews: List<u32> }

// Lists the reviews in `start..end` of the products whose code is `first_code` or later.
pub fn ByProduct.new(timeline: Timeline, first_code: Size, start: Size, end: Size) -> ByProduct {
  products = timeline.products[start..end]
  var next = List.filled(timeline.rarities.size, u32(0)), starts: List<u32> = [0], total: u32 = 0
  for product in products { next[product] += 1 }
  for product, code in timeline.codes.of_product {
    if code >= first_code { total += next[product] }
    starts.push(total)
  }

  // The other products' reviews all go to one spare place, which is quicker than a branch.
  for product, code in timeline.codes.of_product {
    next[product] = if code >= first_code { starts[product] } else { total }
  }

  var reviews = List.filled(Int(total) + 1, u32(0))
  for i, product in products {
    edit at = next[product]
    reviews[at] = u32(start + i)
    at += u32(at < total)
  }

  ByProduct { starts, reviews }
}

pub fn ByProduct.of(self, product: Size) -> [u32] {
  @reviews[@starts[product]..@starts[product + 1]]
}
