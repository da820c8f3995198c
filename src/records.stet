// The review records, with their reviewers and products numbered.
import parallel
import ./intake { Intake, Page, shard_count }
import ./names { Hasher, NameList, Numbering }
import ./packed { Packed }
import ./ratings { Tally }

part proofs/records

pub type Stars = u8 where 1 <= it <= 5

// Seconds since 1970, in the years 0 to 9999.
pub type UnixTime = Int where earliest_time <= it <= 253_402_300_799

const earliest_time = -62_167_219_200

pub data Review { reviewer: u32, product: u32, time: UnixTime, stars: Stars }

// A review's time and stars. Of two reviews, the one with the greater stamp counts.
pub type Stamp = u64 where it < 1 << 48

pub fn stamp(time: UnixTime, stars: Stars) -> Stamp { (u64(time - earliest_time) << 3) | stars }

fn time_of(of: Stamp) -> Int { Int(of >> 3) + earliest_time }

fn stars_of(of: Stamp) -> u8 {
  claim result == of % 8

  u8(of & 7)
}

// Products are numbered in order of their names. Reviewers' numbers depend on the hasher and on the
// order of the rows, so nothing that's reported may. Nobody has two reviews of one product.
pub type Records {
  pub readonly products: NameList,
  pub readonly tallies: List<Tally>,  // for each product
  pub readonly shards: List<Shard>,
  pub readonly reviewer_count: Size,
  pub readonly replaced_count: Size,  // These were dropped for a later review of the same product.
}
  // A product's tally has just the reviews that are kept in the shards.
  claim every product, tally in @tallies {
    tally.reviews == reviews_of(@shards, product) and tally.stars == stars_for(@shards, product)
  }

spec fn reviews_of(shards: [Shard], product: Int) -> Int {
  shards.sum(shard => shard.reviews_of(product))
}

spec fn stars_for(shards: [Shard], product: Int) -> Int {
  shards.sum(shard => shard.stars_for(product))
}

pub fn Records.review_count(self) -> Int { @tallies.sum(tally => tally.reviews) }

fn Records.shard_of(self, reviewer: u32) -> read Shard {
  @shards[@shards.partition_point(shard => shard.first_reviewer <= reviewer) - 1]
}

pub fn Records.name_of(self, reviewer: u32) -> Str {
  shard = @shard_of(reviewer)
  shard.names.get(reviewer - shard.first_reviewer)
}

// They're in order of product.
pub fn Records.reviews_by(self, reviewer: u32) -> List<Review> {
  shard = @shard_of(reviewer)
  index = reviewer - shard.first_reviewer
  var reviews = List<Review>()
  for at in shard.starts.get(index)..shard.starts.get(index + 1) {
    (product, time, stars) = (shard.product(at), shard.time(at), stars_of(shard.stamp(at)))
    reviews.push(Review { reviewer, product, time, stars })
  }

  reviews.sorted_by(review => review.product)
}

// Some of the reviewers, and their reviews. `starts` says where each one's begin and end.
pub type Shard {
  pub readonly first_reviewer: u32 = 0,
  names: NameList,
  starts: Packed,
  products: Packed,
  stamps: Packed,
}

spec fn Shard.reviews_of(self, product: Int) -> Int {
  range_list(0, @products.size).count(at => @products.number(at) == product)
}

spec fn Shard.stars_for(self, product: Int) -> Int {
  range_list(0, @products.size)
    .sum(at => if @products.number(at) == product { @stamps.number(at) % 8 } else { 0 })
}

pub fn Shard.reviewer_count(self) -> Size { @names.count() }

pub fn Shard.review_count(self) -> Size { @products.size }

// For each review, which of the shard's reviewers wrote it. One loop over these is quicker than one
// for each reviewer, whose length can't be predicted.
pub fn Shard.owners(self) -> List<u32> {
  var owners = List.filled(@review_count(), u32(0)), owner: u32 = 0
  for i in 1..@reviewer_count() { owners[@starts.get(i)] = 1 }
  for edit step in owners {
    owner += step
    step = owner
  }

  owners
}

pub inline fn Shard.product(self, at: Size) -> u32 { u32(@products.get(at)) }

pub inline fn Shard.time(self, at: Size) -> Int { time_of(@stamp(at)) }

inline fn Shard.stamp(self, at: Size) -> Stamp { u64(@stamps.get(at)) }

// The intakes have to have one hasher. The work is shared among `workers` threads.
pub fn Records.new(take intakes: List<Intake>, workers: Size) -> Records {
  require intakes.size > 0, workers > 0

  hasher = copy intakes[0].hasher
  var pages = List.filled_by(shard_count, shard => {
    List.filled_by(intakes.size, i => intakes[i].take_pages(shard))
  })

  (products, product_numbers) = number_products(intakes)
  bounds = List.filled_by(workers + 1, worker => shard_count * worker / workers)
  parts = parallel.map_parts(edit pages, bounds, (_, edit part) => {
    build_part(edit part, hasher, products.count(), product_numbers)
  })

  var shards = List<Shard>(), tallies = List.filled(products.count(), Tally {})
  var reviewer_count: u32 = 0, replaced_count = 0
  for part in take parts {
    for i, edit tally in tallies {
      tally.reviews += part.products[i].reviews
      tally.stars += part.products[i].stars
    }

    replaced_count += part.replaced_count
    shards.append(take part.shards)
  }

  for edit shard in shards {
    shard.first_reviewer = reviewer_count
    reviewer_count += u32(shard.reviewer_count())
  }

  Records { products, tallies, shards, reviewer_count, replaced_count }
}

// One worker's shards, and their totals for each product.
type Part { shards: List<Shard>, products: List<ProductSoFar>, replaced_count: Size }
  claim adds_up(@products, @shards)

// For each of the part's shards, there are pages from each intake.
fn build_part(
  edit pages: [List<List<Page>>],
  hasher: Hasher,
  product_count: Size,
  product_numbers: [List<u32>],
) -> Part {
  var builder = Builder.new(hasher, product_count)
  for edit shard_pages in pages { builder.add_shard(shard_pages.take(), product_numbers) }

  Builder { shards, products, replaced_count, .. } = take builder
  Part { shards, products, replaced_count }
}

// Returns all the products in order, and for each intake, what its numbers become.
fn number_products(take intakes: List<Intake>) -> (NameList, List<List<u32>>) {
  var first = intakes.remove(0)
  var numbers = [List.filled_by(first.products.count(), i => u32(i))].list()
  for other in intakes { numbers.push(first.products.absorb(other.products)) }

  (products, positions) = first.products.sorted()
  numbers.parallel_each((_, edit some_numbers) => {
    for edit number in some_numbers { number = positions[number] }
  })

  (products, numbers)
}

data Entry { reviewer: u32, product: u32, stamp: Stamp }

// A product's reviews so far. `last_kept` is the number of the latest of them, counting from 1
// through all of a builder's shards.
data ProductSoFar { last_kept: u32 = 0, reviews: u32 = 0, stars: Int = 0 }

type Builder {
  hasher: Hasher,
  products: List<ProductSoFar>,
  shards: List<Shard> = [],
  kept_count: u32 = 0,
  replaced_count: Size = 0,

  // Scratch space for one shard.
  reviewers: Numbering,
  entries: List<Entry> = [],
  by_reviewer: List<Entry> = [],
}

fn Builder.new(hasher: Hasher, product_count: Size) -> Builder {
  products = List.filled(product_count, ProductSoFar {})
  Builder { hasher, products, reviewers: Numbering.new(hasher) }
}

// There are pages, and numbers for their products, from each intake.
simd fn Builder.add_shard(edit self, take pages: List<List<Page>>, product_numbers: [List<u32>]) {
  proved require @is_up_to_date()
  claim @is_up_to_date()

  hasher = copy @hasher
  @reviewers.clear()
  @entries.clear()
  for i, intake_pages in pages {
    first = @entries.size
    for at, page in intake_pages {
      if intake_pages.get(at + 1) is some(next) { next.prefetch() }
      page.each_row(hasher, (name, key, product, row_stamp) => {
        reviewer = @reviewers.number(name, key, hasher.hash(key))
        @entries.push(Entry { reviewer, product, stamp: row_stamp })
      })
    }

    // In a loop of their own, these can wait for memory together.
    numbers = product_numbers[i][..]
    for edit entry in @entries[first..] { entry.product = numbers[entry.product] }
  }

  var next = List.filled(@reviewers.count() + 1, u32(0))
  for entry in @entries { next[Int(entry.reviewer) + 1] += 1 }
  for i in 1..next.size { next[i] += next[i - 1] }
  @by_reviewer.truncate(@entries.size)
  @by_reviewer.grow_to(@entries.size, Entry { reviewer: 0, product: 0, stamp: 0 })
  for entry in @entries {
    @by_reviewer[next[entry.reviewer]] = entry
    next[entry.reviewer] += 1
  }

  @keep_latest()
}

// Adds a shard with each reviewer's latest review of each product.
inline fn Builder.keep_latest(edit self) {
  proved require @is_up_to_date()
  claim @is_up_to_date()

  var starts = List.filled(@reviewers.count() + 1, u32(0)), count: u32 = 0
  edit entries = @by_reviewer[..]
  for i in 0..entries.size {
    invariant count <= i
    invariant every p, so_far in @products {
      so_far.reviews == reviews_of(@shards, p) + reviews_in(entries[..count], p)
        and so_far.stars == stars_for(@shards, p) + stars_in(entries[..count], p)
    }

    invariant every p, so_far in @products {
      so_far.last_kept <= @kept_count + count
        and (so_far.last_kept <= @kept_count
          or entries[so_far.last_kept - @kept_count - 1].product == p)
    }

    if entries.get(i + 32) is some(soon) { @products.prefetch(soon.product) }
    entry = copy entries[i]
    edit product = @products[entry.product]
    if product.last_kept > @kept_count + starts[entry.reviewer] {
      edit kept = entries[product.last_kept - @kept_count - 1].stamp
      product.stars += Int(stars_of(max(kept, entry.stamp))) - stars_of(kept)
      kept = max(kept, entry.stamp)
    } else {
      entries[count] = entry
      count += 1
      starts[Int(entry.reviewer) + 1] = count
      product.last_kept = @kept_count + count
      product.reviews += 1
      product.stars += stars_of(entry.stamp)
    }
  }

  @kept_count += count
  @replaced_count += entries.size - count
  shard = Shard {
    names: @reviewers.names(),
    starts: Packed.new(starts.size, i => starts[i]),
    products: Packed.new(count, i => entries[i].product),
    stamps: Packed.new(count, i => Int(entries[i].stamp)),
  }

  prove every p in 0..@products.size {
    shard.reviews_of(p) == reviews_in(entries[..count], p)
      and shard.stars_for(p) == stars_in(entries[..count], p)
  } by {
    shard_has_entries(shard, entries[..count], p)
  }

  @shards.push(shard)
}
