// Sorts the reviews that can be evidence by time, then product, then the reviewer's name. They're
// first dealt into cells of time, which are small enough to be sorted in the cache.
import parallel
import sorted/numbers
import ./cells { Cells, cell_count }
import ./ranked { Bits, Ranked }
import ./ranking { Ranking }
import ./records { Records, Shard, UnixTime }

// Each different time, and the set of reviews that are the first at their time.
pub data Times { values: List<UnixTime>, firsts: Ranked }

pub inline fn Times.of(self, review: Size) -> UnixTime {
  @values[@firsts.count_below(review + 1) - 1]
}

// A key is a review's product, above its slot.
data Item { time: Int, key: u64 }

// Some shards' reviews, in order of cell.
data Batch { items: List<Item>, starts: List<u32> }

const shards_per_batch = 8

// Returns the reviews' products, slots and times, in order.
pub fn sorted_reviews(
  input: Records,
  is_evidence: [Bool],
  cells: Cells,
  ranking: Ranking,
) -> (List<u32>, List<u32>, Times) {
  (keys, times) = sorted_keys(input, is_evidence, cells, ranking)
  (products, slots) = split_keys(keys)
  (products, slots, times)
}

fn sorted_keys(
  input: Records,
  is_evidence: [Bool],
  cells: Cells,
  ranking: Ranking,
) -> (List<u64>, Times) {
  batches = parallel.filled_by(input.shards.size / shards_per_batch, i => {
    shards = input.shards.chunk(i, shards_per_batch)
    Batch.new(shards, is_evidence, cells, ranking.first_slots.chunk(i, shards_per_batch))
  })

  bounds = List.filled_by(cell_count + 1, cell => batches.sum(batch => Int(batch.starts[cell])))
  var keys = List.filled(bounds[cell_count], u64(0))
  parts = parallel.map_parts(edit keys, bounds, (cell, edit part) => {
    var items = List<Item>(), times = List<UnixTime>(), starts = List<Size>()
    items.reserve(part.size)
    for batch in batches {
      items.extend(batch.items[batch.starts[cell]..batch.starts[cell + 1]])
    }

    items.sort_by_int(item => item.time)
    for i, item in items {
      part[i] = item.key
      if i == 0 or item.time != items[i - 1].time {
        times.push(item.time)
        starts.push(i)
      }
    }

    for i, start in starts {
      sort_same_time(edit part[start..starts.get(i + 1) else part.size], input, ranking)
    }

    (times, starts)
  })

  var values = List<UnixTime>(), firsts = Bits.new(keys.size)
  for cell, (times, starts) in parts {
    values.extend(times)
    for start in starts { firsts.add(bounds[cell] + start) }
  }

  (keys, Times { values, firsts: Ranked.new(firsts) })
}

fn split_keys(take keys: List<u64>) -> (List<u32>, List<u32>) {
  part_size = 1 << 16
  var highs = List.filled(keys.size, u32(0)), lows = List.filled(keys.size, u32(0))
  parallel.each_index(keys.size.ceil_div(part_size), part => {
    edit some_highs = highs.chunk_up_to(part, part_size)
    edit some_lows = lows.chunk_up_to(part, part_size)
    for i, key in keys.chunk_up_to(part, part_size) {
      (some_highs[i], some_lows[i]) = (u32(key >> 32), u32.wrap(key))
    }
  })

  (highs, lows)
}

fn Batch.new(
  shards: [Shard],
  is_evidence: [Bool],
  cells: Cells,
  first_slots: [List<u32>],
) -> Batch {
  // Every review is written, and the next one replaces it if it isn't evidence.
  size = shards.sum(shard => shard.review_count())
  var unsorted = List.filled(size + 1, Item { time: 0, key: 0 }), count: Size = 0
  for i, shard in shards {
    owners = shard.owners()
    var slots = copy first_slots[i]
    for at, owner in owners {
      product = shard.product(at)
      unsorted[count] = Item { time: shard.time(at), key: (u64(product) << 32) | slots[owner] }
      slots[owner] += u32(is_evidence[product])
      count += Int(is_evidence[product])
    }
  }

  unsorted.truncate(count)
  var starts = List.filled(cell_count + 1, u32(0))
  for item in unsorted { starts[cells.of(item.time) + 1] += 1 }
  for cell in 0..cell_count { starts[cell + 1] += starts[cell] }
  var items = List.filled(unsorted.size, Item { time: 0, key: 0 }), next = copy starts
  for item in unsorted {
    edit at = next[cells.of(item.time)]
    items[at] = item
    at += 1
  }

  Batch { items, starts }
}

// Sorts by product, and then by the reviewer's name.
fn sort_same_time(edit keys: [u64], input: Records, ranking: Ranking) {
  numbers.sort_u64s(edit keys)
  var start: Size = 0
  for end in 1..=keys.size {
    if end < keys.size and (keys[end] >> 32) == (keys[start] >> 32) { continue }
    if end - start > 1 {
      var named = keys[start..end].map(key => {
        (input.name_of(ranking.reviewers[ranking.layout.owner(u32.wrap(key)).rank]), key)
      })

      named.sort()
      for i, (_, key) in named { keys[start + i] = key }
    }

    start = end
  }
}
