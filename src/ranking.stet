// Ranks the reviewers who have reviews that can be evidence, and gives them their slots.
import parallel
import ./cells { Cells, cell_count }
import ./records { Records, Shard }
import ./slots { Layout }

pub data Ranking {
  layout: Layout,
  reviewers: List<u32>,          // For each rank, this has the number in `Records`.
  first_slots: List<List<u32>>,  // for each reviewer in each shard
}

// Reviewers with up to this many reviews are ranked by when they began, as well as by their count.
// People who shop at the same time then have slots near each other, which suits the shuffle.
const max_count_by_time = 32

pub fn Ranking.new(input: Records, is_evidence: [Bool], cells: Cells) -> Ranking {
  // The reviewers are sorted by these keys, and then each key is replaced by a first slot.
  var keys = parallel.map(input.shards, shard => sort_keys(shard, is_evidence, cells))
  var places = List.filled(first_key(max_count_by_time + 1), u32(0))
  for shard_keys in keys {
    for key in shard_keys {
      if key >= places.size { places.grow_to(Int(key) + 1, 0) }
      places[key] += 1
    }
  }

  // Each place goes from a number of reviewers to the next rank for them.
  var layout = Layout.new(), rank: u32 = 0
  max_count = count_in(places.size - 1)
  for count in reverse 1..=max_count {
    first_rank = rank
    for edit place in places[first_key(count)..first_key(count + 1)] {
      rank += replace(edit place, rank)
    }

    if rank > first_rank { layout.add_class(u32(count), rank - first_rank) }
  }

  var reviewers = List.filled(rank, u32(0)), classes = List.filled(max_count + 1, u32(0))
  for i, class in layout.classes { classes[class.count] = u32(i) }
  for i, edit shard_keys in keys {
    for at, edit key in shard_keys {
      if key < first_key(1) { continue }
      class = layout.classes[classes[count_in(key)]]
      edit place = places[key]
      reviewers[place] = input.shards[i].first_reviewer + u32(at)
      key = class.owner(place - class.first_rank).start
      place += 1
    }
  }

  Ranking { layout, reviewers, first_slots: keys }
}

// A reviewer's key says how many slots they need, and when they began.
fn sort_keys(shard: Shard, is_evidence: [Bool], cells: Cells) -> List<u32> {
  var counts = List.filled(shard.reviewer_count(), u32(0))
  var first_times = List.filled(shard.reviewer_count(), Int.max_value())
  for at, owner in shard.owners() {
    counts[owner] += u32(is_evidence[shard.product(at)])
    first_times[owner] = min(first_times[owner], shard.time(at))
  }

  for i, edit count in counts {
    count =
      u32(first_key(count) + if count <= max_count_by_time { cells.of(first_times[i]) } else { 0 })
  }

  counts
}

// Each count has a range of keys, with one for each cell if it's ranked by time.
fn count_in(key: Int) -> Int {
  min(key / cell_count, max_count_by_time + 1) + max(key - first_key(max_count_by_time + 1), 0)
}

fn first_key(count: Int) -> Int {
  if count <= max_count_by_time {
    count * cell_count
  } else {
    (max_count_by_time + 1) * (cell_count - 1) + count
  }
}
