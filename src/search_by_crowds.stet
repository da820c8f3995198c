// The search that takes over when the one by codes gives up. It scores every pair of reviewers that
// has enough in common, in a real or a shuffled history.
//
// Almost all pairs share too little to have a score, and are ruled out without being visited. A
// review's *crowd* is the reviews of the same product that are within the window of it. If a pair
// shares `min_shared` products, each is in that many of the other's crowds. So a reviewer can pass
// over their `min_shared - 2` largest crowds, and will still meet every such partner twice. Only
// those who are met twice have their lists intersected.
import parallel
import ./by_product { ByProduct }
import ./long_periods { PlaceInTime }
import ./pairs { Criteria, ReviewLists, Scratch }
import ./records { UnixTime }
import ./scoreboard { Scoreboard }
import ./slots { Owner }
import ./timeline { History, Timeline }

// The reviewers are dealt into this many parts, which are searched in parallel.
const part_count = 8

// Adds each pair that has at least `min_shared` products with some weight.
pub fn run(timeline: Timeline, history: History, criteria: Criteria, edit board: Scoreboard) {
  claim board.follows(old board)

  index = Index.new(timeline, history, criteria)
  blank = Scoreboard { bars: board.bars, is_real: board.is_real }
  parts = parallel.filled_by(part_count, part => {
    var found = copy blank, searcher = Search.new(index), scratch = Scratch {}
    for quieter in part..index.owners.size by part_count {
      searcher.find_candidates(index, quieter)
      for busier in searcher.candidates {
        index.lists.score(
          index.owners,
          busier,
          quieter,
          timeline,
          criteria,
          edit scratch,
          edit found,
        )
      }
    }

    found
  })

  for part in take parts { board.merge(part) }
}

// Roughly how many reviewers a search meets, counting each meeting once.
pub fn total_size(timeline: Timeline, window: Int) -> Int {
  times = timeline.times
  var recent = List.filled(timeline.rarities.size, u32(0)), oldest: Size = 0, total = 0
  for review, product in timeline.products {
    while times.of(review) - times.of(oldest) >= window {
      recent[timeline.products[oldest]] -= 1
      oldest += 1
    }

    total += recent[product]
    recent[product] += 1
  }

  total
}

// A review's crowd is a range of `Index.crowds`.
data Entry { crowd_start: u32, crowd_end: u32 }

// A history, arranged for the search. It only has the reviewers with at least `min_shared` reviews.
type Index {
  criteria: Criteria,
  owners: List<Owner>,
  lists: ReviewLists,
  entries: List<Entry>,  // There's one for each review in `lists`.
  crowds: List<u32>,     // The reviews' authors, in order of product and then time.
}

fn Index.new(timeline: Timeline, history: History, criteria: Criteria) -> Index {
  var owners = List<Owner>(), starts: List<u32> = [0], total: u32 = 0
  for class in timeline.layout.classes_from(criteria.min_shared) {
    for i in 0..class.size {
      owners.push(class.owner(i))
      total += class.count
      starts.push(total)
    }
  }

  reviews = ByProduct.new(timeline, 0, 0, timeline.products.size)
  var ranks = List.filled(timeline.layout.end_of(criteria.min_shared), u32(0))
  for owner in owners {
    ranks[owner.start..owner.start + owner.count].fill(owner.rank)
  }

  var products = List.filled(total, u32(0)), next = copy starts
  var places = List.filled(total, PlaceInTime(0))
  var entries = List.filled(total, Entry { crowd_start: 0, crowd_end: 0 })
  var crowds = List<u32>(), kept = List<(PlaceInTime, u32)>(), times = List<UnixTime>()
  for product in 0..timeline.rarities.size {
    first = crowds.size
    kept.clear()
    times.clear()
    for review in reviews.of(product) {
      slot = history.slots[review]
      rank = ranks.get(slot) else continue
      kept.push((timeline.long_periods.place_in_time(review, slot), rank))
    }

    // They're out of order if a long period was shuffled.
    kept.sort_by_int(((place, _)) => Int(place))
    for (place, rank) in kept {
      crowds.push(rank)
      times.push(timeline.time_at(place))
    }

    // The products come in order, so each reviewer's list is sorted as it fills.
    var low = 0, high = 0
    for i, time in times {
      while time - times[low] >= criteria.window { low += 1 }
      while high < times.size and times[high] - time < criteria.window { high += 1 }

      edit at = next[crowds[first + i]]
      products[at] = u32(product)
      places[at] = kept[i].0
      entries[at] = Entry { crowd_start: u32(first + low), crowd_end: u32(first + high) }
      at += 1
    }
  }

  lists = ReviewLists { starts, products, places }
  Index { criteria, owners, lists, entries, crowds }
}

fn Index.entries_of(self, reviewer: Size) -> [Entry] {
  @entries[@lists.starts[reviewer]..@lists.starts[reviewer + 1]]
}

// One thread's scratch space. A mark says whether a reviewer has been met once or twice, and is 0
// between searches. They're bytes because the search is limited by how many of them fit in the
// cache.
type Search { marks: List<u8>, crowds: List<Entry> = [], candidates: List<u32> = [] }

fn Search.new(index: Index) -> Search { Search { marks: List.filled(index.owners.size, u8(0)) } }

// Sets `candidates` to the busier reviewers who might have a score with this one.
fn Search.find_candidates(edit self, index: Index, reviewer: Size) {
  @crowds.clear()
  @crowds.extend(index.entries_of(reviewer))
  @crowds.sort_by(entry => entry.crowd_end - entry.crowd_start)
  @crowds.truncate(@crowds.size - (index.criteria.min_shared - 2))
  for entry in @crowds { index.crowds.prefetch(entry.crowd_start) }

  edit marks = @marks[..]
  @candidates.clear()
  for entry in @crowds {
    for other in index.crowds[entry.crowd_start..entry.crowd_end] {
      edit mark = marks[other]
      if mark == 0 {
        mark = 1
      } else if mark == 1 {
        mark = 2
        if other < reviewer { @candidates.push(other) }
      }
    }
  }

  // There may be millions of marks, so only those that were set are cleared.
  for entry in @crowds {
    for other in index.crowds[entry.crowd_start..entry.crowd_end] { marks[other] = 0 }
  }

  for other in @candidates { index.lists.products.prefetch(index.lists.starts[other]) }
}
