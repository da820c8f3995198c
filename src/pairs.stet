// Scores every pair of reviewers that has enough in common, in a real or a shuffled history.
//
// Almost all pairs share too little to have a score, and are ruled out without being visited. A
// review's *crowd* is the reviews of the same product that are within the window of it. If a pair
// shares `min_shared` products, each is in that many of the other's crowds. So a reviewer can pass
// over their `min_shared - 2` largest crowds, and will still meet every such partner twice. Only
// those who are met twice have their lists intersected.
import parallel
import ./intersect { Match, is_rising }
import ./records { UnixTime }
import ./slots { Owner }
import ./timeline { ByProduct, History, Timeline }
import ./weights { Rarity, Window }

// One shared product is a coincidence, so a pair always needs at least two.
pub type MinShared = Int where it >= 2

pub data Criteria { window: Window, min_shared: MinShared }

// `busier` has the lower rank.
pub data Pair { busier: Owner, quieter: Owner, score: Int }

// The reviewers are dealt into this many parts, which are searched in parallel.
const part_count = 8

// Calls `add` on each pair that has at least `min_shared` products with some weight. Each part of
// the search adds to its own copy of `empty`, and those are returned.
pub inline fn fold<T: Copy + Owned>(
  timeline: Timeline,
  history: History,
  criteria: Criteria,
  empty: T,
  add: pure fn(edit T, Pair),
) -> List<T> {
  index = Index.new(timeline, history, criteria)
  parallel.filled_by(part_count, part => {
    var total = copy empty, search = Search.new(index), matches = List<Match>()
    for reviewer in part..index.lists.count() by part_count {
      search.find_candidates(index, reviewer)
      for busier in search.candidates {
        score = index.score(reviewer, busier, edit matches) else continue
        add(edit total, Pair {
          busier: index.owners[busier],
          quieter: index.owners[reviewer],
          score,
        })
      }
    }

    total
  })
}

// Every reviewer's products, end to end. A history that gave someone a product twice would panic
// here.
type ProductLists { starts: List<u32>, products: List<u32> }
  where every i in 1..starts.size {
    starts[i - 1] <= starts[i] <= products.size and is_rising(products[starts[i - 1]..starts[i]])
  }

fn ProductLists.count(self) -> Size { @starts.size - 1 }

fn ProductLists.of(self, reviewer: Size) -> [u32] {
  require reviewer + 1 < @starts.size
  claim is_rising(result)

  @products[@starts[reviewer]..@starts[reviewer + 1]]
}

fn ProductLists.prefetch(self, reviewer: Size) { @products.prefetch(@starts[reviewer]) }

// A review's crowd is a range of `Index.crowds`.
data Entry { time: UnixTime, crowd_start: u32, crowd_end: u32 }

// A history, arranged for the search. It only has the reviewers with at least `min_shared` reviews.
type Index {
  criteria: Criteria,
  rarities: List<Rarity>,
  owners: List<Owner>,
  lists: ProductLists,
  entries: List<Entry>,  // There's one for each of `lists.products`.
  crowds: List<u32>,     // The reviews' authors, in order of product and then time.
}

fn Index.new(timeline: Timeline, history: History, criteria: Criteria) -> Index {
  var owners = List<Owner>(), starts: List<u32> = [0], total: u32 = 0
  for class in timeline.layout.classes_from(criteria.min_shared) {
    for i in 0..class.size {
      owners.push(class.owner(i))
      total += class.count
      starts.push(total)
    }
  }

  reviews = ByProduct.new(timeline, 0)
  slots_end = timeline.layout.end_of(criteria.min_shared)
  var products = List.filled(total, u32(0)), next = copy starts
  var entries = List.filled(total, Entry { time: 0, crowd_start: 0, crowd_end: 0 })
  var crowds = List<u32>(), times = List<UnixTime>()
  for product in 0..timeline.rarities.size {
    first = crowds.size
    times.clear()
    for review in reviews.of(product) {
      if history.slots[review] < slots_end {
        crowds.push(timeline.layout.owner(history.slots[review]).rank)
        times.push(timeline.times[review])
      }
    }

    // The products come in order, so each reviewer's list is sorted as it fills.
    var low = 0, high = 0
    for i, time in times {
      while time - times[low] >= criteria.window { low += 1 }
      while high < times.size and times[high] - time < criteria.window { high += 1 }

      edit at = next[crowds[first + i]]
      products[at] = u32(product)
      entries[at] = Entry { time, crowd_start: u32(first + low), crowd_end: u32(first + high) }
      at += 1
    }
  }

  lists = ProductLists { starts, products }
  Index { criteria, rarities: timeline.rarities, owners, lists, entries, crowds }
}

fn Index.entries_of(self, reviewer: Size) -> [Entry] {
  @entries[@lists.starts[reviewer]..@lists.starts[reviewer + 1]]
}

// Returns none if too few of the shared products have any weight.
fn Index.score(self, quieter: Size, busier: Size, edit matches: List<Match>) -> Int? {
  products = @lists.of(quieter)
  intersect.find_shared(products, @lists.of(busier), edit matches)
  if matches.size < @criteria.min_shared { return none }

  left = @entries_of(quieter)
  right = @entries_of(busier)
  var total = 0, counted = 0
  for shared in matches {
    gap = (left[shared.left].time - right[shared.right].time).abs()
    weight = weights.weight(@rarities[products[shared.left]], gap, @criteria.window)
    total += weight
    counted += Int(weight > 0)
  }

  if counted >= @criteria.min_shared { total } else { none }
}

// One thread's scratch space. A mark says how often a reviewer has been met, counting up from
// `unmet`. That rises with each search, so that the marks seldom have to be cleared. They're bytes
// because the search is limited by how many of them fit in the cache.
type Search { marks: List<u8>, unmet: u8 = 0, crowds: List<Entry> = [], candidates: List<u32> = [] }

fn Search.new(index: Index) -> Search { Search { marks: List.filled(index.lists.count(), u8(0)) } }

// Sets `candidates` to the busier reviewers who might have a score with this one.
fn Search.find_candidates(edit self, index: Index, reviewer: Size) {
  @crowds.clear()
  @crowds.extend(index.entries_of(reviewer))
  @crowds.sort_by(entry => entry.crowd_end - entry.crowd_start)
  @crowds.truncate(@crowds.size - (index.criteria.min_shared - 2))
  for entry in @crowds { index.crowds.prefetch(entry.crowd_start) }

  if @unmet > 255 - 2 {
    @marks.fill(0)
    @unmet = 0
  }

  met_once = @unmet + 1
  met_twice = @unmet + 2
  @unmet = met_twice

  edit marks = @marks[..]
  @candidates.clear()
  for entry in @crowds {
    for other in index.crowds[entry.crowd_start..entry.crowd_end] {
      edit mark = marks[other]
      if mark < met_once {
        mark = met_once
      } else if mark == met_once {
        mark = met_twice
        if other < reviewer { @candidates.push(other) }
      }
    }
  }

  for other in @candidates { index.lists.prefetch(other) }
}
