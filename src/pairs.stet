// Scores a pair of reviewers.
import ./bars { level_of }
import ./intersect { Match, is_rising }
import ./periods { Earning }
import ./points { Share }
import ./scoreboard { Pair, Scoreboard }
import ./slots { Owner }
import ./taxonomy
import ./timeline { Timeline }
import ./weights { Window }

part proofs/pairs

// One shared product is a coincidence, so a pair always needs at least two.
pub type MinShared = Int where it >= 2

pub data Criteria { window: Window, min_shared: MinShared }

// Each reviewer's reviews, in order of product, end to end. `reviews` has their places in time.
// A history that gave someone a product twice would panic here.
pub data ReviewLists { starts: List<u32>, products: List<u32>, reviews: List<u32> }
  where every i in 1..starts.size {
    starts[i - 1] <= starts[i] <= products.size and is_rising(products[starts[i - 1]..starts[i]])
  }

fn ReviewLists.products_of(self, list: Size) -> [u32] {
  require list + 1 < @starts.size
  claim is_rising(result)

  @products[@starts[list]..@starts[list + 1]]
}

// What a product is worth to two reviewers without a catalog, given where it is in the quieter
// one's list, on the left, and in the busier one's.
pub spec fn ReviewLists.points(
  self,
  busier: Size,
  quieter: Size,
  timeline: Timeline,
  criteria: Criteria,
  shared: Match,
) -> Int {
  claim 0 <= result <= @rarity(quieter, timeline, shared.left)

  gap = (@time(quieter, timeline, shared.left) - @time(busier, timeline, shared.right)).abs()
  @rarity(quieter, timeline, shared.left) * max(criteria.window - gap, 0) / criteria.window
}

// Adds a pair to `board` if enough of their shared products have any weight. `owners` has an item
// for each list, and `matches` is left with the products that they share.
pub inline fn ReviewLists.score(
  self,
  owners: [Owner],
  busier: Size,
  quieter: Size,
  timeline: Timeline,
  criteria: Criteria,
  edit matches: List<Match>,
  edit board: Scoreboard,
) {
  claim board.follows(old board)
  claim intersect.are_shared(@products_of(quieter), @products_of(busier), matches)

  // A pair that has a score is only skipped if it can't beat its bar. One that has none isn't
  // added.
  claim if timeline.taxonomy is none {
    if matches.count(m => @points(busier, quieter, timeline, criteria, m) > 0)
        >= criteria.min_shared {
      board.covers(
        owners[busier],
        owners[quieter],
        matches.sum(m => @points(busier, quieter, timeline, criteria, m)),
        @period_of(busier, quieter, timeline, criteria, matches),
      )
    } else {
      board == old board
    }
  }

  // With a catalog, the same goes for the lowered points.
  claim if timeline.taxonomy is not none {
    lowered = @earned(busier, quieter, timeline, criteria, matches)
    if lowered.count(n => n > 0) >= criteria.min_shared {
      board.covers(
        owners[busier],
        owners[quieter],
        lowered.sum(),
        @period_of(busier, quieter, timeline, criteria, matches),
      )
    } else {
      board == old board
    }
  }

  products = @products_of(quieter)
  intersect.find_shared(products, @products_of(busier), edit matches)
  spec all = matches.map(shared => @points(busier, quieter, timeline, criteria, shared))
  if matches.size < criteria.min_shared { return }

  // Most pairs can be ruled out without looking up their times.
  middle = board.bars.middle.get(level_of(owners[busier].count), level_of(owners[quieter].count))
  prove every shared in matches {
    if products[shared.left] < timeline.rarities.size {
      @rarity(quieter, timeline, shared.left) == timeline.rarities[products[shared.left]]
    }
  }

  if matches.sum(shared => timeline.rarities[products[shared.left]]) <= middle { return }

  left = @reviews[@starts[quieter]..]
  right = @reviews[@starts[busier]..]
  var score = 0, counted = 0
  for i, shared in matches {
    invariant score == all[..i].sum() and counted == all[..i].count(n => n > 0)

    gap = (timeline.times.of(left[shared.left]) - timeline.times.of(right[shared.right])).abs()
    weight = weights.weight(timeline.rarities[products[shared.left]], gap, criteria.window)
    prove weight == all[i]
    score += weight
    counted += Int(weight > 0)
  }

  prove score == all.sum() and counted == all.count(n => n > 0)
  if counted < criteria.min_shared or score <= middle { return }

  // A catalog never raises a product's points, so it only matters to the pairs that are left.
  if timeline.taxonomy is not none {
    earned = @earned(busier, quieter, timeline, criteria, matches)
    score = earned.sum()
    if earned.count(n => n > 0) < criteria.min_shared or score <= middle { return }
  }

  period = @period_of(busier, quieter, timeline, criteria, matches)
  board.add(Pair { busier: owners[busier], quieter: owners[quieter], score, period })
}

// What each of the shared products is worth, after the catalog has lowered it.
fn ReviewLists.earned(
  self,
  busier: Size,
  quieter: Size,
  timeline: Timeline,
  criteria: Criteria,
  matches: [Match],
) -> List<Int> {
  spec full = matches.map(shared => @points(busier, quieter, timeline, criteria, shared))
  claim result.size == matches.size and every i in 0..matches.size { 0 <= result[i] <= full[i] }
  claim result.sum() <= full.sum() and result.count(n => n > 0) <= full.count(n => n > 0)
  claim every j in 0..matches.size {
    every i in 0..j {
      if taxonomy.are_one_family(
        timeline.taxonomy,
        @product(quieter, matches[i].left),
        @product(quieter, matches[j].left),
      ) {
        result[i] == 0 or result[j] == 0
      }
    }
  }

  (left, right) = (@reviews[@starts[quieter]..], @reviews[@starts[busier]..])
  shares = matches.map(shared => {
    product = @products[@starts[quieter] + shared.left]
    gap = (timeline.times.of(left[shared.left]) - timeline.times.of(right[shared.right])).abs()
    Share {
      rarity: timeline.rarities[product],
      gap,
      kind: taxonomy.kind_of(timeline.taxonomy, product),
    }
  })

  points.worths(shares, criteria.window).map(worth => worth.points)
}

// A product's points count in the period of the later of its two reviews.
fn ReviewLists.period_of(
  self,
  busier: Size,
  quieter: Size,
  timeline: Timeline,
  criteria: Criteria,
  matches: [Match],
) -> Size {
  (left, right) = (@reviews[@starts[quieter]..], @reviews[@starts[busier]..])
  var first = u32.max_value(), last: u32 = 0
  for shared in matches {
    later = max(left[shared.left], right[shared.right])
    (first, last) = (min(first, later), max(last, later))
  }

  // A burst has millions of pairs, which earn all their points in one period.
  period = timeline.period_of(first)
  if last < timeline.period_ends[period] { return period }

  if timeline.taxonomy is not none {
    earned = @earned(busier, quieter, timeline, criteria, matches)
    return periods.home_of(List.filled_by(matches.size, i => Earning {
      period: timeline.period_of(max(left[matches[i].left], right[matches[i].right])),
      points: earned[i],
    }))
  }

  periods.home_of(matches.map(shared => {
    (a, b) = (left[shared.left], right[shared.right])
    (earlier, later) = (min(a, b), max(a, b))
    rarity = timeline.rarities[@products[@starts[quieter] + shared.left]]
    gap = timeline.times.of(later) - timeline.times.of(earlier)
    Earning {
      period: timeline.period_of(later),
      points: weights.weight(rarity, gap, criteria.window),
    }
  }))
}
