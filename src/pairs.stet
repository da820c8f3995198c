// Scores a pair of reviewers. Each product that they share earns points, which a catalog may lower.
// If enough products earn some, the pair's score is their sum, and it belongs to the period where
// it earns most.
//
// A branch that's marked "Shortcut" only saves time. Without it, every answer would be the same.
import ./bars { level_of }
import ./intersect { Match, is_rising }
import ./long_periods { PlaceInTime }
import ./periods { Earning }
import ./points { Share }
import ./scoreboard { Pair, Scoreboard }
import ./slots { Owner }
import ./taxonomy
import ./timeline { Timeline }
import ./weights { Rarity, Window }

part proofs/pairs

// One shared product is a coincidence, so a pair always needs at least two.
pub type MinShared = Int where it >= 2

pub data Criteria { window: Window, min_shared: MinShared }

// Each reviewer's reviews, in order of product, end to end. A history that gave someone a product
// twice would panic here.
pub data ReviewLists { starts: List<u32>, products: List<u32>, places: List<PlaceInTime> }
  where every i in 1..starts.size {
    starts[i - 1] <= starts[i] <= products.size and is_rising(products[starts[i - 1]..starts[i]])
  }

fn ReviewLists.products_of(self, list: Size) -> [u32] {
  require list + 1 < @starts.size
  claim is_rising(result)

  @products[@starts[list]..@starts[list + 1]]
}

// Scratch space for a pair's shared products, and the points that each earns.
pub data Scratch { matches: List<Match> = [], earned: List<Int> = [] }

// Adds a pair to `board` if enough of their shared products earn points. `owners` has an item for
// each list.
pub inline fn ReviewLists.score(
  self,
  owners: [Owner],
  busier: Size,
  quieter: Size,
  timeline: Timeline,
  criteria: Criteria,
  edit scratch: Scratch,
  edit board: Scoreboard,
) {
  spec compared = Comparison { lists: self, busier, quieter, timeline, window: criteria.window }
  claim board.follows(old board)
  claim intersect.are_shared(@products_of(quieter), @products_of(busier), scratch.matches)

  // A pair that has a score is only skipped if it can't beat its bar. One that has none isn't
  // added.
  claim {
    full = scratch.matches.map(shared => compared.points_by_rule(shared))
    worths = if timeline.taxonomy is none { full } else { compared.lowered(scratch.matches) }
    if worths.count(n => n > 0) >= criteria.min_shared {
      home = compared.period(scratch.matches, worths)
      board.covers(owners[busier], owners[quieter], worths.sum(), home)
    } else {
      board == old board
    }
  }

  pair = Comparison { lists: self, busier, quieter, timeline, window: criteria.window }
  edit matches = scratch.matches
  intersect.find_shared(@products_of(quieter), @products_of(busier), edit matches)

  // Shortcut: every link has to beat the middle bar, and most pairs can be ruled out without
  // looking up their times.
  if matches.size < criteria.min_shared { return }
  middle = board.bars.middle.get(level_of(owners[busier].count), level_of(owners[quieter].count))
  if matches.sum(shared => pair.rarity(shared)) <= middle { return }

  edit earned = scratch.earned
  var total = pair.fill_full_points(matches, edit earned)

  // Shortcut: a catalog never raises a product's points, so it can't save a pair that falls short.
  if total.product_count < criteria.min_shared or total.score <= middle { return }

  if timeline.taxonomy is not none {
    earned = pair.lowered(matches)
    total = Total { score: earned.sum(), product_count: earned.count(n => n > 0) }
  }

  if total.product_count < criteria.min_shared { return }

  // Shortcut: a score this low would change nothing, whatever its period.
  if total.score <= middle { return }

  period = pair.period(matches, earned)
  board.add(Pair { busier: owners[busier], quieter: owners[quieter], score: total.score, period })
}

// A pair's points in all, and how many products earned any.
data Total { score: Int = 0, product_count: Int = 0 }

// Two of the lists. A `Match` says where a product is in the quieter reviewer's, on the left, and
// in the busier one's.
data Comparison {
  lists: read ReviewLists,
  busier: Size,
  quieter: Size,
  timeline: read Timeline,
  window: Window,
}

inline fn Comparison.product(self, shared: Match) -> u32 {
  @lists.products[@lists.starts[@quieter] + shared.left]
}

inline fn Comparison.rarity(self, shared: Match) -> Rarity { @timeline.rarities[@product(shared)] }

inline fn Comparison.places(self, shared: Match) -> (PlaceInTime, PlaceInTime) {
  (
    @lists.places[@lists.starts[@quieter] + shared.left],
    @lists.places[@lists.starts[@busier] + shared.right],
  )
}

inline fn Comparison.gap(self, shared: Match) -> Size {
  (left, right) = @places(shared)
  (@timeline.time_at(left) - @timeline.time_at(right)).abs()
}

// A product's points count in the period of the later of its two reviews.
inline fn Comparison.later_place(self, shared: Match) -> PlaceInTime {
  (left, right) = @places(shared)
  max(left, right)
}

// Sets `earned` to what each of the shared products is worth without a catalog. Millions of pairs
// get this far, so it adds those up as it goes.
inline fn Comparison.fill_full_points(self, matches: [Match], edit earned: List<Int>) -> Total {
  claim earned == matches.map(shared => @points_by_rule(shared))
  claim result.score == earned.sum() and result.product_count == earned.count(n => n > 0)

  var total = Total {}
  earned.clear()
  for shared in matches {
    worth = weights.weight(@rarity(shared), @gap(shared), @window)
    earned.push(worth)
    total.score += worth
    total.product_count += Int(worth > 0)
  }

  total
}

// What each of the shared products is worth, after the catalog has lowered it.
fn Comparison.lowered(self, matches: [Match]) -> List<Int> {
  spec full = matches.map(shared => @points_by_rule(shared))
  claim result.size == matches.size and every i in 0..matches.size { 0 <= result[i] <= full[i] }
  claim result.sum() <= full.sum() and result.count(n => n > 0) <= full.count(n => n > 0)
  claim every j in 0..matches.size {
    every i in 0..j {
      if taxonomy.are_one_family(
        @timeline.taxonomy,
        @lists.product(@quieter, matches[i].left),
        @lists.product(@quieter, matches[j].left),
      ) {
        result[i] == 0 or result[j] == 0
      }
    }
  }

  shares = matches.map(shared => Share {
    rarity: @rarity(shared),
    gap: @gap(shared),
    kind: taxonomy.kind_of(@timeline.taxonomy, @product(shared)),
  })

  points.worths(shares, @window).map(worth => worth.points)
}

// The period that the pair belongs to, given what each of the shared products has earned. A burst
// is measurably slower unless this is inline.
inline fn Comparison.period(self, matches: [Match], earned: [Int]) -> Size {
  // Shortcut: a burst has millions of pairs, which earn all their points in one period.
  var first = PlaceInTime(u32.max_value()), last = PlaceInTime(0)
  for shared in matches {
    later = @later_place(shared)
    (first, last) = (min(first, later), max(last, later))
  }

  period = @timeline.period_at(first)
  if u32(last) < @timeline.period_ends[period] { return period }

  periods.home_of(List.filled_by(matches.size, i => Earning {
    period: @timeline.period_at(@later_place(matches[i])),
    points: earned[i],
  }))
}
