// Scores a pair of reviewers, and keeps track of the scores that a search finds.
//
// Busy reviewers share many products by accident, so one threshold for everyone would either accuse
// them or miss everyone else. So each period has a *bar* for each pair, which is the best score
// that any pair of that period who were at most as busy reached in any shuffled history.
import ./intersect { Match, is_rising }
import ./period_bars { PeriodBars }
import ./periods { Earning }
import ./points { Share }
import ./slots { Owner }
import ./taxonomy
import ./timeline { Timeline }
import ./weights { Window }

part proofs/pairs

// One shared product is a coincidence, so a pair always needs at least two.
pub type MinShared = Int where it >= 2

pub data Criteria { window: Window, min_shared: MinShared }

// `busier` has the lower rank.
pub data Pair { busier: Owner, quieter: Owner, score: Int, period: Size }

// Each reviewer's reviews, in order of product, end to end. `reviews` has their places in time.
// A history that gave someone a product twice would panic here.
pub data ReviewLists { starts: List<u32>, products: List<u32>, reviews: List<u32> }
  where every i in 1..starts.size {
    starts[i - 1] <= starts[i] <= products.size and is_rising(products[starts[i - 1]..starts[i]])
  }

fn ReviewLists.products_of(self, list: Size) -> [u32] {
  require list + 1 < @starts.size
  claim is_rising(result)

  @products[@starts[list]..@starts[list + 1]]
}

// What a product is worth to two reviewers without a catalog, given where it is in the quieter
// one's list, on the left, and in the busier one's.
pub spec fn ReviewLists.points(
  self,
  busier: Size,
  quieter: Size,
  timeline: Timeline,
  criteria: Criteria,
  shared: Match,
) -> Int {
  claim 0 <= result <= @rarity(quieter, timeline, shared.left)

  gap = (@time(quieter, timeline, shared.left) - @time(busier, timeline, shared.right)).abs()
  @rarity(quieter, timeline, shared.left) * max(criteria.window - gap, 0) / criteria.window
}

// Adds a pair to `board` if enough of their shared products have any weight. `owners` has an item
// for each list, and `matches` is left with the products that they share.
pub inline fn ReviewLists.score(
  self,
  owners: [Owner],
  busier: Size,
  quieter: Size,
  timeline: Timeline,
  criteria: Criteria,
  edit matches: List<Match>,
  edit board: Scoreboard,
) {
  claim board.follows(old board)
  claim intersect.are_shared(@products_of(quieter), @products_of(busier), matches)

  // A pair that has a score is only skipped if it can't beat its bar. One that has none isn't
  // added.
  claim if timeline.taxonomy is none {
    if matches.count(m => @points(busier, quieter, timeline, criteria, m) > 0)
        >= criteria.min_shared {
      board.covers(
        owners[busier],
        owners[quieter],
        matches.sum(m => @points(busier, quieter, timeline, criteria, m)),
        @period_of(busier, quieter, timeline, criteria, matches),
      )
    } else {
      board == old board
    }
  }

  // With a catalog, the same goes for the lowered points.
  claim if timeline.taxonomy is not none {
    lowered = @earned(busier, quieter, timeline, criteria, matches)
    if lowered.count(n => n > 0) >= criteria.min_shared {
      board.covers(
        owners[busier],
        owners[quieter],
        lowered.sum(),
        @period_of(busier, quieter, timeline, criteria, matches),
      )
    } else {
      board == old board
    }
  }

  products = @products_of(quieter)
  intersect.find_shared(products, @products_of(busier), edit matches)
  spec all = matches.map(shared => @points(busier, quieter, timeline, criteria, shared))
  if matches.size < criteria.min_shared { return }

  // Most pairs can be ruled out without looking up their times.
  middle = board.bars.middle.get(level(owners[busier].count), level(owners[quieter].count))
  prove every shared in matches {
    if products[shared.left] < timeline.rarities.size {
      @rarity(quieter, timeline, shared.left) == timeline.rarities[products[shared.left]]
    }
  }

  if matches.sum(shared => timeline.rarities[products[shared.left]]) <= middle { return }

  left = @reviews[@starts[quieter]..]
  right = @reviews[@starts[busier]..]
  var score = 0, counted = 0
  for i, shared in matches {
    invariant score == all[..i].sum() and counted == all[..i].count(n => n > 0)

    gap = (timeline.times.of(left[shared.left]) - timeline.times.of(right[shared.right])).abs()
    weight = weights.weight(timeline.rarities[products[shared.left]], gap, criteria.window)
    prove weight == all[i]
    score += weight
    counted += Int(weight > 0)
  }

  prove score == all.sum() and counted == all.count(n => n > 0)
  if counted < criteria.min_shared or score <= middle { return }

  // A catalog never raises a product's points, so it only matters to the pairs that are left.
  if timeline.taxonomy is not none {
    earned = @earned(busier, quieter, timeline, criteria, matches)
    score = earned.sum()
    if earned.count(n => n > 0) < criteria.min_shared or score <= middle { return }
  }

  period = @period_of(busier, quieter, timeline, criteria, matches)
  board.add(Pair { busier: owners[busier], quieter: owners[quieter], score, period })
}

// What each of the shared products is worth, after the catalog has lowered it.
fn ReviewLists.earned(
  self,
  busier: Size,
  quieter: Size,
  timeline: Timeline,
  criteria: Criteria,
  matches: [Match],
) -> List<Int> {
  spec full = matches.map(shared => @points(busier, quieter, timeline, criteria, shared))
  claim result.size == matches.size and every i in 0..matches.size { 0 <= result[i] <= full[i] }
  claim result.sum() <= full.sum() and result.count(n => n > 0) <= full.count(n => n > 0)
  claim every j in 0..matches.size {
    every i in 0..j {
      if taxonomy.are_one_family(
        timeline.taxonomy,
        @product(quieter, matches[i].left),
        @product(quieter, matches[j].left),
      ) {
        result[i] == 0 or result[j] == 0
      }
    }
  }

  (left, right) = (@reviews[@starts[quieter]..], @reviews[@starts[busier]..])
  shares = matches.map(shared => {
    product = @products[@starts[quieter] + shared.left]
    gap = (timeline.times.of(left[shared.left]) - timeline.times.of(right[shared.right])).abs()
    Share {
      rarity: timeline.rarities[product],
      gap,
      kind: taxonomy.kind_of(timeline.taxonomy, product),
    }
  })

  points.worths(shares, criteria.window).map(worth => worth.points)
}

// A product's points count in the period of the later of its two reviews.
fn ReviewLists.period_of(
  self,
  busier: Size,
  quieter: Size,
  timeline: Timeline,
  criteria: Criteria,
  matches: [Match],
) -> Size {
  (left, right) = (@reviews[@starts[quieter]..], @reviews[@starts[busier]..])
  var first = u32.max_value(), last: u32 = 0
  for shared in matches {
    later = max(left[shared.left], right[shared.right])
    (first, last) = (min(first, later), max(last, later))
  }

  // A burst has millions of pairs, which earn all their points in one period.
  period = timeline.period_of(first)
  if last < timeline.period_ends[period] { return period }

  if timeline.taxonomy is not none {
    earned = @earned(busier, quieter, timeline, criteria, matches)
    return periods.home_of(List.filled_by(matches.size, i => Earning {
      period: timeline.period_of(max(left[matches[i].left], right[matches[i].right])),
      points: earned[i],
    }))
  }

  periods.home_of(matches.map(shared => {
    (a, b) = (left[shared.left], right[shared.right])
    (earlier, later) = (min(a, b), max(a, b))
    rarity = timeline.rarities[@products[@starts[quieter] + shared.left]]
    gap = timeline.times.of(later) - timeline.times.of(earlier)
    Earning {
      period: timeline.period_of(later),
      points: weights.weight(rarity, gap, criteria.window),
    }
  }))
}

// How busy a reviewer is. The levels are 1 review, 2 to 3, 4 to 7 and so on, without bestsellers.
pub const level_count = 33

pub type Level = u8 where it < level_count

pub fn level(review_count: u32) -> Level { u8(review_count.bit_width()) }

// There's a bar for each level of the busier reviewer, and within that, of the quieter one.
pub type Bars { scores: [[Int; level_count]; level_count] }
  // A busier pair never has a lower bar.
  claim every row in 0..level_count {
    every column in 0..level_count {
      every lower_row in 0..row + 1 {
        every lower_column in 0..column + 1 {
          @scores[lower_row][lower_column] <= @scores[row][column]
        }
      }
    }
  }

pub spec fn Bars.are_at_least(self, other: Bars) -> Bool {
  every row in 0..level_count {
    every column in 0..level_count { @scores[row][column] >= other.scores[row][column] }
  }
}

pub fn Bars.new() -> Bars { Bars { scores: [[0; level_count]; level_count] } }

pub fn Bars.get(self, busier: Level, quieter: Level) -> Int { @scores[busier][quieter] }

// The lowest bar that a reviewer with `count` reviews has, with any partner who has `min_shared`.
pub fn Bars.lowest(self, count: u32, min_shared: u32) -> Int {
  require count >= min_shared
  claim every partner_count: u32 {
    if partner_count >= min_shared {
      result <= @get(level(max(count, partner_count)), level(min(count, partner_count)))
    }
  }

  @get(level(count), level(min_shared))
}

// Raises the bars of all busier pairs too.
pub fn Bars.raise(edit self, busier: Level, quieter: Level, score: Int) {
  claim every row in 0..level_count {
    every column in 0..level_count {
      @scores[row][column]
        == if row >= busier and column >= quieter {
          max((old @scores)[row][column], score)
        } else {
          (old @scores)[row][column]
        }
    }
  }

  // The bars only rise with the levels, so if this one is high enough, they all are.
  if score <= @scores[busier][quieter] { return }
  for row in busier..level_count {
    for edit bar in @scores[row][quieter..] { bar = max(bar, score) }
  }
}

pub fn Bars.merge(edit self, other: Bars) {
  claim every row in 0..level_count {
    every column in 0..level_count {
      @scores[row][column] == max((old @scores)[row][column], other.scores[row][column])
    }
  }

  for row in 0..level_count {
    for column in 0..level_count {
      @scores[row][column] = max(@scores[row][column], other.scores[row][column])
    }
  }
}

// In a shuffled history, a pair that beats its bar raises it. In the real one, it's kept, perhaps
// more than once. No other pair changes anything, so a search may skip those.
pub data Scoreboard { bars: PeriodBars, is_real: Bool, kept: List<Pair> = [] }

pub fn Scoreboard.new(timeline: Timeline, is_real: Bool) -> Scoreboard {
  Scoreboard { bars: PeriodBars.new(timeline.period_ends.size), is_real }
}

pub fn Scoreboard.bar_of(self, pair: Pair) -> Int {
  @bars.get(pair.period, level(pair.busier.count), level(pair.quieter.count))
}

// Adding a pair with this score would tell the board nothing new.
pub spec fn Scoreboard.covers(
  self,
  busier: Owner,
  quieter: Owner,
  score: Int,
  period: Int,
) -> Bool {
  (high, low) = (level(busier.count), level(quieter.count))
  score <= max(@bars.own(period, high, low), @bars.middle.get(high, low))
    or (@is_real and any pair in @kept {
      pair.busier == busier
        and pair.quieter == quieter
        and pair.score == score
        and pair.period == period
    })
}

// No bar has fallen and no pair has been lost, so a pair that was rightly skipped still would be.
pub spec fn Scoreboard.follows(self, earlier: Scoreboard) -> Bool {
  @is_real == earlier.is_real
    and @bars.are_at_least(earlier.bars)
    and earlier.kept.is_prefix_of(@kept)
}

pub fn Scoreboard.add(edit self, pair: Pair) {
  claim @follows(old self) and @covers(pair.busier, pair.quieter, pair.score, pair.period)
  claim if @is_real { @bars == old @bars }

  if not @is_real {
    @bars.raise(pair.period, level(pair.busier.count), level(pair.quieter.count), pair.score)
  } else if pair.score > @bar_of(pair) {
    @kept.push(pair)
  }
}

pub fn Scoreboard.merge(edit self, take other: Scoreboard) {
  claim @follows(old self)
  claim @bars.are_at_least((old other).bars) and @kept == old @kept + (old other).kept

  @bars.merge(other.bars)
  @kept.append(take other.kept)
}
