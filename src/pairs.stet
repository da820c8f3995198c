// Scores a pair of reviewers, and keeps track of the scores that a search finds.
//
// Busy reviewers share many products by accident, so one threshold for everyone would either accuse
// them or miss everyone else. Each pair has its own *bar*, which is the best score that any pair
// who were at most as busy reached in any shuffled history.
import ./intersect { Match, is_rising }
import ./slots { Owner }
import ./timeline { Timeline }
import ./weights { Window }

// One shared product is a coincidence, so a pair always needs at least two.
pub type MinShared = Int where it >= 2

pub data Criteria { window: Window, min_shared: MinShared }

// `busier` has the lower rank.
pub data Pair { busier: Owner, quieter: Owner, score: Int }

// Each reviewer's reviews, in order of product, end to end. `reviews` has their places in the
// timeline. A history that gave someone a product twice would panic here.
pub data ReviewLists { starts: List<u32>, products: List<u32>, reviews: List<u32> }
  where every i in 1..starts.size {
    starts[i - 1] <= starts[i] <= products.size and is_rising(products[starts[i - 1]..starts[i]])
  }

fn ReviewLists.products_of(self, list: Size) -> [u32] {
  require list + 1 < @starts.size
  claim is_rising(result)

  @products[@starts[list]..@starts[list + 1]]
}

// Adds a pair to `board` if enough of their shared products have any weight. `owners` has an item
// for each list, and `matches` is scratch space.
pub inline fn ReviewLists.score(
  self,
  owners: [Owner],
  busier: Size,
  quieter: Size,
  timeline: Timeline,
  criteria: Criteria,
  edit matches: List<Match>,
  edit board: Scoreboard,
) {
  products = @products_of(quieter)
  intersect.find_shared(products, @products_of(busier), edit matches)
  if matches.size < criteria.min_shared { return }

  // Most pairs can be ruled out without looking up their times.
  var pair = Pair { busier: owners[busier], quieter: owners[quieter], score: 0 }, counted = 0
  if matches.sum(shared => timeline.rarities[products[shared.left]]) <= board.bars.of(pair) {
    return
  }

  left = @reviews[@starts[quieter]..]
  right = @reviews[@starts[busier]..]
  for shared in matches {
    gap = (timeline.times.of(left[shared.left]) - timeline.times.of(right[shared.right])).abs()
    weight = weights.weight(timeline.rarities[products[shared.left]], gap, criteria.window)
    pair.score += weight
    counted += Int(weight > 0)
  }

  if counted >= criteria.min_shared { board.add(pair) }
}

// How busy a reviewer is. The levels are 1 review, 2 to 3, 4 to 7 and so on, without bestsellers.
const level_count = 33

pub type Level = u8 where it < level_count

pub fn level(review_count: u32) -> Level { u8(review_count.bit_width()) }

// There's a bar for each level of the busier reviewer, and within that, of the quieter one.
pub type Bars { scores: [[Int; level_count]; level_count] }

pub fn Bars.new() -> Bars { Bars { scores: [[0; level_count]; level_count] } }

pub fn Bars.get(self, busier: Level, quieter: Level) -> Int { @scores[busier][quieter] }

pub fn Bars.of(self, pair: Pair) -> Int {
  @get(level(pair.busier.count), level(pair.quieter.count))
}

// A score that chance gave to one pair also counts against all busier pairs.
fn Bars.raise(edit self, busier: Level, quieter: Level, score: Int) {
  // The bars only rise with the levels, so if this one is high enough, they all are.
  if score <= @scores[busier][quieter] { return }
  for row in busier..level_count {
    for edit bar in @scores[row][quieter..] { bar = max(bar, score) }
  }
}

fn Bars.merge(edit self, other: Bars) {
  for row in 0..level_count {
    for column in 0..level_count {
      @scores[row][column] = max(@scores[row][column], other.scores[row][column])
    }
  }
}

// In a shuffled history, a pair that beats its bar raises it. In the real one, it's kept, perhaps
// more than once. No other pair changes anything, so a search may skip those.
pub data Scoreboard { bars: Bars, is_real: Bool, kept: List<Pair> = [] }

pub fn Scoreboard.add(edit self, pair: Pair) {
  if not @is_real {
    @bars.raise(level(pair.busier.count), level(pair.quieter.count), pair.score)
  } else if pair.score > @bars.of(pair) {
    @kept.push(pair)
  }
}

pub fn Scoreboard.merge(edit self, take other: Scoreboard) {
  @bars.merge(other.bars)
  @kept.append(take other.kept)
}
