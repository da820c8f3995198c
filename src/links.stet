// Decides which pairs overlap more than chance explains.
//
// Busy reviewers share many products by accident, so one threshold for everyone would either accuse
// them or miss everyone else. Each pair has its own *bar*, which is the best score that any pair
// who were at most as busy reached in any shuffled history. A pair that beats its bar is a *link*.
import parallel
import random
import ./pairs { Criteria, Pair }
import ./shuffle { Shuffler }
import ./slots { Owner }
import ./timeline { Timeline }

pub type ShuffleCount = Int where it >= 1

// The reviewers are numbered as in `Records`.
pub data Link { first: u32, second: u32, score: Int, bar: Int } where first < second and score > bar

// Returns the links, in order of their reviewers.
pub fn find(
  timeline: Timeline,
  criteria: Criteria,
  shuffles: ShuffleCount,
  seed: Int,
) -> List<Link> {
  bars = bars_from_shuffles(timeline, criteria, shuffles, seed)
  parts = pairs.fold(timeline, timeline.real, criteria, List<Link>(), (edit found, pair) => {
    bar = bars.get(level(pair.busier), level(pair.quieter))
    if pair.score > bar {
      (a, b) = (timeline.reviewers[pair.busier.rank], timeline.reviewers[pair.quieter.rank])
      found.push(Link { first: min(a, b), second: max(a, b), score: pair.score, bar })
    }
  })

  parts.flat_map(part => part).sorted_by(link => (link.first, link.second))
}

// At most this many shuffled histories are in memory at once.
const shuffle_part_count = 20

fn bars_from_shuffles(timeline: Timeline, criteria: Criteria, shuffles: Int, seed: Int) -> Bars {
  shuffler = Shuffler.new(timeline)
  parallel.fold(
    shuffles,
    shuffle_part_count,
    Bars {},
    (edit bars, i) => {
      var rng = random.stream(seed, i)
      history = shuffler.shuffle(edit rng)
      parts = pairs.fold(timeline, history, criteria, Bars {}, (edit part, pair) => {
        part.raise(level(pair.busier), level(pair.quieter), pair.score)
      })

      for part in parts { bars.merge(part) }
    },
    (edit bars, take later) => bars.merge(later),
  )
}

// How busy a reviewer is. The levels are 1 review, 2 to 3, 4 to 7 and so on, without bestsellers.
const level_count = 33

type Level = Int where 0 <= it < level_count

fn level(reviewer: Owner) -> Level { reviewer.count.bit_width() }

// There's a bar for each level of the busier reviewer, and within that, of the quieter one.
type Bars { scores: [[Int; level_count]; level_count] = [[0; level_count]; level_count] }

fn Bars.get(self, busier: Level, quieter: Level) -> Int { @scores[busier][quieter] }

// A score that chance gave to one pair also counts against all busier pairs.
fn Bars.raise(edit self, busier: Level, quieter: Level, score: Int) {
  // The bars only rise with the levels, so if this one is high enough, they all are.
  if score <= @scores[busier][quieter] { return }
  for row in busier..level_count {
    for edit bar in @scores[row][quieter..] { bar = max(bar, score) }
  }
}

fn Bars.merge(edit self, other: Bars) {
  for row in 0..level_count {
    for column in 0..level_count {
      @scores[row][column] = max(@scores[row][column], other.scores[row][column])
    }
  }
}
