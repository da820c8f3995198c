// Decides which pairs overlap more than chance explains. A *link* is a pair that beats the bar that
// the shuffled histories set for it.
import parallel
import random
import ./crowds
import ./pairs { Bars, Criteria, Scoreboard }
import ./shuffle { Shuffler }
import ./timeline { Timeline }

pub type ShuffleCount = Int where it >= 1

// The reviewers are numbered as in `Records`.
pub data Link { first: u32, second: u32, score: Int, bar: Int } where first < second and score > bar

// Returns the links, in order of their reviewers.
pub fn find(
  timeline: Timeline,
  criteria: Criteria,
  shuffles: ShuffleCount,
  seed: Int,
) -> List<Link> {
  shuffler = Shuffler.new(timeline)
  chance = parallel.fold(
    shuffles,
    shuffle_part_count,
    Scoreboard { bars: Bars.new(), is_real: false },
    (edit board, i) => {
      var rng = random.stream(seed, i)
      crowds.search(timeline, shuffler.shuffle(edit rng), criteria, edit board)
    },
    (edit board, take later) => board.merge(later),
  )

  var real = Scoreboard { bars: chance.bars, is_real: true }
  crowds.search(timeline, timeline.real, criteria, edit real)
  found = real.kept.map(pair => {
    (a, b) = (timeline.reviewers[pair.busier.rank], timeline.reviewers[pair.quieter.rank])
    Link { first: min(a, b), second: max(a, b), score: pair.score, bar: real.bars.of(pair) }
  })

  found.sorted_by(link => (link.first, link.second))
}

// At most this many shuffled histories are in memory at once.
const shuffle_part_count = 20
