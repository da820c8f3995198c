// Keeps track of the scores that a search finds.
import ./bars { level_of }
import ./period_bars { PeriodBars }
import ./slots { Owner }
import ./timeline { Timeline }

// `busier` has the lower rank.
pub data Pair { busier: Owner, quieter: Owner, score: Int, period: Size }

// In a shuffled history, a pair that beats its bar raises it. In the real one, it's kept, perhaps
// more than once. No other pair changes anything, so a search may skip those.
pub data Scoreboard { bars: PeriodBars, is_real: Bool, kept: List<Pair> = [] }

pub fn Scoreboard.new(timeline: Timeline, is_real: Bool) -> Scoreboard {
  Scoreboard { bars: PeriodBars.new(timeline.period_ends.size), is_real }
}

pub fn Scoreboard.bar_of(self, pair: Pair) -> Int {
  @bars.get(pair.period, level_of(pair.busier.count), level_of(pair.quieter.count))
}

// Adding a pair with this score would tell the board nothing new.
pub spec fn Scoreboard.covers(
  self,
  busier: Owner,
  quieter: Owner,
  score: Int,
  period: Int,
) -> Bool {
  (high, low) = (level_of(busier.count), level_of(quieter.count))
  score <= max(@bars.own(period, high, low), @bars.middle.get(high, low))
    or (@is_real and any pair in @kept {
      pair.busier == busier
        and pair.quieter == quieter
        and pair.score == score
        and pair.period == period
    })
}

// No bar has fallen and no pair has been lost, so a pair that was rightly skipped still would be.
pub spec fn Scoreboard.follows(self, earlier: Scoreboard) -> Bool {
  @is_real == earlier.is_real
    and @bars.are_at_least(earlier.bars)
    and earlier.kept.is_prefix_of(@kept)
}

pub fn Scoreboard.add(edit self, pair: Pair) {
  claim @follows(old self) and @covers(pair.busier, pair.quieter, pair.score, pair.period)
  claim if @is_real { @bars == old @bars }

  if not @is_real {
    @bars.raise(pair.period, level_of(pair.busier.count), level_of(pair.quieter.count), pair.score)
  } else if pair.score > @bar_of(pair) {
    @kept.push(pair)
  }
}

pub fn Scoreboard.merge(edit self, take other: Scoreboard) {
  claim @follows(old self)
  claim @bars.are_at_least((old other).bars) and @kept == old @kept + (old other).kept

  @bars.merge(other.bars)
  @kept.append(take other.kept)
}
