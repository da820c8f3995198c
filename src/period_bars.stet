// The bars of all the periods. A pair has to beat the bar of its own period, and those of at least
// half of all the periods, which is to say the *middle* one. So one burst only hides the pairs of
// its own periods, and a period in which chance happened to give nothing doesn't link everyone.
//
// A burst can fall in two periods, which are most of three. So with three or fewer, a pair only has
// to beat its own period's bar, and the lowest bar serves as the middle one.
import ./bars { Bars, Level, level_count }

part proofs/period_bars

// A shuffled pair's levels and score.
data Rival { busier: Level, quieter: Level, score: Int }

// There may be thousands of periods, so each keeps just the few rivals that set its bars. `middle`
// may lag behind them until `update_middle`. Whatever its period, a pair that doesn't beat it can
// neither be linked nor change what another pair has to beat, so a search may skip those.
pub type PeriodBars { rivals: List<List<Rival>>, pub readonly middle: Bars }
  // A score that doesn't beat the middle bar doesn't beat the bars of enough of the periods.
  claim every busier: Level {
    every quieter: Level {
      not beats_enough(@middle.get(busier, quieter), own_bars(@rivals, busier, quieter))
    }
  }

spec fn beats_enough(score: Int, bars: [Int]) -> Bool {
  beaten = bars.count(bar => bar < score)
  2 * beaten >= bars.size or (bars.size <= 3 and beaten >= 1)
}

// A period's own bar.
pub spec fn PeriodBars.own(self, period: Int, busier: Level, quieter: Level) -> Int {
  own_bars(@rivals, busier, quieter).get(period) else 0
}

// A score that beats the middle bar does beat the bars of enough of the periods.
pub spec fn PeriodBars.is_up_to_date(self) -> Bool {
  every busier: Level {
    every quieter: Level {
      beats_enough(@middle.get(busier, quieter) + 1, own_bars(@rivals, busier, quieter))
    }
  }
}

pub spec fn PeriodBars.are_at_least(self, other: PeriodBars) -> Bool {
  @middle.are_at_least(other.middle) and every period: Int {
    every busier: Level {
      every quieter: Level {
        @own(period, busier, quieter) >= other.own(period, busier, quieter)
      }
    }
  }
}

pub fn PeriodBars.new(period_count: Size) -> PeriodBars {
  require period_count > 0

  PeriodBars { rivals: List.filled(period_count, List<Rival>()), middle: Bars.new() }
}

// The score that a pair has to beat.
pub fn PeriodBars.get(self, period: Size, busier: Level, quieter: Level) -> Int {
  spec bars = own_bars(@rivals, busier, quieter)
  claim result == max(@own(period, busier, quieter), @middle.get(busier, quieter))
  claim every score: Int {
    if @is_up_to_date() {
      (score > result)
        == (score > bars[period]
          and (bars.size <= 3 or 2 * bars.count(bar => bar < score) >= bars.size))
    }
  }

  // A burst of up to a day falls in at most two periods. However high their bars are, a pair of
  // another period never has more to beat than the bar of some period without the burst.
  claim every first in 0..bars.size {
    every last in 0..bars.size {
      first == period
        or last == period
        or any other in 0..bars.size { other != first and other != last and result <= bars[other] }
    }
  } by {
    beats_all_but_two(bars, @middle.get(busier, quieter), first, last)
  }

  max(best_of(@rivals[period], busier, quieter), @middle.get(busier, quieter))
}

fn best_of(rivals: [Rival], busier: Level, quieter: Level) -> Int {
  claim result == best_score(rivals, busier, quieter)

  var best = 0
  for rival in rivals {
    if rival.busier <= busier and rival.quieter <= quieter { best = max(best, rival.score) }
  }

  best
}

// A score that chance gave to one pair also counts against all the busier pairs of its period.
pub fn PeriodBars.raise(edit self, period: Size, busier: Level, quieter: Level, score: Int) {
  claim @middle == old @middle and @rivals.size == old @rivals.size
  claim every other: Int {
    every row: Level {
      every column: Level {
        @own(other, row, column)
          == if other == period and row >= busier and column >= quieter {
            max((old self).own(other, row, column), score)
          } else {
            (old self).own(other, row, column)
          }
      }
    }
  }

  add(edit @rivals[period], Rival { busier, quieter, score })
  proof middle_stays_low(old @rivals, @rivals, @middle)
}

fn add(edit rivals: List<Rival>, new: Rival) {
  claim every row: Level {
    every column: Level {
      best_score(rivals, row, column)
        == max(best_score(old rivals, row, column), new.score_against(row, column))
    }
  }

  if new.score <= best_of(rivals, new.busier, new.quieter) { return }
  rivals.retain(
    rival => rival.busier < new.busier or rival.quieter < new.quieter or rival.score > new.score
  )
  rivals.push(new)
}

pub fn PeriodBars.merge(edit self, other: PeriodBars) {
  require @rivals.size == other.rivals.size
  claim @are_at_least(old self) and @are_at_least(other)
  claim every period: Int {
    every row: Level {
      every column: Level {
        @own(period, row, column)
          == max((old self).own(period, row, column), other.own(period, row, column))
      }
    }
  }

  for period, rivals in other.rivals { add_all(edit @rivals[period], rivals) }

  proof middle_stays_low(other.rivals, @rivals, other.middle)
  @middle.merge(other.middle)
}

fn add_all(edit rivals: List<Rival>, others: [Rival]) {
  claim is_merged(rivals, old rivals, others)

  for rival in others { add(edit rivals, rival) }
}

pub fn PeriodBars.update_middle(edit self) {
  claim @is_up_to_date() and @are_at_least(old self) and @rivals == old @rivals

  // The bars stay the same from the busiest rival's level on.
  top = top_level(@rivals)
  for busier in 0..top + 1 {
    invariant is_low(@middle, @rivals) and @middle.are_at_least(old @middle)

    for quieter in 0..top + 1 {
      invariant every row in 0..busier + 1 {
        every column in 0..top + 1 {
          if row < busier or column < quieter { is_high_at(@middle, @rivals, row, column) }
        }
      }

      raise_middle(edit @middle, @rivals, busier, quieter)
    }
  }

  prove every row: Level {
    every column: Level { is_high_at(@middle, @rivals, row, column) }
  } by {
    top_is_enough(@middle, @rivals, top, row, column)
  }
}

fn top_level(all: [List<Rival>]) -> Level {
  claim are_up_to(all, result)

  var top: Level = 0
  for rivals in all {
    for rival in rivals { top = max(top, max(rival.busier, rival.quieter)) }
  }

  top
}

fn raise_middle(edit middle: Bars, all: [List<Rival>], busier: Level, quieter: Level) {
  proved require is_low(middle, all)
  claim is_low(middle, all)
    and middle.are_at_least(old middle)
    and is_high_at(middle, all, busier, quieter)
  claim every row: Level {
    every column: Level {
      if is_high_at(old middle, all, row, column) { is_high_at(middle, all, row, column) }
    }
  }

  bars = all.map(rivals => best_of(rivals, busier, quieter))
  score = middle_of(bars)
  middle.raise(busier, quieter, score)
  prove every row: Level {
    every column: Level {
      if row >= busier and column >= quieter { not beats_enough(score, own_bars(all, row, column)) }
    }
  } by {
    beating_enough_is_kept(own_bars(all, row, column), bars, score, score)
  }
}

// Returns the highest score that doesn't beat enough of the bars.
fn middle_of(bars: [Int]) -> Int {
  require not bars.is_empty()
  claim not beats_enough(result, bars) and beats_enough(result + 1, bars)

  in_order = bars.sorted()
  at = if bars.size <= 3 { 0 } else { (bars.size - 1) / 2 }
  in_order[at]
}

// `found` are the periods' bars after a search, and `full` are what they'd be if it hadn't skipped
// the pairs that don't beat `middle`. Just the same scores are enough for a link under both.
pub proof fn skipping_changes_no_link(
  found: [Int],
  full: [Int],
  middle: Int,
  period: Int,
  score: Int,
) {
  require found.size == full.size, 0 <= period < found.size, not beats_enough(middle, found)
  require every i in 0..found.size { found[i] <= full[i] <= max(found[i], middle) }
  claim (score > found[period] and beats_enough(score, found))
    == (score > full[period] and beats_enough(score, full))

  beating_enough_is_kept(full, found, score, score)
}
