// The bars of all the periods. A pair has to beat the bar of its own period, and those of at least
// half of all the periods, which is to say the *middle* one. So one burst only hides the pairs of
// its own period, and a period in which chance happened to give nothing doesn't link everyone.
import ./pairs { Bars, Level, level_count }

// A shuffled pair's levels and score.
data Rival { busier: Level, quieter: Level, score: Int }

// There may be thousands of periods, so each keeps just the few rivals that set its bars. `middle`
// may lag behind them until `update_middle`. Whatever its period, a pair that doesn't beat it can
// neither be linked nor change what another pair has to beat, so a search may skip those.
pub type PeriodBars { rivals: List<List<Rival>>, pub readonly middle: Bars }

fn best_of(rivals: [Rival], busier: Level, quieter: Level) -> Int {
  var best = 0
  for rival in rivals {
    if rival.busier <= busier and rival.quieter <= quieter { best = max(best, rival.score) }
  }

  best
}

// A period's own bar.
pub spec fn PeriodBars.own(self, period: Int, busier: Level, quieter: Level) -> Int {
  if @rivals.get(period) is some(rivals) { best_of(rivals, busier, quieter) } else { 0 }
}

pub spec fn PeriodBars.are_at_least(self, other: PeriodBars) -> Bool {
  @middle.are_at_least(other.middle) and every period in 0..other.rivals.size {
    every busier: Level {
      every quieter: Level {
        @own(period, busier, quieter) >= other.own(period, busier, quieter)
      }
    }
  }
}

pub fn PeriodBars.new(period_count: Size) -> PeriodBars {
  PeriodBars { rivals: List.filled(period_count, List<Rival>()), middle: Bars.new() }
}

// The score that a pair has to beat.
pub fn PeriodBars.get(self, period: Size, busier: Level, quieter: Level) -> Int {
  max(best_of(@rivals[period], busier, quieter), @middle.get(busier, quieter))
}

// A score that chance gave to one pair also counts against all the busier pairs of its period.
pub fn PeriodBars.raise(edit self, period: Size, busier: Level, quieter: Level, score: Int) {
  edit rivals = @rivals[period]
  if score <= best_of(rivals, busier, quieter) { return }
  rivals.retain(rival => rival.busier < busier or rival.quieter < quieter or rival.score > score)
  rivals.push(Rival { busier, quieter, score })
}

pub fn PeriodBars.merge(edit self, other: PeriodBars) {
  for period, rivals in other.rivals {
    for rival in rivals { @raise(period, rival.busier, rival.quieter, rival.score) }
  }

  @middle.merge(other.middle)
}

pub fn PeriodBars.update_middle(edit self) {
  // The bars stay the same from the busiest rival's level on.
  var top: Level = 0
  for rivals in @rivals {
    for rival in rivals { top = max(top, max(rival.busier, rival.quieter)) }
  }

  for busier in 0..=top {
    for quieter in 0..=top {
      @middle.raise(
        busier,
        quieter,
        middle_of(@rivals.map(rivals => best_of(rivals, busier, quieter))),
      )
    }
  }
}

fn middle_of(take bars: List<Int>) -> Int {
  bars.sort()
  bars[(bars.size - 1) / 2]
}
