// Why the middle bar is never too high, however the periods' bars rise.
part of period_bars

spec fn Rival.score_against(self, busier: Level, quieter: Level) -> Int {
  if @busier <= busier and @quieter <= quieter { @score } else { 0 }
}

// The best score of the rivals who are at most as busy, or 0 if there are none.
spec fn best_score(rivals: [Rival], busier: Level, quieter: Level) -> Int {
  claim result >= 0 and every rival in rivals { rival.score_against(busier, quieter) <= result }
  claim result == 0 or any rival in rivals { rival.score_against(busier, quieter) == result }

  last = rivals.last() else return 0
  max(best_score(rivals[..rivals.size - 1], busier, quieter), last.score_against(busier, quieter))
}

// Each period's own bar.
spec fn own_bars(all: [List<Rival>], busier: Level, quieter: Level) -> [Int] {
  all.map(rivals => best_score(rivals, busier, quieter))
}

spec fn is_merged(merged: [Rival], a: [Rival], b: [Rival]) -> Bool {
  every row: Level {
    every column: Level {
      best_score(merged, row, column) == max(best_score(a, row, column), best_score(b, row, column))
    }
  }
}

spec fn is_low(middle: Bars, all: [List<Rival>]) -> Bool {
  every row: Level {
    every column: Level {
      not beats_enough(middle.get(row, column), own_bars(all, row, column))
    }
  }
}

spec fn is_high_at(middle: Bars, all: [List<Rival>], row: Level, column: Level) -> Bool {
  beats_enough(middle.get(row, column) + 1, own_bars(all, row, column))
}

spec fn are_up_to(all: [List<Rival>], top: Level) -> Bool {
  every rivals in all {
    every rival in rivals { rival.busier <= top and rival.quieter <= top }
  }
}

proof fn beats_as_many(bars: [Int], other_bars: [Int], score: Int, other_score: Int) {
  require bars.size == other_bars.size
  require every i in 0..bars.size { bars[i] >= score or other_bars[i] < other_score }
  claim bars.count(bar => bar < score) <= other_bars.count(bar => bar < other_score)
  decreases bars.size

  if bars.size > 0 {
    beats_as_many(bars[..bars.size - 1], other_bars[..bars.size - 1], score, other_score)
  }
}

// A score that beats enough bars still does if it rises, or they fall.
proof fn beating_enough_is_kept(bars: [Int], lower: [Int], score: Int, higher: Int) {
  spec is_easier = score <= higher
    and bars.size == lower.size
    and every i in 0..bars.size { lower[i] <= bars[i] }
  claim if is_easier and beats_enough(score, bars) { beats_enough(higher, lower) }

  if is_easier { beats_as_many(bars, lower, score, higher) }
}

proof fn beats_all_but_two(bars: [Int], score: Int, first: Int, last: Int) {
  claim if every i in 0..bars.size { i == first or i == last or bars[i] < score } {
    bars.count(bar => bar < score)
      >= bars.size - Int(0 <= first < bars.size) - Int(0 <= last < bars.size)
  }

  decreases bars.size

  if bars.size > 0 { beats_all_but_two(bars[..bars.size - 1], score, first, last) }
}

proof fn middle_stays_low(before: [List<Rival>], after: [List<Rival>], middle: Bars) {
  require is_low(middle, before), before.size == after.size
  require every period in 0..before.size {
    every row: Level {
      every column: Level {
        best_score(before[period], row, column) <= best_score(after[period], row, column)
      }
    }
  }

  claim is_low(middle, after)

  prove every row: Level {
    every column: Level {
      not beats_enough(middle.get(row, column), own_bars(after, row, column))
    }
  } by {
    spec score = middle.get(row, column)
    beating_enough_is_kept(
      own_bars(after, row, column),
      own_bars(before, row, column),
      score,
      score,
    )
  }
}

proof fn top_is_enough(middle: Bars, all: [List<Rival>], top: Level, row: Level, column: Level) {
  spec (top_row, top_column) = (min(row, top), min(column, top))

  require are_up_to(all, top), is_high_at(middle, all, top_row, top_column)

  claim is_high_at(middle, all, row, column)

  beating_enough_is_kept(
    own_bars(all, top_row, top_column),
    own_bars(all, row, column),
    middle.get(top_row, top_column) + 1,
    middle.get(row, column) + 1,
  )
}
