type FewLevels = u8 where it < 4
type FewPeriods = Int where 1 <= it <= 6

test "a pair has to beat its own period's bar, and half of all the bars if there are four or more" (
  scores: List<(u8, FewLevels, FewLevels, u8)>,
  period_count: FewPeriods,
  busier: Level,
  quieter: Level,
) {
  // The scores are shared between two searches, which update their middles now and then.
  var bars = PeriodBars.new(period_count), other = PeriodBars.new(period_count)
  var own = List.filled(period_count, 0)
  for i, (n, a, b, score) in scores {
    edit some_bars = if i % 2 == 0 { bars } else { other }
    period = Int(n) % period_count
    some_bars.raise(period, a, b, score)
    if i % 3 == 0 { some_bars.update_middle() }
    if a <= busier and b <= quieter { own[period] = max(own[period], score) }
  }

  bars.merge(other)
  bars.update_middle()
  for period, own_bar in own {
    for score in 0..=256 {
      beats_half = 2 * own.count(bar => score > bar) >= period_count
      is_enough = score > own_bar and (period_count <= 3 or beats_half)
      expect (score > bars.get(period, busier, quieter)) == is_enough
    }
  }
}

expect middle_of([7]) == 7 and middle_of([9, 4]) == 4 and middle_of([9, 2, 4]) == 2
expect middle_of([9, 0, 4, 7]) == 4
expect middle_of([10, 9, 8, 7, 6, 5, 4, 3, 2, 1]) == 5
