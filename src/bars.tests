test "a bar is the best score of the pairs that are at most as busy" (
  scores: List<(Level, Level, u8)>,
  later_scores: List<(Level, Level, u8)>,
  busier: Level,
  quieter: Level,
) {
  var bars = Bars.new(), later = Bars.new()
  for (a, b, score) in scores { bars.raise(a, b, score) }
  for (a, b, score) in later_scores { later.raise(a, b, score) }
  bars.merge(later)

  rivals = (scores + later_scores).filter(((a, b, _)) => a <= busier and b <= quieter)
  expect bars.get(busier, quieter) == (rivals.map(rival => Int(rival.2)).max() else 0)
}
