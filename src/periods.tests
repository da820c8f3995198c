fn home_given(earnings: [(Int, Int)]) -> Size {
  home_of(earnings.map(((period, points)) => Earning { period, points }))
}

test "a pair belongs where its points add up to most, or to the earliest such period" {
  expect home_given([(4, 300), (2, 500), (4, 300)]) == 4
  expect home_given([(1, 10), (1, 10), (3, 21)]) == 3
  expect home_given([(5, 300), (0, 0), (2, 600), (5, 300), (7, 600)]) == 2
}
