import ./plain { Rules }
import ./samples { Row, day }

fn ends_of(times: [Int], min_reviews: Size) -> List<Size> {
  rows = List.filled_by(times.size, i => Row { reviewer: "r{i}", product: "p{i}", time: times[i] })
  samples.timeline_of(samples.records_of(rows), Rules {
    min_period_reviews: min_reviews,
  }).period_ends
}

test "a period lasts a day, has enough reviews and doesn't split a tie" {
  expect ends_of([0, 1, day - 1, day, 2 * day], 1) == [3, 4, 5]
  expect ends_of([0, day, 2 * day, 3 * day, 4 * day], 2) == [2, 5]
  expect ends_of([0, day, day, 2 * day, 3 * day], 2) == [3, 5]
  expect ends_of([], 500) == [0]
}

test "the reviews of any 24 hours are in at most two periods" (hours: List<u8>, least: u8) {
  times = hours.map(count => 3600 * Int(count)).sorted()
  ends = ends_of(times, least % 8)
  for first, time in times {
    last = times.partition_point(other => other <= time + day) - 1
    expect ends.count(end => first < end <= last) <= 1
  }
}

fn home_given(earnings: [(Int, Int)]) -> Size {
  home_of(earnings.map(((period, points)) => Earning { period, points }))
}

test "a pair belongs where its points add up to most, or to the earliest such period" {
  expect home_given([(4, 300), (2, 500), (4, 300)]) == 4
  expect home_given([(1, 10), (1, 10), (3, 21)]) == 3
  expect home_given([(5, 300), (0, 0), (2, 600), (5, 300), (7, 600)]) == 2
}
