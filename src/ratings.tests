import ./records { Stars }

type GroupNumber = u32 where it < 3

fn plain_tally(stars: [Stars]) -> Tally {
  Tally { reviews: stars.size, stars: stars.sum(n => Int(n)) }
}

test "an average has two places, and needs a review" {
  expect Tally { reviews: 3, stars: 14 }.average() == 4.67
  expect Tally { reviews: 3, stars: 13 }.average() == 4.33
  expect Tally { reviews: 8, stars: 9 }.average() == 1.13
  expect Tally {}.average() is none
}

test "a rating without a group has exactly the other reviews" (
  rows: List<(GroupNumber?, Stars)>,
  group: GroupNumber,
) {
  reviews = List.filled_by(rows.size, i => Review {
    reviewer: u32(i),
    product: 0,
    time: 0,
    stars: rows[i].1,
  })

  group_of = rows.map(row => row.0.map(number => u32(number)))
  by_members = reviews.filter(review => group_of[review.reviewer] is not none)
  totals = split(plain_tally(rows.map(row => row.1)), by_members, group_of)
  expect totals.all == plain_tally(rows.map(row => row.1))
  expect totals.without(group) == plain_tally(rows.filter(row => row.0 != group).map(row => row.1))
  expect totals.outside_groups == plain_tally(rows.filter(row => row.0 is none).map(row => row.1))
}
