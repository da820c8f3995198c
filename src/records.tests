import random
import ./plain
import ./samples { Row }

test "products are numbered in order, and a reviewer's reviews are sorted by product" {
  input = samples.parse("""
    reviewer,product,time,rating
    bob,pen,1970-01-01T00:00:30Z,2
    ann,pen,1970-01-01T00:00:40Z,5
    bob,mug,1970-01-01T00:00:50Z,1
    """)
  expect input.products.get(0) == "mug" and input.products.get(1) == "pen"
  expect input.tallies == [Tally { reviews: 1, stars: 1 }, Tally { reviews: 2, stars: 7 }]
  bob = u32(input.name_of(1) == "bob")
  expect input.reviewer_count == 2 and input.name_of(1 - bob) == "ann"
  expect input.reviews_by(bob) == [
    Review { reviewer: bob, product: 0, time: 50, stars: 1 },
    Review { reviewer: bob, product: 1, time: 30, stars: 2 },
  ]
}

test "only the latest review of a product counts, and the higher one in a tie" {
  input = samples.parse("""
    reviewer,product,time,rating
    ann,mug,1970-01-01T00:00:20Z,1
    ann,mug,1970-01-01T00:00:10Z,5
    ann,pen,1970-01-01T00:00:10Z,4
    ann,pen,1970-01-01T00:00:10Z,2
    """)
  expect input.reviews_by(0).map(review => Int(review.stars)) == [1, 4]
  expect input.replaced_count == 2
}

type Few = Int where 0 <= it < 4

fn expect_plain_records(input: Records, rows: [Row]) {
  expected = plain.latest(rows)
  expect samples.rows_in(input) == expected
  expect input.replaced_count == rows.size - expected.size
  expect input.reviewer_count == Set.of(rows.map(row => row.reviewer)).size
  for product, tally in input.tallies {
    reviews = expected.filter(row => row.product == input.products.get(product))
    expect tally == Tally { reviews: reviews.size, stars: reviews.sum(row => row.stars) }
  }
}

test "the order of the rows doesn't matter, and nor does the hasher" (
  cells: List<(Few, Few, Few, Stars)>,
  seed: u32,
  workers: Few,
) {
  var rng = random.new(seed)
  var rows = cells.map(((reviewer, product, time, stars)) => {
    Row { reviewer: "r{reviewer}", product: "p{product}", time, stars }
  })

  expect_plain_records(samples.records_of(rows), rows)
  rng.shuffle(edit rows)
  expect_plain_records(samples.parse(samples.csv_of(rows), Hasher.new(seed), 1 + workers), rows)
}

test "names of any size are kept, over several pages" {
  sizes = [1, 23, 24, 25, 255, 256, 5000]
  rows = List.filled_by(7 * 200, i => Row {
    reviewer: "r".repeat(sizes[i % 7]),
    product: "p".repeat(1 + i % 150),
    time: if i % 2 == 0 { earliest_time + i } else { 253_402_300_799 - i },
  })

  expect_plain_records(samples.records_of(rows), rows)
}
