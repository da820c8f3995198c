// What's reported with no catalog or cleared list.
import server/scenarios { CommandResult, run_command, write_file }
import ../main { with_tool }
import ../samples { Row, day }
import ./expected { Group, Ratings, Summary }
import ./shops {
  Friend, friends, friends_at, in_step, loners, november_11, numbered, passers_by, shoppers,
}

// This one is written out, to show what a report looks like.
test "a report shows replaced reviews, a bestseller and each member's strongest links"
    with scenarios {
  products = numbered("p", 1, 3)
  var hit_buyers = shoppers("h", List.filled(120, "hit"), stars: 3, step: 60)
  for i, edit row in hit_buyers { row.stars += i % 2 }
  extras = [
    Row { reviewer: "ann", product: "hit", time: november_11 },
    Row { reviewer: "bob", product: "hit", time: november_11 + 3 * day, stars: 1 },
    Row { reviewer: "ann", product: "p1", time: november_11 - 5 * day, stars: 1 },
    Row { reviewer: "cat", product: "own", time: november_11, stars: 3 },
  ]

  rows = in_step(friends + [Friend { name: "eve", hours: 15, stars: 4 }], products)
    + passers_by(products, 2, first_hour: 9)
    + hit_buyers
    + extras
    + loners(1200)
  with_tool(() => {
    write_file("reviews.csv", samples.csv_of(rows))
    finished = run_command("reviews.csv")
    expect finished.exit_code == 0 and finished.stderr == ""
    expect finished.stdout == """
      Read 1,344 reviews of 1,205 products by 1,331 reviewers.
      Left out 1 review that a later one replaced.
      Set aside 1 bestseller (110 or more reviews).
      10 pairs overlapped more than comparable pairs did in 19 shuffles.
      Found 1 group for a person to review. Overlap isn't proof of payment.

      Group 1: 5 reviewers, 10 links

      Product           From (UTC)        Over  Group gave  Rating      Without group  Without any group
      p1                2026-11-11 00:00  15h   4.80 (5)    4.00 (7)    2.00 (2)       2.00 (2)
      p2                2026-11-11 00:00  15h   4.80 (5)    4.00 (7)    2.00 (2)       2.00 (2)
      p3                2026-11-11 00:00  15h   4.80 (5)    4.00 (7)    2.00 (2)       2.00 (2)
      hit (bestseller)  2026-11-11 00:00  3d    3.00 (2)    3.49 (122)  3.50 (120)     3.50 (120)
      --json also has 1 product that only one member reviewed.

      ann has 4 reviews and 4 links, of which these are the strongest:
        bob: 2,238 points, where shuffles reached 0
          p1 (60m apart), p2 (60m apart), p3 (60m apart), and 1 more worth no points
        cat: 2,175 points, where shuffles reached 0
          p1 (3h apart), p2 (3h apart), p3 (3h apart)
        dan: 2,049 points, where shuffles reached 0
          p1 (7h apart), p2 (7h apart), p3 (7h apart)

      bob has 4 reviews and 4 links, of which these are the strongest:
        ann: 2,238 points, where shuffles reached 0
          p1 (60m apart), p2 (60m apart), p3 (60m apart), and 1 more worth no points
        cat: 2,205 points, where shuffles reached 0
          p1 (2h apart), p2 (2h apart), p3 (2h apart)
        dan: 2,079 points, where shuffles reached 0
          p1 (6h apart), p2 (6h apart), p3 (6h apart)

      cat has 4 reviews and 4 links, of which these are the strongest:
        bob: 2,205 points, where shuffles reached 0
          p1 (2h apart), p2 (2h apart), p3 (2h apart)
        ann: 2,175 points, where shuffles reached 0
          p1 (3h apart), p2 (3h apart), p3 (3h apart)
        dan: 2,142 points, where shuffles reached 0
          p1 (4h apart), p2 (4h apart), p3 (4h apart)

      dan has 3 reviews and 4 links, of which these are the strongest:
        cat: 2,142 points, where shuffles reached 0
          p1 (4h apart), p2 (4h apart), p3 (4h apart)
        bob: 2,079 points, where shuffles reached 0
          p1 (6h apart), p2 (6h apart), p3 (6h apart)
        ann: 2,049 points, where shuffles reached 0
          p1 (7h apart), p2 (7h apart), p3 (7h apart)

      eve has 3 reviews and 4 links, of which these are the strongest:
        dan: 2,016 points, where shuffles reached 0
          p1 (8h apart), p2 (8h apart), p3 (8h apart)
        cat: 1,890 points, where shuffles reached 0
          p1 (12h apart), p2 (12h apart), p3 (12h apart)
        bob: 1,827 points, where shuffles reached 0
          p1 (14h apart), p2 (14h apart), p3 (14h apart)

      """
  })
}

test "friends who only share bestsellers aren't a group" with scenarios {
  var rows = in_step(friends_at([0, 0, 0, 0]), numbered("hit", 0, 3)) + loners(900)
  for i in 0..3 {
    rows.extend(shoppers("h{i}-", List.filled(6, "hit{i}"), stars: 4, step: 600))
  }

  summary = Summary {
    reviews: 930,
    products: 903,
    reviewers: 922,
    bestseller_size: 10,
    bestsellers: 3,
  }

  with_tool(() => {
    expect run_command("--bestseller 10 -", input: samples.csv_of(rows))
      == CommandResult { stdout: expected.report(summary) }
  })
}

test "a shorter window leaves out a latecomer, in an export with quotes and offsets"
    with scenarios {
  var input = "rating,text,time,product,reviewer\r\n"
  for product in ["mug, red", "pen"] {
    for friend in friends + [Friend { name: "eve", hours: 19 }] {
      local_hours = 8 + friend.hours
      time = "2026-11-{11 + local_hours / 24}T{(local_hours % 24).zero_pad(2)}:00:00+08:00"
      input.add("5,\"so\r\nso\",{time},\"{product}\",{friend.name}\r\n")
    }
  }

  for row in loners(2400) {
    input.add("{row.stars},,{row.time},{row.product},{row.reviewer}\r\n")
  }

  summary = Summary {
    reviews: 2410,
    products: 2402,
    reviewers: 2405,
    bestseller_size: 148,
    links: 6,
  }

  group = Group {
    ratings: [Ratings { of: ["mug, red", "pen"], overall: "5.00 (5)", without: "5.00 (1)" }],
    points_by_hours_apart: [(1, 1632), (2, 1484), (3, 1336), (4, 1188), (6, 890), (7, 742)],
    bar: 0,
  }

  with_tool(() => {
    expect run_command("--window 12h --min-shared 2 --min-links 2 --all-links -", input: input)
      == CommandResult { stdout: expected.report(summary, [group]) }
  })
}
