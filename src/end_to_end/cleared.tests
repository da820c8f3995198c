// What --cleared does.
import server/scenarios { CommandResult, run_command, write_file }
import ../main { one_review, report_on, run_with_catalog, run_with_cleared, with_tool }
import ../samples { Row, hour }
import ./expected { Group, Ratings, Summary }
import ./shops { Friend, friends, friends_at, in_step, loners, november_11, numbered, passers_by }

const two_reviews = "{one_review}bob,pen,2026-11-11,4\n"

test "the report counts the cleared accounts that have reviews, even if there are none"
    with scenarios {
  summary = Summary { reviews: 2, products: 2, reviewers: 2, bestseller_size: 5, cleared: 0 }
  with_tool(() => {
    expect run_with_cleared("reviewer\n", two_reviews)
      == CommandResult { stdout: expected.report(summary) }
    expect run_with_cleared("reviewer\nbob\nzoe\n", two_reviews, "--json").stdout
      .contains(`"bestseller_count":0,"cleared_count":1,"link_count":0`)
  })
}

test "a bad cleared list exits with 1, after the catalog is read and before the reviews are"
    with scenarios {
  with_tool(() => {
    blank = CommandResult {
      exit_code: 1,
      stderr: "ringfinder: cleared line 3: the reviewer is blank\n",
    }

    bad_review = "reviewer,product,time,rating\nann,p1,1794355200,9\n"
    expect run_with_cleared("reviewer,reason\nann,tester\n,forgot\n", bad_review) == blank
    expect run_command("--cleared cleared.csv missing.csv") == blank
    expect run_with_cleared("name\nann\n", two_reviews) == CommandResult {
      exit_code: 1,
      stderr: "ringfinder: cleared line 1: the header has no column named reviewer\n",
    }

    reason = "the product is already listed with another category or family"
    option = each("--cleared cleared.csv", "--cleared missing.csv")
    expect run_with_catalog("product,category\np1,toys\np1,garden\n", two_reviews, option)
      == CommandResult { exit_code: 1, stderr: "ringfinder: catalog line 3: {reason}\n" }
  })
}

test "a cleared list that's missing, or is standard input, exits with 2" with scenarios {
  with_tool(() => {
    expect run_command("--cleared missing.csv -", input: two_reviews) == CommandResult {
      exit_code: 2,
      stderr: "ringfinder: \"missing.csv\": no such file or folder\n",
    }

    refused = run_command("{each("--cleared -", "--cleared=-")} one.csv", input: "reviewer\n")
    expect refused.exit_code == 2 and refused.stdout == "" and refused.stderr.contains("--cleared")
  })
}

// The reviewers all review LETTER1 to LETTER3, and so do two passers-by each.
fn circle(letter: Str, reviewers: [Friend]) -> List<Row> {
  products = numbered(letter, 1, 3)
  in_step(reviewers, products) + passers_by(products, 2, first_hour: 1)
}

const eve = Friend { name: "eve", hours: 2, stars: 3 }
const critics: List<Friend> = friends_at([0, 1, 2, 4], "fay gus hal ivy", stars: 1)

fn eves_shop() -> Text {
  her_own = Row { reviewer: "eve", product: "p9", time: november_11, stars: 4 }
  samples.csv_of(circle("p", friends + [eve]) + [her_own] + loners(900))
}

test "a cleared account leaves its group, and its reviews count as a shopper's" with scenarios {
  list =
    "reviewer,reason\neve,\"our tester, since May\"\nzoe,left\nAnn,another account\neve,again\n"
  summary = Summary {
    reviews: 922,
    products: 904,
    reviewers: 911,
    bestseller_size: 91,
    cleared: 1,
    links: 10,
  }

  group = Group {
    ratings: [Ratings { of: ["p1", "p2", "p3"], overall: "3.86 (7)", without: "2.33 (3)" }],
    points_by_hours_apart: [(1, 2076), (2, 2046), (3, 2016), (4, 1989), (6, 1929), (7, 1899)],
    bar: 0,
  }

  with_tool(() => {
    expect run_with_cleared(list, eves_shop()).stdout == expected.report(summary, [group])
  })
}

test "the JSON leaves out a cleared account, and the product that only it reviewed" with scenarios {
  list = "reason,reviewer\ntester,eve\ncustomer,s800\n"
  with_tool(() => {
    write_file("catalog.csv", "product,category\np1,toys\n")
    report = run_with_cleared(list, eves_shop(), "--json --catalog catalog.csv").stdout
    expect report.contains(
      `"catalog_count":1,"cleared_count":2,"link_count":10,"groups":[{"link_count":6,"members":[`
        + `{"reviewer":"ann","review_count":3,"link_count":3,"links":[`
        + `{"partner":"bob","score":2076,"bar":0,`
    )

    expect report.ends_with(
      `"overall":{"review_count":7,"average":3.86},"by_group":{"review_count":4,"average":5.00},`
        + `"without_group":{"review_count":3,"average":2.33},`
        + `"without_any_group":{"review_count":3,"average":2.33}}]}]}`
        + "\n"
    )

    expect not report.contains(`"eve"`) and not report.contains(`"p9"`)
  })
}

test "groups are ordered by the links that they have left" with scenarios {
  rows = circle("p", friends + [eve, Friend { name: "eli", hours: 4, stars: 4 }])
    + circle("q", critics)
    + [Row { reviewer: "eve", product: "q1", time: november_11 + 5 * hour, stars: 4 }]
    + loners(1200)
  summary = Summary {
    reviews: 1243,
    products: 1206,
    reviewers: 1222,
    bestseller_size: 105,
    cleared: 2,
    links: 21,
  }

  first = Group {
    members: critics,
    ratings: [
      Ratings { of: ["q1"], overall: "1.71 (7)", without: "2.67 (3)" },
      Ratings { of: ["q2", "q3"], overall: "1.33 (6)", without: "2.00 (2)" },
    ],
    points_by_hours_apart: [(1, 2246), (2, 2214), (3, 2183), (4, 2151)],
    bar: 0,
    evidence: "q2 (GAP apart), q3 (GAP apart), q1 (GAP apart)",
  }

  second = Group {
    ratings: [Ratings { of: ["p1", "p2", "p3"], overall: "3.88 (8)", without: "2.75 (4)" }],
    points_by_hours_apart: [(1, 2145), (2, 2115), (3, 2085), (4, 2055), (6, 1995), (7, 1965)],
    bar: 0,
  }

  with_tool(() => {
    expect report_on(rows).contains("Group 1: 6 reviewers, 15 links")
    expect run_with_cleared("reviewer\neve\neli\n", samples.csv_of(rows)).stdout
      == expected.report(summary, [first, second])
  })
}

test "a group that's wholly cleared isn't shown or counted" with scenarios {
  list = "reviewer\nann\nbob\ncat\ndan\neve\n"
  summary = Summary {
    reviews: 922,
    products: 904,
    reviewers: 911,
    bestseller_size: 91,
    listed: 1,
    cleared: 5,
    links: 10,
  }

  with_tool(() => {
    write_file("catalog.csv", "product,category\np1,toys\n")
    expect run_with_cleared(list, eves_shop(), "--catalog catalog.csv").stdout
      == expected.report(summary)
  })
}

test "those who are left with too few links aren't accused" with scenarios {
  list = "reviewer\ndan\neve\n"
  with_tool(() => {
    expect run_with_cleared(list, eves_shop(), each("", "--all-links")).stdout.ends_with(
      "10 pairs overlapped more than comparable pairs did in 19 shuffles.\nFound no groups.\n"
    )
    expect run_with_cleared(list, eves_shop(), "--min-links 2").stdout
      .contains("Group 1: 3 reviewers, 3 links")
  })
}

test "two rings that only a cleared account joined are two groups" with scenarios {
  rows = circle("p", friends + [eve]) + circle("q", critics + [eve]) + loners(1200)
  with_tool(() => {
    expect report_on(rows).contains("Group 1: 9 reviewers, 20 links")
    report = run_with_cleared("reviewer\neve\n", samples.csv_of(rows)).stdout
    expect report.contains("Group 1: 4 reviewers") and report.contains("Group 2: 4 reviewers")
  })
}

// The first circle reviews p1 to p3, and the second q1 to q3.
fn two_circles(first: [Friend], second: [Friend]) -> Text {
  (ps, qs) = (numbered("p", 1, 3), numbered("q", 1, 3))
  samples.csv_of(
    in_step(first, ps)
      + passers_by(ps, 2, first_hour: 9)
      + in_step(second, qs)
      + passers_by(qs, 1, first_hour: 9)
      + loners(2400)
  )
}

test "each of two rings that a cleared account joined has its own ratings" with scenarios {
  slow_critics = friends_at([0, 1, 3, 8], "fay gus hal ivy", stars: 1)
  input = two_circles(friends + [eve], slow_critics + [eve])
  summary = Summary {
    reviews: 2439,
    products: 2406,
    reviewers: 2418,
    bestseller_size: 148,
    cleared: 1,
    links: 20,
  }

  first = Group {
    members: slow_critics,
    ratings: [Ratings { of: ["q1", "q2", "q3"], overall: "1.50 (6)", without: "2.50 (2)" }],
    points_by_hours_apart: [(1, 2556), (2, 2520), (3, 2484), (5, 2412), (7, 2340), (8, 2304)],
    bar: 0,
  }

  second = Group {
    ratings: [Ratings { of: ["p1", "p2", "p3"], overall: "3.86 (7)", without: "2.33 (3)" }],
    points_by_hours_apart: [(1, 2493), (2, 2457), (3, 2421), (4, 2388), (6, 2316), (7, 2283)],
    bar: 0,
  }

  with_tool(() => {
    expect run_with_cleared("reviewer\neve\n", input)
      == CommandResult { stdout: expected.report(summary, [first, second]) }
  })
}

// Fay is linked to Ann, Bob and Eve. This is written out, since the members' products differ.
test "someone who needed a cleared account's link drops out, and counts as a shopper"
    with scenarios {
  ann_and_bob = friends_at([0, 1], "ann bob")
  input = two_circles(friends, ann_and_bob + [Friend { name: "fay", hours: 4, stars: 4 }, eve])
  with_tool(() => {
    finished = run_with_cleared("reviewer\neve\n", input)
    expect finished.exit_code == 0 and finished.stderr == ""
    expect finished.stdout == """
      Read 2,433 reviews of 2,406 products by 2,415 reviewers.
      Set aside 0 bestsellers (148 or more reviews).
      The cleared list has 1 of the reviewers.
      11 pairs overlapped more than comparable pairs did in 19 shuffles.
      Found 1 group for a person to review. Overlap isn't proof of payment.

      Group 1: 4 reviewers, 6 links

      Product  From (UTC)        Over  Group gave  Rating    Without group  Without any group
      p1       2026-11-11 00:00  7h    5.00 (4)    4.00 (6)  2.00 (2)       2.00 (2)
      p2       2026-11-11 00:00  7h    5.00 (4)    4.00 (6)  2.00 (2)       2.00 (2)
      p3       2026-11-11 00:00  7h    5.00 (4)    4.00 (6)  2.00 (2)       2.00 (2)
      q1       2026-11-11 00:00  60m   5.00 (2)    3.80 (5)  3.00 (3)       3.00 (3)
      q2       2026-11-11 00:00  60m   5.00 (2)    3.80 (5)  3.00 (3)       3.00 (3)
      q3       2026-11-11 00:00  60m   5.00 (2)    3.80 (5)  3.00 (3)       3.00 (3)

      ann has 6 reviews and 3 links:
        bob: 5,193 points, where shuffles reached 0
          q1 (60m apart), q2 (60m apart), q3 (60m apart), p1 (60m apart), p2 (60m apart), p3 (60m apart)
        cat: 2,484 points, where shuffles reached 0
          p1 (3h apart), p2 (3h apart), p3 (3h apart)
        dan: 2,340 points, where shuffles reached 0
          p1 (7h apart), p2 (7h apart), p3 (7h apart)

      bob has 6 reviews and 3 links:
        ann: 5,193 points, where shuffles reached 0
          q1 (60m apart), q2 (60m apart), q3 (60m apart), p1 (60m apart), p2 (60m apart), p3 (60m apart)
        cat: 2,520 points, where shuffles reached 0
          p1 (2h apart), p2 (2h apart), p3 (2h apart)
        dan: 2,376 points, where shuffles reached 0
          p1 (6h apart), p2 (6h apart), p3 (6h apart)

      cat has 3 reviews and 3 links:
        bob: 2,520 points, where shuffles reached 0
          p1 (2h apart), p2 (2h apart), p3 (2h apart)
        ann: 2,484 points, where shuffles reached 0
          p1 (3h apart), p2 (3h apart), p3 (3h apart)
        dan: 2,448 points, where shuffles reached 0
          p1 (4h apart), p2 (4h apart), p3 (4h apart)

      dan has 3 reviews and 3 links:
        cat: 2,448 points, where shuffles reached 0
          p1 (4h apart), p2 (4h apart), p3 (4h apart)
        bob: 2,376 points, where shuffles reached 0
          p1 (6h apart), p2 (6h apart), p3 (6h apart)
        ann: 2,340 points, where shuffles reached 0
          p1 (7h apart), p2 (7h apart), p3 (7h apart)

      """
  })
}
