// Which bars a pair has to beat, beside bursts and in long periods.
import server/scenarios
import ../main { report_on, with_tool }
import ../samples { Row, day, hour }
import ./expected { Group, Ratings, Summary }
import ./shops { Friend, friends, friends_at, in_step, november_11, numbered, shoppers }

const four_products: List<Text> = numbered("p", 1, 4)
const hourly_friends: List<Friend> = friends_at([0, 1, 2, 3])

// 600 shoppers come a minute apart, and the first `buyer_count` of them take turns at p1 to p4.
fn quiet_day(buyer_count: Size, start: Int = november_11 + 60) -> List<Row> {
  products = four_products.repeat(buyer_count / 4) + numbered("x", buyer_count, 600 - buyer_count)
  shoppers("s", products, stars: 2, step: 60, start: start)
}

// On that day the friends review p1 to p4, but `late_count` of those nine days later.
fn shop(buyer_count: Size, late_count: Size = 0) -> List<Row> {
  quiet_day(buyer_count)
    + in_step(hourly_friends, four_products.first_items(4 - late_count))
    + in_step(hourly_friends, four_products.last_items(late_count), november_11 + 9 * day)
}

// The accounts all review the same seven new products at once.
fn burst(name: Str, account_count: Size, days_later: Int, seconds_later: Int = 0) -> List<Row> {
  accounts = numbered(name, 1, account_count).map(account => Friend { name: account, hours: 0 })
  in_step(accounts, numbered("{name}-sale", 1, 7), november_11 + days_later * day + seconds_later)
}

test "a burst on another day doesn't hide a ring" with scenarios {
  summary = Summary { reviews: 1120, products: 563, reviewers: 676, bestseller_size: 78, links: 6 }
  group = Group {
    members: hourly_friends,
    ratings: [Ratings { of: ["p1", "p2", "p3", "p4"], overall: "2.75 (16)", without: "2.00 (12)" }],
    points_by_hours_apart: [(1, 2128), (2, 2100), (3, 2068)],
    bar: 0,
  }

  with_tool(() => {
    expect report_on(shop(48) + burst("x", 72, 9)) == expected.report(summary, [group])
  })
}

test "a pair with as many points in two periods belongs to the earlier" with scenarios {
  with_tool(() => {
    report = report_on(shop(48, late_count: 2) + burst("x", 72, 9))
    expect report.contains("Found 1 group")
    expect report
      == report_on(shop(48) + burst("x", 72, 9))
        .replace("p3       2026-11-11", "p3       2026-11-20")
        .replace("p4       2026-11-11", "p4       2026-11-20")
  })
}

test "a pair with most of its points in a burst's period has that period's bar" with scenarios {
  summary = Summary { reviews: 1120, products: 563, reviewers: 676, bestseller_size: 78, links: 0 }
  with_tool(() => {
    expect report_on(shop(48, late_count: 3) + burst("x", 72, 9)) == expected.report(summary)
  })
}

test "with bursts in two periods of three, a pair only has its own period's bar" with scenarios {
  summary = Summary { reviews: 1680, products: 586, reviewers: 756, bestseller_size: 83, links: 6 }
  group = Group {
    members: hourly_friends,
    ratings: [Ratings { of: ["p1", "p2", "p3", "p4"], overall: "3.00 (12)", without: "2.00 (8)" }],
    points_by_hours_apart: [(1, 2356), (2, 2324), (3, 2292)],
    bar: 0,
  }

  with_tool(() => {
    expect report_on(shop(32) + burst("x", 72, 9) + burst("y", 80, 19))
      == expected.report(summary, [group])
  })
}

test "with bursts in three periods of four, the weakest one sets the bar" with scenarios {
  rows = shop(32) + burst("x", 72, 9) + burst("y", 80, 19) + burst("z", 84, 30)
  summary = Summary { reviews: 2268, products: 593, reviewers: 840, bestseller_size: 87, links: 6 }
  group = Group {
    members: hourly_friends,
    ratings: [Ratings { of: ["p1", "p2", "p3", "p4"], overall: "3.00 (12)", without: "2.00 (8)" }],
    points_by_hours_apart: [(1, 2416), (2, 2380), (3, 2348)],
    bar: 2324,
  }

  with_tool(() => { expect report_on(rows) == expected.report(summary, [group]) })
}

test "a burst that falls in two periods of three doesn't hide a ring" with scenarios {
  spread_friends = friends_at([0, 10, 16, 23])

  // The late review begins a period that ends between the burst's two halves.
  rows = quiet_day(32, start: november_11)
    + in_step(spread_friends, four_products)
    + shoppers("late", ["x0"], stars: 4, start: november_11 + 2 * day)
    + burst("x", 72, 20)
    + burst("y", 72, 20, seconds_later: 60)
  summary = Summary { reviews: 1625, products: 587, reviewers: 749, bestseller_size: 83, links: 6 }
  group = Group {
    members: spread_friends,
    ratings: [Ratings { of: ["p1", "p2", "p3", "p4"], overall: "3.00 (12)", without: "2.00 (8)" }],
    points_by_hours_apart: [(6, 2184), (7, 2152), (10, 2052), (13, 1952), (16, 1852), (23, 1620)],
    bar: 0,
  }

  with_tool(() => { expect report_on(rows) == expected.report(summary, [group]) })
}

const january_1 = 1_767_225_600

// Someone reviews one of 21 products every eight hours, for ten months. On one day, seven customers
// each review nine of them in a sitting, and any two of those have three in common.
fn slow_shop() -> List<Row> {
  var rows = List.filled_by(924, i => {
    Row { reviewer: "s{i}", product: "i{i % 21}", time: january_1 + 8 * hour * i, stars: 3 + i % 3 }
  })

  for customer in 0..7 {
    for shelf in 0..3 {
      for step in [0, 1, 3] {
        rows.push(Row {
          reviewer: "b{customer}",
          product: "i{7 * shelf + (customer + step) % 7}",
          time: january_1 + 150 * day + customer * hour + 60 * (3 * shelf + step),
          stars: 4,
        })
      }
    }
  }

  rows
}

test "customers who only came on the same day aren't a group" with scenarios {
  summary = Summary { reviews: 987, products: 21, reviewers: 931, bestseller_size: 92, links: 0 }
  with_tool(() => { expect report_on(slow_shop()) == expected.report(summary) })
}

test "a ring is still found in a slow shop, and those customers aren't" with scenarios {
  products = numbered("p", 1, 3)
  rows = slow_shop()
    + shoppers("t", numbered("x", 0, 900), stars: 4, step: 7 * hour, start: january_1 + 330 * day)
    + shoppers("u", products, stars: 2, step: 20 * day, start: january_1 + 360 * day)
    + in_step(friends, products, january_1 + 450 * day)
  summary = Summary {
    reviews: 1902,
    products: 924,
    reviewers: 1838,
    bestseller_size: 129,
    links: 6,
  }

  group = Group {
    ratings: [Ratings { of: ["p1", "p2", "p3"], overall: "4.40 (5)", without: "2.00 (1)" }],
    points_by_hours_apart: [(1, 2520), (2, 2484), (3, 2448), (4, 2412), (6, 2343), (7, 2307)],
    bar: 0,
    date: "2027-03-27",
  }

  with_tool(() => { expect report_on(rows) == expected.report(summary, [group]) })
}
