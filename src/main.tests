// These tests run the real main on a simulated machine.
import server/scenarios { CommandResult, run_command, start_command, write_file }
import ./end_to_end/expected { Group, Ratings, Summary }
import ./end_to_end/shops {
  Friend, friends, friends_at, in_step, loners, november_11, numbered, passers_by, shoppers,
}
import ./samples { Listed, Row, day, hour }

const one_review = "reviewer,product,time,rating\nann,mug,2026-11-11,5\n"

// Runs a test's commands on a machine that starts with these files.
fn with_tool(scene: fn()) {
  scenarios.run(main, autostart: false, files: [("one.csv", one_review)], scene)
}

test "records come from a file or from standard input" with scenarios {
  with_tool(() => {
    expect run_command("one.csv") == CommandResult {
      stdout: """
        Read 1 review of 1 product by 1 reviewer.
        Set aside 0 bestsellers (3 or more reviews).
        0 pairs overlapped more than comparable pairs did in 19 shuffles.
        Found no groups.

        """,
    }

    expect run_command("-", input: one_review) == run_command("one.csv")
  })
}

test "bad input exits with 1, and a missing file with 2" with scenarios {
  with_tool(() => {
    expect run_command("-", input: "{one_review}bob,mug,1970-01-01,6\n") == CommandResult {
      exit_code: 1,
      stderr: "ringfinder: line 3: the rating must be a whole number from 1 to 5\n",
    }

    write_file("binary", [u8(0xff)])
    expect run_command("binary")
      == CommandResult { exit_code: 1, stderr: "ringfinder: the input isn't UTF-8\n" }
    expect run_command("x")
      == CommandResult { exit_code: 2, stderr: "ringfinder: \"x\": no such file or folder\n" }
  })
}

fn refusal_of_time(line: Int) -> CommandResult {
  rule = "the time must be like 2026-11-11T08:30:00Z, 2026-11-11 or 1794385800"
  CommandResult { exit_code: 1, stderr: "ringfinder: line {line}: {rule}\n" }
}

test "dates without dashes are refused" with scenarios {
  var text = "reviewer,product,time,rating\n"
  for (name, date) in [("ann", 20261001), ("bob", 20261015), ("cat", 20261101), ("dan", 20261115)] {
    for product in 1..=3 { text.add("{name},p{product},{date},5\n") }
  }

  with_tool(() => { expect run_command("-", input: text) == refusal_of_time(2) })
}

test "a number just outside the range of seconds is refused with its line" with scenarios {
  good = "reviewer,product,time,rating\nann,p1,1794385800,5\n"
  with_tool(() => {
    expect run_command("--json -", input: "{good}bob,p1,99999999,4\n") == refusal_of_time(3)
    expect run_command("-", input: "{good}bob,p1,2026-11-11,4\ncat,\"p1\",10000000000,4\n")
      == refusal_of_time(4)
  })
}

test "the first and last seconds are read, and so are dates beyond them" with scenarios {
  input = """
    reviewer,product,time,rating
    ann,p1,100000000,5
    bob,p1,9999999999,4
    cat,p1,1970-01-01,3
    dan,p2,2300-01-01T00:00:00Z,3

    """
  with_tool(() => {
    expect run_command("-", input: input) == CommandResult {
      stdout: """
        Read 4 reviews of 2 products by 4 reviewers.
        Set aside 0 bestsellers (6 or more reviews).
        0 pairs overlapped more than comparable pairs did in 19 shuffles.
        Found no groups.

        """,
    }
  })
}

test "a reader that goes away ends the tool with 141" with scenarios {
  with_tool(() => {
    process = start_command("one.csv")
    process.close_output()
    expect process.wait_for_exit(1m) == 141
  })
}

test "each option reaches the search" with scenarios {
  with_tool(() => {
    options =
      "--window 2h --bestseller 7 --min-shared 4 --min-links 5 --shuffles 6 --seed 8 --all-links"
    expect run_command("one.csv --json {options}").stdout.starts_with(
      `{"settings":{"window_seconds":7200,"bestseller_size":7,"min_shared":4,"min_links":5,`
        + `"shuffles":6,"seed":8,"all_links":true},`
    )
  })
}

test "the size of a bestseller follows the number of reviewers" with scenarios {
  rows = List.filled_by(
    100,
    i => "r{i},{if i < 30 { "hit" } else { "p{i / 20}" }},1970-01-01,5\nr{i},all,1970-01-01,5\n",
  )
  with_tool(() => {
    expect run_command("-", input: "reviewer,product,time,rating\n{rows.join("")}").stdout
      .contains("Set aside 2 bestsellers (30 or more reviews).")
  })
}

test "an option that would weaken the rules is refused" with scenarios {
  option = each("--window 0s", "--bestseller 0", "--min-shared 1", "--min-links 1", "--shuffles 0")
  with_tool(() => {
    refused = run_command("one.csv {option}")
    expect refused.exit_code == 2
      and refused.stdout == ""
      and refused.stderr.contains(option.cut(' ').0)
  })
}

test "a second cleared list or catalog is refused" with scenarios {
  with_tool(() => {
    write_file("old.csv", "reviewer\nann\n")
    write_file("new.csv", "reviewer\nbob\n")
    write_file("a.csv", "product,category\np1,toys\n")
    expect run_command("--cleared old.csv --cleared new.csv -", input: one_review)
      == refusal_of_second("--cleared")
    expect run_command("--catalog a.csv --json --catalog a.csv -", input: one_review)
      == refusal_of_second("--catalog")
  })
}

fn refusal_of_second(option: Str) -> CommandResult {
  CommandResult { exit_code: 2, stderr: "ringfinder: {option} was given twice (see --help)\n" }
}

// None of the files exists, so reading one would give another message.
test "every other option with a value is refused a second time, before any file is read"
    with scenarios {
  (option, value) = each(
    ("--window", "2h"),
    ("--bestseller", "7"),
    ("--min-shared", "4"),
    ("--min-links", "5"),
    ("--shuffles", "6"),
    ("--seed", "1"),
  )
  with_tool(() => {
    expect run_command("{option} {value} --catalog missing.csv missing.csv {option}={value}")
      == refusal_of_second(option)
  })
}

test "a flag may be given twice" with scenarios {
  with_tool(() => {
    expect run_command("--json --all-links --json --all-links one.csv")
      == run_command("--json --all-links one.csv")
  })
}

test "a file with only a header has no groups" with scenarios {
  with_tool(() => {
    expect run_command("-", input: "reviewer,product,time,rating\n").stdout
      .ends_with("Found no groups.\n")
  })
}

const four_products: List<Text> = numbered("p", 1, 4)
const hourly_friends: List<Friend> = friends_at([0, 1, 2, 3])

// 600 shoppers come a minute apart, and the first `buyer_count` of them take turns at p1 to p4.
fn quiet_day(buyer_count: Size, start: Int = november_11 + 60) -> List<Row> {
  products = four_products.repeat(buyer_count / 4) + numbered("x", buyer_count, 600 - buyer_count)
  shoppers("s", products, stars: 2, step: 60, start: start)
}

// On that day the friends review p1 to p4, but `late_count` of those nine days later.
fn shop(buyer_count: Size, late_count: Size = 0) -> List<Row> {
  quiet_day(buyer_count)
    + in_step(hourly_friends, four_products.first_items(4 - late_count))
    + in_step(hourly_friends, four_products.last_items(late_count), november_11 + 9 * day)
}

// The accounts all review the same seven new products at once.
fn burst(name: Str, account_count: Size, days_later: Int, seconds_later: Int = 0) -> List<Row> {
  accounts = numbered(name, 1, account_count).map(account => Friend { name: account, hours: 0 })
  in_step(accounts, numbered("{name}-sale", 1, 7), november_11 + days_later * day + seconds_later)
}

fn report_on(rows: [Row]) -> Text {
  finished = run_command("-", input: samples.csv_of(rows))
  expect finished.exit_code == 0 and finished.stderr == ""
  finished.stdout
}

test "a burst on another day doesn't hide a ring" with scenarios {
  summary = Summary { reviews: 1120, products: 563, reviewers: 676, bestseller_size: 78, links: 6 }
  group = Group {
    members: hourly_friends,
    ratings: [Ratings { of: ["p1", "p2", "p3", "p4"], overall: "2.75 (16)", without: "2.00 (12)" }],
    points_by_hours_apart: [(1, 2128), (2, 2100), (3, 2068)],
    bar: 0,
  }

  with_tool(() => {
    expect report_on(shop(48) + burst("x", 72, 9)) == expected.report(summary, [group])
  })
}

test "a pair with as many points in two periods belongs to the earlier" with scenarios {
  with_tool(() => {
    report = report_on(shop(48, late_count: 2) + burst("x", 72, 9))
    expect report.contains("Found 1 group")
    expect report
      == report_on(shop(48) + burst("x", 72, 9))
        .replace("p3       2026-11-11", "p3       2026-11-20")
        .replace("p4       2026-11-11", "p4       2026-11-20")
  })
}

test "a pair with most of its points in a burst's period has that period's bar" with scenarios {
  summary = Summary { reviews: 1120, products: 563, reviewers: 676, bestseller_size: 78, links: 0 }
  with_tool(() => {
    expect report_on(shop(48, late_count: 3) + burst("x", 72, 9)) == expected.report(summary)
  })
}

test "with bursts in two periods of three, a pair only has its own period's bar" with scenarios {
  summary = Summary { reviews: 1680, products: 586, reviewers: 756, bestseller_size: 83, links: 6 }
  group = Group {
    members: hourly_friends,
    ratings: [Ratings { of: ["p1", "p2", "p3", "p4"], overall: "3.00 (12)", without: "2.00 (8)" }],
    points_by_hours_apart: [(1, 2356), (2, 2324), (3, 2292)],
    bar: 0,
  }

  with_tool(() => {
    expect report_on(shop(32) + burst("x", 72, 9) + burst("y", 80, 19))
      == expected.report(summary, [group])
  })
}

test "with bursts in three periods of four, the weakest one sets the bar" with scenarios {
  rows = shop(32) + burst("x", 72, 9) + burst("y", 80, 19) + burst("z", 84, 30)
  summary = Summary { reviews: 2268, products: 593, reviewers: 840, bestseller_size: 87, links: 6 }
  group = Group {
    members: hourly_friends,
    ratings: [Ratings { of: ["p1", "p2", "p3", "p4"], overall: "3.00 (12)", without: "2.00 (8)" }],
    points_by_hours_apart: [(1, 2416), (2, 2380), (3, 2348)],
    bar: 2324,
  }

  with_tool(() => { expect report_on(rows) == expected.report(summary, [group]) })
}

test "a burst that falls in two periods of three doesn't hide a ring" with scenarios {
  spread_friends = friends_at([0, 10, 16, 23])

  // The late review begins a period that ends between the burst's two halves.
  rows = quiet_day(32, start: november_11)
    + in_step(spread_friends, four_products)
    + shoppers("late", ["x0"], stars: 4, start: november_11 + 2 * day)
    + burst("x", 72, 20)
    + burst("y", 72, 20, seconds_later: 60)
  summary = Summary { reviews: 1625, products: 587, reviewers: 749, bestseller_size: 83, links: 6 }
  group = Group {
    members: spread_friends,
    ratings: [Ratings { of: ["p1", "p2", "p3", "p4"], overall: "3.00 (12)", without: "2.00 (8)" }],
    points_by_hours_apart: [(6, 2184), (7, 2152), (10, 2052), (13, 1952), (16, 1852), (23, 1620)],
    bar: 0,
  }

  with_tool(() => { expect report_on(rows) == expected.report(summary, [group]) })
}

const january_1 = 1_767_225_600

// Someone reviews one of 21 products every eight hours, for ten months. On one day, seven customers
// each review nine of them in a sitting, and any two of those have three in common.
fn slow_shop() -> List<Row> {
  var rows = List.filled_by(924, i => {
    Row { reviewer: "s{i}", product: "i{i % 21}", time: january_1 + 8 * hour * i, stars: 3 + i % 3 }
  })

  for customer in 0..7 {
    for shelf in 0..3 {
      for step in [0, 1, 3] {
        rows.push(Row {
          reviewer: "b{customer}",
          product: "i{7 * shelf + (customer + step) % 7}",
          time: january_1 + 150 * day + customer * hour + 60 * (3 * shelf + step),
          stars: 4,
        })
      }
    }
  }

  rows
}

test "customers who only came on the same day aren't a group" with scenarios {
  summary = Summary { reviews: 987, products: 21, reviewers: 931, bestseller_size: 92, links: 0 }
  with_tool(() => { expect report_on(slow_shop()) == expected.report(summary) })
}

test "a ring is still found in a slow shop, and those customers aren't" with scenarios {
  products = numbered("p", 1, 3)
  rows = slow_shop()
    + shoppers("t", numbered("x", 0, 900), stars: 4, step: 7 * hour, start: january_1 + 330 * day)
    + shoppers("u", products, stars: 2, step: 20 * day, start: january_1 + 360 * day)
    + in_step(friends, products, january_1 + 450 * day)
  summary = Summary {
    reviews: 1902,
    products: 924,
    reviewers: 1838,
    bestseller_size: 129,
    links: 6,
  }

  group = Group {
    ratings: [Ratings { of: ["p1", "p2", "p3"], overall: "4.40 (5)", without: "2.00 (1)" }],
    points_by_hours_apart: [(1, 2520), (2, 2484), (3, 2448), (4, 2412), (6, 2343), (7, 2307)],
    bar: 0,
    date: "2027-03-27",
  }

  with_tool(() => { expect report_on(rows) == expected.report(summary, [group]) })
}

fn run_with_catalog(listings: Str, input: Str, options: Str = "") -> CommandResult {
  write_file("catalog.csv", listings)
  run_command("{options} --catalog catalog.csv -", input: input)
}

test "the report counts the listed products that were reviewed" with scenarios {
  with_tool(() => {
    listings = "product,category\nmug,\nunsold,toys\nmug,\n"
    input = "{one_review}ann,pen,2026-11-11,5\n"
    expect run_with_catalog(listings, input).stdout.contains("The catalog has 1 of the products.")
    expect run_with_catalog("product,category\n", input, "--json").stdout
      .contains(`"bestseller_count":0,"catalog_count":0,"link_count":0`)
    expect run_command("--json one.csv").stdout.contains(`"bestseller_count":0,"link_count":0`)
  })
}

test "a bad catalog exits with 1, before the reviews are read" with scenarios {
  with_tool(() => {
    reason = "the product is already listed with another category or family"
    expect run_with_catalog("product,category,family\np1,toys,\np2,toys,\np1,garden,\n", one_review)
      == CommandResult { exit_code: 1, stderr: "ringfinder: catalog line 4: {reason}\n" }

    no_category = CommandResult {
      exit_code: 1,
      stderr: "ringfinder: catalog line 1: the header has no column named category\n",
    }

    expect run_with_catalog("product,family\np1,kit\n", "{one_review}ann,p1,1794355200,9\n")
      == no_category
    expect run_command("--catalog catalog.csv missing.csv") == no_category
  })
}

test "a catalog that's missing, or is standard input, exits with 2" with scenarios {
  with_tool(() => {
    expect run_command("--catalog missing.csv -", input: one_review) == CommandResult {
      exit_code: 2,
      stderr: "ringfinder: \"missing.csv\": no such file or folder\n",
    }

    refused =
      run_command("{each("--catalog -", "--catalog=-")} one.csv", input: "product,category\n")
    expect refused.exit_code == 2 and refused.stdout == "" and refused.stderr.contains("--catalog")
  })
}

// The friends review all of `products`, and so do as many passers-by as each one's number says.
fn friends_shop(products: [(Text, Int)], loner_count: Size) -> Text {
  var others = loners(loner_count, stars: 3)
  for i, edit row in others { row.time = november_11 + i % 20 * hour }
  samples.csv_of(
    in_step(friends, products.map(((product, _)) => product))
      + products.flat_map(((product, count)) => passers_by([product], count, first_hour: 8))
      + others
  )
}

fn toy_shop_report(options: Str) -> Text {
  var listings = "product,category,family\np1,toys,\np2,toys,\np3,garden,hose\np4,toys,hose\n"
  for product in ["unsold"] + numbered("x", 0, 30) { listings.add("{product},toys,\n") }
  input = friends_shop([("p1", 8), ("p2", 2), ("p3", 4), ("p4", 4), ("p5", 4)], 1200)
  run_with_catalog(listings, input, options).stdout
}

test "the text shows what a category lowered, and what a family left with no points"
    with scenarios {
  summary = Summary {
    reviews: 1242,
    products: 1205,
    reviewers: 1226,
    bestseller_size: 106,
    listed: 34,
    links: 6,
  }

  group = Group {
    ratings: [
      Ratings { of: ["p1"], overall: "3.00 (12)", without: "2.00 (8)" },
      Ratings { of: ["p2"], overall: "4.00 (6)", without: "2.00 (2)" },
      Ratings { of: ["p3", "p4", "p5"], overall: "3.50 (8)", without: "2.00 (4)" },
    ],
    points_by_hours_apart: [(1, 2383), (2, 2349), (3, 2316), (4, 2282), (6, 2216), (7, 2182)],
    bar: 0,
    evidence: "p2 (GAP apart), p3 (GAP apart), p5 (GAP apart), p1 (GAP apart, also in toys),"
      + " and 1 more worth no points",
  }

  with_tool(() => {
    expect toy_shop_report("") == expected.report(summary, [group])
  })
}

test "the JSON says what lowered a product" with scenarios {
  with_tool(() => {
    report = toy_shop_report("--json")
    expect report.contains(`"bestseller_count":0,"catalog_count":34,"link_count":6,`)
    expect report.contains(
      `{"partner":"bob","score":2383,"bar":0,"shared":[`
        + `{"product":"p1","gap_seconds":3600,"points":197,"lowered_by":"category"},`
        + `{"product":"p2","gap_seconds":3600,"points":756},`
        + `{"product":"p3","gap_seconds":3600,"points":715},`
        + `{"product":"p4","gap_seconds":3600,"points":0,"lowered_by":"family"},`
        + `{"product":"p5","gap_seconds":3600,"points":715}]}`
    )
  })
}

test "a kit counts as one product" with scenarios {
  input = friends_shop([("k1", 3), ("k2", 3), ("k3", 3), ("p1", 3)], 700)
  listings = "family,note,category,product\nkit,\"a, b\",,k1\nkit,,,k2\nkit,,,k3\nkit,again,,k1\n"
  summary = Summary {
    reviews: 728,
    products: 704,
    reviewers: 716,
    bestseller_size: 81,
    listed: 3,
    links: 0,
  }

  with_tool(() => {
    expect run_command("-", input: input).stdout.contains("Found 1 group")
    expect run_with_catalog(listings, input).stdout == expected.report(summary)
  })
}

test "a product that all of its category's reviewers reviewed adds nothing" with scenarios {
  input = friends_shop([("p1", 0), ("p2", 0), ("p3", 0)], 700)
  summary = Summary {
    reviews: 712,
    products: 703,
    reviewers: 704,
    bestseller_size: 80,
    listed: 2,
    links: 0,
  }

  with_tool(() => {
    expect run_command("-", input: input).stdout.contains("Found 1 group")
    expect run_with_catalog("product,category\np1,knots\np2,knots\n", input).stdout
      == expected.report(summary)
  })
}

// The digits are each fan's five yarns.
const yarn_choices = """
  02479 01369 03459 01489 03567 02679 03678 05689 02569 02369 01237 04689 02348 03479 01368
  04678 01245 01289 01259 01568 02349 04567 01569 02379 01258 02458 03578 01235 03458 01357
  01678 01389 01347 01578 03679 01248 01269 06789 04789 02345 01268 02579 01234 03789 01356
  03468 01345 02678 01457 01467 13568 24578 12678 23567 12489 13458 12459 12347 13478 14578
  45689 12357 15679 12568 24579 12359 36789 34567 34678 23479 15678 12389 23478 14568 34679
  13679 12469 46789 12679 24689 23459 24567 25689 23469 12458 35679 34578 12345 12356 16789
  34579 13468 56789 12456 24789 12579 26789 13459 23689 23589
  """

test "fans who fill a pool aren't linked by their taste" with scenarios {
  var rows = loners(2000, stars: 3, step: 0)
  for fan, yarns in yarn_choices.words().list() {
    rows.extend(fan_of(fan, yarns.char_list().map(yarn => "y{yarn}")))
  }

  summary = Summary {
    reviews: 2500,
    products: 2010,
    reviewers: 2100,
    bestseller_size: 138,
    listed: 10,
    links: 0,
  }

  with_tool(() => {
    expect report_on(rows).contains("Found 1 group")
    expect run_with_catalog(yarn_catalog(10), samples.csv_of(rows)).stdout
      == expected.report(summary)
  })
}

fn fan_of(number: Int, yarns: [Text]) -> List<Row> {
  in_step([Friend { name: "f{number}", hours: 0, stars: 4 }], yarns)
}

fn yarn_catalog(count: Size) -> Text {
  samples.catalog_csv(numbered("y", 0, count).map(product => Listed { product, category: "yarn" }))
}

test "a ring is found when the unlisted products have 500 reviews, but are only three"
    with scenarios {
  (together, products) = (friends_at([0, 0, 0, 0]), numbered("p", 1, 3))
  rows = in_step(together, products)
    + shoppers("s", products.repeat(167).first_items(500), stars: 2)
    + shoppers("t", numbered("y", 0, 300).repeat(10), stars: 4)
  summary = Summary {
    reviews: 3512,
    products: 303,
    reviewers: 3504,
    bestseller_size: 178,
    listed: 300,
    links: 6,
  }

  group = Group {
    members: together,
    ratings: [
      Ratings { of: ["p1", "p2"], overall: "2.07 (171)", without: "2.00 (167)" },
      Ratings { of: ["p3"], overall: "2.07 (170)", without: "2.00 (166)" },
    ],
    points_by_hours_apart: [(0, 1309)],
    bar: 0,
    evidence: "p3 (GAP apart), p1 (GAP apart), p2 (GAP apart)",
  }

  with_tool(() => {
    expect run_with_catalog(yarn_catalog(300), samples.csv_of(rows)).stdout
      == expected.report(summary, [group])
  })
}

test "500 unlisted products are a pool, so they don't thin out a category's fans" with scenarios {
  var rows = loners(500, stars: 3, step: 0)
  for fan in 0..55 {
    rows.extend(fan_of(fan, numbered("y", 0, 11).filter(yarn => yarn != "y{fan % 11}")))
  }

  summary = Summary {
    reviews: 1050,
    products: 511,
    reviewers: 555,
    bestseller_size: 71,
    listed: 11,
    links: 0,
  }

  with_tool(() => {
    expect run_with_catalog(yarn_catalog(11), samples.csv_of(rows)).stdout
      == expected.report(summary)
  })
}

fn run_with_cleared(list: Str, input: Str, options: Str = "") -> CommandResult {
  write_file("cleared.csv", list)
  run_command("{options} --cleared cleared.csv -", input: input)
}

const two_reviews = "{one_review}bob,pen,2026-11-11,4\n"

test "the report counts the cleared accounts that have reviews, even if there are none"
    with scenarios {
  summary = Summary { reviews: 2, products: 2, reviewers: 2, bestseller_size: 5, cleared: 0 }
  with_tool(() => {
    expect run_with_cleared("reviewer\n", two_reviews)
      == CommandResult { stdout: expected.report(summary) }
    expect run_with_cleared("reviewer\nbob\nzoe\n", two_reviews, "--json").stdout
      .contains(`"bestseller_count":0,"cleared_count":1,"link_count":0`)
  })
}

test "a bad cleared list exits with 1, after the catalog is read and before the reviews are"
    with scenarios {
  with_tool(() => {
    blank = CommandResult {
      exit_code: 1,
      stderr: "ringfinder: cleared line 3: the reviewer is blank\n",
    }

    bad_review = "reviewer,product,time,rating\nann,p1,1794355200,9\n"
    expect run_with_cleared("reviewer,reason\nann,tester\n,forgot\n", bad_review) == blank
    expect run_command("--cleared cleared.csv missing.csv") == blank
    expect run_with_cleared("name\nann\n", two_reviews) == CommandResult {
      exit_code: 1,
      stderr: "ringfinder: cleared line 1: the header has no column named reviewer\n",
    }

    reason = "the product is already listed with another category or family"
    option = each("--cleared cleared.csv", "--cleared missing.csv")
    expect run_with_catalog("product,category\np1,toys\np1,garden\n", two_reviews, option)
      == CommandResult { exit_code: 1, stderr: "ringfinder: catalog line 3: {reason}\n" }
  })
}

test "a cleared list that's missing, or is standard input, exits with 2" with scenarios {
  with_tool(() => {
    expect run_command("--cleared missing.csv -", input: two_reviews) == CommandResult {
      exit_code: 2,
      stderr: "ringfinder: \"missing.csv\": no such file or folder\n",
    }

    refused = run_command("{each("--cleared -", "--cleared=-")} one.csv", input: "reviewer\n")
    expect refused.exit_code == 2 and refused.stdout == "" and refused.stderr.contains("--cleared")
  })
}

// The reviewers all review LETTER1 to LETTER3, and so do two passers-by each.
fn circle(letter: Str, reviewers: [Friend]) -> List<Row> {
  products = numbered(letter, 1, 3)
  in_step(reviewers, products) + passers_by(products, 2, first_hour: 1)
}

const eve = Friend { name: "eve", hours: 2, stars: 3 }
const critics: List<Friend> = friends_at([0, 1, 2, 4], "fay gus hal ivy", stars: 1)

fn eves_shop() -> Text {
  her_own = Row { reviewer: "eve", product: "p9", time: november_11, stars: 4 }
  samples.csv_of(circle("p", friends + [eve]) + [her_own] + loners(900))
}

test "a cleared account leaves its group, and its reviews count as a shopper's" with scenarios {
  list =
    "reviewer,reason\neve,\"our tester, since May\"\nzoe,left\nAnn,another account\neve,again\n"
  summary = Summary {
    reviews: 922,
    products: 904,
    reviewers: 911,
    bestseller_size: 91,
    cleared: 1,
    links: 10,
  }

  group = Group {
    ratings: [Ratings { of: ["p1", "p2", "p3"], overall: "3.86 (7)", without: "2.33 (3)" }],
    points_by_hours_apart: [(1, 2076), (2, 2046), (3, 2016), (4, 1989), (6, 1929), (7, 1899)],
    bar: 0,
  }

  with_tool(() => {
    expect run_with_cleared(list, eves_shop()).stdout == expected.report(summary, [group])
  })
}

test "the JSON leaves out a cleared account, and the product that only it reviewed" with scenarios {
  list = "reason,reviewer\ntester,eve\ncustomer,s800\n"
  with_tool(() => {
    write_file("catalog.csv", "product,category\np1,toys\n")
    report = run_with_cleared(list, eves_shop(), "--json --catalog catalog.csv").stdout
    expect report.contains(
      `"catalog_count":1,"cleared_count":2,"link_count":10,"groups":[{"link_count":6,"members":[`
        + `{"reviewer":"ann","review_count":3,"link_count":3,"links":[`
        + `{"partner":"bob","score":2076,"bar":0,`
    )

    expect report.ends_with(
      `"overall":{"review_count":7,"average":3.86},"by_group":{"review_count":4,"average":5.00},`
        + `"without_group":{"review_count":3,"average":2.33},`
        + `"without_any_group":{"review_count":3,"average":2.33}}]}]}`
        + "\n"
    )

    expect not report.contains(`"eve"`) and not report.contains(`"p9"`)
  })
}

test "groups are ordered by the links that they have left" with scenarios {
  rows = circle("p", friends + [eve, Friend { name: "eli", hours: 4, stars: 4 }])
    + circle("q", critics)
    + [Row { reviewer: "eve", product: "q1", time: november_11 + 5 * hour, stars: 4 }]
    + loners(1200)
  summary = Summary {
    reviews: 1243,
    products: 1206,
    reviewers: 1222,
    bestseller_size: 105,
    cleared: 2,
    links: 21,
  }

  first = Group {
    members: critics,
    ratings: [
      Ratings { of: ["q1"], overall: "1.71 (7)", without: "2.67 (3)" },
      Ratings { of: ["q2", "q3"], overall: "1.33 (6)", without: "2.00 (2)" },
    ],
    points_by_hours_apart: [(1, 2246), (2, 2214), (3, 2183), (4, 2151)],
    bar: 0,
    evidence: "q2 (GAP apart), q3 (GAP apart), q1 (GAP apart)",
  }

  second = Group {
    ratings: [Ratings { of: ["p1", "p2", "p3"], overall: "3.88 (8)", without: "2.75 (4)" }],
    points_by_hours_apart: [(1, 2145), (2, 2115), (3, 2085), (4, 2055), (6, 1995), (7, 1965)],
    bar: 0,
  }

  with_tool(() => {
    expect report_on(rows).contains("Group 1: 6 reviewers, 15 links")
    expect run_with_cleared("reviewer\neve\neli\n", samples.csv_of(rows)).stdout
      == expected.report(summary, [first, second])
  })
}

test "a group that's wholly cleared isn't shown or counted" with scenarios {
  list = "reviewer\nann\nbob\ncat\ndan\neve\n"
  summary = Summary {
    reviews: 922,
    products: 904,
    reviewers: 911,
    bestseller_size: 91,
    listed: 1,
    cleared: 5,
    links: 10,
  }

  with_tool(() => {
    write_file("catalog.csv", "product,category\np1,toys\n")
    expect run_with_cleared(list, eves_shop(), "--catalog catalog.csv").stdout
      == expected.report(summary)
  })
}

test "those who are left with too few links aren't accused" with scenarios {
  list = "reviewer\ndan\neve\n"
  with_tool(() => {
    expect run_with_cleared(list, eves_shop(), each("", "--all-links")).stdout.ends_with(
      "10 pairs overlapped more than comparable pairs did in 19 shuffles.\nFound no groups.\n"
    )
    expect run_with_cleared(list, eves_shop(), "--min-links 2").stdout
      .contains("Group 1: 3 reviewers, 3 links")
  })
}

test "two rings that only a cleared account joined are two groups" with scenarios {
  rows = circle("p", friends + [eve]) + circle("q", critics + [eve]) + loners(1200)
  with_tool(() => {
    expect report_on(rows).contains("Group 1: 9 reviewers, 20 links")
    report = run_with_cleared("reviewer\neve\n", samples.csv_of(rows)).stdout
    expect report.contains("Group 1: 4 reviewers") and report.contains("Group 2: 4 reviewers")
  })
}
