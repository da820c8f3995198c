// What --catalog does.
import server/scenarios { CommandResult, run_command }
import ../main { one_review, report_on, run_with_catalog, with_tool }
import ../samples { Listed, Row, hour }
import ./expected { Group, Ratings, Summary }
import ./shops {
  Friend, friends, friends_at, in_step, loners, november_11, numbered, passers_by, shoppers,
}

test "the report counts the listed products that were reviewed" with scenarios {
  with_tool(() => {
    listings = "product,category\nmug,\nunsold,toys\nmug,\n"
    input = "{one_review}ann,pen,2026-11-11,5\n"
    expect run_with_catalog(listings, input).stdout.contains("The catalog has 1 of the products.")
    expect run_with_catalog("product,category\n", input, "--json").stdout
      .contains(`"bestseller_count":0,"catalog_count":0,"link_count":0`)
    expect run_command("--json one.csv").stdout.contains(`"bestseller_count":0,"link_count":0`)
  })
}

test "a bad catalog exits with 1, before the reviews are read" with scenarios {
  with_tool(() => {
    reason = "the product is already listed with another category or family"
    expect run_with_catalog("product,category,family\np1,toys,\np2,toys,\np1,garden,\n", one_review)
      == CommandResult { exit_code: 1, stderr: "ringfinder: catalog line 4: {reason}\n" }

    no_category = CommandResult {
      exit_code: 1,
      stderr: "ringfinder: catalog line 1: the header has no column named category\n",
    }

    expect run_with_catalog("product,family\np1,kit\n", "{one_review}ann,p1,1794355200,9\n")
      == no_category
    expect run_command("--catalog catalog.csv missing.csv") == no_category
  })
}

test "a catalog that's missing, or is standard input, exits with 2" with scenarios {
  with_tool(() => {
    expect run_command("--catalog missing.csv -", input: one_review) == CommandResult {
      exit_code: 2,
      stderr: "ringfinder: \"missing.csv\": no such file or folder\n",
    }

    refused =
      run_command("{each("--catalog -", "--catalog=-")} one.csv", input: "product,category\n")
    expect refused.exit_code == 2 and refused.stdout == "" and refused.stderr.contains("--catalog")
  })
}

// The friends review all of `products`, and so do as many passers-by as each one's number says.
fn friends_shop(products: [(Text, Int)], loner_count: Size) -> Text {
  var others = loners(loner_count, stars: 3)
  for i, edit row in others { row.time = november_11 + i % 20 * hour }
  samples.csv_of(
    in_step(friends, products.map(((product, _)) => product))
      + products.flat_map(((product, count)) => passers_by([product], count, first_hour: 8))
      + others
  )
}

fn toy_shop_report(options: Str) -> Text {
  var listings = "product,category,family\np1,toys,\np2,toys,\np3,garden,hose\np4,toys,hose\n"
  for product in ["unsold"] + numbered("x", 0, 30) { listings.add("{product},toys,\n") }
  input = friends_shop([("p1", 8), ("p2", 2), ("p3", 4), ("p4", 4), ("p5", 4)], 1200)
  run_with_catalog(listings, input, options).stdout
}

test "the text shows what a category lowered, and what a family left with no points"
    with scenarios {
  summary = Summary {
    reviews: 1242,
    products: 1205,
    reviewers: 1226,
    bestseller_size: 106,
    listed: 34,
    links: 6,
  }

  group = Group {
    ratings: [
      Ratings { of: ["p1"], overall: "3.00 (12)", without: "2.00 (8)" },
      Ratings { of: ["p2"], overall: "4.00 (6)", without: "2.00 (2)" },
      Ratings { of: ["p3", "p4", "p5"], overall: "3.50 (8)", without: "2.00 (4)" },
    ],
    points_by_hours_apart: [(1, 2383), (2, 2349), (3, 2316), (4, 2282), (6, 2216), (7, 2182)],
    bar: 0,
    evidence: "p2 (GAP apart), p3 (GAP apart), p5 (GAP apart), p1 (GAP apart, also in toys),"
      + " and 1 more worth no points",
  }

  with_tool(() => {
    expect toy_shop_report("") == expected.report(summary, [group])
  })
}

test "the JSON says what lowered a product" with scenarios {
  with_tool(() => {
    report = toy_shop_report("--json")
    expect report.contains(`"bestseller_count":0,"catalog_count":34,"link_count":6,`)
    expect report.contains(
      `{"partner":"bob","score":2383,"bar":0,"shared":[`
        + `{"product":"p1","gap_seconds":3600,"points":197,"lowered_by":"category"},`
        + `{"product":"p2","gap_seconds":3600,"points":756},`
        + `{"product":"p3","gap_seconds":3600,"points":715},`
        + `{"product":"p4","gap_seconds":3600,"points":0,"lowered_by":"family"},`
        + `{"product":"p5","gap_seconds":3600,"points":715}]}`
    )
  })
}

test "a kit counts as one product" with scenarios {
  input = friends_shop([("k1", 3), ("k2", 3), ("k3", 3), ("p1", 3)], 700)
  listings = "family,note,category,product\nkit,\"a, b\",,k1\nkit,,,k2\nkit,,,k3\nkit,again,,k1\n"
  summary = Summary {
    reviews: 728,
    products: 704,
    reviewers: 716,
    bestseller_size: 81,
    listed: 3,
    links: 0,
  }

  with_tool(() => {
    expect run_command("-", input: input).stdout.contains("Found 1 group")
    expect run_with_catalog(listings, input).stdout == expected.report(summary)
  })
}

test "a product that all of its category's reviewers reviewed adds nothing" with scenarios {
  input = friends_shop([("p1", 0), ("p2", 0), ("p3", 0)], 700)
  summary = Summary {
    reviews: 712,
    products: 703,
    reviewers: 704,
    bestseller_size: 80,
    listed: 2,
    links: 0,
  }

  with_tool(() => {
    expect run_command("-", input: input).stdout.contains("Found 1 group")
    expect run_with_catalog("product,category\np1,knots\np2,knots\n", input).stdout
      == expected.report(summary)
  })
}

// The digits are each fan's five yarns.
const yarn_choices = """
  02479 01369 03459 01489 03567 02679 03678 05689 02569 02369 01237 04689 02348 03479 01368
  04678 01245 01289 01259 01568 02349 04567 01569 02379 01258 02458 03578 01235 03458 01357
  01678 01389 01347 01578 03679 01248 01269 06789 04789 02345 01268 02579 01234 03789 01356
  03468 01345 02678 01457 01467 13568 24578 12678 23567 12489 13458 12459 12347 13478 14578
  45689 12357 15679 12568 24579 12359 36789 34567 34678 23479 15678 12389 23478 14568 34679
  13679 12469 46789 12679 24689 23459 24567 25689 23469 12458 35679 34578 12345 12356 16789
  34579 13468 56789 12456 24789 12579 26789 13459 23689 23589
  """

test "fans who fill a pool aren't linked by their taste" with scenarios {
  var rows = loners(2000, stars: 3, step: 0)
  for fan, yarns in yarn_choices.words().list() {
    rows.extend(fan_of(fan, yarns.char_list().map(yarn => "y{yarn}")))
  }

  summary = Summary {
    reviews: 2500,
    products: 2010,
    reviewers: 2100,
    bestseller_size: 138,
    listed: 10,
    links: 0,
  }

  with_tool(() => {
    expect report_on(rows).contains("Found 1 group")
    expect run_with_catalog(yarn_catalog(10), samples.csv_of(rows)).stdout
      == expected.report(summary)
  })
}

fn fan_of(number: Int, yarns: [Text]) -> List<Row> {
  in_step([Friend { name: "f{number}", hours: 0, stars: 4 }], yarns)
}

fn yarn_catalog(count: Size) -> Text {
  samples.catalog_csv(numbered("y", 0, count).map(product => Listed { product, category: "yarn" }))
}

test "a ring is found when the unlisted products have 500 reviews, but are only three"
    with scenarios {
  (together, products) = (friends_at([0, 0, 0, 0]), numbered("p", 1, 3))
  rows = in_step(together, products)
    + shoppers("s", products.repeat(167).first_items(500), stars: 2)
    + shoppers("t", numbered("y", 0, 300).repeat(10), stars: 4)
  summary = Summary {
    reviews: 3512,
    products: 303,
    reviewers: 3504,
    bestseller_size: 178,
    listed: 300,
    links: 6,
  }

  group = Group {
    members: together,
    ratings: [
      Ratings { of: ["p1", "p2"], overall: "2.07 (171)", without: "2.00 (167)" },
      Ratings { of: ["p3"], overall: "2.07 (170)", without: "2.00 (166)" },
    ],
    points_by_hours_apart: [(0, 1309)],
    bar: 0,
    evidence: "p3 (GAP apart), p1 (GAP apart), p2 (GAP apart)",
  }

  with_tool(() => {
    expect run_with_catalog(yarn_catalog(300), samples.csv_of(rows)).stdout
      == expected.report(summary, [group])
  })
}

test "500 unlisted products are a pool, so they don't thin out a category's fans" with scenarios {
  var rows = loners(500, stars: 3, step: 0)
  for fan in 0..55 {
    rows.extend(fan_of(fan, numbered("y", 0, 11).filter(yarn => yarn != "y{fan % 11}")))
  }

  summary = Summary {
    reviews: 1050,
    products: 511,
    reviewers: 555,
    bestseller_size: 71,
    listed: 11,
    links: 0,
  }

  with_tool(() => {
    expect run_with_catalog(yarn_catalog(11), samples.csv_of(rows)).stdout
      == expected.report(summary)
  })
}
