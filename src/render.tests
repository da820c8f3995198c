import ./report { Settings }

fn report_with(reviewer: Text, product: Text) -> Report {
  overall = Rating { review_count: 2, average: 4.50 }
  nobody = Rating { review_count: 0, average: none }
  impact = Impact {
    product,
    is_bestseller: false,
    first_by_group: Moment.from_seconds(1_794_385_800),
    last_by_group: Moment.from_seconds(1_794_386_400),
    overall: Rating { review_count: 3, average: 3.33 },
    by_group: overall,
    without_group: Rating { review_count: 1, average: 1.00 },
    without_any_group: nobody,
  }

  solo = Impact { ..impact, product: "hat", by_group: Rating { review_count: 1, average: 5.00 } }
  shared = [
    Shared { product: "hit", gap_seconds: 5, points: 0 },
    Shared { product, gap_seconds: 600, points: 500 },
    Shared { product: "pen", gap_seconds: 7200, points: 700 },
  ]
  link = Evidence { partner: reviewer, score: 1200, bar: 900, shared }
  member = Member { reviewer, review_count: 4, link_count: 2, links: [link] }
  Report {
    settings: Settings {
      window_seconds: 86_400,
      bestseller_size: 95,
      min_shared: 2,
      min_links: 2,
      shuffles: 19,
      seed: 1,
      all_links: false,
    },
    review_count: 5000,
    replaced_count: 1,
    reviewer_count: 1000,
    product_count: 300,
    bestseller_count: 2,
    catalog_count: none,
    cleared_count: none,
    link_count: 4,
    groups: [Finding { link_count: 3, members: [member], products: [impact, solo] }],
  }
}

test "a report is laid out in full" {
  expect text(report_with("ann", "mug")) == """
    Read 5,000 reviews of 300 products by 1,000 reviewers.
    Left out 1 review that a later one replaced.
    Set aside 2 bestsellers (95 or more reviews).
    4 pairs overlapped more than comparable pairs did in 19 shuffles.
    Found 1 group for a person to review. Overlap isn't proof of payment.

    Group 1: 1 reviewer, 3 links

    Product  From (UTC)        Over  Group gave  Rating    Without group  Without any group
    mug      2026-11-11 08:30  10m   4.50 (2)    3.33 (3)  1.00 (1)       no reviews
    --json also has 1 product that only one member reviewed.

    ann has 4 reviews and 2 links, of which these are the strongest:
      ann: 1,200 points, where shuffles reached 900
        pen (2h apart), mug (10m apart), and 1 more worth no points

    """
}

test "the catalog's count follows the bestsellers'" {
  expect text(Report { ..report_with("ann", "mug"), catalog_count: 1234 })
    .contains(" or more reviews).\nThe catalog has 1,234 of the products.\n4 pairs")
}

test "the cleared list's count comes just before the pairs'" {
  expect text(Report { ..report_with("ann", "mug"), catalog_count: 5, cleared_count: 1000 })
    .contains(" of the products.\nThe cleared list has 1,000 of the reviewers.\n4 pairs")
}

test "a category is shown as safely as any other name" {
  shared = Shared {
    product: "p1",
    gap_seconds: 3600,
    points: 5,
    lowered_by: :category,
    also_in: "x\n\u{1b}[2J",
  }

  expect shared_product(shared) == "p1 (60m apart, also in x\u{fffd}\u{fffd}[2J)"
}

test "a name can't add a line or an escape sequence" {
  hostile = "x\n\u{1b}[2J"
  shown = text(report_with(hostile, hostile))
  expect shown.lines().size == text(report_with("ann", "mug")).lines().size
  expect not shown.contains("\u{1b}")
}

expect [119, 120, 7199, 7200, 172_799, 172_800].map(span)
  == ["119s", "2m", "119m", "2h", "47h", "2d"]
