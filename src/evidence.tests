import sim
import tasks
import ./samples { Row }
import ./timeline { Timeline }

// Three friends review a bestseller, a rare product at once, and two more 50 and 100 seconds apart.
fn shop() -> Records {
  var rows = List.filled_by(9, i => Row { reviewer: "shopper{i}", product: "hit", time: 0 })
  for i, reviewer in ["ann", "bob", "cat"] {
    for (product, gap) in [("hit", 0), ("mug", 0), ("pen", 50), ("hat", 100)] {
      rows.push(Row { reviewer, product, time: i * gap })
    }
  }

  samples.records_of(
    rows + List.filled_by(12, i => Row { reviewer: "other{i}", product: "x", time: 0 })
  )
}

fn friends_in(input: Records) -> List<u32> {
  everyone = List.filled_by(input.reviewer_count, i => u32(i))
  everyone.sorted_by(reviewer => input.name_of(reviewer)).first_items(3).list()
}

fn score_of_ann_and_bob(bestseller_size: Int, window: Window, min_shared: Int) -> Int? {
  input = shop()
  rarities = Timeline.new(input, bestseller_size).rarities
  scale = Scale { input, bestseller_size, rarities, criteria: Criteria { window, min_shared } }
  profiles = friends_in(input).map(friend => Profile.new(input.reviews_by(friend)))
  var matches = List<Match>()
  scale.score(profiles[0], profiles[1], edit matches)
}

// The rare products have a rarity of 300, and the hit's is 100 unless it's a bestseller.
test score_of_ann_and_bob {
  12, 100, 2 => 450
  12, 100, 3 => none
  13, 100, 3 => 550
  12, 101, 3 => 453
  3, 101, 2  => none
}

test "the check counts a family as one product" {
  input = shop()
  listings = ["mug", "pen"].map(product => samples.Listed { product, family: "kit" })
  timeline = Timeline.new(input, 12, samples.catalog_of(listings))
  profiles = friends_in(input).map(friend => Profile.new(input.reviews_by(friend)))
  min_shared = each(2, 3)
  scale = Scale {
    input,
    bestseller_size: 12,
    rarities: timeline.rarities,
    criteria: Criteria { window: 200, min_shared },
    taxonomy: timeline.taxonomy,
  }

  var matches = List<Match>()
  expect scale.score(profiles[0], profiles[1], edit matches)
    == if min_shared == 2 { 300 + 150 } else { none }
}

// Offers the friends as a group. With a window of 200, each neighbor's score is 300 + 225 + 150.
fn check_friends(min_shared: Int, extra_points: Int, third: Size) -> Size {
  input = shop()
  criteria = Criteria { window: 200, min_shared }
  scale = Scale { input, bestseller_size: 12, rarities: Timeline.new(input, 12).rarities, criteria }
  all_links = [
    Link { first: 0, second: 1, score: 675, bar: 0 },
    Link { first: 0, second: 2, score: 450 + extra_points, bar: 0 },
    Link { first: 1, second: 2, score: 675, bar: 0 },
  ]

  friends = friends_in(input)
  reviewers = [friends[0], friends[1], friends[third]]
  Backed.checked(scale, reviewers, groups.find(all_links, 3, 2)).groups.size
}

fn is_refused(min_shared: Int, extra_points: Int, third: Size) -> Bool {
  _ = tasks.isolated(() => check_friends(min_shared, extra_points, third)) catch _ { return true }
  false
}

test "a group is refused unless the records bear out each of its links" {
  sim.allow_panics(4)
  expect check_friends(2, 0, 2) == 1
  expect is_refused(3, 0, 2)
  expect is_refused(2, -1, 2) and is_refused(2, 1, 2)
  expect is_refused(2, 0, 0)
}
