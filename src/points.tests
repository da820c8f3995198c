// At a gap of 0, with a rarity of 100 within its category.
fn share(rarity: Rarity, category: u32?, family: u32?) -> Share {
  Share { rarity, gap: 0, kind: Kind { category, family, rarity_in_category: min(rarity, 100) } }
}

fn shown(shares: [Share]) -> Text {
  worths(shares, 100)
    .map(worth => {
      if worth.lowered_by is some(cause) { "{worth.points} {cause.name}" } else { "{worth.points}" }
    })
    .join(", ")
}

test "only the first of a family counts, by points and then by name" {
  expect shown([share(500, none, 1), share(700, none, 1), share(700, none, 1), share(300, none, 2)])
    == "0 family, 700, 0 family, 300"
  expect shown([Share { ..share(700, none, 1), gap: 50 }, share(500, none, 1)]) == "0 family, 500"
}

test "a category's other products have their rarity within it, which falls with the gap" {
  expect shown([share(500, 1, none), share(700, 1, none), share(700, 1, none), share(300, 2, none)])
    == "100 category, 700, 100 category, 300"
  expect shown([Share { ..share(700, 1, none), gap: 75 }, share(500, 1, none)])
    == "25 category, 500"
}

test "a product that doesn't count isn't the first of its category" {
  expect shown([share(900, 1, 1), share(800, 2, 1), share(700, 2, none)]) == "900, 0 family, 700"
}

test "a family's first product is its only one, even if its category then lowers it" {
  expect shown([share(900, 1, none), share(800, 1, 1), share(700, 2, 1)])
    == "900, 100 category, 0 family"
}

test "a product that loses nothing isn't said to be lowered" {
  expect shown([share(500, 1, 1), share(0, 1, 1), share(100, 1, none)]) == "500, 0, 100"
  expect shown([share(500, none, none), share(500, none, none)]) == "500, 500"
  expect shown([]) == ""
}
