import ./samples { Row }

test "a category's reviewers are counted once each, and not for its bestsellers" {
  reviewed = [("hit", 0, 16), ("mug", 0, 4), ("pan", 2, 8), ("pen", 0, 2), ("unlisted", 0, 9)]
  rows = reviewed.flat_map(((product, first, end)) => {
    List.filled_by(end - first, i => Row { reviewer: "r{first + i}", product, time: 0 })
  })

  listed = Catalog.parse("""
    product,category,family
    unsold,toys,kit
    pen,,set
    pan,kitchen,set
    mug,kitchen,
    hit,kitchen,kitchen
    """)
  expect Taxonomy.new(listed, samples.records_of(rows + rows), 16) == Taxonomy {
    kinds: [
      Kind { category: 0, family: 0 },
      Kind { category: 0, rarity_in_category: 100 },
      Kind { category: 0, family: 1, rarity_in_category: 42 },
      Kind { family: 1 },
      Kind {},
    ],
    category_names: ["kitchen"],
    listed_count: 4,
  }
}
