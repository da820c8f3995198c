import ./samples { Listed, Row }
import ./timeline { Sizes, Timeline }

test "a code has a discount if it stands for one product, which has a category" {
  reviewed = [("other", 0, 32), ("mug", 0, 8), ("pan", 4, 8), ("pen", 0, 2), ("pot", 0, 1)]
  rows = reviewed.flat_map(((product, first, end)) => {
    List.filled_by(end - first, i => Row { reviewer: "r{first + i}", product, time: 0 })
  })

  listings = ["mug", "pan", "pot"].map(product => Listed { product, category: "kitchen" })
  (input, catalog) = (samples.records_of(rows), samples.catalog_of(listings))
  kitchen = Discount { category: 0, points: 200 }
  expect Timeline.new(input, 99, catalog).discounts == [kitchen, kitchen, Discount {}, kitchen]
  expect Timeline.new(input, 99, catalog, Sizes { max_codes: 3 }).discounts
    == [kitchen, Discount {}, Discount {}]
}
