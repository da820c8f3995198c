// Made-up records for the tests of several modules.
import random
import ./records { Records }

pub data Row { reviewer: Text, product: Text, time: Int, stars: Int = 5 }

pub fn csv_of(rows: [Row]) -> Text {
  var text = "reviewer,product,time,rating\n"
  for row in rows {
    text.add("{row.reviewer},{row.product},{row.time},{row.stars}\n")
  }

  text
}

pub fn records_of(rows: [Row]) -> Records {
  records.parse(csv_of(rows)) catch e { panic("a sample is valid, but {e.reason}") }
}

// A small, crowded shop, where overlaps, repeated reviews and equal times are common. Some
// reviewers and some products have far more reviews than others.
pub fn crowded_shop(seed: u32, row_count: Size, time_span: Int) -> List<Row> {
  var rng = random.new(seed), rows = List<Row>()
  for _ in 0..row_count {
    rows.push(Row {
      reviewer: "r{min(rng.below(24), rng.below(24))}",
      product: "p{min(rng.below(30), rng.below(30))}",
      time: rng.below(time_span),
      stars: rng.between(1, 5),
    })
  }

  rows
}
