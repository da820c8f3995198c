// Reads review records from CSV, and numbers their reviewers and products.
import csv
import parallel
import time

pub type Stars = u8 where 1 <= it <= 5

// Seconds since 1970, in the years 0 to 9999.
pub type UnixTime = Int where -62_167_219_200 <= it <= 253_402_300_799

// `reviewer` and `product` are positions in the lists of names in `Records`.
pub data Review { reviewer: u32, product: u32, time: UnixTime, stars: Stars }

// Nothing here depends on the order of the input's rows. The names are sorted, and the reviews are
// in order of product, then time, then reviewer. Nobody has two reviews of one product.
pub type Records {
  pub readonly reviewers: List<Text>,
  pub readonly products: List<Text>,
  pub readonly reviews: List<Review>,
  pub readonly replaced_count: Size,  // These were dropped for a later review of the same product.
  product_starts: List<Int>,
}

pub fn Records.reviews_of(self, product: Size) -> [Review] {
  @reviews[@product_starts[product]..@product_starts[product + 1]]
}

pub data BadInput { line: Size, reason: Text }

// Where each of the columns that we read is in a row.
data Columns { reviewer: Size, product: Size, time: Size, rating: Size }

pub fn parse(text: Str) -> Records {
  var reviewers = Numbering {}, products = Numbering {}, reviews = List<Review>()
  {
    var reader = csv.named_reader(text, ',')
    columns = find_columns(reader.names)
    while reader.next() {
      row = reader.row
      line = reader.line
      reviews.push(Review {
        reviewer: reviewers.number(parse_name(row[columns.reviewer], "reviewer", line)),
        product: products.number(parse_name(row[columns.product], "product", line)),
        time: parse_time(row[columns.time], line),
        stars: parse_stars(row[columns.rating], line),
      })
    }
  } catch csv.ParseError(e) {
    fail BadInput { line: e.line, reason: "{e.kind.message()}" }
  }

  (reviewer_names, reviewer_ranks) = reviewers.sorted()
  (product_names, product_ranks) = products.sorted()
  for edit review in reviews {
    review.reviewer = reviewer_ranks[review.reviewer]
    review.product = product_ranks[review.product]
  }

  arrange(reviewer_names, product_names, reviews)
}

fn find_columns(names: [Text]) -> Columns {
  Columns {
    reviewer: find_column(names, "reviewer"),
    product: find_column(names, "product"),
    time: find_column(names, "time"),
    rating: find_column(names, "rating"),
  }
}

fn find_column(names: [Text], wanted: Str) -> Size {
  names.find_where(name => name == wanted)
    else fail BadInput { line: 1, reason: "the header has no column named {wanted}" }
}

fn parse_name(cell: Str, column: Str, line: Size) -> Str {
  from cell

  if cell.is_blank() { fail BadInput { line, reason: "the {column} is blank" } }
  cell
}

fn parse_time(cell: Str, line: Size) -> UnixTime {
  reason = "the time must be like 2026-11-11T08:30:00Z, 2026-11-11 or 1794385800"
  seconds = seconds_since_1970(cell) else fail BadInput { line, reason }
  UnixTime.of(seconds) else fail BadInput { line, reason }
}

fn seconds_since_1970(cell: Str) -> Int? {
  if cell.to_int() is some(seconds) { return seconds }
  if time.parse(cell) is some(moment) { return moment.seconds() }
  time.Date.parse(cell).map(date => date.start_of_day().seconds())
}

fn parse_stars(cell: Str, line: Size) -> Stars {
  reason = "the rating must be a whole number from 1 to 5"
  number = cell.to_int() else fail BadInput { line, reason }
  Stars.of(number) else fail BadInput { line, reason }
}

// Gives each name the next number when it's first seen.
type Numbering { numbers: Map<Text, u32> = Map() }

fn Numbering.number(edit self, name: Str) -> u32 {
  @numbers.get_or_insert(name, u32(@numbers.size))
}

// Returns the names in order, and for each number, the position of its name among them.
fn Numbering.sorted(self) -> (List<Text>, List<u32>) {
  var entries = @numbers.entry_list()
  parallel.sort_owned(edit entries, (a, b) => a.key < b.key)

  var ranks = List.filled(entries.size, u32(0))
  for rank, entry in entries { ranks[entry.value] = u32(rank) }
  (entries.map(entry => entry.key), ranks)
}

// Sorts the reviews, and keeps only each reviewer's latest one of each product.
fn arrange(
  take reviewers: List<Text>,
  take products: List<Text>,
  take all: List<Review>,
) -> Records {
  parallel.sort_by(edit all, review => (review.product, review.reviewer, review.time, review.stars))

  var reviews = List<Review>(), product_starts = List.filled(products.size + 1, 0)
  for i, review in all {
    is_replaced = all.get(i + 1) is some(next)
      and next.product == review.product
      and next.reviewer == review.reviewer
    if not is_replaced { reviews.push(review) }
    product_starts[Int(review.product) + 1] = reviews.size
  }

  parallel.parts(edit reviews, product_starts, (_, edit part) => part.sort_by_int(r => r.time))
  Records { reviewers, products, replaced_count: all.size - reviews.size, reviews, product_starts }
}
