// The analyst's catalog, which gives products their categories and families.
import csv
import ./rows { BadInput }

pub data Listing { category: Text?, family: Text? }

// The listings are only looked up, so the order of the rows can't matter.
pub type Catalog { listings: Map<Text, Listing> }

pub fn Catalog.get(self, product: Str) -> read Listing? { @listings.get(product) }

pub fn parse(bytes: [u8]) -> Catalog {
  text = rows.text_of(bytes)
  var reader = csv.reader(text, ','), listings = Map<Text, Listing>()
  header = rows.read_header(edit reader)
  product_at = header.column("product")
  category_at = header.column("category")
  family_at = header.optional_column("family")

  while rows.read_row(edit reader, header) {
    (row, line) = (reader.row[..], reader.line)
    if row[product_at].is_blank() { fail BadInput { line, reason: "the product is blank" } }
    listing = Listing {
      category: name_in(row[category_at]),
      family: if family_at is some(at) { name_in(row[at]) } else { none },
    }

    if listings.get_or_insert(row[product_at], listing) != listing {
      fail BadInput {
        line,
        reason: "the product is already listed with another category or family",
      }
    }
  }

  Catalog { listings }
}

fn name_in(cell: Str) -> Text? {
  if cell.is_blank() { none } else { cell }
}
