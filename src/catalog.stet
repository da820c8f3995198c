// The analyst's catalog, which gives products their categories and families.
import ./sheet { Sheet }

pub data Listing { category: Text?, family: Text? }

// The listings are only looked up, so the order of the rows can't matter.
pub type Catalog { listings: Map<Text, Listing> }

pub fn Catalog.get(self, product: Str) -> read Listing? { @listings.get(product) }

pub fn Catalog.parse(bytes: [u8]) -> Catalog {
  var sheet = Sheet.of_file(bytes), listings = Map<Text, Listing>()
  product_at = sheet.column("product")
  category_at = sheet.column("category")
  family_at = sheet.optional_column("family")

  while sheet.next_row() {
    product = sheet.name(product_at)
    listing = Listing {
      category: sheet.optional_name(category_at),
      family: if family_at is some(at) { sheet.optional_name(at) } else { none },
    }

    if listings.get_or_insert(product, listing) != listing {
      fail sheet.bad_row("the product is already listed with another category or family")
    }
  }

  Catalog { listings }
}
