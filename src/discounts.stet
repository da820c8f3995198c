// Lets the search by codes allow for categories. Without this, it would shortlist millions of pairs
// who only share a taste, since the bars are set by lowered points.
import ./codes { Codes, no_code }
import ./taxonomy { Taxonomy }
import ./weights { Rarity }

// How much rarity a code's product loses unless it's the first of its category. It's 0 if the
// product has no category, or if the code stands for several products.
pub data Discount { category: u32 = 0, points: u16 = 0 }

// Of two products of one category, at least one loses its discount.
pub inline fn Discount.beside(self, other: Discount) -> Int {
  if @category == other.category { min(@points, other.points) } else { 0 }
}

pub fn of_codes(codes: Codes, rarities: [Rarity], taxonomy: Taxonomy?) -> List<Discount> {
  // A discount is just what the code's one product loses.
  claim every product, code in codes.of_product {
    if code != no_code and result.get(code) is some(discount) and discount.points > 0 {
      taxonomy is some(known)
        and known.kinds.get(product) is some(kind)
        and rarities.get(product) is some(rarity)
        and kind.category == discount.category
        and discount.points == rarity - kind.rarity_in_category
    }
  }

  var discounts = List.filled(codes.rarities.size, Discount {})
  known = taxonomy else return discounts
  for product, code in codes.of_product {
    kind = known.kinds[product]
    if code < codes.first_shared and kind.category is some(category) {
      discounts[code] = Discount {
        category,
        points: u16(rarities[product] - kind.rarity_in_category),
      }
    }
  }

  discounts
}
