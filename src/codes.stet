// Gives each product that can be evidence a 16-bit *code*, so that 32 fit in a vector. The most
// reviewed product has code 0. If there are too many products, the rarest ones share codes, so a
// match between codes only says that the products may be the same.
import ./weights { Rarity }

pub type Code = u16

// A table of this size can be indexed by any code.
pub const code_count = 1 << 16

// No product has this code, so it fills the spare places in a vector.
pub const no_code: Code = 0xffff

pub type Codes {
  pub readonly of_product: List<Code>,

  // Each code has the rarity of its rarest product. These never fall as the codes rise.
  pub readonly rarities: List<u16>,

  // Each code before this one stands for just one product.
  pub readonly first_shared: Size,
}
  claim every i, code in @of_product {
    every j, other in @of_product {
      i == j or code != other or code >= @first_shared or code == no_code
    }
  }
  claim every j in 0..@rarities.size {
    every i in 0..j { @rarities[i] <= @rarities[j] }
  }

// A search that goes by codes never takes a product to be worth less than it is.
pub spec fn Codes.cover(self, product_rarities: [Rarity]) -> Bool {
  every product, code in @of_product {
    code == no_code
      or (product < product_rarities.size
        and code < @rarities.size
        and @rarities[code] >= product_rarities[product])
  }
}

// `sizes` are the products' numbers of reviews. Tests ask for fewer codes than there could be.
pub fn Codes.new(sizes: [u32], product_rarities: [Rarity], max_codes: Code = no_code) -> Codes {
  require max_codes > 0
  claim result.cover(product_rarities)

  var order = List.filled_by(sizes.size, i => u32(i)).filter(i => product_rarities[i] > 0)
  order.sort_by_int(product => -Int(sizes[product]))

  // A product has its own code if it has a fair share of the reviews that are left.
  var reviews_left = order.sum(product => Int(sizes[product])), first_shared: Size = 0
  for i, product in order {
    invariant first_shared == i and reviews_left == order[i..].sum(later => Int(sizes[later]))
    invariant first_shared <= max_codes or reviews_left == 0

    codes_left = Int(max_codes) - first_shared
    is_room_for_all = order.size <= max_codes
    if not is_room_for_all and Int(sizes[product]) * (codes_left - 1) < reviews_left { break }
    reviews_left -= sizes[product]
    first_shared += 1
  }

  var of_product = List.filled(sizes.size, no_code), rarities = List<u16>(), reviews_done = 0
  for i, product in order {
    invariant every p, known in of_product {
      known == no_code or known >= first_shared or (known < order.size and order[known] == p)
    }

    var code = i
    if i >= first_shared {
      code = first_shared + reviews_done * (Int(max_codes) - first_shared) / reviews_left
      reviews_done += sizes[product]
    }

    rarity = u16(product_rarities[product])
    if code + 1 < rarities.size or rarity < (rarities.last() else 0) {
      panic("the codes go from common to rare")
    }

    of_product[product] = u16(code)
    rarities.grow_to(code + 1, rarity)
    rarities[code] = rarity
  }

  Codes { of_product, rarities, first_shared }
}

pub fn Codes.is_shared(self, code: Code) -> Bool { @first_shared <= code < no_code }
