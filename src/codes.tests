fn codes_for(sizes: [u32], max_codes: Code) -> Codes {
  Codes.new(sizes, sizes.map(size => weights.rarity(size, 1000, 200)), max_codes)
}

test "codes go from common to rare, and a bestseller has none" {
  codes = codes_for([1, 500, 125, 10], no_code)
  expect codes.of_product == [2, no_code, 0, 1] and codes.rarities == [300, 664, 997]
  expect not codes.is_shared(each(0, 1, 2, no_code))
}

test "the rarest products share codes when there are too few" {
  codes = codes_for([100, 2, 2, 1, 1, 1, 1], 3)
  expect codes.of_product == [0, 1, 1, 2, 2, 2, 2] and codes.first_shared == 1
}

test "a code never makes a product seem less rare, or the only one" (small: List<u8>, most: u8) {
  sizes = small.map(size => 1 + u32(size))
  max_codes = 1 + u16(most % 12)
  codes = codes_for(sizes, max_codes)
  expect codes.rarities.is_sorted() and codes.rarities.size <= max_codes
  for product, code in codes.of_product {
    expect (code == no_code) == (sizes[product] >= 200)
    if code == no_code { continue }
    expect codes.rarities[code] >= weights.rarity(sizes[product], 1000, 200)
    expect codes.is_shared(code) or codes.of_product.count(other => other == code) == 1
  }
}
