fn listing_in(text: Str, product: Str) -> Listing? { copy try Catalog.parse(text).get(product) }

fn problem_in(bytes: [u8]) -> Text {
  _ = Catalog.parse(bytes) catch e { return "{e.line}: {e.reason}" }
  "none"
}

test "columns come in any order, and others are ignored" {
  text = "\u{feff}family,note,category,note,product\r\nkit,\"a,\nb\",toys,,k1\r\n\r\n,,\"a, b\",,k2"
  expect listing_in(text, "k1") == Listing { category: "toys", family: "kit" }
  expect listing_in(text, "k2") == Listing { category: "a, b", family: none }
  expect listing_in(text, "K1") is none
}

test "a blank cell means none, and so does having no column of families" {
  expect listing_in("product,category,family\np, ,\t\np,,\n", "p")
    == Listing { category: none, family: none }
  expect listing_in("product,category\np, toys\n", "p")
    == Listing { category: " toys", family: none }
}

const relisted = "3: the product is already listed with another category or family"

test "a product can only be listed again as it was" {
  start = "product,category,family\np,toys,kit\n"
  expect problem_in("{start}p,toys,kit\n") == "none"
  expect problem_in("{start}p,{each("garden,kit", "toys,set", ",kit", "toys,", "Toys,kit")}\n")
    == relisted
}

test problem_in {
  ""                                   => "1: the header has no column named product"
  "\nproduct,family\n"                 => "2: the header has no column named category"
  "product,category,family,family\n"   => "1: the header has two columns named family"
  "product,category\n"                 => "none"
  "product,category\n\"a\nb\",\n ,x\n" => "4: the product is blank"
}

test "a row that isn't good CSV is refused with its line" {
  expect problem_in("product,category\np,toys\n{each("q", "q,toys,kit", "q,\"toys", "q\",")}\n")
    .starts_with("3: ")
}

expect problem_in(concat(["product,category\n,\np,", [u8(0xff)]])) == "3: the text isn't UTF-8"
