// Makes the small shops that the end-to-end tests use. Each has a few friends who review the same
// products, among shoppers who write one review each.
import ../samples { Row, hour }

pub const november_11 = 1_794_355_200

// Someone who writes all their reviews `hours` after a start.
pub data Friend { name: Text, hours: Int, stars: Int = 5 }

pub fn friends_at(hours: [Int], names: Str = "ann bob cat dan", stars: Int = 5) -> List<Friend> {
  all = names.words().list()
  List.filled_by(all.size, i => Friend { name: all[i], hours: hours[i], stars })
}

pub const friends: List<Friend> = friends_at([0, 1, 3, 7])

// Each of `reviewers` reviews all of `products`.
pub fn in_step(reviewers: [Friend], products: [Text], start: Int = november_11) -> List<Row> {
  products.flat_map(product => reviewers.map(friend => {
    Row { reviewer: friend.name, product, time: start + friend.hours * hour, stars: friend.stars }
  }))
}

// There's a shopper for each item of `products`. They're named NAME0, NAME1 and so on, and come
// `step` seconds after each other.
pub fn shoppers(
  name: Str,
  products: [Text],
  stars: Int,
  step: Int = 0,
  start: Int = november_11,
) -> List<Row> {
  List.filled_by(products.size, i => {
    Row { reviewer: "{name}{i}", product: products[i], time: start + i * step, stars }
  })
}

// Shoppers who each have a product to themselves.
pub fn loners(count: Size, stars: Int = 4, step: Int = 30) -> List<Row> {
  shoppers("s", numbered("x", 0, count), stars, step)
}

// From `first_hour` on, `count` shoppers give each product two stars, an hour after each other.
pub fn passers_by(products: [Text], count: Size, first_hour: Int) -> List<Row> {
  products.flat_map(product => {
    shoppers("o{product}", List.filled(count, product), 2, hour, november_11 + first_hour * hour)
  })
}

pub fn numbered(prefix: Str, first: Int, count: Size) -> List<Text> {
  List.filled_by(count, i => "{prefix}{first + i}")
}
