# Prints made-up reviews from a ten-day shopping festival that peaks on 11 November 2026.
#
#   awk -v shoppers=5000 -v rings=2 -f demo/festival.awk > reviews.csv
#
# Honest reviewers are named shopperN. Member M of paid ring R is ringR-M. With
# -v large_ring=N, there's one more ring, of N members. With -v days=N, there's no festival, and the
# shopping is spread evenly over the N days before 11 November. With -v even=N, shoppers pick evenly
# from N products.
#
#   awk -v shoppers=50000 -v departments=20 -v catalog=catalog.csv -f demo/festival.awk > reviews.csv
#
# With -v departments=N, each shopper picks 70% of their products from their own one of N
# departments, and the rings are those of `department_ring`. With -v kit_buyers=N, that many more
# honest people review a four-piece kit. With -v catalog=FILE, the catalog is written to FILE.

# This is Park and Miller's generator, since each awk has a different rand().
function uniform() {
  state = state * 48271 % 2147483647
  return state / 2147483647
}

function below(n) { return int(uniform() * n) }

# Unless sales are even, the Nth most popular product sells about 1/N as well as the first.
function popular_product() { return even ? below(even) : int(exp(uniform() * log(products))) }

# The products are dealt into the departments in turn.
function product_in(department, rank) { return (rank - 1) * departments + department }

function favored_product(department) {
  if (!departments || uniform() >= 0.7) return popular_product()
  return product_in(department, int(exp(uniform() * log(products / departments))))
}

# Half of all the shopping happens on the peak day.
function shopping_time() {
  if (days) return peak - below(days * day)
  return uniform() < 0.5 ? peak + below(day) : peak - 5 * day + below(10 * day)
}

function review(reviewer, product, time, rating) {
  printf "%s,item%d,%d,%d\n", reviewer, product, time, rating
}

# Each product has a quality of its own, from 1.5 to 4.5 stars.
function honest_review(reviewer, product, time,   rating) {
  rating = int(2 + product * 7 % 4 + 2 * (uniform() - uniform()) - 0.5 * uniform())
  review(reviewer, product, time, rating < 1 ? 1 : rating > 5 ? 5 : rating)
}

# Most people write a few reviews in one sitting, and a few write hundreds.
function shopper(name,   count, i, time, department) {
  if (departments) department = 1 + below(departments)
  count = int(2 / (uniform() + 0.0002) ^ 0.6)
  for (i = 0; i < count; i++) {
    if (i % 5 == 0) time = shopping_time()
    honest_review(name, favored_product(department), time + below(3600))
  }
}

# Members give five stars to most of eight obscure products, each within 12 hours of its order, and
# review some popular ones to blend in.
function ring(number, size,   member, i, name, targets, ordered) {
  for (i = 0; i < 8; i++) {
    targets[i] = int(products / 10) + below(int(products * 0.9))
    ordered[i] = shopping_time()
  }

  for (member = 1; member <= size; member++) {
    name = "ring" number "-" member
    for (i = 0; i < 8; i++) {
      if (i != member % 8) review(name, targets[i], ordered[i] + below(day / 2), 5)
    }

    for (i = 0; i < 4; i++) honest_review(name, popular_product(), shopping_time())
  }
}

# Ten members give five stars to six obscure products. Ring 1's are in different departments, ring
# 2's are in one, ring 3's aren't in the catalog, and so on in turn.
function department_ring(number,   member, i, name, department, ranks, rank, targets, ordered) {
  department = below(departments)
  ranks = int(products / departments)
  rank = int(ranks / 2) + below(int(ranks / 2) - 6)
  for (i = 0; i < 6; i++) {
    targets[i] = product_in(1 + (department + (number % 3 == 2 ? 0 : i)) % departments, rank + i)
    if (number % 3 == 0) unlisted[targets[i]] = 1
    ordered[i] = shopping_time()
  }

  for (member = 1; member <= 10; member++) {
    name = "ring" number "-" member
    for (i = 0; i < 6; i++) review(name, targets[i], ordered[i] + below(day / 2), 5)
    for (i = 0; i < 4; i++) honest_review(name, popular_product(), shopping_time())
  }
}

# The kit's pieces come after the other products.
function kit_buyer(name,   piece, time) {
  time = shopping_time()
  for (piece = 1; piece <= 4; piece++) honest_review(name, products + piece, time + below(3600))
}

function write_catalog(   product, category) {
  print "product,category,family" > catalog
  for (product = 1; product <= products + 4; product++) {
    if (product in unlisted) continue
    category = departments ? "department" (1 + (product - 1) % departments) : ""
    printf "item%d,%s,%s\n", product, category, (product > products ? "kit" : "") > catalog
  }
}

BEGIN {
  if (shoppers == "") shoppers = 5000
  if (rings == "") rings = departments ? 3 : 2
  state = seed == "" ? 2026 : seed
  products = 200 + int(shoppers / 10)
  day = 86400
  peak = 1794355200

  print "reviewer,product,time,rating"
  for (n = 1; n <= shoppers; n++) shopper("shopper" n)
  for (n = 1; n <= kit_buyers; n++) kit_buyer("shopper" (shoppers + n))
  for (n = 1; n <= rings; n++) {
    if (departments) department_ring(n)
    else ring(n, 5 + (n - 1) * 3 % 20)
  }

  if (large_ring) ring(rings + 1, large_ring)
  if (catalog != "") write_catalog()
}
