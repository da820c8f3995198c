# Prints a made-up year of a shop with 80 products and 260 honest customers. Each picks 1 to 25
# products at random and reviews them in one sitting. Sixty of them come on one of four busy days.
#
#   python3 demo/small_shop.py SEED [ring] > reviews.csv
#
# With `ring`, ten more accounts each review the same eight new products, within 12 hours.
import random
import sys

january_1, day, hour = 1767225600, 86400, 3600
rng = random.Random(int(sys.argv[1]))

print("reviewer,product,time,rating")
for shopper in range(260):
    date = rng.randrange(365) if shopper < 200 else 15 + shopper % 4 * 90
    start = january_1 + date * day + rng.randrange(23 * hour)
    for product in rng.sample(range(80), rng.randint(1, 25)):
        print(f"shopper{shopper},item{product},{start + rng.randrange(hour)},4")

if sys.argv[2:] == ["ring"]:
    start = january_1 + rng.randrange(365 * day)
    for member in range(10):
        for product in range(8):
            print(f"ring{member},new{product},{start + rng.randrange(12 * hour)},5")
