#!/bin/sh
# Runs the built program, $PROGRAM, on shops with 40 planted rings and a burst on an otherwise empty
# day. It has to report every member of every ring, and no honest shopper.
set -eu

# The arguments are for festival.awk. In the burst, 72 accounts each review 7 of the same 8 products.
check() {
  awk -v rings=40 "$@" -f "$(dirname "$0")/../demo/festival.awk" > reviews.csv
  awk 'BEGIN {
    for (i = 0; i < 72; i++)
      for (p = 0; p < 8; p++)
        if (p != i % 8) printf "burst%d,new%d,%d,5\n", i, p, 1796083200 + (i * 37 + p * 411) % 3600
  }' >> reviews.csv

  "$PROGRAM" reviews.csv > report
  cut -d, -f1 reviews.csv | grep '^ring' | sort -u > planted
  awk '$2 == "has" && $1 != "--json" && $1 !~ /^burst/ { print $1 }' report | sort | diff planted -
}

check -v shoppers=200000
check -v shoppers=50000 -v days=365
