#!/bin/sh
# Runs the built program, $PROGRAM, on shops with 40 planted rings and a burst on an otherwise empty
# day. It has to report every member of every ring, and no honest shopper.
set -eu

shop() { awk -v rings=40 "$@" -f "$(dirname "$0")/../demo/festival.awk"; }

# Adds a burst to the shop on standard input. In it, $1 accounts each review 7 of the same 8 products.
check() {
  cat > reviews.csv
  awk -v accounts="$1" 'BEGIN {
    for (i = 0; i < accounts; i++)
      for (p = 0; p < 8; p++)
        if (p != i % 8) printf "burst%d,new%d,%d,5\n", i, p, 1796083200 + (i * 37 + p * 411) % 3600
  }' >> reviews.csv

  "$PROGRAM" reviews.csv > report
  cut -d, -f1 reviews.csv | grep '^ring' | sort -u > planted
  awk '$2 == "has" && $1 != "--json" && $1 !~ /^burst/ { print $1 }' report | sort | diff planted -
}

shop -v shoppers=200000 | check 72
shop -v shoppers=50000 -v days=365 | check 72

# A festival of one day. The late review begins a period that ends partway through the burst.
{
  shop -v shoppers=200000 -v days=1 | awk -F, 'NR == 1 || $3 < 1794355200'
  echo late,item300,2026-11-12,4
} | check 150
