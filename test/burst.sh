#!/bin/sh
# Runs the built program, $PROGRAM, on shops with 40 planted rings and a burst on an otherwise empty
# day. It has to report the rings' members, and no honest shopper.
set -eu
. "$(dirname "$0")/members.sh"

shop() { awk -v rings=40 "$@" -f "$(dirname "$0")/../demo/festival.awk"; }

# In the burst, $1 accounts each review 7 of the same 8 products.
burst() {
  awk -v accounts="$1" 'BEGIN {
    for (i = 0; i < accounts; i++)
      for (p = 0; p < 8; p++)
        if (p != i % 8) printf "burst%d,new%d,%d,5\n", i, p, 1796083200 + (i * 37 + p * 411) % 3600
  }'
}

members_outside_burst() { members report | grep -v '^burst'; }

# The arguments are for festival.awk.
check() {
  { shop "$@"; burst 72; } > reviews.csv
  "$PROGRAM" reviews.csv > report
  reviewers '^ring' > planted
  members_outside_burst | diff planted -
}

check -v shoppers=200000
check -v shoppers=50000 -v days=365

# A festival that's cut off after one day, which leaves 564 members with enough reviews to be found.
shop -v shoppers=200000 -v days=1 | awk -F, 'NR == 1 || $3 < 1794355200' > reviews.csv
"$PROGRAM" reviews.csv > report
members_outside_burst | grep '^ring' > without_burst
[ "$(wc -l < without_burst)" -eq 564 ]

# The late review begins a period that ends partway through the burst.
{ echo late,item300,2026-11-12,4; burst 150; } >> reviews.csv
"$PROGRAM" reviews.csv > report
grep -q '^Found 40 groups' report
members_outside_burst | diff without_burst -
