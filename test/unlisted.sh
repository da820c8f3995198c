#!/bin/sh
# Runs the built program, $PROGRAM, on a festival with a catalog and 30 rings, and 100 more accounts
# who review six unlisted products. It has to report all 31 groups, and no honest shopper.
set -eu
. "$(dirname "$0")/members.sh"

awk -v shoppers=50000 -v departments=20 -v rings=30 -v catalog=catalog.csv \
  -f "$(dirname "$0")/../demo/festival.awk" > reviews.csv
awk 'BEGIN {
  for (i = 0; i < 100; i++)
    for (p = 0; p < 6; p++)
      printf "paid%d,new%d,%d,5\n", i, p, 1794355200 + (i * 3701 + p * 41113) % 43200
}' >> reviews.csv

"$PROGRAM" --catalog catalog.csv reviews.csv > report
grep '^Found' report
grep -q '^Found 31 groups' report
reviewers '^ring|^paid' > planted
members report | diff planted -
