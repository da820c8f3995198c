#!/bin/sh
# Runs the built program, $PROGRAM, on either side of the two 16-bit limits of the search by codes.
# Whichever search it ends up using, it has to report the planted rings and nobody else.
set -eu
. "$(dirname "$0")/members.sh"

# `regulars` people each review the same three products, a day after each other, and one account
# reviews `collected` products. There are more products than codes.
check() {
  awk -v regulars="$1" -v collected="$2" 'BEGIN {
    start = 1000000000
    print "reviewer,product,time,rating"
    for (i = 0; i < regulars; i++)
      for (p = 0; p < 3; p++) printf "regular%d,staple%d,%.0f,4\n", i, p, start + i * 86400
    for (i = 0; i < collected; i++) printf "collector,thing%d,%d,3\n", i, start + i * 600
    for (i = 0; i < 200000; i++) printf "once%d,thing%d,%d,3\n", i, i % 70000, start + i * 30
    for (ring = 0; ring < 2; ring++)
      for (member = 0; member < 4; member++)
        for (p = 0; p < 6; p++)
          printf "ring%d-%d,paid%d-%d,%d,5\n", ring, member, ring, p,
            start + 900000 * (ring + 1) + p * 3600 + member
  }' > reviews.csv

  "$PROGRAM" --bestseller 999999 --shuffles 3 reviews.csv > report
  reviewers '^ring' > planted
  members report | diff planted -
  grep -q '^Found 2 groups' report
}

check 65535 0
check 65536 0
check 0 65535
check 0 65536
