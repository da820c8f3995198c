#!/bin/sh
# Checks that the time grows with the input, when each reviewer has as many others to be compared
# with. A shop that's 16 times as large misses the cache more, but may not take three times as long
# for each reviewer. This takes over a minute and 1 GB of disk, and needs a quiet machine.
#
#   PROGRAM="$PWD/tmp/main" slow/growth.sh
set -eu
. "$(dirname "$0")/timer.sh"

scratch=$(mktemp -d)
trap 'rm -r "$scratch"' EXIT
cd "$scratch"

# Prints the processor time that a shop takes, in milliseconds. Its reviewers come in twos, who
# review the same two products, and all of them within `span` seconds. One more account reviews
# `collected` products.
cost() {
  awk -v reviewers="$1" -v span="$2" -v collected="$3" 'BEGIN {
    start = 1000000000
    print "reviewer,product,time,rating"
    for (i = 0; i < 2 * reviewers; i++)
      printf "r%d,p%d,%.0f,4\n", i / 2, 2 * int(i / 4) + i % 2, start + span * i / (2 * reviewers)
    for (i = 0; i < collected; i++) printf "collector,thing%d,%d,3\n", i, start
  }' > reviews.csv

  cpu_ms --min-shared 2 --min-links 2 --shuffles 3 reviews.csv
  grep -q '^Found no groups' report
}

check() {
  small=$(cost 400000 "$2" "$3")
  large=$(cost 6400000 "$2" "$3")
  echo "$1: $small ms, and then $large ms"
  [ "$large" -lt $((3 * 16 * small)) ]
}

check "over ten days" 864000 0
check "all at once" 0 0
check "over thirty years" 946080000 0
check "with an account that's too busy for the search by codes" 864000 70000
