#!/bin/sh
# Runs the built program on a million honest shoppers who pick evenly from 2,000 products. That may
# take at most four times as long as with --window 30d, under which more pairs overlap. This takes
# about a minute, and needs a quiet machine.
#
#   PROGRAM="$PWD/tmp/main" slow/even.sh
set -eu

demo=$(cd "$(dirname "$0")/../demo" && pwd)
scratch=$(mktemp -d)
trap 'rm -r "$scratch"' EXIT
cd "$scratch"
awk -v shoppers=1000000 -v rings=0 -v even=2000 -f "$demo/festival.awk" > reviews.csv

# Prints the processor time that a run takes, in seconds.
cost() {
  ("$PROGRAM" "$@" reviews.csv > report; times) > spent
  awk -F '[ms ]' 'NR == 2 { printf "%.0f\n", 60 * ($1 + $4) + $2 + $5 }' spent
}

wide=$(cost --window 30d)
usual=$(cost)
echo "$usual s, and $wide s with --window 30d"
grep -q '^35 pairs overlapped' report
grep -q '^Found no groups' report
[ "$usual" -le $((4 * wide)) ]
