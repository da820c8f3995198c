#!/bin/sh
# Runs the built program on a million honest shoppers who pick evenly from 2,000 products. That may
# take at most four times as long as with --window 30d, under which more pairs overlap. This takes
# about a minute, and needs a quiet machine.
#
#   PROGRAM="$PWD/tmp/main" slow/even.sh
set -eu
. "$(dirname "$0")/timer.sh"

demo=$(cd "$(dirname "$0")/../demo" && pwd)
scratch=$(mktemp -d)
trap 'rm -r "$scratch"' EXIT
cd "$scratch"
awk -v shoppers=1000000 -v rings=0 -v even=2000 -f "$demo/festival.awk" > reviews.csv

wide=$(cpu_ms --window 30d reviews.csv)
usual=$(cpu_ms reviews.csv)
echo "$usual ms, and $wide ms with --window 30d"
grep -q '^35 pairs overlapped' report
grep -q '^Found no groups' report
[ "$usual" -le $((4 * wide)) ]
