#!/bin/sh
# Runs the built program, $PROGRAM, on a made-up festival whose shoppers have tastes, and where 300
# of them buy a kit. With the catalog, it has to report every ring and no honest shopper.
set -eu
. "$(dirname "$0")/members.sh"

awk -v shoppers="${SHOPPERS:-50000}" -v departments="${DEPARTMENTS:-20}" -v kit_buyers=300 -v rings=9 \
  -v catalog=catalog.csv -f "$(dirname "$0")/../demo/festival.awk" > reviews.csv

"$PROGRAM" reviews.csv > accused
grep -q '^shopper' accused

"$PROGRAM" --catalog catalog.csv reviews.csv > report
reviewers '^ring' > planted
members report | diff planted -
grep -q '^Found 9 groups' report

# The report doesn't depend on the order of either file's rows, or on the number of cores.
backwards() { head -n 1 "$1"; tail -n +2 "$1" | sort -r; }
backwards catalog.csv > backwards.csv
backwards reviews.csv | "$PROGRAM" --catalog backwards.csv - | diff report -
STET_CORES=1 "$PROGRAM" --catalog catalog.csv reviews.csv | diff report -
