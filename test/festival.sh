#!/bin/sh
# Runs the built program, $PROGRAM, on a made-up festival. It has to report each planted ring as a
# group of its own, with all of its members and no honest shopper.
set -eu
. "$(dirname "$0")/members.sh"

awk -v shoppers="${SHOPPERS:-200000}" -v rings=40 -f "$(dirname "$0")/../demo/festival.awk" > reviews.csv
"$PROGRAM" reviews.csv > report

reviewers '^ring' > planted
members report | diff planted -

# There are 40 groups, and 40 combinations of a group and a ring.
grep -q '^Found 40 groups' report
combinations=$(awk -F '[ -]' '/^Group/ { group = $2 } /^ring/ { print group, $1 }' report | sort -u | wc -l)
[ "$combinations" -eq 40 ]

# The report doesn't depend on the order of the rows, or on how the threads were scheduled.
{ head -n 1 reviews.csv; tail -n +2 reviews.csv | sort -t, -k3; } | "$PROGRAM" - | diff report -
STET_CORES=1 "$PROGRAM" reviews.csv | diff report -

# Clearing every shopper and all of the first ring leaves just the other rings.
cut -d, -f1 reviews.csv | grep -v '^ring' | uniq > cleared.csv
grep '^ring1-' planted >> cleared.csv
"$PROGRAM" --cleared cleared.csv reviews.csv > shorter
grep -v '^ring1-' planted > not_cleared
members shorter | diff not_cleared -
grep -q '^Found 39 groups' shorter
counted=$(awk '/^The cleared list has/ { gsub(",", ""); print $5 }' shorter)
[ "$counted" -eq "$(tail -n +2 cleared.csv | sort -u | wc -l)" ]

# Nor does it depend on how the rows are written. Here a line break may be inside a cell.
awk -F, '{ printf "%s,\"%s\",\"good\nvalue\",%s,%s\r\n", $4, $2, $3, $1 }' reviews.csv > quoted.csv
"$PROGRAM" quoted.csv | diff report -
