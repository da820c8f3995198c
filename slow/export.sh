#!/bin/sh
# Prints the load that the program is tuned on: a shop's export of a ten-day festival, with about 13
# million rows in order of time, pseudonyms of 10 to 20 characters, and 41 paid rings.
#
#   slow/export.sh > tmp/export.csv
set -eu

echo reviewer,product,time,rating
awk -v shoppers="${SHOPPERS:-3000000}" -v rings=40 -v large_ring=400 \
    -f "$(dirname "$0")/../demo/festival.awk" |
  tail -n +2 |
  LC_ALL=C sort -s -t, -k3,3 |
  awk -F, '
    # A shopper gets some hex digits that depend on their number, and then the number itself.
    function pseudonym(name,   n, digits) {
      if (name ~ /^ring/) return name "-paid"
      n = substr(name, 8)
      digits = sprintf("%07x%07x", n * 48271 % 268435399, n * 69621 % 268435367)
      return substr(digits, 1, 4 + n % 11) sprintf("%06x", n)
    }

    {
      seconds = $3 - 1793491200  # since 1 November 2026
      printf "%s,SKU-%08d,2026-11-%02dT%02d:%02d:%02dZ,%d\n", pseudonym($1),
        substr($2, 5) * 48271 % 99999989, 1 + seconds / 86400, seconds / 3600 % 24,
        seconds / 60 % 60, seconds % 60, $4
    }'
