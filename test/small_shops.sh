#!/bin/sh
# Runs the built program, $PROGRAM, on 100 small shops. At most 5 may have a group of honest
# customers. With a ring added, all ten of its members have to be reported in at least 95.
set -eu

report() { python3 "$(dirname "$0")/../demo/small_shop.py" "$@" | "$PROGRAM" - > report; }

accused=0
found=0
for seed in $(seq 100); do
  report "$seed"
  grep -q '^Found no groups' report || accused=$((accused + 1))
  report "$seed" ring
  [ "$(grep -c '^ring[0-9] has' report)" -ne 10 ] || found=$((found + 1))
done

echo "$accused honest shops had a group, and $found rings were found"
[ "$accused" -le 5 ] && [ "$found" -ge 95 ]
