#!/bin/sh
# Runs test/festival.sh on three million shoppers, which takes over a minute and 1 GB of disk.
#
#   PROGRAM="$PWD/tmp/main" slow/millions.sh
set -eu

tests=$(cd "$(dirname "$0")/../test" && pwd)
scratch=$(mktemp -d)
trap 'rm -r "$scratch"' EXIT
cd "$scratch"
SHOPPERS=3000000 "$tests/festival.sh"
head -n 5 report
