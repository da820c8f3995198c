#!/bin/sh
# Runs test/catalog.sh on three million shoppers and 100 departments, which takes a few minutes and
# 1 GB of disk.
#
#   PROGRAM="$PWD/tmp/main" slow/tastes.sh
set -eu

tests=$(cd "$(dirname "$0")/../test" && pwd)
scratch=$(mktemp -d)
trap 'rm -r "$scratch"' EXIT
cd "$scratch"
SHOPPERS=3000000 DEPARTMENTS=100 "$tests/catalog.sh"
head -n 6 report
