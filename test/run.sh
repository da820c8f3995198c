#!/bin/sh
# Tests the output and exit codes of the built program, $PROGRAM. It runs in an empty folder.
set -eu

# Runs a command, saves what it prints in the files out and err, and checks its exit code.
expect_exit() {
  expected_code=$1
  shift
  code=0
  "$@" > out 2> err || code=$?
  if [ "$code" != "$expected_code" ]; then
    echo "$*: expected exit code $expected_code, but got $code: $(cat err)"
    exit 1
  fi
}

expect_text() {
  grep -qF -- "$2" "$1" || { echo "expected '$2' in $1, but got: $(cat "$1")"; exit 1; }
}

printf 'reviewer,product,time,rating\nann,mug,2026-11-11,5\n' > in
expect_exit 0 "$PROGRAM" in
expect_text out 'Found no groups.'

expect_exit 2 "$PROGRAM" missing
expect_text err 'no such file or folder'

printf 'product,category\nmug,kitchen\n' > catalog
expect_exit 0 "$PROGRAM" --catalog catalog in
expect_text out 'The catalog has 1 of the products.'
expect_exit 2 "$PROGRAM" --catalog . in

printf 'reviewer\nann\n' > cleared
expect_exit 0 "$PROGRAM" --cleared cleared in
expect_text out 'The cleared list has 1 of the reviewers.'
expect_exit 2 "$PROGRAM" --cleared . in

if [ -w /dev/full ]; then
  expect_exit 3 sh -c '"$PROGRAM" in > /dev/full'
  expect_text err 'the output is incomplete'
fi

expect_exit 0 "$PROGRAM" --help
expect_text out usage
