#!/bin/sh
# Tests the output and exit codes of the built program, $PROGRAM. It runs in an empty folder.
set -eu

# Runs a command, saves what it prints in the files out and err, and checks its exit code.
expect_exit() {
  expected_code=$1
  shift
  code=0
  "$@" > out 2> err || code=$?
  if [ "$code" != "$expected_code" ]; then
    echo "$*: expected exit code $expected_code, but got $code: $(cat err)"
    exit 1
  fi
}

expect_text() {
  grep -qF -- "$2" "$1" || { echo "expected '$2' in $1, but got: $(cat "$1")"; exit 1; }
}

# Checks that README.md shows every line that the last command printed.
expect_in_readme() {
  grep . out | while IFS= read -r line; do expect_text "$readme" "$line"; done
}

example=$(dirname "$0")/../example
readme=$(dirname "$0")/../README.md

expect_exit 0 "$PROGRAM" plan "$example" --budget 20000000000
expect_in_readme

expect_exit 0 "$PROGRAM" exposure "$example"
expect_text out 'Whole valley'

expect_exit 0 "$PROGRAM" rank "$example"
expect_text out 'Clean stove'

expect_exit 0 "$PROGRAM" plan "$example" --budget 100000000000
expect_text out 'Left over: 400,000 ₮'

expect_exit 0 "$PROGRAM" plan "$example-limits" --budget 200000000000 --by limit --csv
expect_text out 'sub,kW,20000.000000,20000.000000,0.000000,'
expect_text out 'Clean stove,units,60000,60000,0,'

expect_exit 2 "$PROGRAM" exposure missing
expect_text err 'no such file or folder'

if [ -w /dev/full ]; then
  expect_exit 3 sh -c '"$0" exposure "$1" > /dev/full' "$PROGRAM" "$example"
  expect_text err 'the output is incomplete'
fi

expect_exit 0 "$PROGRAM" --help
expect_text out usage
