#!/bin/sh
# Tests the output and exit codes of the built program, $PROGRAM. It runs in an empty folder.
set -eu

# Runs a command, saves what it prints in the files out and err, and checks its exit code.
expect_exit() {
  expected_code=$1
  shift
  code=0
  "$@" > out 2> err || code=$?
  if [ "$code" != "$expected_code" ]; then
    echo "$*: expected exit code $expected_code, but got $code: $(cat err)"
    exit 1
  fi
}

expect_text() {
  grep -qF -- "$2" "$1" || { echo "expected '$2' in $1, but got: $(cat "$1")"; exit 1; }
}

example=$(dirname "$0")/../example
audit() { "$PROGRAM" --contract "$example/contract" --shipments "$example/shipments.csv" "$@"; }

expect_exit 0 audit "$example"/bills/*.csv
[ "$(wc -l < out)" -eq 6 ]
expect_text out '"weight","4","15","16.00","-4.00","0.00","1.20","0.00","13.20","13.20"'
expect_text err 'Disputed                  3   58.65          18.75'

# README.md's example prints just the summary that it shows.
(cd "$example/.." && "$PROGRAM" --contract example/contract --shipments example/shipments.csv \
  example/bills/*.csv) > out 2> err
sed -n '/^```text$/,/^```$/p' "$example/../README.md" | grep -v '^```' | diff - err

expect_exit 1 audit "$example/shipments.csv"
expect_text err "line 1: there's no column named invoice"

expect_exit 2 audit missing.csv
expect_text err 'no such file or folder'

audit_to_full_disk() { audit "$@" > /dev/full; }
expect_exit 3 audit_to_full_disk "$example"/bills/*.csv
expect_text err 'the dispute list is incomplete'

audit_with_summary_to_full_disk() { audit "$@" 2> /dev/full; }
expect_exit 3 audit_with_summary_to_full_disk "$example"/bills/*.csv

expect_exit 0 "$PROGRAM" --help
expect_text out usage
