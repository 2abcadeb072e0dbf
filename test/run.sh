#!/bin/sh
# Tests the output and exit codes of the built program, $PROGRAM. It runs in an empty folder.
set -eu

# Runs a command, saves what it prints in the files out and err, and checks its exit code.
expect_exit() {
  expected_code=$1
  shift
  code=0
  "$@" > out 2> err || code=$?
  if [ "$code" != "$expected_code" ]; then
    echo "$*: expected exit code $expected_code, but got $code: $(cat err)"
    exit 1
  fi
}

expect_text() {
  grep -qF -- "$2" "$1" || { echo "expected '$2' in $1, but got: $(cat "$1")"; exit 1; }
}

printf 'model,calendar\nA,standard\nB,360_day\n' > calendars.csv
echo v1/tas_day_A_historical_r1i1p1f1_gn_20000101-20000229.nc > listing
echo v1/tas_day_B_historical_r1i1p1f1_gn_20000101-20000230.nc >> listing
expect_exit 0 "$PROGRAM" check --calendars calendars.csv listing
expect_text out '2 series, 2 usable files, 0 problems'

echo v1/pr_day_A_historical_r1i1p1f1_gn_19000101-19000229.nc >> listing
expect_exit 1 "$PROGRAM" check --calendars calendars.csv - < listing
expect_text out "1900-02-29 isn't in the real calendar"

expect_exit 2 "$PROGRAM" check --calendars calendars.csv missing
expect_text err 'no such file or folder'

expect_exit 0 "$PROGRAM" --help
expect_text out usage
