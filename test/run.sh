#!/bin/sh
# Tests the output and exit codes of the built program, $PROGRAM. It runs in an empty folder.
set -eu

# Runs a command, saves what it prints in the files out and err, and checks its exit code.
expect_exit() {
  expected_code=$1
  shift
  code=0
  "$@" > out 2> err || code=$?
  if [ "$code" != "$expected_code" ]; then
    echo "$*: expected exit code $expected_code, but got $code: $(cat err)"
    exit 1
  fi
}

expect_text() {
  grep -qF -- "$2" "$1" || { echo "expected '$2' in $1, but got: $(cat "$1")"; exit 1; }
}

printf 'model,calendar\nA,standard\nB,360_day\n' > calendars.csv
echo v1/tas_day_A_historical_r1i1p1f1_gn_20000101-20000229.nc > listing
echo v1/tas_day_B_historical_r1i1p1f1_gn_20000101-20000230.nc >> listing
expect_exit 0 "$PROGRAM" check --calendars calendars.csv listing
expect_text out '2 series, 2 usable files, 0 problems'

echo v1/pr_day_A_historical_r1i1p1f1_gn_19000101-19000229.nc >> listing
expect_exit 1 "$PROGRAM" check --calendars calendars.csv - < listing
expect_text out "1900-02-29 isn't in the real calendar"

expect_exit 2 "$PROGRAM" check --calendars calendars.csv missing
expect_text err 'no such file or folder'

expect_exit 2 "$PROGRAM" check --calendars calendars.csv --prefer /data/ --prefer '' listing
expect_text err --prefer
test ! -s out

expect_exit 0 "$PROGRAM" --help
expect_text out usage

# Lost output is never taken for an answer, whether or not the listing has a problem.
onto_full_disk() { "$@" > /dev/full; }
with_output_closed() { "$@" >&-; }

head -n 2 listing > sound
printf 'experiment,table,variable,from,to\nhistorical,day,tas,2000-01,2000-02\n' > needs.csv
for lose_output in onto_full_disk with_output_closed; do
  for input in sound listing; do
    for command in check 'pick --from 2000-01 --to 2000-02' 'ensemble --needs needs.csv'; do
      expect_exit 3 $lose_output "$PROGRAM" $command --calendars calendars.csv $input
      expect_text err 'modelcal: the output is incomplete'
    done
  done
done

# A reader that stops early ends the command as it would any other. The rows outgrow a pipe's buffer.
awk 'BEGIN { for (n = 0; n < 20000; n++) print "v1/tas_Amon_A_historical_r" n "_gn_200001-200012.nc" }' > many
exit_code_before_head() {
  { env "$1" "$PROGRAM" pick --from 2000 --to 2000 --calendars calendars.csv many 2> err || echo $? >&3; } | head -n 1 > out
} 3>&1

test "$(exit_code_before_head --default-signal=PIPE)" = 141
test "$(exit_code_before_head --ignore-signal=PIPE)" = 3
