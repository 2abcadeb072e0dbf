#!/bin/sh
# Runs each command of $PROGRAM on half a million files, as many short series and as one long one.
set -eu

printf 'model,calendar\nA,360_day\n' > calendars.csv

# 2,500 series, each with a file for each of 100 years, in two revisions.
awk 'BEGIN {
  for (year = 1900; year < 2000; year++) for (n = 0; n < 2500; n++) for (revision = 1; revision <= 2; revision++)
    printf "CMIP6/CMIP/Institute/A/historical/r%di1p1f1/day/tas/gn/v2019010%d/tas_day_A_historical_r%di1p1f1_gn_%d0101-%d1230.nc\n", n, revision, n, year, year
}' > wide
"$PROGRAM" check -c calendars.csv wide > out
test "$(tail -n 1 out)" = '2,500 series, 500,000 usable files, 0 problems'
test "$(grep -c '^replaced' out)" = 250000
"$PROGRAM" pick -c calendars.csv --from 1900 --to 1999 wide > out
test "$(grep -c ',360,0,359,.*/v20190102/' out)" = 250000

# A need for each year.
awk 'BEGIN {
  print "experiment,table,variable,from,to"
  for (year = 1900; year < 2000; year++) print "historical,day,tas," year "," year
}' > needs.csv
"$PROGRAM" ensemble -c calendars.csv --needs needs.csv wide > ensemble
test "$(sort ensemble | cksum)" = "$(sort out | cksum)"

# One series, with a file for each day of 1,400 years, in an order that isn't that of time.
awk 'BEGIN {
  for (day = 1; day <= 30; day++) for (month = 1; month <= 12; month++) for (year = 1; year <= 1400; year++)
    printf "v1/tas_day_A_piControl_r1_gn_%04d%02d%02d-%04d%02d%02d.nc\n", year, month, day, year, month, day
}' > long
test "$("$PROGRAM" check -c calendars.csv long)" = '1 series, 504,000 usable files, 0 problems'
"$PROGRAM" pick -c calendars.csv --from 0001 --to 1400 long > out
test "$(grep -c ',read,' out)" = 504000
printf 'experiment,table,variable,from,to\npiControl,day,tas,0001,1400\n' > needs.csv
"$PROGRAM" ensemble -c calendars.csv --needs needs.csv long | cmp - out

# 250,000 members, of which every other one lacks a variable.
awk 'BEGIN {
  for (n = 250000; n > 0; n--) {
    printf "v1/tas_Amon_A_historical_r%di1p1f1_gn_200001-200012.nc\n", n
    printf "v1/%s_Amon_A_historical_r%di1p1f1_gn_200001-200012.nc\n", n % 2 ? "pr" : "psl", n
  }
}' > many
printf 'experiment,table,variable,from,to\nhistorical,Amon,tas,2000,2000\nhistorical,Amon,pr,2000,2000\n' > needs.csv
"$PROGRAM" ensemble -c calendars.csv --needs needs.csv --members 100000 many > out 2> err
test "$(grep -c ',read,' out)" = 200000
test "$(tail -n 1 out | cut -d , -f 3)" = r199999i1p1f1
test "$(grep -c "^passed over: .* pr isn't listed" err)" = 125000

# 2,000 series of 100 years, each at two data nodes, and every other year on the disk.
awk 'BEGIN {
  for (year = 1900; year < 2000; year++) for (n = 0; n < 2000; n++) {
    name = sprintf("v1/tas_day_A_historical_r%di1p1f1_gn_%d0101-%d1230.nc", n, year, year)
    print "https://far/" name
    print "https://near/" name
    if (year % 2) print "/data/" name
  }
}' > copies
prefer='--prefer /data/ --prefer https://near/'
test "$("$PROGRAM" check -c calendars.csv $prefer copies)" = '2,000 series, 500,000 usable files, 0 problems'
"$PROGRAM" pick -c calendars.csv $prefer --from 1900 --to 1999 copies > out
test "$(grep -c ',/data/' out)" = 100000
test "$(grep -c ',https://near/' out)" = 100000
printf 'experiment,table,variable,from,to\nhistorical,day,tas,1900,1999\n' > needs.csv
"$PROGRAM" ensemble -c calendars.csv $prefer --needs needs.csv copies > ensemble
test "$(sort ensemble | cksum)" = "$(sort out | cksum)"
