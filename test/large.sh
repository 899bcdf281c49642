#!/bin/sh
# Runs the built program, $PROGRAM, on more than any one farm would have: 500 fields that are joined
# and split again for 30 years, 60,000 treatments, and a century of daily rain.
set -eu

awk 'BEGIN {
  print "kind,name\nsoil,clay;sand\ncrop,canola;lentils;oats;wheat" > "names.csv"
  print "product,crop,soil,months,rain_mm" > "labels.csv"
  for (product = 0; product < 40; product++) {
    print "product,P" product > "names.csv"
    print "P" product ",canola;lentils,any,6,100" > "labels.csv"
    print "P" product ",canola,sand,12,200" > "labels.csv"
    print "P" product ",other,any,0,0" > "labels.csv"
  }

  print "date,mm" > "rain.csv"
  for (year = 1927; year <= 2026; year++)
    for (month = 1; month <= 12; month++)
      for (day = 1; day <= 28; day++) printf "%d-%02d-%02d,1\n", year, month, day > "rain.csv"

  print "field,soil" > "fields.csv"
  print "date,from,to" > "changes.csv"
  print "date,field,product" > "treatments.csv"
  print "date,field,crop" > "plan.csv"
  for (pair = 0; pair < 250; pair++) {
    printf "A%d,clay\nB%d,sand\nJ%d,\n", pair, pair, pair > "fields.csv"
    printf "2027-05-01,A%d,canola\n2027-05-01,B%d,lentils\n", pair, pair > "plan.csv"
    for (year = 1997; year <= 2026; year++) {
      if (year % 3 == 0) {
        printf "%d-01-01,A%d;B%d,J%d\n", year, pair, pair, pair > "changes.csv"
        printf "%d-02-01,J%d,A%d;B%d\n", year, pair, pair, pair > "changes.csv"
      }
      for (month = 4; month <= 7; month++) {
        printf "%d-%02d-01,A%d,P%d\n", year, month, pair, (year + month) % 40 > "treatments.csv"
        printf "%d-%02d-01,B%d,P%d\n", year, month, pair, (year * month) % 40 > "treatments.csv"
      }
    }
  }
}'

code=0
"$PROGRAM" . > out || code=$?
test "$code" = 1
test "$(tail -n 1 out)" = '500 sowings checked: 250 risky, 250 ok.'

# The last treatment was on 1 July 2026, and 167 mm fell after it.
test "$(grep -c '^RISKY .* canola in A[0-9]*: needs 61 more days and 33 mm more rain$' out)" = 250

# With no changes, and a plan that's older than every treatment, each one is shown as not counted.
echo date,from,to > changes.csv
grep -v '^J' fields.csv > edited && mv edited fields.csv
sed 's/^2027/1996/' plan.csv > edited && mv edited plan.csv
"$PROGRAM" . > out
test "$(tail -n 1 out)" = '500 sowings checked: 0 risky, 500 ok.'
test "$(grep -c '^  not counted: ' out)" = 60000
