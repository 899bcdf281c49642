#!/bin/sh
# Runs the built program, $PROGRAM, on more than any one farm would have: 500 fields that are joined
# and split again for 30 years, 60,000 treatments, and a century of daily rain.
set -eu

awk 'BEGIN {
  print "kind,name\nsoil,clay;sand\ncrop,canola;lentils;oats;wheat" > "names.csv"
  print "product,crop,soil,months,rain_mm" > "labels.csv"
  for (product = 0; product < 40; product++) {
    print "product,P" product > "names.csv"
    print "P" product ",canola;lentils,any,6,100" > "labels.csv"
    print "P" product ",canola,sand,12,200" > "labels.csv"
    print "P" product ",other,any,0,0" > "labels.csv"
  }

  print "date,mm" > "rain.csv"
  for (year = 1927; year <= 2026; year++)
    for (month = 1; month <= 12; month++)
      for (day = 1; day <= 28; day++) printf "%d-%02d-%02d,1\n", year, month, day > "rain.csv"

  print "field,soil" > "fields.csv"
  print "date,from,to" > "changes.csv"
  print "date,field,product" > "treatments.csv"
  print "date,field,crop" > "plan.csv"
  for (pair = 0; pair < 250; pair++) {
    printf "A%d,clay\nB%d,sand\nJ%d,\n", pair, pair, pair > "fields.csv"
    printf "2027-05-01,A%d,canola\n2027-05-01,B%d,lentils\n", pair, pair > "plan.csv"
    for (year = 1997; year <= 2026; year++) {
      if (year % 3 == 0) {
        printf "%d-01-01,A%d;B%d,J%d\n", year, pair, pair, pair > "changes.csv"
        printf "%d-02-01,J%d,A%d;B%d\n", year, pair, pair, pair > "changes.csv"
      }
      for (month = 4; month <= 7; month++) {
        printf "%d-%02d-01,A%d,P%d\n", year, month, pair, (year + month) % 40 > "treatments.csv"
        printf "%d-%02d-01,B%d,P%d\n", year, month, pair, (year * month) % 40 > "treatments.csv"
      }
    }
  }
}'

code=0
"$PROGRAM" . > out || code=$?
test "$code" = 1
test "$(tail -n 1 out)" = '500 sowings checked: 250 risky, 250 ok.'

# The last treatment was on 1 July 2026, and 167 mm fell after it.
test "$(grep -c '^RISKY .* canola in A[0-9]*: needs 61 more days and 33 mm more rain$' out)" = 250

# The same rain, read once a week. The total for 1 to 7 July no longer counts, which loses 6 mm.
mkdir weekly
cp ./*.csv weekly
awk -F '[-,]' 'NR == 1 { print "date,mm,days"; next }
  { print $1 "-" $2 "-" $3 ($3 % 7 == 0 ? ",7,7" : ",,") }' rain.csv > weekly/rain.csv
code=0
"$PROGRAM" weekly > out || code=$?
test "$code" = 1
test "$(grep -c '^RISKY .* canola in A[0-9]*: needs 61 more days and 39 mm more rain$' out)" = 250

# Advice for 500 risky sowings, with 44 crops and 520 label rows. It should take several seconds.
mkdir advice
cp ./*.csv advice
sed 's/lentils$/canola/' plan.csv > advice/plan.csv
sed 's/,12,200$/,12,400/' labels.csv > advice/labels.csv
awk 'BEGIN {
  for (crop = 1; crop <= 40; crop++) print "crop,C" crop >> "advice/names.csv"
  for (product = 0; product < 40; product++)
    for (crop = 1; crop <= 10; crop++)
      printf "P%d,C%d;C%d,any,%d,0\n", product, crop, crop + 10, crop + 8 >> "advice/labels.csv"
}'

code=0
timeout 50 "$PROGRAM" --advice advice > out || code=$?
test "$code" = 1 || { echo "advice: exit code $code, where 124 means too slow"; exit 1; }
test "$(tail -n 1 out)" = \
  'The outlook fills the days from 2026-12-29 with the rain of 99 past years, 2,896 readings missing.'

# The other 233 mm would have fallen by 9 September, or a day later in each of the 25 leap years.
test "$(grep -c '^  outlook: ' out)" = 1500
for share in '2027-05-01 in 0' '2027-09-10 in 74' '2027-09-11 in 99'; do
  test "$(grep -c "^  outlook: the wait would be over by $share of 99 past years$" out)" = 500
done

# Ten months have passed, which is enough for C2 but not for C3.
crops="lentils; oats; wheat; C1; C2; C11; C12$(printf '; C%d' $(seq 21 40))"
test "$(grep -c "^  could sow instead: $crops$" out)" = 500

# With no changes, and a plan that's older than every treatment, each one is shown as not counted.
echo date,from,to > changes.csv
grep -v '^J' fields.csv > edited && mv edited fields.csv
sed 's/^2027/1996/' plan.csv > edited && mv edited plan.csv
"$PROGRAM" . > out
test "$(tail -n 1 out)" = '500 sowings checked: 0 risky, 500 ok.'
test "$(grep -c '^  not counted: ' out)" = 60000
