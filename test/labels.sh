#!/bin/sh
# Times the built program, $PROGRAM, on a farm with thousands of label rows: 80 strips that are laid
# out anew each year for 30 years, with 9,600 treatments and 80 sowings. Each run has ten seconds.
set -eu

awk 'BEGIN {
  print "kind,name\nsoil,S0;S1;S2" > "names.csv"
  print "product,crop,soil,months,rain_mm" > "labels.csv"
  for (crop = 0; crop < 44; crop++) print "crop,C" crop > "names.csv"
  for (product = 0; product < 40; product++) {
    print "product,P" product > "names.csv"
    for (crop = 0; crop < 44; crop++)
      for (soil = 0; soil < 3; soil++) print "P" product ",C" crop ",S" soil ",12,0" > "labels.csv"
  }

  print "date,mm" > "rain.csv"
  print "field,soil" > "fields.csv"
  print "date,field,product" > "treatments.csv"
  print "date,field,crop" > "plan.csv"
  for (field = 0; field < 80; field++) {
    strips = strips (field ? ";" : "") "F" field
    printf "F%d,S%d\n", field, field % 3 > "fields.csv"
    printf "2027-05-01,F%d,C%d\n", field, field % 44 > "plan.csv"
    for (year = 1997; year <= 2026; year++)
      for (month = 4; month <= 7; month++)
        printf "%d-%02d-01,F%d,P%d\n", year, month, field, (field + year + month) % 40 \
          > "treatments.csv"
  }

  print "date,from,to" > "changes.csv"
  for (year = 1997; year <= 2026; year++) print year "-01-01," strips "," strips > "changes.csv"
}'

for advice in '' --advice; do
  code=0
  timeout 10 "$PROGRAM" . $advice > out || code=$?
  test "$code" = 1 || { echo "$advice: exit code $code, where 124 means too slow"; exit 1; }
  test "$(grep -c '^RISKY .*: needs 61 more days$' out)" = 80
done
