#!/bin/sh
# Times the built program, $PROGRAM, on farms whose boundaries keep moving, so that each field holds
# ground from thousands of earlier ones. Each farm should take about a second.
set -eu

# Makes $1 fields in a row, and for 30 years redraws them in groups of $2, $3 times a year. Each
# redrawing starts half a group along from the last.
check_farm() {
  awk -v fields="$1" -v width="$2" -v times="$3" 'BEGIN {
    print "kind,name\nsoil,clay;sand\ncrop,canola\nproduct,Lingerol" > "names.csv"
    print "product,crop,soil,months,rain_mm" > "labels.csv"
    print "Lingerol,canola,clay,6,0\nLingerol,canola,sand,12,0" > "labels.csv"
    print "date,mm" > "rain.csv"
    print "field,soil" > "fields.csv"
    print "date,field,product" > "treatments.csv"
    print "date,field,crop" > "plan.csv"
    for (field = 0; field < fields; field++) {
      printf "F%d,%s\n", field, (field % 2 ? "clay" : "sand") > "fields.csv"
      printf "2027-05-01,F%d,canola\n", field > "plan.csv"
      for (year = 1997; year <= 2026; year++)
        for (month = 4; month <= 7; month++)
          printf "%d-%02d-01,F%d,Lingerol\n", year, month, field > "treatments.csv"
    }

    print "date,from,to" > "changes.csv"
    for (turn = 0; turn < 30 * times; turn++)
      for (first = turn % 2 * width / 2; first < fields; first += width) {
        group = "F" first
        for (at = 1; at < width; at++) group = group ";F" (first + at) % fields
        printf "%d-01-%02d,%s,%s\n", 1997 + turn / times, 1 + turn % times, group, group \
          > "changes.csv"
      }
  }'

  code=0
  timeout 30 "$PROGRAM" . > out || code=$?
  test "$code" = 1 || { echo "farm $*: exit code $code, where 124 means too slow"; exit 1; }
  test "$(grep -c '^RISKY .*: needs 61 more days$' out)" = "$1"
}

check_farm 80 80 1  # Strips that are all laid out anew each year.
check_farm 60 2 5   # Fences that move between neighbors, on one side and then the other.
check_farm 30 6 20  # A few fields with a very long history.
