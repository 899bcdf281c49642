#!/bin/sh
# Times the built program, $PROGRAM, on farms with thousands of label rows: 80 strips that are laid
# out anew each year for 30 years, with 9,600 treatments and 80 sowings. However the labels are
# written, each run has ten seconds, and should take one or two.
set -eu

# Makes a farm with $1 products and $2 crops. Each label gives its first $3 crops a row for each
# soil, and any others fall under "other". Every crop waits 12 months, except that the first $4,
# which aren't sown, wait 6.
check_farm() {
  awk -v products="$1" -v crops="$2" -v named="$3" -v quick="$4" 'BEGIN {
    print "kind,name\nsoil,S0;S1;S2" > "names.csv"
    print "product,crop,soil,months,rain_mm" > "labels.csv"
    for (crop = 0; crop < crops; crop++) print "crop,C" crop > "names.csv"
    for (product = 0; product < products; product++) {
      print "product,P" product > "names.csv"
      for (crop = 0; crop <= named && crop < crops; crop++)
        for (soil = 0; soil < 3; soil++)
          printf "P%d,%s,S%d,%d,0\n", product, (crop < named ? "C" crop : "other"), soil,
            (crop < quick ? 6 : 12) > "labels.csv"
    }

    print "date,mm" > "rain.csv"
    print "field,soil" > "fields.csv"
    print "date,field,product" > "treatments.csv"
    print "date,field,crop" > "plan.csv"
    for (field = 0; field < 80; field++) {
      strips = strips (field ? ";" : "") "F" field
      printf "F%d,S%d\n", field, field % 3 > "fields.csv"
      printf "2027-05-01,F%d,C%d\n", field, quick + field % (crops - quick) > "plan.csv"
      for (year = 1997; year <= 2026; year++)
        for (month = 4; month <= 7; month++)
          printf "%d-%02d-01,F%d,P%d\n", year, month, field, (field + year + month) % products \
            > "treatments.csv"
    }

    print "date,from,to" > "changes.csv"
    for (year = 1997; year <= 2026; year++) print year "-01-01," strips "," strips > "changes.csv"
  }'

  for advice in '' --advice; do
    code=0
    timeout 10 "$PROGRAM" . $advice > out || code=$?
    test "$code" = 1 || { echo "farm $* $advice: exit code $code, where 124 means too slow"; exit 1; }
    test "$(grep -c '^RISKY .*: needs 61 more days$' out)" = 80
  done

  offer='no other crop passes here on that date'
  if [ "$4" -gt 0 ]; then offer="could sow instead: C0$(printf '; C%d' $(seq 1 $(($4 - 1))))"; fi
  test "$(grep -c "^  $offer$" out)" = 80
}

check_farm 40 44 44 0      # A row for each product, crop and soil, which makes 5,280.
check_farm 40 84 44 40     # Most sowings fall under "other", and 40 crops pass every treatment.
check_farm 4 440 440 400   # A few products with very long labels.
check_farm 440 4 4 2       # Many products with short ones.
