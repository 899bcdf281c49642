#!/bin/sh
# Tests the output and exit codes of the built program, $PROGRAM. It runs in an empty folder.
set -eu

# Runs a command, saves what it prints in the files out and err, and checks its exit code.
expect_exit() {
  expected_code=$1
  shift
  code=0
  "$@" > out 2> err || code=$?
  if [ "$code" != "$expected_code" ]; then
    echo "$*: expected exit code $expected_code, but got $code: $(cat err)"
    exit 1
  fi
}

expect_text() {
  grep -qF -- "$2" "$1" || { echo "expected '$2' in $1, but got: $(cat "$1")"; exit 1; }
}

printf 'kind,name\nsoil,clay\ncrop,canola\nproduct,Lingerol\n' > names.csv
printf 'field,soil\nCreek,clay\n' > fields.csv
printf 'date,from,to\n' > changes.csv
printf 'product,crop,soil,months,rain_mm\nLingerol,canola,any,9,30\n' > labels.csv
printf 'date,field,product\n2026-06-11,Creek,Lingerol\n' > treatments.csv
printf 'date,mm\n2026-06-10,80\n2026-07-01,12.5\n' > rain.csv
printf 'date,field,crop\n2027-04-20,Creek,canola\n' > plan.csv
expect_exit 1 "$PROGRAM" .
expect_text out 'canola in Creek: needs 17.5 mm more rain'

printf '2026-08-01,17.5\n' >> rain.csv
expect_exit 0 "$PROGRAM" .
expect_text out '1 sowing checked: 0 risky, 1 ok.'

if [ -w /dev/full ]; then
  expect_exit 3 sh -c '"$PROGRAM" . > /dev/full'
  expect_text err 'the output is incomplete'
fi

expect_exit 2 "$PROGRAM" missing
expect_text err 'no such file or folder'

expect_exit 0 "$PROGRAM" --help
expect_text out usage
