#!/bin/sh
# Tests the output and exit codes of the built program, $PROGRAM. It runs in an empty folder.
set -e
set -u

# Runs a command, saves what it prints in the files out and err, and checks its exit code.
expect_exit() {
  expected_code=$1
  shift
  code=0
  "$@" > out 2> err || code=$?
  if [ "$code" != "$expected_code" ]; then
    echo "$*: expected exit code $expected_code, but got $code: $(cat err)"
    exit 1
  fi
}

expect_text() {
  grep -qF -- "$2" "$1" || { echo "expected '$2' in $1, but got: $(cat "$1")"; exit 1; }
}

expect_exit 0 "$PROGRAM" sample shift -o shift.stripes
expect_text shift.stripes STRIPES
expect_exit 2 "$PROGRAM" sample shift -o shift.stripes

expect_exit 0 "$PROGRAM" sample patterns -o patterns.csv
expect_exit 0 "$PROGRAM" report shift.stripes -p patterns.csv
expect_text out '1440.000 billed + 129.000 repeated = 1569.000 sprayed'

expect_exit 0 "$PROGRAM" sample plan -o plan.csv
expect_exit 0 "$PROGRAM" check shift.stripes -p patterns.csv --plan plan.csv
expect_text out '1440.000 as planned + 0.000 wrong type + 0.000 unplanned = 1440.000 billed'

# A log that's cut short gives no bill.
head -c 500 shift.stripes > cut.stripes
expect_exit 1 "$PROGRAM" report cut.stripes -p patterns.csv
expect_text err 'the checksum is wrong'
[ ! -s out ]

# The longest road that the format allows has 357,834 dashes, and each is painted twice.
expect_exit 0 "$PROGRAM" sample highway --km 4294 -o highway.stripes
expect_exit 0 "$PROGRAM" report highway.stripes -p patterns.csv
expect_text out '9661502.000 billed + 1073502.000 repeated = 10735004.000 sprayed'
expect_text out 'Gaps that need another pass: none'
expect_exit 0 "$PROGRAM" report highway.stripes -p patterns.csv --by-job
expect_text out 'Restriping  white   solid   8588000.000        0.000'
expect_text out 'Restriping  yellow  broken  1073502.000  1073502.000'
expect_exit 0 "$PROGRAM" sprays highway.stripes
[ "$(grep -c ' center ' out)" = 715668 ]

# Each of these 100,000 rows holds three of its dashes, and every other row is of the wrong type.
awk 'BEGIN {
  print "road,line,type,from_m,to_m"
  for (row = 99999; row >= 0; row--)
    printf "Highway 1,center,%s,%d,%d\n", row % 2 ? "solid" : "broken", row * 36, row * 36 + 30
}' > highway.csv
expect_exit 0 "$PROGRAM" check highway.stripes -p patterns.csv --plan highway.csv
expect_text out '450000.000 as planned + 450000.000 wrong type + 8761502.000 unplanned = 9661502.000'
expect_text out 'Gaps that need another pass: none'

expect_exit 0 "$PROGRAM" --help
expect_text out usage
