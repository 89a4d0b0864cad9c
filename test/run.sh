#!/bin/sh
# Tests the output and exit codes of the built program, $PROGRAM. It runs in an empty folder.
set -e
set -u

# Runs a command, saves what it prints in the files out and err, and checks its exit code.
expect_exit() {
  expected_code=$1
  shift
  code=0
  "$@" > out 2> err || code=$?
  if [ "$code" != "$expected_code" ]; then
    echo "$*: expected exit code $expected_code, but got $code: $(cat err)"
    exit 1
  fi
}

expect_text() {
  grep -qF -- "$2" "$1" || { echo "expected '$2' in $1, but got: $(cat "$1")"; exit 1; }
}

expect_exit 0 "$PROGRAM" sample shift -o shift.stripes
expect_text shift.stripes STRIPES
expect_exit 2 "$PROGRAM" sample shift -o shift.stripes

expect_exit 0 "$PROGRAM" sample patterns -o patterns.csv
expect_exit 0 "$PROGRAM" report shift.stripes -p patterns.csv
expect_text out '1440.000 billed + 129.000 repeated = 1569.000 sprayed'

# A log that's cut short gives no bill.
head -c 500 shift.stripes > cut.stripes
expect_exit 1 "$PROGRAM" report cut.stripes -p patterns.csv
expect_text err 'the checksum is wrong'
[ ! -s out ]

# The longest road that the format allows has 357,834 dashes, and each is painted twice.
expect_exit 0 "$PROGRAM" sample highway --km 4294 -o highway.stripes
expect_exit 0 "$PROGRAM" report highway.stripes -p patterns.csv
expect_text out '9661502.000 billed + 1073502.000 repeated = 10735004.000 sprayed'
expect_text out 'Gaps that need another pass: none'
expect_exit 0 "$PROGRAM" sprays highway.stripes
[ "$(grep -c ' center ' out)" = 715668 ]

expect_exit 0 "$PROGRAM" --help
expect_text out usage
