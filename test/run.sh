#!/bin/sh
# Tests the output and exit codes of the built program, $PROGRAM. It runs in an empty folder.
set -eu

# Runs a command, saves what it prints in the files out and err, and checks its exit code.
expect_exit() {
  expected_code=$1
  shift
  code=0
  "$@" > out 2> err || code=$?
  if [ "$code" != "$expected_code" ]; then
    echo "$*: expected exit code $expected_code, but got $code: $(cat err)"
    exit 1
  fi
}

expect_text() {
  grep -qF -- "$2" "$1" || { echo "expected '$2' in $1, but got: $(cat "$1")"; exit 1; }
}

printf 'role,employer,min,max,per\nCook,Inn,20,20,hour\n' > ads.csv
expect_exit 0 "$PROGRAM" ads.csv --table
expect_text out 'exactly 41,600'

expect_exit 0 "$PROGRAM" --offer 45k --out pay.svg < ads.csv
expect_text pay.svg 'Your offer: 45,000'

expect_exit 2 "$PROGRAM" --out ads.csv < ads.csv
cat ads.csv | expect_exit 2 "$PROGRAM" --out ads.csv
expect_text ads.csv 'Cook,Inn'

printf 'Cook,Inn,30,20,hour\n' >> ads.csv
expect_exit 1 "$PROGRAM" ads.csv --out pay.svg
expect_text err 'line 3: min is above max'
expect_text pay.svg 'Your offer: 45,000'

expect_exit 2 "$PROGRAM" missing
expect_text err 'no such file or folder'

expect_exit 0 "$PROGRAM" --help
expect_text out usage
