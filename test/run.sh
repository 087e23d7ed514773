#!/bin/sh
# Tests the output and exit codes of the built program, $PROGRAM. It runs in an empty folder.
set -eu

# Runs a command, saves what it prints in the files out and err, and checks its exit code.
expect_exit() {
  expected_code=$1
  shift
  code=0
  "$@" > out 2> err || code=$?
  if [ "$code" != "$expected_code" ]; then
    echo "$*: expected exit code $expected_code, but got $code: $(cat err)"
    exit 1
  fi
}

expect_text() {
  grep -qF -- "$2" "$1" || { echo "expected '$2' in $1, but got: $(cat "$1")"; exit 1; }
}

printf 'name,malt,smoke,rose\nAssam,8,0,0\nLapsang,0,8,0\n' > stock.csv
printf 'name,malt,smoke,rose\nCaravan,6,2,1\n' > lost.csv
expect_exit 0 "$PROGRAM" find stock.csv lost.csv
expect_text out '75.0%  75.00 g  Assam'
expect_text out 'rose  0.00  wanted 1.00'

expect_exit 2 "$PROGRAM" find stock.csv missing
expect_text err 'no such file or folder'

expect_exit 0 "$PROGRAM" --help
expect_text out usage
