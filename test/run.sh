#!/bin/sh
# Tests the output and exit codes of the built program, $PROGRAM. It runs in an empty folder.
set -eu

# Runs a command, saves what it prints in the files out and err, and checks its exit code.
expect_exit() {
  expected_code=$1
  shift
  code=0
  "$@" > out 2> err || code=$?
  if [ "$code" != "$expected_code" ]; then
    echo "$*: expected exit code $expected_code, but got $code: $(cat err)"
    exit 1
  fi
}

expect_text() {
  grep -qF -- "$2" "$1" || { echo "expected '$2' in $1, but got: $(cat "$1")"; exit 1; }
}

printf 'gift,arrived\nquilt,2020-01-02\n' > parcels.csv
printf 'from\nGran\n' > promises.csv
expect_exit 0 "$PROGRAM" parcels.csv promises.csv
expect_text out 'Gran: quilt (row 2), deduced'

expect_exit 1 "$PROGRAM" promises.csv parcels.csv
expect_text err 'no column called "gift"'

printf 'gift,arrived\nquilt,9027-01-02\n' > future.csv
expect_exit 1 "$PROGRAM" future.csv promises.csv
expect_text err 'future.csv, row 2: the arrival on 9027-01-02 is after today'

expect_exit 2 "$PROGRAM" missing promises.csv
expect_text err 'no such file or folder'

expect_exit 0 "$PROGRAM" --help
expect_text out usage
expect_text out --by-guest
expect_text out '--slack DAYS'
expect_text out '"thanked" has the names'

# Runs the program with its output on descriptor 4, where it can't be written.
expect_lost_report() {
  expect_exit 3 sh -c '"$PROGRAM" parcels.csv promises.csv >&4'
  expect_text err 'who-sent: the report is incomplete'
}

# A pipe whose reader has gone.
mkfifo pipe
exec 3<> pipe 4> pipe 3<&-
expect_lost_report

# A full disk, on systems that have this device.
if [ -c /dev/full ]; then
  exec 4> /dev/full
  expect_lost_report
  expect_text err 'the disk is full'
fi
