#!/bin/sh
# Tests the output and exit codes of the built program, $PROGRAM. It runs in an empty folder.
set -eu

# Runs a command, saves what it prints in the files out and err, and checks its exit code.
expect_exit() {
  expected_code=$1
  shift
  code=0
  "$@" > out 2> err || code=$?
  if [ "$code" != "$expected_code" ]; then
    echo "$*: expected exit code $expected_code, but got $code: $(cat err)"
    exit 1
  fi
}

expect_text() {
  grep -qF -- "$2" "$1" || { echo "expected '$2' in $1, but got: $(cat "$1")"; exit 1; }
}

printf 'reservoir R 50\njunction A 4 9\npipe P R A 1 2\npipe Q A R 4 2\n' > pair
expect_exit 0 "$PROGRAM" solve pair
expect_text out ' -3.0000000 '

printf 'reservoir R 50\nreservoir S 40\nvalve V R S open\n' > unsolvable
expect_exit 1 "$PROGRAM" solve unsolvable
expect_text out '10 from reservoir R to reservoir S through V'

expect_exit 2 "$PROGRAM" solve missing
expect_text err 'no such file or folder'

printf 'junction A 0 1\n' > dry
expect_exit 3 "$PROGRAM" solve dry
expect_text out 'cut off from every reservoir'

expect_exit 4 sh -c '"$0" solve pair > /dev/full' "$PROGRAM"
expect_text err 'the output is incomplete'

expect_exit 0 "$PROGRAM" --help
expect_text out usage
expect_text out '--flow-places N'
