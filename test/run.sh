#!/bin/sh
# Tests the output and exit codes of the built program, $PROGRAM. It runs in an empty folder.
set -eu

# Runs a command, saves what it prints in the files out and err, and checks its exit code.
expect_exit() {
  expected_code=$1
  shift
  code=0
  "$@" > out 2> err || code=$?
  if [ "$code" != "$expected_code" ]; then
    echo "$*: expected exit code $expected_code, but got $code: $(cat err)"
    exit 1
  fi
}

expect_text() {
  grep -qF -- "$2" "$1" || { echo "expected '$2' in $1, but got: $(cat "$1")"; exit 1; }
}

printf 'P1 3 2 110 001' > steps.pbm
expect_exit 0 "$PROGRAM" steps.pbm --width 300 --length 2000 --dead 3,17,40-45
expect_text out 'dots landed in place: 300,000'
expect_text out 'result: perfect'

expect_exit 1 "$PROGRAM" steps.pbm --width 300 --length 2000 --clogged 17
expect_text out 'result: spoiled'

expect_exit 4 "$PROGRAM" steps.pbm --dead 7,70,133,196
expect_text err 'row 40 has no healthy nozzle'

expect_exit 2 "$PROGRAM" missing
expect_text err 'no such file or folder'

expect_exit 0 "$PROGRAM" --help
expect_text out usage
