#!/bin/sh
# Tests the output and exit codes of the built program, $PROGRAM. It runs in an empty folder.
set -eu

# Runs a command, saves what it prints in the files out and err, and checks its exit code.
expect_exit() {
  expected_code=$1
  shift
  code=0
  "$@" > out 2> err || code=$?
  if [ "$code" != "$expected_code" ]; then
    echo "$*: expected exit code $expected_code, but got $code: $(cat err)"
    exit 1
  fi
}

expect_text() {
  grep -qF -- "$2" "$1" || { echo "expected '$2' in $1, but got: $(cat "$1")"; exit 1; }
}

printf 'P1 3 2 110 001' > steps.pbm
expect_exit 0 "$PROGRAM" steps.pbm --width 300 --length 2000 --dead 3,17,40-45
expect_text out 'dots landed in place: 300,000'
expect_text out 'result: perfect'

expect_exit 1 "$PROGRAM" steps.pbm --width 300 --length 2000 --clogged 17
expect_text out 'result: spoiled'

expect_exit 4 "$PROGRAM" steps.pbm --dead 7,70,133,196
expect_text err 'row 40 has no healthy nozzle'

expect_exit 2 "$PROGRAM" missing
expect_text err 'no such file or folder'

# A pattern can be piped in, and the bits that pad a P4 file's rows aren't dots.
printf 'P4\n# padded\n5 2\nwA' | expect_exit 0 "$PROGRAM" /dev/stdin --width 12 --length 3
diff - out <<REPORT
roll: 12 dots wide, 3 long
passes: 20
dots in the pattern: 17
dots landed in place: 17
dots missing: 0
stray dots: 0
drops on top of another: 0
drops off the paper: 0
dead nozzle firings: 0
result: perfect
REPORT

# A save keeps a file's mode, follows a link, and leaves nothing behind when it fails.
mkdir saves
echo old > saves/roll.pbm
chmod 640 saves/roll.pbm
expect_exit 0 "$PROGRAM" steps.pbm --length 3000 --out saves/roll.pbm
test -n "$(find saves/roll.pbm -perm 640)"
ln -s linked.pbm saves/link
expect_exit 0 "$PROGRAM" steps.pbm --length 3000 --out saves/link
test -L saves/link
(ulimit -f 1000 && expect_exit 3 "$PROGRAM" steps.pbm --length 4000 --out saves/roll.pbm)
cmp saves/roll.pbm saves/linked.pbm
test "$(ls -A saves | wc -l)" -eq 3
expect_exit 0 "$PROGRAM" steps.pbm --length 3000 --out /dev/null

# Ctrl-C ends a save that would take hours, and leaves nothing behind.
mkdir stopped
expect_exit 130 timeout --preserve-status -s INT -k 20 1 \
  "$PROGRAM" steps.pbm --width 1 --length 100000000000 --clogged 0-251 --out stopped/roll.pbm
test -z "$(ls -A stopped)" || { echo "Ctrl-C left $(ls -A stopped)"; exit 1; }

expect_exit 0 "$PROGRAM" --help
expect_text out usage
expect_text out '--weak LIST'
