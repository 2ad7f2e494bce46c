#!/bin/sh
# Tests the output and exit codes of the built program, $PROGRAM. It runs in an empty folder.
set -eu

# Runs a command, saves what it prints in the files out and err, and checks its exit code.
expect_exit() {
  expected_code=$1
  shift
  code=0
  "$@" > out 2> err || code=$?
  if [ "$code" != "$expected_code" ]; then
    echo "$*: expected exit code $expected_code, but got $code: $(cat err)"
    exit 1
  fi
}

expect_text() {
  grep -qF -- "$2" "$1" || { echo "expected '$2' in $1, but got: $(cat "$1")"; exit 1; }
}

printf 'staff = A, B, C, D\napprove: A and B\n' > rules
expect_exit 0 "$PROGRAM" rules
expect_text out 'Needed to pass       2'

expect_exit 3 sh -c '"$0" rules > /dev/full' "$PROGRAM"
expect_text err 'the output is incomplete'

echo 'approve: C and D' >> rules
expect_exit 1 "$PROGRAM" < rules
expect_text out 'No points can match these rules.'

expect_exit 1 "$PROGRAM" --safe rules
expect_text out 'C, D (line 3): add A'

expect_exit 2 "$PROGRAM" missing
expect_text err 'no such file or folder'

expect_exit 2 "$PROGRAM" --unknown

expect_exit 0 "$PROGRAM" --help
expect_text out usage
expect_text out --safe
expect_text out 'put the most used "approve:" line first'
expect_text out 'With --total N, every test needs N to pass'
expect_text out 'the best safe points out of N'
