#!/bin/sh
# Tests the output and exit codes of the built program, $PROGRAM. It runs in an empty folder.
set -eu

# Runs a command, saves what it prints in the files out and err, and checks its exit code.
expect_exit() {
  expected_code=$1
  shift
  code=0
  "$@" > out 2> err || code=$?
  if [ "$code" != "$expected_code" ]; then
    echo "$*: expected exit code $expected_code, but got $code: $(cat err)"
    exit 1
  fi
}

expect_text() {
  grep -qF -- "$2" "$1" || { echo "expected '$2' in $1, but got: $(cat "$1")"; exit 1; }
}

printf 'temperature,16\n60,40\n' > table
printf 'time,layer,temperature,moisture\n2026-10-01,top,60,16\n' > log

expect_exit 0 "$PROGRAM" --table table log --as-of 2026-10-11
expect_text out '25.0%'

expect_exit 1 "$PROGRAM" --table table log --as-of 2026-11-10
expect_text out SPENT

expect_exit 2 "$PROGRAM" --table table missing --as-of 2026-10-11
expect_text err 'no such file or folder'

if [ -w /dev/full ]; then
  expect_exit 3 sh -c '"$PROGRAM" --table table log --as-of 2026-10-11 > /dev/full'
fi

expect_exit 0 "$PROGRAM" --help
expect_text out usage
expect_text out '--layer NAME'
