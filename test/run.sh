#!/bin/sh
# Tests the output and exit codes of the built program, $PROGRAM. It runs in an empty folder.
set -eu

# Runs a command, saves what it prints in the files out and err, and checks its exit code.
expect_exit() {
  expected_code=$1
  shift
  code=0
  "$@" > out 2> err || code=$?
  if [ "$code" != "$expected_code" ]; then
    echo "$*: expected exit code $expected_code, but got $code: $(cat err)"
    exit 1
  fi
}

expect_text() {
  grep -qF -- "$2" "$1" || { echo "expected '$2' in $1, but got: $(cat "$1")"; exit 1; }
}

printf '[00:05] CAPT: flaps fifteen\n' > ann
printf '[00:05] CAPT: flaps fifty\n' > bob
printf '[00:05] CAPT: (flaps\n' > bad

expect_exit 0 "$PROGRAM" ann bob
expect_text out '[00:05] CAPT: flaps {fifteen|fifty}'

expect_exit 1 "$PROGRAM" ann bad
expect_text err 'bad:1:15:'

expect_exit 2 "$PROGRAM" ann missing
expect_text err 'no such file or folder'

ln -s ann link
expect_exit 2 "$PROGRAM" ann link
expect_text err 'the same file'

expect_exit 0 "$PROGRAM" --help
expect_text out usage

if [ -w /dev/full ]; then
  expect_exit 3 sh -c '"$PROGRAM" ann bob > /dev/full'
  expect_text err 'the output is incomplete'
fi
