#!/bin/sh
# Tests the output and exit codes of the built program, $PROGRAM. It runs in an empty folder.
set -eu

# Runs a command, saves what it prints in the files out and err, and checks its exit code.
expect_exit() {
  expected_code=$1
  shift
  code=0
  "$@" > out 2> err || code=$?
  if [ "$code" != "$expected_code" ]; then
    echo "$*: expected exit code $expected_code, but got $code: $(cat err)"
    exit 1
  fi
}

expect_text() {
  grep -qF -- "$2" "$1" || { echo "expected '$2' in $1, but got: $(cat "$1")"; exit 1; }
}

printf 'B a. A b c.' > in
printf '2\ta\n2\tb\n' > expected
expect_exit 0 "$PROGRAM" --min 2 in
diff expected out

expect_exit 1 "$PROGRAM" missing
expect_text err 'no such file or folder'

# A pipe can't be read once for each pass. Taking it for an empty file would list nothing.
mkfifo pipe
expect_exit 1 "$PROGRAM" pipe
expect_text err 'pipe'

# A refused file stops the run, even after a good one.
printf '\377\376a\000' > wide
expect_exit 1 "$PROGRAM" --min 1 in wide
expect_text err '"wide": is UTF-16'
test ! -s out

# This file has text, though its size is 0.
if [ -e /proc/version ]; then
  expect_exit 1 "$PROGRAM" --min 1 in /proc/version
  expect_text err 'changed'
  test ! -s out
fi

if [ -e /dev/full ]; then
  expect_exit 1 sh -c '"$PROGRAM" --min 2 in > /dev/full'
  expect_text err 'full'
  expect_exit 1 sh -c '"$PROGRAM" --min 2 --suggest 1 in > /dev/full'
  expect_text err 'full'
fi

expect_exit 0 "$PROGRAM" --help
expect_text out usage
