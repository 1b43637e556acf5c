#!/bin/sh
# Tests the output and exit codes of the built program, $PROGRAM. It runs in an empty folder.
set -eu

# Runs a command, saves what it prints in the files out and err, and checks its exit code.
expect_exit() {
  expected_code=$1
  shift
  code=0
  "$@" > out 2> err || code=$?
  if [ "$code" != "$expected_code" ]; then
    echo "$*: expected exit code $expected_code, but got $code: $(cat err)"
    exit 1
  fi
}

expect_text() {
  grep -qF -- "$2" "$1" || { echo "expected '$2' in $1, but got: $(cat "$1")"; exit 1; }
}

printf '%s\n' 'c0 store x 1' 'c0 load y 0' 'c1 store y 1' 'c1 load x 0' > in
expect_exit 0 "$PROGRAM" --model queued in
expect_text out 'valid: an ordering of 4 accesses'

expect_exit 1 "$PROGRAM" --model strict < in
expect_text out 'broken: 4 accesses form a cycle'

expect_exit 2 "$PROGRAM" --model strict missing
expect_text err 'no such file or folder'

# A verdict that couldn't be written mustn't look like one that was.
if [ -w /dev/full ]; then
  expect_exit 3 sh -c '"$PROGRAM" --model queued in > /dev/full'
  expect_text err 'the output is incomplete'
fi

expect_exit 0 "$PROGRAM" --help
expect_text out usage
