#!/bin/sh
# Tests the output and exit codes of the built program, $PROGRAM. It runs in an empty folder.
set -eu

# Runs a command, saves what it prints in the files out and err, and checks its exit code.
expect_exit() {
  expected_code=$1
  shift
  code=0
  "$@" > out 2> err || code=$?
  if [ "$code" != "$expected_code" ]; then
    echo "$*: expected exit code $expected_code, but got $code: $(cat err)"
    exit 1
  fi
}

expect_text() {
  grep -qF -- "$2" "$1" || { echo "expected '$2' in $1, but got: $(cat "$1")"; exit 1; }
}

printf 'a proposes x knows b\nb proposes x knows a\n' > in
expect_exit 0 "$PROGRAM" in
expect_text out 'Core: a, b'
expect_text out 'Choice: x'

printf 'a proposes x\nb proposes x\n' > apart
expect_exit 1 "$PROGRAM" apart
expect_text err '2 separate cores: {a} and {b}'

expect_exit 2 "$PROGRAM" missing
expect_text err 'no such file or folder'

if [ -w /dev/full ]; then
  expect_exit 3 sh -c '"$PROGRAM" in > /dev/full'
  expect_text err 'the output is incomplete'
fi

expect_exit 0 "$PROGRAM" --help
expect_text out usage
expect_text out '--without NAME'
expect_text out 'NAME proposes BASELINE [or BASELINE]... [knows NAME...]'
