#!/bin/sh
# Tests the output and exit codes of the built program, $PROGRAM. It runs in an empty folder.
set -e

# Runs a command, saves what it prints in the files out and err, and checks its exit code.
expect_exit() {
  expected_code=$1
  shift
  code=0
  "$@" > out 2> err || code=$?
  if [ "$code" != "$expected_code" ]; then
    echo "$*: expected exit code $expected_code, but got $code: $(cat err)"
    exit 1
  fi
}

expect_text() {
  grep -qF -- "$2" "$1" || { echo "expected '$2' in $1, but got: $(cat "$1")"; exit 1; }
}

printf 'x = 0.142857142857142857142\n1\n' > seventh
expect_exit 0 "$PROGRAM" linear seventh
expect_text out '7*x - 1 = 0'

printf '3.14159265358979323846\n2.71828182845904523536\n' > unrelated
expect_exit 1 "$PROGRAM" linear < unrelated
expect_text out 'not proof'

expect_exit 2 "$PROGRAM" linear missing
expect_text err 'no such file or folder'

expect_exit 0 "$PROGRAM" --help
expect_text out usage

# These are all the kinds of output that there are.
for arguments in 'linear seventh' 'linear unrelated' 'polynomial seventh' 'identify seventh' \
  --help -h help 'help linear' 'linear --help' 'polynomial -h'; do
  code=0
  "$PROGRAM" $arguments > /dev/full 2> err || code=$?
  [ "$code" = 3 ] || { echo "$arguments to a full disk: expected 3, but got $code"; exit 1; }
  expect_text err 'the output is incomplete'
done
