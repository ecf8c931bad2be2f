#!/bin/sh
# Tests the exit codes of the built program, $PROGRAM. It runs in an empty folder.
set -eu

# Runs a command, saves what it prints in the files out and err, and checks its exit code.
expect_exit() {
  expected_code=$1
  shift
  code=0
  "$@" > out 2> err || code=$?
  if [ "$code" != "$expected_code" ]; then
    echo "$*: expected exit code $expected_code, but got $code: $(cat err)"
    exit 1
  fi
}

expect_text() {
  grep -qF -- "$2" "$1" || { echo "expected '$2' in $1, but got: $(cat "$1")"; exit 1; }
}

expect_exit 2 "$PROGRAM" 1 1.01
expect_text err 'too close together'
test ! -e harp.wav

expect_exit 0 "$PROGRAM" 0.5 1.2:4
test "$(wc -c < harp.wav)" -eq $((44 + 4 * 96000))

expect_exit 1 "$PROGRAM" -o missing/a.wav

# If the report can't be written, the sound is still saved.
expect_exit 101 sh -c '"$PROGRAM" -s 0.5 -o unreported.wav > /dev/full'
test "$(wc -c < unreported.wav)" -eq $((44 + 48000))

expect_exit 0 "$PROGRAM" -o /dev/null
expect_text out 'The lowest frequency'
expect_exit 1 "$PROGRAM" -o /dev/zero

expect_exit 0 "$PROGRAM" --help
expect_text out usage
