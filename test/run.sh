#!/bin/sh
# Tests the output and exit codes of the built program, $PROGRAM. It runs in an empty folder.
set -eu

# Runs a command, saves what it prints in the files out and err, and checks its exit code.
expect_exit() {
  expected_code=$1
  shift
  code=0
  "$@" > out 2> err || code=$?
  if [ "$code" != "$expected_code" ]; then
    echo "$*: expected exit code $expected_code, but got $code: $(cat err)"
    exit 1
  fi
}

expect_text() {
  grep -qF -- "$2" "$1" || { echo "expected '$2' in $1, but got: $(cat "$1")"; exit 1; }
}

printf 'channels a\ncue up fade 1\na @ 100%%\n' > cues
printf '0 go up\n' > timeline
printf 'frame,seconds,a\n0,0.000,0\n1,0.500,32767\n2,1.000,65535\n' > expected
expect_exit 0 "$PROGRAM" cues timeline --fps 2
diff expected out

expect_exit 1 "$PROGRAM" timeline cues
expect_text err 'timeline:1: expected'

expect_exit 2 "$PROGRAM" cues missing
expect_text err 'no such file or folder'

expect_exit 0 "$PROGRAM" --help
expect_text out usage

# Only some systems have a device that's always full.
if [ -c /dev/full ]; then
  expect_exit 3 sh -c '"$0" cues timeline > /dev/full' "$PROGRAM"
  expect_text err 'the output is incomplete'

  expect_exit 3 sh -c '"$0" --help > /dev/full' "$PROGRAM"
  expect_text err 'the output is incomplete'
fi
