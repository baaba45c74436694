#!/bin/sh
# Tests the output and exit codes of the built program, $PROGRAM. It runs in an empty folder.
set -eu
here=$(dirname "$0")

# Runs a command, saves what it prints in the files out and err, and checks its exit code.
expect_exit() {
  expected_code=$1
  shift
  code=0
  "$@" > out 2> err || code=$?
  if [ "$code" != "$expected_code" ]; then
    echo "$*: expected exit code $expected_code, but got $code: $(cat err)"
    exit 1
  fi
}

expect_text() {
  grep -qF -- "$2" "$1" || { echo "expected '$2' in $1, but got: $(cat "$1")"; exit 1; }
}

expect_exit 0 "$PROGRAM" "$here/sample.log"
diff "$here/sample.out" out

# The picture in a report is the repaired code.
expect_exit 0 "$PROGRAM" < "$here/sample.out"
expect_text out "$(grep payload "$here/sample.out")"
expect_text out 'repaired: nothing'

expect_exit 0 "$PROGRAM" --payment "$here/logs/payment_in_json.log"
diff "$here/logs/payment_in_json.out" out
expect_exit 4 "$PROGRAM" --payment "$here/sample.log"

expect_exit 0 "$PROGRAM" --brief "$here/logs/brief_two.log"
diff "$here/logs/brief_two.out" out

expect_exit 1 "$PROGRAM" < /dev/null
expect_exit 2 "$PROGRAM" missing
expect_text err 'no such file or folder'
