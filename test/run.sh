#!/bin/sh
# Tests the output and exit codes of the built program, $PROGRAM. It runs in an empty folder.
set -e

# Runs a command, saves what it prints in the files out and err, and checks its exit code.
expect_exit() {
  expected_code=$1
  shift
  code=0
  "$@" > out 2> err || code=$?
  if [ "$code" != "$expected_code" ]; then
    echo "$*: expected exit code $expected_code, but got $code: $(cat err)"
    exit 1
  fi
}

expect_text() {
  grep -qF -- "$2" "$1" || { echo "expected '$2' in $1, but got: $(cat "$1")"; exit 1; }
}

expect_exit 0 "$PROGRAM" create door.tab --slots 5
expect_exit 0 "$PROGRAM" show door.tab
[ ! -s out ]

expect_exit 2 "$PROGRAM" show missing
expect_text err 'no such file or folder'

head -c 50 door.tab > cut.tab
expect_exit 2 "$PROGRAM" tidy cut.tab
expect_text err "its size doesn't match its header"

# Reading this would wait forever.
mkfifo pipe
expect_exit 2 "$PROGRAM" show pipe
expect_text err "it isn't a door's table"

expect_exit 0 "$PROGRAM" --help
expect_text out usage
