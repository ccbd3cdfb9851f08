#!/bin/sh
# Tests the output and exit codes of the built program, $PROGRAM. It runs in an empty folder.
set -e

# Runs a command, saves what it prints in the files out and err, and checks its exit code.
expect_exit() {
  expected_code=$1
  shift
  code=0
  "$@" > out 2> err || code=$?
  if [ "$code" != "$expected_code" ]; then
    echo "$*: expected exit code $expected_code, but got $code: $(cat err)"
    exit 1
  fi
}

expect_text() {
  grep -qF -- "$2" "$1" || { echo "expected '$2' in $1, but got: $(cat "$1")"; exit 1; }
}

expect_exit 0 "$PROGRAM" create door.tab --slots 5
expect_exit 0 "$PROGRAM" show door.tab
[ ! -s out ]

expect_exit 2 "$PROGRAM" show missing
expect_text err 'no such file or folder'

head -c 50 door.tab > cut.tab
expect_exit 2 "$PROGRAM" tidy cut.tab
expect_text err "its size doesn't match its header"

# A table this large would take the memory that the door needs.
for slots in 4194305 4294967295 4294967296 99999999999999999999999999999999999999999; do
  expect_exit 2 "$PROGRAM" create huge.tab --slots $slots
  expect_text err 4194304
  [ ! -e huge.tab ]
done

truncate -s 8G huge
expect_exit 2 "$PROGRAM" show huge
expect_text err 'larger than a table'

# This is an empty table of 4,194,305 slots, as an earlier version could make.
printf 'DOORTAB1\000\100\000\001' > huge
truncate -s $((16 + 16 * 4194305)) huge
echo end > nobody
for command in "show huge" "find huge 1" "tidy huge" "tidy huge -n" "update huge /dev/null" \
  "reconcile huge nobody"; do
  expect_exit 2 "$PROGRAM" $command
  expect_text err 'larger than a table of 4194304 slots'
done
rm huge

# Reading this would wait forever.
mkfifo pipe
expect_exit 2 "$PROGRAM" show pipe
expect_text err "it isn't a door's table"

expect_exit 0 "$PROGRAM" --help
expect_text out usage

# The update is done, even if there's no room for its summary.
expect_exit 0 "$PROGRAM" create logged.tab --slots 5
expect_exit 0 sh -c 'echo "add 1 07:00-22:00" | "$PROGRAM" update logged.tab - > /dev/full'
expect_text err 'the summary was lost'
expect_exit 0 "$PROGRAM" find logged.tab 1

# So is a reconcile, even if it can't say who loses access.
expect_exit 0 sh -c 'echo end | "$PROGRAM" reconcile logged.tab - > /dev/full'
expect_text err 'their list was lost'
expect_exit 1 "$PROGRAM" find logged.tab 1

# Runs a command that has to take at least $1 milliseconds on the real clock.
expect_slow() {
  least_ms=$1
  shift
  began=$(date +%s%N)
  expect_exit 0 "$@"
  took_ms=$((($(date +%s%N) - began) / 1000000))
  [ "$took_ms" -ge "$least_ms" ] || { echo "$*: took only $took_ms ms"; exit 1; }
}

# Adding a tag to an empty table takes two rounds, and so does removing it. Each has a pause after
# it, and one comes before them.
echo 'add 1 07:00-22:00' > add
expect_slow 150 "$PROGRAM" update door.tab add
echo 'remove 1' > remove
expect_slow 900 "$PROGRAM" update door.tab remove --pause 300ms
