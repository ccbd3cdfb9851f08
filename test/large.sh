#!/bin/sh
# Runs each command on the largest table, and on a completely full one.
set -e

# Prints a line of changes for each tag from $2 to $3.
lines() {
  awk -v verb="$1" -v first="$2" -v last="$3" -v hours="$4" \
    'BEGIN { for (n = first; n <= last; n++) printf "%s %08d%s\n", verb, n, hours }'
}

# Adds $2 tags to a table of $1 slots, and then removes a tenth and changes all the others.
# A register then brings that tenth back in place of another, and changes the hours again.
# Last, every tag is replaced.
try_size() {
  rm -f door.tab
  "$PROGRAM" create door.tab --slots "$1"
  lines add 1 "$2" " 07:00-22:00" | "$PROGRAM" update door.tab - --pause 0s
  lines change 1 5 " 06:00-22:00" | "$PROGRAM" update door.tab - --pause 0s

  tenth=$(($2 / 10))
  lines remove 1 "$tenth" "" > changes
  lines change $((tenth + 1)) "$2" " 08:00-20:00" >> changes
  "$PROGRAM" update door.tab changes --pause 0s
  "$PROGRAM" tidy door.tab | grep -qx '0 writes in 0 rounds'

  lines "" $((tenth + 1)) "$2" " 08:00-20:00" | cut -c 2- > expected
  "$PROGRAM" show door.tab > shown
  cmp expected shown
  [ "$("$PROGRAM" find door.tab "$2")" = 08:00-20:00 ]

  { "$PROGRAM" show door.tab && echo end; } | "$PROGRAM" reconcile door.tab - > printed
  grep -qx '0 writes in 0 rounds' printed

  lines "" 1 $(($2 - tenth)) " 09:00-21:00" | cut -c 2- > expected
  { cat expected && echo end; } > register
  "$PROGRAM" reconcile door.tab register --pause 0s --max-removals "$tenth" > printed
  [ "$(wc -l < printed)" = $(($2 + 3)) ]
  "$PROGRAM" show door.tab > shown
  cmp expected shown

  sed 's/^0\(.......\) .*/replace 0\1 1\1/' expected > changes
  "$PROGRAM" update door.tab changes --pause 0s
  "$PROGRAM" show door.tab > shown
  sed 's/^0/1/' expected | cmp - shown
}

try_size 4194304 100000
try_size 2048 2046
