#!/bin/sh
# Runs the built program, $PROGRAM, in an empty folder.
set -e

printf 'servers 5\ntable t on 1\nwrite t 1..1000 1MB\nsettle\n' > setup

{ cat setup; echo 'crash 1'; } | "$PROGRAM" > out
grep -qF 'rows on servers 2..5' out

code=0
{ cat setup; echo 'lose segment 3 of 1'; echo 'crash 1'; } | "$PROGRAM" > out || code=$?
test "$code" = 1
grep -qF 't  closed  not recovered from server 1' out

# A report that can't be printed mustn't pass for a good one.
if [ -w /dev/full ]; then
  code=0
  "$PROGRAM" < setup > /dev/full 2> err || code=$?
  test "$code" = 3
  grep -qF 'the report is incomplete' err
fi
