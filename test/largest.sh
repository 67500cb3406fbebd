#!/bin/sh
# The most servers, tablets and rows that a line allows. This needs about 6 GB of real memory.
set -e

"$PROGRAM" > out <<SCRIPT
servers 1000
table t on 1 tablets 10000
write t 1..10000000 200B
settle
crash 1
SCRIPT

grep -qF 'by 999 heirs' out
grep -qF 't  open  10,000,000 rows on servers 2..1000' out
