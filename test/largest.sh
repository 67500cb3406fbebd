#!/bin/sh
# The most servers, tablets and rows that a line allows. This needs about 6 GB of real memory.
set -e

"$PROGRAM" > out <<SCRIPT
servers 1000
table t on 1 tablets 10000
write t 1..10000000 200B
settle
crash 1
SCRIPT

grep -qF 'by 999 heirs' out
grep -qF 't  open  10,000,000 rows on servers 2..1000' out

# The same in 25 racks, and the owner's whole rack is lost. Any arguments are one more setting.
lose_rack() {
  {
    echo 'servers 1000'
    awk 'BEGIN { for (r = 0; r < 25; r++) print "rack r" r " on " 40 * r + 1 ".." 40 * r + 40 }'
    cat <<SCRIPT
$*
uplink 10GB/s
table t on 1 tablets 10000
write t 1..10000000 200B
settle
crash rack r0
SCRIPT
  } | "$PROGRAM" > out

  grep -qF 'by 960 heirs' out
  grep -qF 't  open  10,000,000 rows on servers 41..1000' out
}

lose_rack
lose_rack local 3
