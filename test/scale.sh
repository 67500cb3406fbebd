#!/bin/sh
# Large clusters have to take seconds, and not minutes. Each run here takes a few.
set -e

# Of 1,000 servers, the first OWNERS take TABLES tables in turn, and the others have SPARE memory.
# Then the first DEAD crash. The report has to show TEXT.
play() {
  awk -v owners="$1" -v tables="$2" -v tablets="$3" -v rows="$4" -v spare="$5" -v dead="$6" 'BEGIN {
    print "servers 1000\ncopies 5\nmemory " spare "\nmemory 16GB on 1.." owners
    for (t = 0; t < tables; t++) print "table t" t " on " t % owners + 1 " tablets " tablets
    for (t = 0; t < tables; t++) print "write t" t " 1.." rows " 1kB"
    print "settle\ncrash 1.." dead
  }' > script

  code=0
  timeout 60 "$PROGRAM" script > out || code=$?
  [ "$code" = "$7" ] || { echo "$*: exited with $code"; exit 1; }
  grep -qF -- "$8" out || { echo "$*: the report doesn't show that"; exit 1; }
}

#    OWNERS TABLES TABLETS ROWS  SPARE DEAD EXIT TEXT
play 1000   1000   256     300   16GB  60   0    'Server 60: recovered'
play 10     10     10000   10000 50kB  10   1    'for lack of memory'
play 2      20000  1       100   1B    1    0    '100 rows on server 2'

# No two kinds of size may multiply: few or many tables, with or without room, and few or many dead.
for tables in '100 1000 1000' '10000 10 10'; do
  for dead in 1 100; do
    play 100 $tables 16GB $dead 0 'Server 1: recovered'
  done

  play 100 $tables 1B 100 1 'Server 1: NOT RECOVERED'
done

# Fifty servers have twelve tablets each, which only a search can show not to fit: eleven are large,
# and ten survivors have room for one of those. Meanwhile ten other recoveries end thousands of jobs,
# and each gives a little room back.
awk 'BEGIN {
  print "servers 1000\ncopies 5\nsegment 10GB"
  print "memory 1MB\nmemory 16GB on 1..60\nmemory 199MB on 991..1000"
  for (t = 1; t <= 60; t++) print "table t" t " on " t " tablets " (t <= 10 ? 1000 : 12)
  for (t = 1; t <= 10; t++) print "write t" t " 1..1000 10B\nwrite t" t " 1..1000 10B"
  for (t = 11; t <= 60; t++) {
    for (key = 0; key < 12; key++) print "write t" t " " key " " (key == 0 ? 60 : 100 + key) "MB"
  }
  print "settle\ncrash 1..60"
}' > script

code=0
timeout 60 "$PROGRAM" script > out || code=$?
[ "$code" = 1 ] || { echo "searches in vain: exited with $code"; exit 1; }
[ "$(grep -c ': recovered in' out)" = 10 ]
[ "$(grep -c 'for lack of memory' out)" = 50 ]

# Neither few racks nor many may multiply with the number of copies, local or not.
for layout in '2 0' '1000 0' '2 400'; do
  set -- $layout
  awk -v racks="$1" -v near="$2" 'BEGIN {
    print "servers 1000\ncopies 400\nlocal " near
    for (s = 1; s <= 1000; s++) print "rack r" s % racks " on " s
    print "uplink 100GB/s\ntable t on 1\nwrite t 1..100 1MB\nsettle\ncrash rack r1"
  }' > script

  timeout 60 "$PROGRAM" script > out || { echo "$1 racks, local $2: exited with $?"; exit 1; }
  grep -qF 'Server 1: recovered' out
done

# A dead server's link has days of work left, and none of those heartbeats may be simulated.
printf 'servers 1000\nlink 100B/s on 1\ntable t on 1\nwrite t 1..8 1MB\nwait 1ms\ncrash 1\n' > script
timeout 60 "$PROGRAM" script > out || { echo "a dead server's link: exited with $?"; exit 1; }
grep -qF 'Server 1: recovered' out
