#!/bin/sh
# Checks that each script in examples/ shows what its comment promises.
set -e

examples=$(dirname "$0")/../examples

play() {
  expected_code=$1
  name=$2
  shift 2
  code=0
  "$PROGRAM" "$examples/$name.txt" "$@" > out || code=$?
  [ "$code" = "$expected_code" ] || { echo "$name exited with $code"; exit 1; }
}

shows() {
  grep -qF -- "$1" out || { echo "expected '$1' in:"; cat out; exit 1; }
}

# README.md shows this script and its whole report, indented.
play 0 first
cat "$examples/first.txt" out | sed -n 's/^./    &/p' > shown
if grep -vxFf "$examples/../README.md" shown; then echo "README.md lacks those lines"; exit 1; fi

play 0 first --heirs 1
shows 'recovered in 2,730.7 ms by 1 heir'

play 0 one-crash
shows 'recovered in 1,523.3 ms by 11 heirs'
shows '95,000 rows'

play 0 one-crash --heirs 1
shows 'recovered in 5,991.0 ms by 1 heir'

play 0 slow-disk
shows 'Bottleneck: disk on server 7'
shows '28.2 MB   30.0 MB'

play 1 missing-segments
shows 'Missing: segments 4, 17.'
shows 'orders  open    40,000 rows'

play 0 bad-day
shows 'while it was still running'
shows 'Server 4 died before its share could open.'
shows 'Server 5: recovered'
shows '99,990 rows'

play 0 lost-rack
shows 'Server 1: recovered in 4,379.2 ms by 8 heirs'
shows 'Server 2: recovered'
shows 'Bottleneck: uplink in on rack north'
shows 'west         4     0     544.0 MB'

play 0 local-copies
shows 'Server 1: recovered in 2,054.4 ms by 99 heirs'
shows 'scattering new copies           1,011.8 ms'

grep -v '^local' "$examples/local-copies.txt" | "$PROGRAM" > out
shows 'Server 1: recovered in 3,845.6 ms by 99 heirs'
shows 'scattering new copies           2,821.3 ms'
