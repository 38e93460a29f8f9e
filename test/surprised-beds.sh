#!/bin/sh
# Runs the built program, $PROGRAM, on 100 beds that each have a surprising reading. One of them has
# it written 10,000 times. They get the plans of 65,536 nights, and an ordinary bed keeps its own.
set -eu
export TZ=EST5EDT,M3.2.0,M11.1.0

{
  cat "$(dirname "$0")/../examples/may-night.txt"
  awk 'BEGIN {
    for (bed = 0; bed < 100; bed++) {
      print "bed b" bed "\ndamage 22\nstartup 12m\nflow 250"
      print "reading b" bed, "20:00 46.5\nreading b" bed, "20:30 36.1"
      print "reading b" bed, "21:" (30 + int(bed / 10)), 30 + bed % 10 / 10
    }
    for (copy = 1; copy < 10000; copy++) print "reading b0 20:30 36.1"
  }'
} > marsh

"$PROGRAM" marsh --now 21:55 > usual || [ $? = 1 ]
"$PROGRAM" marsh --now 21:55 --nights 65536 > more || [ $? = 1 ]
grep '^b[0-9]' more > expected
[ "$(wc -l < expected)" -eq 100 ]
grep '^b[0-9]' usual | cmp expected -
grep -q '^North  *23:09  22:27 ' usual
