#!/bin/sh
# Runs the built program, $PROGRAM, on a bed that's read at every minute of the watch, and whose pump
# is stopped and started again 100 times at each. The lines come in order, and then out of it.
set -eu
export TZ=EST5EDT,M3.2.0,M11.1.0

printf '%s\n' 'night 2027-05-12' 'sunset 19:55' 'sunrise 05:25' 'air 52' 'low 37 to 41' \
  'dew-point 29 to 33' 'cloud 0 to 40' 'wind 0 to 6' \
  'bed North' 'damage 29.5' 'startup 0s' 'flow 1000000' 'started North 19:55' > setup
awk 'BEGIN {
  for (minute = 0; minute <= 750; minute++) {
    when = sprintf("%02d:%02d", (1195 + minute) / 60 % 24, (1195 + minute) % 60)
    print "reading North", when, 48
    for (run = 0; run < 100; run++) print "stopped North", when "\nstarted North", when
  }
}' > log

# plan FILE saves the plan for the log on standard input. The bed has thawed, so it gets STOP NOW.
plan() {
  code=0
  cat setup - | "$PROGRAM" - --now 08:25 > "$1" || code=$?
  [ "$code" = 1 ] || { echo "exited with $code"; exit 1; }
}

plan forward < log
sort -r log | plan shuffled
cmp forward shuffled
grep -qx 'Water used:   750,000,000 gallons' forward || { cat forward; exit 1; }
