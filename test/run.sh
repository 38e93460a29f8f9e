#!/bin/sh
# Runs the built program, $PROGRAM, on one bed and on a large marsh.
set -eu
export TZ=EST5EDT,M3.2.0,M11.1.0

# Saves what the program prints in the files out and err, and checks its exit code.
expect_exit() {
  expected_code=$1
  shift
  code=0
  "$PROGRAM" "$@" > out 2> err || code=$?
  [ "$code" = "$expected_code" ] || { echo "$*: exited with $code: $(cat out err)"; exit 1; }
}

expect_text() {
  grep -qF -- "$2" "$1" || { echo "expected '$2' in $1, but got: $(cat "$1")"; exit 1; }
}

forecast() {
  printf '%s\n' 'night 2027-05-12' 'sunset 19:55' 'sunrise 05:25' 'air 52' 'low 37 to 41' \
    'dew-point 29 to 33' 'cloud 0 to 40' 'wind 0 to 6'
}

# bed NAME DAMAGE
bed() {
  printf '%s\n' "bed $1" "damage $2" 'startup 12m' 'flow 250' \
    "reading $1 20:00 46.5" "reading $1 20:55 41.3" "reading $1 21:45 38.2"
}

{ forecast; bed North 29.5; } > night
expect_exit 0 night --now 22:00
expect_text out 'North  23:09  22:27  38.2 at 21:45    29.5    30.6     25.2  05:58  102,300'
expect_exit 1 night --now 22:45
expect_text out 'CHECK NOW  North: its last reading is stale'
expect_exit 2 missing
expect_text err 'no such file or folder'

if [ -w /dev/full ]; then
  code=0
  "$PROGRAM" night --now 22:00 > /dev/full 2> err || code=$?
  [ "$code" = 3 ] || { echo "lost output gave exit code $code"; exit 1; }
fi

# A large marsh, whose 200 beds differ only in their damage temperatures. Down the table, the starts
# have to go from none, through earlier and earlier times, to now.
{
  forecast
  for tenths in $(seq 200 399); do bed "b$tenths" "$((tenths / 10)).$((tenths % 10))"; done
} > marsh
expect_exit 1 marsh --now 22:00
awk '
  /^b[0-9]/ {
    split($2, time, ":")
    start = $2 == "none" ? 9999 : $2 == "NOW" ? 0 : (time[1] + 12) % 24 * 60 + time[2]
    if (beds++ > 0 && start > last) { print "a later start: " $0; failed = 1 }
    if (start != last) different++
    last = start
  }
  END { exit failed || beds != 200 || different < 50 }
' out
