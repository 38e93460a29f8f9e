#!/bin/sh
# Runs the built program, $PROGRAM, on the 2,000 beds that it was tuned on. The checksums pin its
# plans, which a change that's only for speed has to keep.
set -eu
export TZ=EST5EDT,M3.2.0,M11.1.0

# expect_plan TIME CHECKSUM
expect_plan() {
  actual=$("$(dirname "$0")/../bench/marsh.py" 2000 "$1" | "$PROGRAM" - --now "$1" | cksum)
  [ "$actual" = "$2" ] || { echo "the plan at $1 has changed"; exit 1; }
}

expect_plan 21:00 '3066673221 162571'
expect_plan 02:00 '2725344896 201166'
expect_plan 05:00 '175038988 208874'
