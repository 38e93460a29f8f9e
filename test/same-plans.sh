#!/bin/sh
# Runs the built program, $PROGRAM, on a generated marsh at three times of the night. The checksums
# pin its plans, which a change that's only for speed has to keep.
set -eu
export TZ=EST5EDT,M3.2.0,M11.1.0

# expect_plan TIME CHECKSUM
expect_plan() {
  actual=$("$(dirname "$0")/../bench/marsh.py" 24 "$1" | "$PROGRAM" - --now "$1" | cksum)
  [ "$actual" = "$2" ] || { echo "the plan at $1 has changed"; exit 1; }
}

expect_plan 21:00 '1272538007 2144'
expect_plan 02:00 '3166879698 2919'
expect_plan 05:00 '598668035 2966'
