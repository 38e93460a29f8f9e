#!/bin/sh
# Runs the built program, $PROGRAM, on a generated marsh at three times of the night. The checksums
# are of what it printed before it was tuned.
set -eu
export TZ=EST5EDT,M3.2.0,M11.1.0

# expect_plan TIME CHECKSUM
expect_plan() {
  actual=$("$(dirname "$0")/../bench/marsh.py" 24 "$1" | "$PROGRAM" - --now "$1" | cksum)
  [ "$actual" = "$2" ] || { echo "the plan at $1 has changed"; exit 1; }
}

expect_plan 21:00 '1272538007 2144'
expect_plan 02:00 '2525791522 2889'
expect_plan 05:00 '2366424837 2934'
