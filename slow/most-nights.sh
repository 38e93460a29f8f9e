#!/bin/sh
# Runs the built program, $PROGRAM, with the most nights that it allows. North's start comes out two
# minutes from the 23:09 that the usual number of nights gives.
set -eu

night=$(dirname "$0")/../examples/may-night.txt
"$PROGRAM" "$night" --now 22:00 --nights 1048576 | grep '^North  *23:07  22:26'
