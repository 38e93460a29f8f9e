#!/bin/sh
# Runs README.md's sh blocks in order with the built program, $PROGRAM, and expects them to print
# just what its text blocks show.
set -eu
export TZ=EST5EDT,M3.2.0,M11.1.0

project=$(dirname "$0")/..

# blocks KIND prints the lines of each fenced block of that kind.
blocks() {
  awk -v kind="$1" '/^```/ { inside = $0 == "```" kind; next } inside' "$project/README.md"
}

mkdir -p tmp examples
ln -s "$PROGRAM" tmp/sprinklers
cp "$project/examples/may-night.txt" examples
blocks sh > commands
blocks text > expected
[ -s expected ]

# An urgent line gives exit code 1, so a command's code doesn't end the run.
sh commands > printed 2>&1 || [ $? = 1 ]
diff expected printed
