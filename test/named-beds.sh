#!/bin/sh
# Runs the built program, $PROGRAM, on a marsh of 2,000 beds, naming all of them and then one.
set -eu
export TZ=EST5EDT,M3.2.0,M11.1.0

"$(dirname "$0")/../bench/marsh.py" 2000 02:00 > marsh

# plan FILE [OPTION...] saves the plan. Some bed of so many always has an urgent line.
plan() {
  file=$1
  shift
  code=0
  "$PROGRAM" marsh --now 02:00 "$@" > "$file" || code=$?
  [ "$code" = 1 ] || { echo "$file: exited with $code"; exit 1; }
}

plan whole

IFS='
'
plan every $(seq -f '--bed=bog %g' 2000 -1 1)
cmp whole every

plan one --bed 'Bog 17'
grep '^Bog 17 ' whole | tr -s ' ' > expected
grep '^Bog ' one | tr -s ' ' | cmp expected -

"$PROGRAM" --help | grep -q -- '--bed NAME'
