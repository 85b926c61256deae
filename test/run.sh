#!/bin/sh
# Runs the built program, whose vector code the other tests only run a lane at a time.
set -eu
examples=$(dirname "$0")/../examples

for case in "$examples"/*.case; do
  "$PROGRAM" "$case" -n 50001 > fast
  "$PROGRAM" "$case" -n 50001 --plain > plain
  grep -q 'The break-even offer' fast
  diff plain fast
done

code=0
"$PROGRAM" missing 2> err || code=$?
test "$code" = 2
grep -q 'no such file or folder' err
