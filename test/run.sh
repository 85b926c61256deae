#!/bin/sh
# Runs the built program, whose vector code the other tests only run a lane at a time.
set -eu
examples=$(dirname "$0")/../examples

for case in "$examples"/*.case "$(dirname "$0")"/extremes.case; do
  "$PROGRAM" "$case" -n 50001 > fast
  "$PROGRAM" "$case" -n 50001 --plain > plain
  grep -q 'The break-even offer' fast
  diff plain fast
done

"$PROGRAM" "$examples/rivera-hardship.case" > report
grep -q 'going on comes out \$5,308 ahead' report
grep -q 'settling comes out \$7,863 ahead' report

{ echo 'lien $30,000'; cat "$examples/rivera.case"; } | "$PROGRAM" - > report
grep -q 'Settling leaves the client  *\$20,967' report

code=0
"$PROGRAM" missing 2> err || code=$?
test "$code" = 2
grep -q 'no such file or folder' err

# The list is written from several cores, and has to stop properly when it can't be.
code=0
"$PROGRAM" "$examples/rivera.case" --csv > /dev/full 2> err || code=$?
test "$code" = 3
grep -q 'the output is incomplete' err

{ "$PROGRAM" "$examples/rivera.case" --csv || echo $? > code; } | head -c 1000000 > /dev/null
test "$(cat code)" = 141

# Each of these seeds would give two of the example's lines the same die.
for seed in 70629915 165196932; do
  "$PROGRAM" "$examples/rivera.case" --seed $seed > report
  ahead=$(grep 'going on comes out' report | tr -dc 0-9)
  test "$ahead" -ge 4800
  test "$ahead" -le 5600
  "$PROGRAM" "$examples/rivera.case" --seed $seed -n 50001 > fast
  "$PROGRAM" "$examples/rivera.case" --seed $seed -n 50001 --plain > plain
  diff plain fast
done
