#!/bin/sh
# Compares the fast and plain reports on a ten-stage case, under each kind of agreement, with an
# offer that's a close call and one that isn't.
set -eu
case=$(dirname "$0")/okafor.case

after='fee is taken after costs'
lawyer='uncovered costs fall on the lawyer'
for terms in '' "$after" "$lawyer" "$after\n$lawyer" 'hourly rate $250'; do
  { printf '%b\n' "$terms"; cat "$case"; } > agreed.case
  case $terms in
    hourly*) sed '/^ *fee [0-9]/d; s/costs $2,000 to .*/hours 20 to 60, likely 30/' agreed.case ;;
    *) cat agreed.case ;;
  esac > far.case

  even=$("$PROGRAM" far.case -n 40001 | sed -n 's/^  The break-even offer *\$//p' | tr -d ,)
  sed "s/^offer .*/offer \$$((even * 99 / 100))/" far.case > close.case
  for offer in far close; do
    "$PROGRAM" $offer.case -n 40001 > fast
    "$PROGRAM" $offer.case -n 40001 --plain > plain
    grep -q 'Which estimates could reverse' fast
    diff plain fast
  done
done
