#!/bin/sh
# Compares the fast and plain reports on a ten-stage case, under each kind of agreement, with an
# offer that's a close call and one that isn't.
set -eu
case=$(dirname "$0")/okafor.case

after='fee is taken after costs'
lawyer='uncovered costs fall on the lawyer'
hardship='an unaffordable dollar counts as $3'
lien='lien $150,000'
for terms in '' "$after" "$lawyer" "$after\n$lawyer" 'hourly rate $250' "$hardship" \
    "$lien" "$lien\n$after\n$lawyer" "$lien\n$after\n$hardship"; do
  { printf '%b\n' "$terms"; cat "$case"; } > agreed.case
  case $terms in
    hourly*) sed '/^ *fee [0-9]/d; s/costs $2,000 to .*/hours 20 to 60, likely 30/' agreed.case ;;
    *) cat agreed.case ;;
  esac > far.case

  # The last break-even offer is the one that the reversals go by.
  even=$("$PROGRAM" far.case -n 40001 | grep 'The break-even offer' | tail -n 1 | tr -dc 0-9)
  sed "s/^offer .*/offer \$$((even * 99 / 100))/" far.case > close.case
  for offer in far close; do
    "$PROGRAM" $offer.case -n 40001 > fast
    "$PROGRAM" $offer.case -n 40001 --plain > plain
    grep -q 'Which estimates could reverse' fast
    diff plain fast
  done
done
