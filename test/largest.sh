#!/bin/sh
# Runs the most futures at the largest amount, where totals outgrow 64 bits, and a very long case.
set -eu

cat > most.case <<'END'
offer $10,000,000,000
fee 0%
stage trial
  award $10,000,000,000
END
"$PROGRAM" most.case -n 100000000 > report
grep -q 'The client keeps  *\$10,000,000,000.00  *\$10,000,000,000.00' report
grep -q '1% higher  line 4' report

# The largest bill at the highest count, in half of the futures, gives the largest sum of squares.
cat > hardest.case <<'END'
offer $10,000,000,000
hourly rate $10,000,000,000
already paid $10,000,000,000
already advanced $10,000,000,000
can afford to lose $0
an unaffordable dollar counts as $10
stage trial
  chance 50%
  if yes: award $10,000,000,000
  if no: costs $10,000,000,000
  if no: hours 1
  if no: owe $10,000,000,000
END
"$PROGRAM" hardest.case -n 100000000 > report
grep -q 'Worth to the client  *-\$10,000,000,000.00  *-\$2[01][09],' report
grep -q 'The sampling error is \$39,200,000 either way' report

# The largest lien, paid in full in every future.
{ echo 'lien $10,000,000,000'; cat most.case; } > lien.case
"$PROGRAM" lien.case -n 100000000 > report
grep -q 'Lien  *-\$10,000,000,000.00  *-\$10,000,000,000.00' report
grep -q 'The client keeps  *\$0.00  *\$0.00' report

printf 'offer $1\nfee 0%%\n' > long.case
for stage in $(seq 500); do
  printf 'stage s%d\nchance 99.9%%\ncosts $1 to $9\nif yes: award $20\nif no: end\n' "$stage"
done >> long.case
"$PROGRAM" long.case -n 1000 > report
grep -q 'After s500' report

# These estimates take more than one survey.
head -n 202 long.case | sed 's/^offer .*/offer $570/' > shorter.case
"$PROGRAM" shorter.case -n 3000 > fast
"$PROGRAM" shorter.case -n 3000 --plain > plain
grep -q '% lower .* s40: if yes: award' fast
diff plain fast
