# Notes

## Open questions about the spec
None.

## Rules that must always hold
1. For the offer and in every future, the client's share, the fees, the costs and what's paid on the
   lien add up to the recovery, to the cent.
2. A case that has ended incurs nothing from later stages, and no future takes an amount from a line
   below the way out that it took.
3. Money already spent is treated identically whether the client settles or keeps going. What's
   already paid never moves the comparison. Advanced costs may move it only where the agreement
   makes the lawyer bear a different part of them on the two sides, through the limit on the cost of
   waiting, or, by worth, through the bills on both sides. So they change the gap in money by no
   more than two cents of rounding if the offer and every future have the same fee rate, and leave
   the client something after the fee, the costs, the lien and the wait.
4. The SIMD lanes give exactly the plain version's results. What the fast version guesses or works
   out roughly may cost time, but never changes what's printed.
5. The break-even offer is the least that leaves the client as much as going on does on average. The
   one by worth is the least that's worth as much, counting the offer's own hardship.
6. The client is never charged more than the fee agreement allows.
7. An estimate that's reported to reverse the comparison does reverse it, by worth if the case
   counts hardship. So does the turning point. A delay is never moved by more than what's reported.
8. A higher recovery never leaves the client with less, beyond a cent of rounding, all else equal.
9. Each share in the spread is true of the futures played, with or without `--plain`.
10. Hardship isn't money. It changes no fee, cost, bill or cost of waiting, and waiting never
    shrinks it. Only its own section, the reversals and its two columns of the CSV depend on it.
    Worth is never more than what the client keeps, and equals it whenever the bill is affordable or
    an unaffordable dollar counts as $1. A higher count never raises worth.
11. A lien is only repaid out of a recovery. It comes ahead of the costs, so it can leave them
    uncovered, and is repaid in full before the client gains anything. It takes at most what the
    percentage fee leaves, apart from what an advance saves on that fee. It never changes that fee,
    or grows with time. What a recovery leaves unpaid is reported, but is in no bill or other
    figure.
12. A seed only changes the luck. No seed makes two independent lines move together.

## Other rules
- The first break-even offer uses the average of what the client keeps. It's shown rounded up to a
  dollar, and is taken today at the opening fee rate. The program recommends neither side.
- An offer that breaks even, or that matches a row of the spread, repays the lien too. Where the
  lien takes all that a range of offers would leave, the least of them is given, which may be $0.
- The average hardship is what lies between the average worth and the average that the client keeps,
  so the rows add up.
- The turning point is the least count at which the side that wins at $10 does. If rounding makes
  the comparison swing, it's a count at which that side wins, and doesn't at a cent less.
- A tie on average counts for settling, though with no sampling error the verdict calls it even. A
  gap within the sampling error is "too close to call", and then the section on reversals begins by
  saying that luck may decide what it lists. If the case counts hardship, that warning goes by the
  gap in worth and by worth's own sampling error.
- The spread's rows are percentiles. A row says "1 in 10" or "1 in 4" only if the futures at or
  beyond its amount, to the cent, come to 10.0% or 25.0%. Otherwise it gives their share, as in
  "80.0% are at or below".
- Waiting compounds yearly, and its cost is rounded down to a cent.
- The CSV has its `lien` column whenever the case has the line, even one that says $0.
- A fee that's taken after costs deducts advanced and future costs, and not `already paid`. To have
  it deduct costs that the client paid, enter them as advanced, though they then count toward a
  bill.
- Hourly fees and what's owed to the other side always fall on the client.
- Lines are drawn independently, unless they name the same issue or stage. If a seed would link two
  lines that one future could take, the later one gets other luck, and all other lines keep theirs.
  A chance of 0% or 100% counts as last. A link is a correlation of 0.005 or more, as src/links.stet
  measures it, and weaker ones are allowed.
- A stage that was reached and has no chance counts as a yes.
- The offer, fees, caps, spent money, the affordable amount and the count are facts, and the search
  for reversals never moves them. A move does change the bills and their hardship. The cost of
  waiting is an estimate if the case has a line for it, even one that says 0%.
- An estimate that doesn't reverse the comparison at either end of its scale is listed as not
  reversing it. Otherwise the search gives a percent that reverses it, next to one that doesn't. If
  luck or rounding makes the comparison swing back and forth, that may not be the nearest one.
- A case is refused if it has a stage that no future could reach, whatever the chances are.
- All of the file's names count toward a condition's readings, even that of a stage further down.
- Lines end with LF or CR LF. Any other line break between words, as a word processor may leave, is
  refused, even in a comment.
- Each kind of amount may total $10 billion over all of a case's lines, so that cents stay exact in
  64 bits. Months may total 1,000 years.
