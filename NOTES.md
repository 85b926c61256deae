# Notes

## Open questions about the spec
- **Are costs that the lawyer advanced "money already spent"?** What the client has paid comes off
  both sides in full. What the lawyer has advanced is a debt, and one rule, the fee agreement's,
  settles it on both sides. So if the agreement forgives costs after a loss, or takes the fee after
  costs, that debt can move the comparison, as it would in life. Otherwise it can't.
- **What is "the comparison" for a client who can't afford a large loss?** The break-even offer and
  the estimates that could reverse it use the average of what the client keeps. The chance of a loss
  that the client can't afford stands beside that. The program doesn't weigh one against the other,
  and recommends neither side.

## Rules that must always hold
1. In every future, the client's share, the fees and the costs add up to the recovery, to the cent.
2. A case that has ended incurs nothing from later stages.
3. Money already spent is treated identically whether the client settles or keeps going.
4. The SIMD lanes give exactly the plain version's results.
5. The break-even offer is the least that leaves the client as much as going on does on average.
6. The client is never charged more than the fee agreement allows.
7. An estimate that's reported to reverse the comparison does reverse it.

## Other rules
- A tie on average counts for settling. A gap within the sampling error is "too close to call".
- The break-even offer is shown rounded up to a dollar, and is taken today at the opening fee rate.
- Waiting compounds yearly, and only shrinks what the client comes out ahead by. A loss counts in
  full, and so does spent money.
- A bill is what the client is short when the case ends. It leaves out what's already paid, and
  doesn't say whether the client could carry the fees and costs until then.
- A fee that's taken after costs deducts advanced and future costs, and not `already paid`. To have
  it deduct costs that the client paid, enter them as advanced, though they then count toward a bill.
- Hourly fees and what's owed to the other side always fall on the client.
- Lines are drawn independently, unless they name the same issue or stage.
- A stage that wasn't reached counts as a no, and one that was reached and has no chance as a yes.
- Estimates are moved one at a time, by whole percents: a rate from 0% to 100%, and a whole range
  from nothing to three times what was written. One that doesn't reverse the comparison at either
  end is listed as not reversing it. The offer, fees, caps and spent money are facts and don't move.
- A case is refused if it has a stage that nothing leads to, or a chance or an exit below one that
  always applies.
- Each kind of amount may total $10 billion over all of a case's lines, so that cents stay exact in
  64 bits. Months may total 1,000 years.
