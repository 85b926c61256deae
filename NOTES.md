# Notes

## Open questions about the spec
- **Are costs that the lawyer advanced "money already spent"?** What the client has paid comes off
  both sides in full. What the lawyer has advanced is a debt, and one rule, the fee agreement's,
  settles it on both sides. So if the agreement forgives costs after a loss, or takes the fee after
  costs, that debt can move the comparison, as it would in life. Otherwise it can't.
- **What is "the comparison" for a client who can't afford a large loss?** The break-even offer and
  the estimates that could reverse it use the average of what the client keeps. The chance of a loss
  that the client can't afford stands beside that. The program doesn't weigh one against the other,
  and recommends neither side.

## Rules that must always hold
1. In every future, the client's share, the fees and the costs add up to the recovery, to the cent.
2. A case that has ended incurs nothing from later stages.
3. Money already spent is treated identically whether the client settles or keeps going.
4. The SIMD lanes give exactly the plain version's results.
5. The break-even offer is the least that leaves the client as much as going on does on average.
6. The client is never charged more than the fee agreement allows.
7. An estimate that's reported to reverse the comparison does reverse it.
