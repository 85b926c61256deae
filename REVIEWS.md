# Reviews

## 2027-01-09, after the lien
I found no wrong figure, and one bug in speed.

**What I tried**
- 3,800 generated cases against a separate model in Python that shares only the design of the dice,
  under every agreement, with and without a lien or hardship, from cents to billions. I compared
  each CSV cell, the averages, the risks, the endings and the break-even offers, and replayed the
  listed reversals in the shorter runs. The refusal of a stage that can't be reached matched brute
  force.
- The fast version against `--plain` on all of those, on 1,281 more at 100,000 or 250,000 futures,
  on 300 new seeds of test/close_calls.py, and on the ten-stage case at a million.
- 8,000 damaged copies of the example cases, and 3,000 odd names of endings in the CSV. None
  panicked.
- Two cases joined, one cut short, CR and UTF-16 text, a link, a folder, its own output as input, a
  full disk, the limits of `-n` and `--seed`, and 100 million futures as a report and as CSV.

### Bug: reading a case with many defenses can take minutes, and gigabytes
This makes a case of 157 lines, with 24 defenses that are each decided on a motion:

    {
      printf 'offer $50,000\nfee 33 1/3%%\nissue in time\nchance 90%%\nissue insured\nchance 80%%\n'
      for n in $(seq 24); do printf 'issue defense %d\nchance 10%%\n' $n; done
      printf 'stage dismissal\nif not in time: end as Too late\n'
      for n in $(seq 24); do
        printf 'stage motion %d\nchance 50%%\ncosts $500\nif no and defense %d: end as Lost\n' $n $n
      done
      printf 'stage mediation\nif insured and in time: award $80,000\n'
      printf 'if insured and in time: end as Settled\nstage trial\naward $100,000\n'
    } > defenses.case

- **The right answer** is a report at once. With `if in time and insured`, which means the same, it
  takes 0.04 s and 9 MB.
- **What it did:** the same $8,345 for going on, after 92 s and 12.5 GB, with nothing printed
  meanwhile. Each defense doubles both, even with `-n 1000`: 18 take 1 s, 20 take 6 s and 0.7 GB,
  and 22 take 21 s and 3 GB. Few cases are this long, but no limit rules them out.

### For the owner to decide
README.md or NOTES.md names each of these gaps. I ran each, and the most harmful come first.

1. **The unpaid part of a lien vanishes.** With `offer $40,000`, `fee 33 1/3%` and `lien $60,000`,
   the report says "Settling leaves no bill to pay". Nothing says that $33,333 of the lien is
   unpaid, though the lienholder may still claim it. Should the report say so?
2. **A lien comes ahead of the costs.** With `offer $45,000`, `fee 33 1/3%`, `lien $30,000` and
   `already advanced $9,000`, settling leaves a bill of $9,000. If the lienholder waits for the
   costs, there's none. This is the open question in NOTES.md.
3. **A stage that was skipped counts as a no,** and README.md doesn't say so. Take an award of
   $100,000, a 30% chance of an appeal, and a stage `upheld` at 80% that's skipped if there's none.
   A later `if not upheld: keep 0%` also wipes out each award that wasn't appealed. Against a
   $50,000 offer and no fee, settling is $25,997 ahead. With `if appealed and not upheld`, going on
   is $43,975 ahead. Should the first be refused, or at least be explained in README.md?
4. **Fees that are paid along the way are no risk.** With `hourly rate $300`, `hours 200`,
   `months 24`, a sure `award $100,000` and `can afford to lose $5,000`, it says "no bill to pay in
   any future played". The client may have to find $60,000 before the award comes.
5. **A rare chance is only moved by whole percents.** With a $6,000 offer, no fee and a 0.1% chance
   of $5 million, the reversal is given as "up to 1%", which is ten times the estimate. But 0.13%
   already puts going on $660 ahead, so the comparison looks far safer than it is.
6. **`AND` in capitals can get past the refusal of two readings.** With 50% issues `liability` and
   `causation` and a stage `liability and causation`, `if liability AND causation: award $100,000`
   pays in every future, and not in a quarter of them.
7. **A line that several lines cover is listed as if it were in use.** `if b: chance 90%`, below
   `if a: …` and `if not a: …`, does nothing. It appears among the estimates that "don't reverse
   it".
8. **A small `-n` can give a sure but wrong verdict.** With a $4,000 offer, no fee, a 0.1% chance of
   $5 million and `-n 200`, settling is $4,000 ahead, with an error of "$0 either way, with 95%
   confidence". Going on is really $1,000 ahead. Only README.md warns of this, and not the report.
9. **Luck can be listed as a reversal with no warning,** just outside "too close to call". Take
   `offer $99,970`, no fee, `chance 1%`, `if yes: award $0 to $200,000` and `if no: award $100,000`.
   The chance can't move the true average, yet `--seed 7` lists "up to 32%".
