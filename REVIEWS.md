# Reviews

## 2027-01-09, after the lien
I found no wrong figure, and one bug in speed.

**What I tried**
- 3,800 generated cases against a separate model in Python that shares only the design of the dice,
  under every agreement, with and without a lien or hardship, from cents to billions. I compared
  each CSV cell, the averages, the risks, the endings and the break-even offers, and replayed the
  listed reversals in the shorter runs. The refusal of a stage that can't be reached matched brute
  force.
- The fast version against `--plain` on all of those, on 1,281 more at 100,000 or 250,000 futures,
  on 300 new seeds of test/close_calls.py, and on the ten-stage case at a million.
- 8,000 damaged copies of the example cases, and 3,000 odd names of endings in the CSV. None
  panicked.
- Two cases joined, one cut short, CR and UTF-16 text, a link, a folder, its own output as input, a
  full disk, the limits of `-n` and `--seed`, and 100 million futures as a report and as CSV.

### Bug: reading a case with many defenses can take minutes, and gigabytes
This makes a case of 157 lines, with 24 defenses that are each decided on a motion:

    {
      printf 'offer $50,000\nfee 33 1/3%%\nissue in time\nchance 90%%\nissue insured\nchance 80%%\n'
      for n in $(seq 24); do printf 'issue defense %d\nchance 10%%\n' $n; done
      printf 'stage dismissal\nif not in time: end as Too late\n'
      for n in $(seq 24); do
        printf 'stage motion %d\nchance 50%%\ncosts $500\nif no and defense %d: end as Lost\n' $n $n
      done
      printf 'stage mediation\nif insured and in time: award $80,000\n'
      printf 'if insured and in time: end as Settled\nstage trial\naward $100,000\n'
    } > defenses.case

- **The right answer** is a report at once. With `if in time and insured`, which means the same, it
  takes 0.04 s and 9 MB.
- **What it did:** the same $8,345 for going on, after 92 s and 12.5 GB, with nothing printed
  meanwhile. Each defense doubles both, even with `-n 1000`: 18 take 1 s, 20 take 6 s and 0.7 GB,
  and 22 take 21 s and 3 GB. Few cases are this long, but no limit rules them out.

### For the owner to decide
README.md or NOTES.md names each of these gaps. I ran each, and the most harmful come first.

1. **The unpaid part of a lien vanishes.** With `offer $40,000`, `fee 33 1/3%` and `lien $60,000`,
   the report says "Settling leaves no bill to pay". Nothing says that $33,333 of the lien is
   unpaid, though the lienholder may still claim it. Should the report say so?
2. **A lien comes ahead of the costs.** With `offer $45,000`, `fee 33 1/3%`, `lien $30,000` and
   `already advanced $9,000`, settling leaves a bill of $9,000. If the lienholder waits for the
   costs, there's none. This is the open question in NOTES.md.
3. **A stage that was skipped counts as a no,** and README.md doesn't say so. Take an award of
   $100,000, a 30% chance of an appeal, and a stage `upheld` at 80% that's skipped if there's none.
   A later `if not upheld: keep 0%` also wipes out each award that wasn't appealed. Against a
   $50,000 offer and no fee, settling is $25,997 ahead. With `if appealed and not upheld`, going on
   is $43,975 ahead. Should the first be refused, or at least be explained in README.md?
4. **Fees that are paid along the way are no risk.** With `hourly rate $300`, `hours 200`,
   `months 24`, a sure `award $100,000` and `can afford to lose $5,000`, it says "no bill to pay in
   any future played". The client may have to find $60,000 before the award comes.
5. **A rare chance is only moved by whole percents.** With a $6,000 offer, no fee and a 0.1% chance
   of $5 million, the reversal is given as "up to 1%", which is ten times the estimate. But 0.13%
   already puts going on $660 ahead, so the comparison looks far safer than it is.
6. **`AND` in capitals can get past the refusal of two readings.** With 50% issues `liability` and
   `causation` and a stage `liability and causation`, `if liability AND causation: award $100,000`
   pays in every future, and not in a quarter of them.
7. **A line that several lines cover is listed as if it were in use.** `if b: chance 90%`, below
   `if a: …` and `if not a: …`, does nothing. It appears among the estimates that "don't reverse
   it".
8. **A small `-n` can give a sure but wrong verdict.** With a $4,000 offer, no fee, a 0.1% chance of
   $5 million and `-n 200`, settling is $4,000 ahead, with an error of "$0 either way, with 95%
   confidence". Going on is really $1,000 ahead. Only README.md warns of this, and not the report.
9. **Luck can be listed as a reversal with no warning,** just outside "too close to call". Take
   `offer $99,970`, no fee, `chance 1%`, `if yes: award $0 to $200,000` and `if no: award $100,000`.
   The chance can't move the true average, yet `--seed 7` lists "up to 32%".

## 2027-01-09, a second look
I found two wrong answers. One is large but needs a very unlucky `--seed`, and the other is small.
The code hasn't changed since the review above, so its bug and its gaps still stand.

**What I tried,** where that review didn't look
- The dice, which its model shared. No two lines of 40 stages move together at the usual seed, nor
  of 10 stages at seeds 0 to 2,000. Over 2,000 seeds, harbor.case's exact average was within the
  stated sampling error 94.7% of the time. Then I searched all seeds for ones that are bad for
  rivera.case.
- 11,620 generated cases aimed at the rough pass, with fractional rates, cents beside billions, long
  delays, linked issues and up to 22 stages. The fast version matched `--plain`, and gave the same
  report on fewer cores. On 220 more, the AVX2 code gave the same report and CSV as the AVX-512 code.
- Input that trickles in, a reader that stalls, non-blocking and closed streams, odd options, and
  names that look like keywords. All were handled.
- Long close calls. 80 stages take 2 s, or 31 s with a lien.

### Bug 1: a few seeds give the opposite verdict, and call it sure
    tmp/settle examples/rivera.case --seed 70629915

- **The right answer** is that going on comes out about $5,200 ahead, as seeds 1, 2 and 3 all say at
  100 million futures. A seed should only change the luck, and NOTES.md says that lines are drawn
  independently.
- **What it did:** "settling comes out $2,456 ahead", with a sampling error of $167. `--plain`
  agrees, and 100 million futures give $2,413, with an error of $17.

Seed 165196932 reverses it too, and three more are off by $700 to $4,200. That's five that I found
among 4.3 billion, so a user is very unlikely to meet one. This is a smaller case to work from:

    offer $20,000
    fee 0%
    stage trial
      award $0 to $100,000
    stage appeal
      chance 50%
      if no: keep 0%

Going on leaves $25,000 on average. With `--seed 1640531527` it says $12,485, give or take $32, and
the best of a million futures keeps $49,999.

### Bug 2: a change to a short delay is listed that doesn't reverse the comparison
    offer $99,140
    fee 0%
    waiting costs 12% a year
    stage trial
      months 1
      award $100,000

- **The right answer** for `months 1` is "9% lower". At 0.91 months going on leaves $99,144, and at
  0.92 it leaves $99,135, which is still less than the offer.
- **What it did:** it lists "1% lower", with or without `--plain`, and with no sampling error. But at
  0.99 months going on leaves $99,069, so settling is still $71 ahead. That's against rule 7 of
  NOTES.md. README.md calls it proved with `--plain`, and doesn't say that the delay tried is 0.9
  months. The error here is under a tenth of a month of waiting, so it only matters in a close call.

### More for the owner to decide
README.md or NOTES.md names each of these too. I ran each, and the most harmful come first.

1. **An advance can make waiting cost all that the client gets.** Take `offer $60,000`, no fee,
   `already advanced $50,000`, `uncovered costs fall on the lawyer`, `waiting costs 10% a year`, and
   a sure `award $70,000` after `months 48`. She gets $20,000, which is $13,660 today and beats
   settling's $10,000. The report says that going on leaves $0, and that a $0 offer breaks even.
   That comes from not discounting spent money, as SPEC.md asks. Should the report explain it?
2. **A `cap` or a `keep` above every award does nothing, with no warning.** With a $150,000 offer,
   no fee, and `cap $100,000` just above `award $300,000`, going on is $150,000 ahead, though the
   policy limit puts it $50,000 behind. The same goes for `if shared fault: keep 40%` in a liability
   stage, with the award in a later one. Should a line that can only ever cut $0 be refused?
3. **A line that asks for an impossible answer is accepted.** Take a $50,000 offer, no fee, and a
   60% trial with `if yes: award $100,000` and `if no: end`. In the next stage,
   `if not trial: owe $40,000` is never charged. The report has going on $9,982 ahead with "no bill
   to pay", and lists the line as not reversing that. Charged, it puts settling $6,000 ahead.
4. **Waiting shrinks gains but not losses,** and README.md doesn't say so plainly. Take a $0 offer,
   no fee, and an even chance of winning $120,000 or owing $100,000 after 48 months, at 10% a year.
   Settling is $8,979 ahead. With both discounted, going on would be $6,830 ahead.
5. **A later `fee` line silently overrides an earlier one,** though for chances the first one wins.
   `if yes: fee 45%` above `fee 35%` charges 35% in every future, and isn't refused as never used.
