# Settle or Keep Going

This command helps a lawyer explain a settlement offer to a client who can't afford a large loss.
The lawyer writes the case in a short text file, with its stages, her odds, the possible awards and
the fee agreement. The program plays the case out a million times, and calls each of those a
*future*. Its report compares the offer with going on. It gives the break-even offer, the risk of a
bill that the client can't afford, the spread of what the client keeps, and the estimates that could
reverse the comparison.

## Running it

From this folder, build the program and run it on an example:

    stet build -o tmp/settle
    tmp/settle examples/rivera.case

The report begins:

    Rivera v. Northgate Freight

    Settle or keep going
      The offer                   $85,000
      Settling leaves the client  $50,967  now, for certain
      Going on leaves the client  $56,275  on average, in 23.5 months
      The break-even offer        $92,962

      On average, going on comes out $5,308 ahead.
      Going on leaves less than settling in 51.2% of futures, and more in 48.8%.

    The risk of a loss
      Going on leaves the client with a bill to pay in 49.4% of futures.
      In 35.9% of futures, it's above the $15,000 that the client can afford.

To report on a case of your own, copy the example and [edit it](#writing-a-case).

| Option | What it does |
|-|-|
| `-n N` | Play N futures, from 2 to 100,000,000. |
| `--seed N` | Play other futures. The same file, seed and N always give the same report. |
| `--csv` | List the closing statement of the offer and of each future, in place of the report. |
| `--plain` | Use the slow, plain version in place of the SIMD lanes. The output is the same. |

**A small `-n` can miss a rare outcome,** and the sampling error won't show it, since that only
knows the futures that were played. With `-n 200`, a 0.1% chance of $5 million is usually missed,
and the error may then be given as $0. The usual million futures meet even a 0.01% chance about 100
times.

**A seed only changes the luck.** At a rare seed, two lines that should be independent would roll
alike. The program looks for that before it plays, and gives one of them other luck.

A case named `-` is read from standard input. The exit code is 1 for a mistake in the case, 2 for a
wrong option or a file that can't be read, and 3 if output was lost.

## What's proved, and what's tested

A proof covers every case that the program accepts, and a test covers only the cases that it tries.
Neither can show that the lawyer's estimates are right.

**These things are proved:**
- For the offer and in every future, the client's share, the fees, the costs and the other payments
  add up to the recovery, to the cent.
- A future that has ended incurs nothing from later stages.
- What the client has already paid never moves the comparison. Costs that the lawyer has advanced
  come off both sides alike if the client owes them regardless and the fee is taken before costs.
- The fast version gives each future the same closing statement as `--plain` does.
- The average that the client keeps is that of the futures played, to the nearest cent, and the
  counts of futures with a bill are exact.
- The break-even search finds the least offer that leaves the client with a given amount.
- With `--plain`, each change that's listed as reversing the comparison does reverse it, on the
  futures played.

**These things are only tested:**
- Reading the case file, passing the right figures to the proved parts, and printing the report and
  the CSV are only tested.
- The spread, the sampling error, the largest bill, the table of endings, the compounding of the
  cost of waiting and the quality of the random numbers are only tested.
- That the fast version lists the same reversals as `--plain` is partly proved and partly tested.
  Use `--plain` to confirm a reversal that a decision rests on.

The proofs don't rule out a crash or a slow run. [The last section](#the-proofs-in-detail) gives the
rest of what's proved, and the limits of each proof.

## Writing a case

Start from [rivera.case](examples/rivera.case), on a contingency fee, or
[harbor.case](examples/harbor.case), on an hourly one. A case is plain text, with one fact on each
line. Indenting is optional, and `# ` starts a comment. This is a whole case:

    offer $40,000
    fee 33 1/3%

    issue expert admitted
      chance 75%

    stage trial
      if expert admitted: chance 70%
      otherwise: chance 30%
      costs $10,000 to $20,000
      if yes: award $60,000 to $250,000, likely $100,000

Save it as small.case, and run `tmp/settle small.case`.

**The terms come first.** A case needs an offer, and a fee, an hourly rate or both.

| Line | Meaning |
|-|-|
| `case Roe v. Doe` | The report's title. |
| `offer $40,000` | The offer, before fees and costs. |
| `fee 33 1/3%` | The lawyer's share of the offer, and of a recovery until a stage changes it. |
| `fee is taken after costs` | Or `before costs`, which is the default. |
| `hourly rate $275` | The rate for the stages' hours. |
| `uncovered costs fall on the lawyer` | Costs are only repaid out of a recovery. The default is `the client`. |
| `already paid $1,500` | Fees and costs that the client has paid. |
| `already advanced $4,200` | Costs that the lawyer has paid, and that haven't been repaid. |
| `lien $30,000` | What an insurer or a hospital has to be repaid out of any recovery. See [below](#repaying-a-lien). |
| `can afford to lose $15,000` | The largest bill that the client could still pay. |
| `an unaffordable dollar counts as $3` | How much a dollar of a bill above that hurts, from $1 to $10. See [below](#counting-hardship). |
| `waiting costs 5% a year` | How much less the client values money that comes later. |

**Then come the issues,** each with a name and its chance. A future decides an issue once, so all
the lines that name it move together.

**Then come the stages,** in order. A stage with a chance comes out as a yes or a no.

| Line | Meaning |
|-|-|
| `chance 70%` | The odds of a yes. The first chance that applies is used. |
| `costs RANGE`, `hours RANGE`, `months RANGE` | What the stage takes. |
| `fee 40%` | The lawyer's share from here on. |
| `award RANGE` | Adds to the recovery. |
| `keep 65%` | Cuts the recovery so far to this share. `keep 0%` is a reversal. |
| `cap $500,000` | Cuts the recovery so far to at most this. |
| `owe RANGE` | What the client must pay the other side. |
| `end`, `end as Lost at trial` | Ends the case, with the recovery as it stands. |
| `go to retrial` | Skips ahead to a later stage. |

- Every amount line that applies is used, in order. Then the case leaves by the first `end` or
  `go to` that applies, or else goes on to the next stage.
- Of several `fee` lines that apply, the last wins. For chances and ways out, it's the first.
- An amount line (`costs`, `hours`, `months`, `fee`, `award`, `keep`, `cap` or `owe`) may stand
  below an `end` or a `go to` of its stage only if their conditions contradict each other: one asks
  for a yes and the other for a no of the same issue or stage. So `if yes: award $9,000` may follow
  `if no: end`, but `award $9,000` may not. This must be so for every way out above it, whatever the
  chances are, and a line with no condition or with `otherwise` contradicts nothing. Any other case
  is refused: move the line above the way out, or give it a condition that rules that way out.
- A `chance` may stand below a way out. It decides the stage's answer wherever it stands.
- A range is `$5,000`, or `$5,000 to $9,000` with all values equally likely, or
  `$5,000 to $9,000, likely $6,000` with a triangular distribution.
- Any of these lines can start with a condition, such as `if yes and not shared fault:`. `yes` and
  `no` are this stage's answer, and a name is that of an issue or an earlier stage.
- **A stage that was skipped counts as a no.** So write `if appealed and not upheld`, and not just
  `if not upheld`, which also applies to every future in which there was no appeal.
- Delays are in tenths of a month. When the report moves a `months` line to see what would reverse
  the comparison, each of its numbers is rounded to a tenth, toward what was written. So `months 1`
  doesn't change until it's 10% lower or higher. Money that's moved is rounded down to a cent.
- Only a lower-case `and` joins tests, though names match in any case. So
  `if liability AND causation:` asks about one issue or stage with that whole name.
- `otherwise:` can start a chance or a way out, and means that no line of that kind above it
  applied.

**Some slips are refused,** with the line's number and what to change.

- **A line that can never be used.** That's a chance below another in its issue or stage that asks
  for nothing that it doesn't also ask for, as with `if a and b: chance 90%` below
  `if a: chance 60%`, and a way out likewise. It's also any line that asks for both a yes and a no
  of the same issue or stage. But a line that's only covered by several lines together is accepted,
  and does nothing, as with `if b: chance 90%` below both `if a: …` and `if not a: …`. So is
  one that asks for an answer which no future at that stage can have.
- **A `cap` or a `keep` with no `award` line above it,** anywhere in the file. Move it below the
  award that it cuts. Any award above it is enough, whatever their conditions, and it never cuts an
  award below it. So a policy limit has to stand below every award that it limits.
- **A chance that nothing uses.** If an issue or a stage has a chance, some condition has to ask
  about its answer, by `yes`, `no` or its name. The first that's left out is refused on its `issue`
  or `stage` line, once the file has no other mistake.
- **An `otherwise` that answers the wrong `if`.** The nearest `if` above it in its stage has to be
  on the same kind of line. Chances are one kind, and `end` and `go to` together are another. So
  after `if yes: award $9,000`, write `if no: end`.
- **A condition with two readings.** A name may have `and` or `not` in it, as `pain and suffering`
  does. But a condition is refused if the file's names let it be read in more than one way, as with
  issues `liability` and `causation` and a stage `liability and causation`, or with both `negligent`
  and `not negligent`.

**A case may be refused as too tangled.** The reader checks that some future could reach each stage,
and the checks for one file may take a billion steps in all, which is up to about three seconds and
100 MB. Past that, the case is refused at the line of the stage that was being checked. It takes a
contrived file, such as one with hundreds of ways out that all ask about the same few dozen issues.
Separate defenses are no trouble: even 3,000 are read in under a second.

## Bills and the cost of waiting

**A bill is what the client is short when the case ends.** It leaves out what she must carry until
then. If she has to pay $60,000 of hourly fees over two years and then wins $100,000, the report
shows no bill.

**Waiting shrinks a gain but never a loss.** A loss in four years counts as much as one today.

**The cost of waiting is worked out as if nothing were advanced,** so that spent money counts the
same on both sides. With a large advance it can therefore take all that the client gets, or more if
she bears the costs. Suppose that there's no fee, $50,000 was advanced, and $70,000 is awarded after
four years, at 10% a year. She gets $20,000, but the wait is priced on $70,000, and comes to
$22,189. So the report says that she keeps -$2,189, or $0 if uncovered costs fall on the lawyer.

## Repaying a lien

If a health insurer or a hospital has to be repaid when the client recovers, add this term, with one
amount:

    lien $30,000

It's repaid out of the offer, and out of whatever a future ends with, so settling rivera.case
then leaves $20,967. It doesn't change the percentage fee or grow with time, and the cost of waiting
is worked out on what the client gains after it. It's a fact, so it isn't among the estimates.

**A lien takes no more than the percentage fee leaves of the recovery,** so nothing is paid on it
if nothing is recovered, and a small recovery is never worse than none. It comes ahead of the costs,
and any that it leaves uncovered fall on the client or the lawyer, as they agreed. If the fee is
taken after costs, the lien doesn't take what advanced costs save on that fee.

**The unpaid part may still be claimed.** It's in no bill or other figure, but "The risk of a loss"
says when there is one:

    In 15.5% of futures, a recovery leaves part of the lien unpaid.
    Settling leaves no bill to pay.
    Settling leaves $33,333.33 of the lien unpaid, which may still be claimed.

The first line counts the futures that recover more than $0 and pay less than the whole lien, as a
share of all futures, and is left out if there are none. The last is left out if the offer is $0 or
repays the whole lien.

"Where the money goes" gains a row for what's paid on it. With `--csv`, each row ends with `lien`.

## Counting hardship

A bill that the client can't pay may hurt far more than its face value. To count that, add this term
along with `can afford to lose`:

    an unaffordable dollar counts as $3

It takes $1 to $10, to the cent. It's refused if it's outside that range, if it's given twice, or if
the terms have no `can afford to lose`.

**To find the count,** ask the client something like this:

> Suppose that a coin toss will decide your case. If you win, you have plenty coming to you. If you
> lose, you owe $1,000 more than the $15,000 that you can afford. How much of the winnings would you
> give up, if you won, to be let off that last $1,000 if you lost?

If she says $3,000, the count is $3. If she says $1,000, it's $1, and there's no hardship.

For the offer and for each future alike:
- **Hardship** is the part of the bill above what the client can afford, times the count less one,
  rounded down to a cent. At $3, a $20,000 bill with $15,000 affordable has a hardship of $10,000.
- **Worth** is what the client keeps, less the hardship.

Hardship isn't money. It changes no fee, cost, bill or cost of waiting, and waiting never shrinks
it. Advanced costs are part of a bill, so they may move the comparison by worth. What's already paid
never does.

The report gains a section. [rivera-hardship.case](examples/rivera-hardship.case) is rivera.case
at $3, where going on is still $5,308 ahead in money:

    Counting the hardship of an unaffordable bill
                             Settling  Going on (average)
      The client keeps     $50,966.67          $56,274.58
      Hardship                  $0.00         -$13,170.71
      Worth to the client  $50,966.67          $43,103.87

      On average, settling comes out $7,863 ahead.
      The break-even offer is $73,206.
      The sampling error is $212 either way.
      The comparison turns where an unaffordable dollar counts as $1.81.

No client knows her count exactly, so the last line says where the other side starts to win. Here
settling does at $1.81 and up. The estimates that could reverse the comparison then go by worth too,
and every other section stays in money. With `--csv`, each row gains `hardship` and `worth`, which
come last but for any `lien`.

## Speed

512 futures go through the case side by side, on each core. A report usually plays them twice:

1. **Exactly,** for its figures. It holds on to just the futures near each percentile.
2. **Roughly,** with every estimate moved at once, and with a bound on the error. That nearly always
   shows at which percent each one reverses the comparison. Where it doesn't, the case is played
   exactly with that one move.

These are seconds of CPU with AVX-512, shared among the cores, on a busy machine. With AVX2 they're
up to twice that. The ten-stage case is [okafor.case](test/okafor.case), with an offer of $119,629,
which 42 of its 46 estimates reverse.

| | Futures | CPU | Memory |
|-|-|-|-|
| The report on rivera.case | 1 million | 0.05 s | 7 MB |
| | 100 million | 4 s | 15 MB |
| The report on ten stages | 1 million | 0.11 s | 9 MB |
| | 30 million | 2.5 s | 11 MB |
| `--csv` on ten stages, to /dev/null | 10 million | 0.6 s | 12 MB |
| The report on ten stages, counting hardship, in a close call | 1 million | 1.9 s | 6 MB |
| `--csv` on that, to /dev/null | 10 million | 4.6 s | 13 MB |
| The report on ten stages, with a lien, in a close call | 1 million | 2.6 s | 13 MB |

The rough pass knows nothing of hardship or liens, so with a count above $1 or a lien above $0,
every move is played exactly. On four cores, the usual report on ten stages then takes from a third
of a second to about a second, and one on 100 million futures takes 40 to 90 s. With either line,
`--csv` writes its rows the plain way.

Some unusual cases lose a shortcut, but not an answer:
- If the case has `waiting costs` and one line's months reach 91 years, every move is played
  exactly.
- If the first few thousand futures mislead it about the spread, or the amounts are so large that
  the sampling error's last cent is in doubt, the report sorts all of the futures, at 8 bytes each.
- If an ending's name is over 60 bytes or so, or starts with a symbol, `--csv` writes its rows the
  plain way.

## The proofs in detail

The proofs start from a case that has been read, and end at the figures that are handed over to be
printed. Except where it says otherwise, they cover both the usual, fast version and `--plain`. They
are about runs that finish, and don't rule out a crash or a slow run. An average here is that of the
futures played, which may miss a rare outcome.

**Proved of the futures**
- The fast version gives each future just what `--plain` does: the same totals, fee rate and ending,
  and the same closing statement to the cent.
- A future that has reached an `end` is unchanged by any later stages, and so is its statement.
- A future's statement has that future's own recovery, costs, hourly fees and what's owed, and is
  discounted for its own delay.
- An amount that's picked is inside its range.
- No wait, or no yearly rate, gives no discount, and a longer wait never gives a smaller one.
- An amount line is only accepted if no future could meet both its condition and that of a way out
  already read in its stage. That lines are read in order, and that the rest are accepted, is only
  tested.

**Proved of each closing statement**
- The client's share, the fees, her costs, what's paid on the lien, what's owed to the other side
  and what's already paid add up to the recovery, to the cent. Every cent of costs falls on the
  client or the lawyer.
- The percentage fee is the given rate of the agreed base, rounded down to a cent. A client whose
  lawyer bears uncovered costs never pays costs or that fee out of pocket.
- A lien that the recovery covers, after the percentage fee and the costs, is paid in full out of
  the client's share. A lien never changes that fee, and a wait never changes what's paid on it.
- With nothing advanced, a lien is paid in full or takes all that the percentage fee leaves,
  whichever is less. Advanced costs change that payment by a cent at most.
- With no recovery, a lien changes nothing. However large the lien, a recovery never leaves the
  client with less, or with a larger bill, than the same future would with no recovery. Any part of
  the lien that's left unpaid isn't counted, even if she'd still owe it.
- What the client has already paid lowers the offer's statement and any future's by just that
  amount. So do advanced costs, if the client owes them regardless and the fee is before costs.
- The cost of waiting is the discount on what the client would gain after the lien, had nothing been
  paid or advanced. But if the lawyer bears uncovered costs, it's at most what's left of the
  recovery after the percentage fee, the lien and the repaid costs.
- All else being equal, a higher recovery never leaves the client with less, and higher costs never
  leave her more, beyond a cent. Nor is she left with more by higher hourly fees, by owing the other
  side more, or by a longer wait.

**Proved of the comparison in money**
- The average recovery and the average that the client keeps are those of all the futures, to the
  nearest cent. The other rows of "Where the money goes" are within a cent, and the rows add up.
- The counts of futures with a bill, with one that the client can't afford, and with a recovery that
  leaves part of the lien unpaid are exact.
- What the client has already paid doesn't move the gap between settling and the average.
- Advanced costs move that gap by a cent at most, if the offer and every future have the same fee
  rate, and each leaves the client something after the fee, the costs, the lien and the wait. So
  this doesn't cover a case that can be lost.
- The break-even search finds the least offer that leaves the client with a given amount.

**Proved of hardship and worth**
- A hardship is the part of the bill above what's affordable, times the count less one, rounded down
  to a cent. Neither waiting nor what's already paid changes a bill.
- Worth is never more than what the client keeps, and equals it if the bill is affordable or the
  count is $1. A higher count never raises it.
- The average worth is that of all the futures, to the nearest cent. What's already paid doesn't
  move the gap between that and the offer's worth.
- The break-even search finds the least offer that's worth a given amount.
- A turning point is given exactly when different sides win at counts of $1 and $10. The side that
  wins at $10 wins at that point, and doesn't at a cent less. That it doesn't win at any lower count
  either, apart from rounding, is only tested.

**Proved of the reversals,** which go by worth if the case counts hardship

These only cover the changes that the program tries: one estimate at a time, **in whole percents,**
with a rate from 0% to 100% and an amount from nothing to three times as much. So a 0.1% chance that
reverses the comparison at 0.13% is given as "up to 1%".
- A `months` line is never moved by more than the percent that's listed.
- Trying a change alters just that estimate, and plays the same futures.
- With `--plain`, each change that's listed does reverse the comparison on those futures.
- With `--plain`, no smaller change reverses it, and nor does any change to an estimate that's
  listed as not reversing it. The exception is where the comparison swings back at a larger change
  in the same direction. Unless the estimate is a chance, a reversal that's missed in this way is
  within three cents of a tie.
- **That the fast version lists the same changes is only partly proved,** so `--plain` is the way to
  confirm a reversal that a decision rests on. The proof assumes two things that are only tested:
  the error bounds of the [rough pass](#speed), and a limit on what a longer delay can cost. With a
  lien above $0 or a count above $1 there's no rough pass, so it only assumes the second.
- For the cost of waiting, the three cents and the fast version's proof also assume that a higher
  yearly rate never gives a smaller discount, which is only tested.

**Only tested**
- The rough pass's bounds and the limit on a delay's cost are tested on generated cases and on ones
  that are hard for them, and by comparing the built program's two versions on close calls.
- Tests check that a discount is the compounded one to the nearest millionth. The proofs can't see
  inside `pow`.
- The fast version is compared with the plain one on the spread, how often going on leaves less or
  more than settling, the sampling error, the largest bill, the table of endings and the average
  delay. The shares in the spread are compared with a count of the futures.
- The sampling error by worth is compared with one worked out from the CSV. Tests also check that
  the line on hardship leaves the report's other sections as they were.
- Tests cover reading a case, and refusing its slips or a stage that can't be reached. The search
  for such a stage is compared with trying every future, and timed on long and on tangled cases.
- Tests check that the proved parts are given the right figures: the case's count and affordable
  amount for a hardship, the right average or row of the spread for a break-even search, and all of
  the case's estimates for the reversals.
- Tests cover all that's printed, including the verdict, "too close to call" and the CSV rows.
- Tests check the quality of the random numbers, and the shape of a range's distribution. Both
  versions and the proofs share the same dice. One linked case is compared with its decision tree,
  worked by hand.
- Tests check that no seed makes two independent lines move together, by playing the worst seeds for
  one case. The pairs of dice that do were found by a search, which passed over correlations below
  0.005.

**Checked as the program runs,** which stops it if a check fails
- No future's totals are too large to be exact, and every way out leads to a later stage or an end.
- Whenever the fast version plays a change exactly, the result is inside the bounds that it had.
