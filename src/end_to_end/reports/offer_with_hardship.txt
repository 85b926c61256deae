Settle or keep going
  The offer                     $8,000
  Settling leaves the client  -$26,000  now, for certain
  Going on leaves the client  -$18,000  on average, in 0.0 months
  The break-even offer         $18,667

  On average, going on comes out $8,000 ahead.
  Going on leaves less than settling in 0.0% of futures, and more in 100.0%.

The risk of a loss
  Going on leaves the client with a bill to pay in 100.0% of futures.
  In 100.0% of futures, it's above the $5,000 that the client can afford.
  The largest bill in any future played is $16,000.
  Settling leaves a bill of $24,000, which the client can't afford.

Counting the hardship of an unaffordable bill
                           Settling  Going on (average)
  The client keeps      -$26,000.00         -$18,000.00
  Hardship             -$171,000.00         -$99,000.00
  Worth to the client  -$197,000.00        -$117,000.00

  On average, going on comes out $80,000 ahead.
  The break-even offer is $18,667.
  The sampling error is $0 either way.
  The comparison doesn't turn between $1 and $10.

The spread of what the client keeps by going on
                          Client keeps  An offer to match it
  Worst future played         -$18,000               $18,667
  100.0% are at or below      -$18,000               $18,667
  100.0% are at or below      -$18,000               $18,667
  The middle future           -$18,000               $18,667
  100.0% are at or above      -$18,000               $18,667
  100.0% are at or above      -$18,000               $18,667
  Best future played          -$18,000               $18,667

  -$18,000 to -$17,999  100.0%  ##############################

How the case ends
               Futures  Average kept  Months
  After trial   100.0%      -$18,000     0.0

Where the money goes
                                       Settling  Going on (average)
  Recovery                            $8,000.00          $24,000.00
  Percentage fee                     -$2,000.00          -$6,000.00
  Costs, with any already advanced  -$30,000.00         -$34,000.00
  Already paid                       -$2,000.00          -$2,000.00
  The client keeps                  -$26,000.00         -$18,000.00

Which estimates could reverse the comparison, counting hardship
  Any one of these changes would make settling at least as good on average. Odds
  and rates come first and then amounts, each with the smallest change at the
  top.

    45% lower  line 9  trial: award $24,000
  200% higher  line 8  trial: costs $4,000

About these figures
  They're only as good as the estimates. They come from 2 futures (seed 1), so
  the average has a sampling error of $0 either way, with 95% confidence.
