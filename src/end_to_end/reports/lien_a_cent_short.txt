Settle or keep going
  The offer                   $80,000
  Settling leaves the client       $0  now, for certain
  Going on leaves the client  -$5,000  on average, in 0.0 months
  The break-even offer             $0

  On average, settling comes out $5,000 ahead.
  Going on leaves less than settling in 100.0% of futures, and more in 0.0%.

The risk of a loss
  Going on leaves the client with a bill to pay in 100.0% of futures.
  The largest bill in any future played is $5,000.
  In 100.0% of futures, a recovery leaves part of the lien unpaid.
  Settling leaves no bill to pay.

The spread of what the client keeps by going on
                          Client keeps  An offer to match it
  Worst future played          -$5,000                    $0
  100.0% are at or below       -$5,000                    $0
  100.0% are at or below       -$5,000                    $0
  The middle future            -$5,000                    $0
  100.0% are at or above       -$5,000                    $0
  100.0% are at or above       -$5,000                    $0
  Best future played           -$5,000                    $0

  -$5,000 to -$4,999  100.0%  ##############################

How the case ends
               Futures  Average kept  Months
  After trial   100.0%       -$5,000     0.0

Where the money goes
                                       Settling  Going on (average)
  Recovery                           $80,000.00          $79,999.98
  Percentage fee                    -$20,000.00         -$19,999.99
  Costs, with any already advanced        $0.00          -$5,000.00
  Lien                              -$60,000.00         -$59,999.99
  The client keeps                        $0.00          -$5,000.00

Which estimates could reverse the comparison
  Any one of these changes would make going on better on average. Odds and rates
  come first and then amounts, each with the smallest change at the top.

  9% higher  line 6  trial: award $79,999.98

  These don't reverse it alone, with a rate anywhere from 0% to 100%, or an
  amount from nothing to 3 times as much:

  line 5  trial: costs $5,000

About these figures
  They're only as good as the estimates. They come from 2 futures (seed 1), so
  the average has a sampling error of $0 either way, with 95% confidence.
