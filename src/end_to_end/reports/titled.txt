Roe v. Doe #12

Settle or keep going
  The offer                   $30,000
  Settling leaves the client  $22,500  now, for certain
  Going on leaves the client  $17,500  on average, in 0.0 months
  The break-even offer        $23,334

  On average, settling comes out $5,000 ahead.
  Going on leaves less than settling in 100.0% of futures, and more in 0.0%.

The risk of a loss
  Going on left the client with no bill to pay in any future played.
  Settling leaves no bill to pay.

The spread of what the client keeps by going on
                          Client keeps  An offer to match it
  Worst future played          $17,500               $23,334
  100.0% are at or below       $17,500               $23,334
  100.0% are at or below       $17,500               $23,334
  The middle future            $17,500               $23,334
  100.0% are at or above       $17,500               $23,334
  100.0% are at or above       $17,500               $23,334
  Best future played           $17,500               $23,334

  $17,500 to $17,501  100.0%  ##############################

How the case ends
               Futures  Average kept  Months
  After trial   100.0%       $17,500     0.0

Where the money goes
                                      Settling  Going on (average)
  Recovery                          $30,000.00          $30,000.00
  Percentage fee                    -$7,500.00          -$7,500.00
  Costs, with any already advanced       $0.00          -$5,000.00
  The client keeps                  $22,500.00          $17,500.00

Which estimates could reverse the comparison
  Any one of these changes would make going on better on average. Odds and rates
  come first and then amounts, each with the smallest change at the top.

   up to 62%  line 7  trial: keep 50%
  23% higher  line 6  trial: award $60,000

  These don't reverse it alone, with a rate anywhere from 0% to 100%, or an
  amount from nothing to 3 times as much:

  line 5  trial: costs $5,000

About these figures
  They're only as good as the estimates. They come from 2 futures (seed 1), so
  the average has a sampling error of $0 either way, with 95% confidence.
