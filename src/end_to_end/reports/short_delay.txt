Settle or keep going
  The offer                   $99,140
  Settling leaves the client  $99,140  now, for certain
  Going on leaves the client  $99,060  on average, in 1.0 months
  The break-even offer        $99,060

  On average, settling comes out $80 ahead.
  Going on leaves less than settling in 100.0% of futures, and more in 0.0%.

The risk of a loss
  Going on left the client with no bill to pay in any future played.
  Settling leaves no bill to pay.

The spread of what the client keeps by going on
                          Client keeps  An offer to match it
  Worst future played          $99,060               $99,060
  100.0% are at or below       $99,060               $99,060
  100.0% are at or below       $99,060               $99,060
  The middle future            $99,060               $99,060
  100.0% are at or above       $99,060               $99,060
  100.0% are at or above       $99,060               $99,060
  Best future played           $99,060               $99,060

  $99,060 to $99,061  100.0%  ##############################

How the case ends
               Futures  Average kept  Months
  After trial   100.0%       $99,060     1.0

Where the money goes
                      Settling  Going on (average)
  Recovery          $99,140.00         $100,000.00
  Cost of waiting        $0.00            -$940.00
  The client keeps  $99,140.00          $99,060.00

Which estimates could reverse the comparison
  Any one of these changes would make going on better on average. Odds and rates
  come first and then amounts, each with the smallest change at the top.

  down to 10%  line 3  waiting costs 12% a year
    1% higher  line 6  trial: award $100,000
    10% lower  line 5  trial: months 1

About these figures
  They're only as good as the estimates. They come from 1,000,000 futures (seed
  1), so the average has a sampling error of $0 either way, with 95% confidence.
