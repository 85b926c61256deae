Settle or keep going
  The offer                   $20,000
  Settling leaves the client  $14,000  now, for certain
  Going on leaves the client  $19,061  on average, in 0.0 months
  The break-even offer        $27,231

  On average, going on comes out $5,061 ahead.
  Going on leaves less than settling in 80.0% of futures, and more in 20.0%.

The risk of a loss
  Going on leaves the client with a bill to pay in 80.0% of futures.
  The largest bill in any future played is $9,000.
  Settling leaves no bill to pay.

The spread of what the client keeps by going on
                          Client keeps  An offer to match it
  Worst future played          -$9,000                    $0
  80.0% are at or below        -$9,000                    $0
  80.0% are at or below        -$9,000                    $0
  The middle future            -$9,000                    $0
  100.0% are at or above       -$9,000                    $0
  1 in 10 is at or above      $131,082              $187,261
  Best future played          $200,999              $287,142

        -$20,000 to $0  80.0%  ##############################
         $0 to $20,000   0.0%   <- settling
    $20,000 to $40,000   0.0%
    $40,000 to $60,000   0.0%
    $60,000 to $80,000   2.7%  ##
   $80,000 to $100,000   2.9%  ##
  $100,000 to $120,000   2.9%  ##
  $120,000 to $140,000   2.9%  ##
  $140,000 to $160,000   2.9%  ##
  $160,000 to $180,000   2.9%  ##
  $180,000 to $200,000   2.9%  ##
      $200,000 or more   0.1%  #

How the case ends
               Futures  Average kept  Months
  After trial   100.0%       $19,061     0.0

Where the money goes
                                      Settling  Going on (average)
  Recovery                          $20,000.00          $40,087.47
  Percentage fee                    -$6,000.00         -$12,026.24
  Costs, with any already advanced       $0.00          -$9,000.00
  The client keeps                  $14,000.00          $19,061.23

Which estimates could reverse the comparison
  Any one of these changes would make settling at least as good on average. Odds
  and rates come first and then amounts, each with the smallest change at the
  top.

  down to 16%  line 4  trial: chance 20%
    19% lower  line 6  trial: if yes: award $100,000 to $300,000
   57% higher  line 5  trial: costs $9,000

About these figures
  They're only as good as the estimates. They come from 1,000,000 futures (seed
  1), so the average has a sampling error of $115 either way, with 95%
  confidence.
