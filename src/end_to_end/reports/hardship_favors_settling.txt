Settle or keep going
  The offer                   $45,000
  Settling leaves the client  $31,500  now, for certain
  Going on leaves the client  $40,035  on average, in 0.0 months
  The break-even offer        $57,193

  On average, going on comes out $8,535 ahead.
  Going on leaves less than settling in 39.1% of futures, and more in 60.9%.

The risk of a loss
  Going on leaves the client with a bill to pay in 39.1% of futures.
  In 39.1% of futures, it's above the $10,000 that the client can afford.
  The largest bill in any future played is $30,000.
  Settling leaves no bill to pay.

Counting the hardship of an unaffordable bill
                         Settling  Going on (average)
  The client keeps     $31,500.00          $40,035.00
  Hardship                  $0.00         -$15,640.00
  Worth to the client  $31,500.00          $24,395.00

  On average, settling comes out $7,105 ahead.
  The break-even offer is $34,850.
  The sampling error is $3,316 either way.
  The comparison turns where an unaffordable dollar counts as $2.10.

The spread of what the client keeps by going on
                         Client keeps  An offer to match it
  Worst future played        -$30,000                    $0
  39.1% are at or below      -$30,000                    $0
  39.1% are at or below      -$30,000                    $0
  The middle future           $85,000              $121,429
  60.9% are at or above       $85,000              $121,429
  60.9% are at or above       $85,000              $121,429
  Best future played          $85,000              $121,429

  -$30,000 to -$20,000  39.1%  ####################
  -$20,000 to -$10,000   0.0%
        -$10,000 to $0   0.0%
         $0 to $10,000   0.0%
    $10,000 to $20,000   0.0%
    $20,000 to $30,000   0.0%
    $30,000 to $40,000   0.0%   <- settling
    $40,000 to $50,000   0.0%
    $50,000 to $60,000   0.0%
    $60,000 to $70,000   0.0%
    $70,000 to $80,000   0.0%
    $80,000 to $90,000  60.9%  ##############################

How the case ends
               Futures  Average kept  Months
  After trial   100.0%       $40,035     0.0

Where the money goes
                                       Settling  Going on (average)
  Recovery                           $45,000.00          $91,350.00
  Percentage fee                    -$13,500.00         -$27,405.00
  Costs, with any already advanced        $0.00         -$20,000.00
  Owed to the other side                  $0.00          -$3,910.00
  The client keeps                   $31,500.00          $40,035.00

Which estimates could reverse the comparison, counting hardship
  Any one of these changes would make going on better on average. Odds and rates
  come first and then amounts, each with the smallest change at the top.

   up to 66%  line 6  trial: chance 60%
  12% higher  line 8  trial: if yes: award $150,000
   20% lower  line 7  trial: costs $20,000
   61% lower  line 9  trial: if no: owe $10,000

About these figures
  They're only as good as the estimates. They come from 2,000 futures (seed 1),
  so the average has a sampling error of $2,460 either way, with 95% confidence.
