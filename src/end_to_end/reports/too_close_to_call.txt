Settle or keep going
  The offer                   $50,000
  Settling leaves the client  $35,000  now, for certain
  Going on leaves the client  $35,018  on average, in 0.0 months
  The break-even offer        $50,026

  On average the two are too close to call: they're $18 apart, which is within
  the sampling error.
  Going on leaves less than settling in 25.0% of futures, and more in 25.0%.

The risk of a loss
  Going on left the client with no bill to pay in any future played.
  Settling leaves no bill to pay.

The spread of what the client keeps by going on
                         Client keeps  An offer to match it
  Worst future played              $0                    $0
  25.0% are at or below            $0                    $0
  75.0% are at or below       $35,000               $50,000
  The middle future           $35,000               $50,000
  1 in 4 is at or above       $70,000              $100,000
  25.0% are at or above       $70,000              $100,000
  Best future played          $70,000              $100,000

        $0 to $5,000  25.0%  ###############
   $5,000 to $10,000   0.0%
  $10,000 to $15,000   0.0%
  $15,000 to $20,000   0.0%
  $20,000 to $25,000   0.0%
  $25,000 to $30,000   0.0%
  $30,000 to $35,000   0.0%
  $35,000 to $40,000  50.0%  ############################## <- settling
  $40,000 to $45,000   0.0%
  $45,000 to $50,000   0.0%
  $50,000 to $55,000   0.0%
  $55,000 to $60,000   0.0%
  $60,000 to $65,000   0.0%
  $65,000 to $70,000   0.0%
  $70,000 to $75,000  25.0%  ################

How the case ends
               Futures  Average kept  Months
  After trial   100.0%       $35,018     0.0

Where the money goes
                       Settling  Going on (average)
  Recovery           $50,000.00          $50,025.25
  Percentage fee    -$15,000.00         -$15,007.57
  The client keeps   $35,000.00          $35,017.68

Which estimates could reverse the comparison
  The two are too close to call, so luck may decide what's listed here.
  Any one of these changes would make settling at least as good on average. Odds
  and rates come first and then amounts, each with the smallest change at the
  top.

  down to 49%  line 6  trial: chance 50%
    up to 96%  line 4  jury: chance 50%
     1% lower  line 7  trial: if jury and yes: award $100,000
     1% lower  line 8  trial: if not jury: award $50,000

About these figures
  They're only as good as the estimates. They come from 1,000,000 futures (seed
  1), so the average has a sampling error of $49 either way, with 95%
  confidence.
