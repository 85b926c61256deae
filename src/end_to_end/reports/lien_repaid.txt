Settle or keep going
  The offer                   $60,000
  Settling leaves the client  $25,000  now, for certain
  Going on leaves the client  $42,000  on average, in 0.0 months
  The break-even offer        $82,667

  On average, going on comes out $17,000 ahead.
  Going on leaves less than settling in 0.0% of futures, and more in 100.0%.

The risk of a loss
  Going on left the client with no bill to pay in any future played.
  Settling leaves no bill to pay.

The spread of what the client keeps by going on
                          Client keeps  An offer to match it
  Worst future played          $42,000               $82,667
  100.0% are at or below       $42,000               $82,667
  100.0% are at or below       $42,000               $82,667
  The middle future            $42,000               $82,667
  100.0% are at or above       $42,000               $82,667
  100.0% are at or above       $42,000               $82,667
  Best future played           $42,000               $82,667

  $42,000 to $42,001  100.0%  ##############################

How the case ends
               Futures  Average kept  Months
  After trial   100.0%       $42,000     0.0

Where the money goes
                                       Settling  Going on (average)
  Recovery                           $60,000.00         $120,000.00
  Percentage fee                    -$15,000.00         -$48,000.00
  Costs, with any already advanced        $0.00         -$10,000.00
  Lien                              -$20,000.00         -$20,000.00
  The client keeps                   $25,000.00          $42,000.00

Which estimates could reverse the comparison
  Any one of these changes would make settling at least as good on average. Odds
  and rates come first and then amounts, each with the smallest change at the
  top.

    24% lower  line 7  trial: award $120,000
  170% higher  line 6  trial: costs $10,000

About these figures
  They're only as good as the estimates. They come from 10 futures (seed 1), so
  the average has a sampling error of $0 either way, with 95% confidence.
