Settle or keep going
  The offer                    $40,000
  Settling leaves the client        $0  now, for certain
  Going on leaves the client   $16,689  on average, in 0.0 months
  The break-even offer        $115,033

  On average, going on comes out $16,689 ahead.
  Going on leaves less than settling in 0.0% of futures, and more in 45.5%.

The risk of a loss
  Going on left the client with no bill to pay in any future played.
  In 15.5% of futures, a recovery leaves part of the lien unpaid.
  Settling leaves no bill to pay.
  Settling leaves $33,333.33 of the lien unpaid, which may still be claimed.

The spread of what the client keeps by going on
                         Client keeps  An offer to match it
  Worst future played              $0                    $0
  54.6% are at or below            $0                    $0
  54.6% are at or below            $0                    $0
  The middle future                $0                    $0
  25.1% are at or above       $32,070              $138,105
  10.1% are at or above       $56,511              $174,767
  Best future played          $73,232              $199,848

        $0 to $5,000  57.6%  ############################## <- settling
   $5,000 to $10,000   2.4%  ##
  $10,000 to $15,000   3.5%  ##
  $15,000 to $20,000   3.3%  ##
  $20,000 to $25,000   3.7%  ##
  $25,000 to $30,000   3.2%  ##
  $30,000 to $35,000   2.7%  ##
  $35,000 to $40,000   3.2%  ##
  $40,000 to $45,000   2.7%  ##
  $45,000 to $50,000   3.2%  ##
  $50,000 to $55,000   3.4%  ##
  $55,000 to $60,000   3.1%  ##
  $60,000 to $65,000   3.0%  ##
  $65,000 to $70,000   2.9%  ##
  $70,000 to $75,000   2.3%  ##

How the case ends
               Futures  Average kept  Months
  After trial   100.0%       $16,689     0.0

Where the money goes
                       Settling  Going on (average)
  Recovery           $40,000.00          $76,805.95
  Percentage fee    -$13,333.33         -$25,601.98
  Lien              -$26,666.67         -$34,515.42
  The client keeps        $0.00          $16,688.55

Which estimates could reverse the comparison
  Any one of these changes would make settling at least as good on average. Odds
  and rates come first and then amounts, each with the smallest change at the
  top.

  down to 0%  line 5  trial: chance 60%
   55% lower  line 6  trial: if yes: award $50,000 to $200,000

About these figures
  They're only as good as the estimates. They come from 2,000 futures (seed 1),
  so the average has a sampling error of $1,016 either way, with 95% confidence.
