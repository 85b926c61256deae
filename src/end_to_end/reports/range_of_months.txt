Settle or keep going
  The offer                   $98,700
  Settling leaves the client  $98,700  now, for certain
  Going on leaves the client  $98,579  on average, in 1.5 months
  The break-even offer        $98,579

  On average, settling comes out $121 ahead.
  Going on leaves less than settling in 55.0% of futures, and more in 45.1%.

The risk of a loss
  Going on left the client with no bill to pay in any future played.
  Settling leaves no bill to pay.

The spread of what the client keeps by going on
                         Client keeps  An offer to match it
  Worst future played         $97,207               $97,207
  11.8% are at or below       $97,851               $97,852
  27.0% are at or below       $98,222               $98,222
  The middle future           $98,687               $98,687
  30.4% are at or above       $98,967               $98,967
  14.4% are at or above       $99,154               $99,154
  Best future played          $99,529               $99,529

  $97,200 to $97,400   1.2%  ###
  $97,400 to $97,600   2.8%  #####
  $97,600 to $97,800   5.2%  ##########
  $97,800 to $98,000   5.7%  ###########
  $98,000 to $98,200   7.8%  ##############
  $98,200 to $98,400   9.8%  ##################
  $98,400 to $98,600  17.0%  ##############################
  $98,600 to $98,800  12.4%  ###################### <- settling
  $98,800 to $99,000  15.9%  #############################
  $99,000 to $99,200  13.4%  ########################
  $99,200 to $99,400   7.6%  ##############
  $99,400 to $99,600   1.3%  ###

How the case ends
               Futures  Average kept  Months
  After trial   100.0%       $98,579     1.5

Where the money goes
                      Settling  Going on (average)
  Recovery          $98,700.00         $100,000.00
  Cost of waiting        $0.00          -$1,421.38
  The client keeps  $98,700.00          $98,578.62

Which estimates could reverse the comparison
  Any one of these changes would make going on better on average. Odds and rates
  come first and then amounts, each with the smallest change at the top.

  down to 10%  line 3  waiting costs 12% a year
    1% higher  line 6  trial: award $100,000
    10% lower  line 5  trial: months 0.5 to 3, likely 1

About these figures
  They're only as good as the estimates. They come from 2,000 futures (seed 1),
  so the average has a sampling error of $22 either way, with 95% confidence.
