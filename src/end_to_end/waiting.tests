// What a wait costs the client, and how far a delay has to move to reverse the comparison.
import server/scenarios
import ./running { expect_csv, expect_report, in_each_version, output_of, sure_rows }

test "the cost of waiting allows for new costs, hours and what's owed" with scenarios {
  case_text = """
    offer $100,000
    fee 40%
    fee is taken after costs
    hourly rate $100
    uncovered costs fall on the lawyer
    already paid $1,000
    already advanced $20,000
    waiting costs 25% a year
    stage trial
    award $160,000
    costs $10,000
    hours 50
    owe $2,000
    months 12
    """
  rows = sure_rows(
    offer: "100000.00,32000.00,0.00,20000.00,0.00,1000.00,47000.00,0.00,0.00,47000.00",
    future: "After trial,12.0,160000.00,52000.00,5000.00,30000.00,2000.00,1000.00,70000.00,0.00,16600.00,53400.00",
  )
  expect_csv(case_text, rows)
}

test "where the lawyer bears the costs, waiting takes at most what's left" with scenarios {
  (award, future) = each(
    (
      "$28,000",
      "After trial,12.0,28000.00,7000.00,0.00,20000.00,0.00,0.00,1000.00,0.00,1000.00,0.00",
    ),
    ("$16,000", "After trial,12.0,16000.00,4000.00,0.00,12000.00,0.00,0.00,0.00,8000.00,0.00,0.00"),
  )
  case_text = """
    offer $40,000
    fee 25%
    uncovered costs fall on the lawyer
    already advanced $20,000
    waiting costs 25% a year
    stage trial
    award {award}
    months 12
    """
  rows = sure_rows(
    offer: "40000.00,10000.00,0.00,20000.00,0.00,0.00,10000.00,0.00,0.00,10000.00",
    future,
  )
  expect_csv(case_text, rows)
}

test "an advance that's repaid either way doesn't reverse the advice" with scenarios {
  case_text = """
    offer $90,000
    fee 33 1/3%
    uncovered costs fall on the lawyer
    already advanced $20,000
    waiting costs 10% a year
    stage trial
    award $97,500
    months 12
    """
  printed = output_of(case_text, "-n 2")
  expect printed.contains("Going on leaves the client  $39,091")
  expect printed.contains("settling comes out $909 ahead")
  rows = sure_rows(
    offer: "90000.00,30000.00,0.00,20000.00,0.00,0.00,40000.00,0.00,0.00,40000.00",
    future: "After trial,12.0,97500.00,32500.00,0.00,20000.00,0.00,0.00,45000.00,0.00,5909.08,39090.92",
  )
  expect_csv(case_text, rows)
}

test "an advance that lowers the fee doesn't raise the cost of waiting" with scenarios {
  case_text = """
    offer $100,000
    fee 40%
    fee is taken after costs
    already advanced $20,000
    waiting costs 25% a year
    stage trial
    award $125,000
    months 12
    """
  rows = sure_rows(
    offer: "100000.00,32000.00,0.00,20000.00,0.00,0.00,48000.00,0.00,0.00,48000.00",
    future: "After trial,12.0,125000.00,42000.00,0.00,20000.00,0.00,0.00,63000.00,0.00,15000.00,48000.00",
  )
  expect_csv(case_text, rows)
}

test "a short delay isn't listed at a change too small to reverse the comparison" with scenarios {
  case_text = """
    offer $99,140
    fee 0%
    waiting costs 12% a year
    stage trial
    months 1
    award $100,000
    """
  key_lines = """
    10% lower  line 5  trial: months 1
    """
  expect_report(case_text, "", "short_delay.txt", key_lines)
}

test "a range of months isn't listed at a change too small to reverse it" with scenarios {
  case_text = """
    offer $98,700
    fee 0%
    waiting costs 12% a year
    stage trial
    months 0.5 to 3, likely 1
    award $100,000
    """
  key_lines = """
    10% lower  line 5  trial: months 0.5 to 3, likely 1
    """
  expect_report(case_text, in_each_version("-n 2000"), "range_of_months.txt", key_lines)
}

test "waiting doesn't shrink a loss, in a file with capitals, tabs and CR LF" with scenarios {
  case_text = "# A likely loss\r\nOffer $10,000\r\nFee 30%  # as agreed\r\n"
    + "waiting costs 25% a year\r\n\r\nStage Trial\r\n\tcosts $8,000\r\n\towe $2,000\r\n\tmonths 24\r\n"
  rows = sure_rows(
    offer: "10000.00,3000.00,0.00,0.00,0.00,0.00,7000.00,0.00,0.00,7000.00",
    future: `After Trial,24.0,0.00,0.00,0.00,8000.00,2000.00,0.00,"-10000.00","0.00","0.00","-10000.00"`,
  )
  expect_csv(case_text, rows)
}
