// Cases that count the hardship of a bill that the client can't afford.
import server/scenarios
import ./running { expect_csv, expect_refused, expect_report, in_each_version, sure_rows }

test "a count is refused if nothing is said to be affordable" with scenarios {
  expect_refused(
    "offer $10,000\nfee 30%\nan unaffordable dollar counts as $3\nstage trial\ncosts $9,000\n",
    "3: this needs to know what's affordable: add a line such as \"can afford to lose $15,000\" "
      + "before the first stage",
  )
}

test "a count is refused above $10" with scenarios {
  case_text = """
    offer $10,000
    fee 30%
    can afford to lose $5,000
    an unaffordable dollar counts as $10.01
    stage trial
    costs $9,000
    """
  expect_refused(case_text, "4: an unaffordable dollar counts as $1 to $10, and not $10.01")
}

test "hardship rounds down, and neither waiting nor what's paid changes it" with scenarios {
  case_text = """
    offer $20,000
    fee 25%
    already paid $7,000
    already advanced $30,000
    can afford to lose $5,000
    an unaffordable dollar counts as $2.50
    waiting costs 25% a year
    stage trial
    costs $1,000.01
    award $28,000
    months 12
    """
  rows = sure_rows(
    offer: `20000.00,5000.00,0.00,30000.00,0.00,7000.00,"-22000.00","0.00","0.00","-22000.00","15000.00","-37000.00"`,
    future: `After trial,12.0,28000.00,7000.00,0.00,31000.01,0.00,7000.00,"-17000.01","0.00","3999.99","-21000.00","7500.01","-28500.01"`,
  )
  expect_csv(case_text, rows, extra_columns: ["hardship", "worth"])
}

test "costs that fall on the lawyer are no hardship, but hours and what's owed are" with scenarios {
  case_text = """
    offer $40,000
    fee 25%
    hourly rate $100
    uncovered costs fall on the lawyer
    already advanced $8,000
    can afford to lose $6,000
    an unaffordable dollar counts as $4
    stage trial
    costs $25,000
    hours 20
    owe $4,000.01
    """
  rows = sure_rows(
    offer: "40000.00,10000.00,0.00,8000.00,0.00,0.00,22000.00,0.00,0.00,22000.00,0.00,22000.00",
    future: `After trial,0.0,0.00,0.00,2000.00,0.00,4000.01,0.00,"-6000.01","33000.00","0.00","-6000.01","0.03","-6000.04"`,
  )
  expect_csv(case_text, rows, extra_columns: ["hardship", "worth"])
}

test "a count of $1 still has its columns" with scenarios {
  case_text = """
    offer $10,000
    fee 30%
    can afford to lose $0
    an unaffordable dollar counts as $1
    stage trial
    costs $9,000
    """
  rows = sure_rows(
    offer: "10000.00,3000.00,0.00,0.00,0.00,0.00,7000.00,0.00,0.00,7000.00,0.00,7000.00",
    future: `After trial,0.0,0.00,0.00,0.00,9000.00,0.00,0.00,"-9000.00","0.00","0.00","-9000.00","0.00","-9000.00"`,
  )
  expect_csv(case_text, rows, extra_columns: ["hardship", "worth"])
}

test "hardship can make settling the better side, and the reversals follow it" with scenarios {
  case_text = """
    offer $45,000
    fee 30%
    can afford to lose $10,000
    an unaffordable dollar counts as $3
    stage trial
    chance 60%
    costs $20,000
    if yes: award $150,000
    if no: owe $10,000
    """
  key_lines = """
    On average, going on comes out $8,535 ahead.
    On average, settling comes out $7,105 ahead.
    The comparison turns where an unaffordable dollar counts as $2.10.
    Any one of these changes would make going on better on average. Odds and rates
    up to 66%  line 6  trial: chance 60%
    """
  expect_report(case_text, in_each_version("-n 2000"), "hardship_favors_settling.txt", key_lines)
}

test "a gap that's clear in money can be too close to call by worth" with scenarios {
  case_text = """
    offer $30,000
    fee 30%
    can afford to lose $10,000
    an unaffordable dollar counts as $3.25
    stage trial
    chance 60%
    costs $20,000
    if yes: award $150,000
    if no: owe $10,000
    """
  key_lines = """
    On average, going on comes out $19,035 ahead.
    On average the two are too close to call: they're $1,440 apart, which is
    The sampling error is $3,423 either way.
    The two are too close to call, so luck may decide what's listed here.
    """
  expect_report(case_text, in_each_version("-n 2000"), "too_close_by_worth.txt", key_lines)
}

test "an offer's own hardship counts in its worth and in the break-even offer" with scenarios {
  case_text = """
    offer $8,000
    fee 25%
    an unaffordable dollar counts as $10
    can afford to lose $5,000
    already paid $2,000
    already advanced $30,000
    stage trial
    costs $4,000
    award $24,000
    """
  key_lines = """
    Settling leaves a bill of $24,000, which the client can't afford.
    Hardship             -$171,000.00         -$99,000.00
    The break-even offer is $18,667.
    """
  expect_report(case_text, in_each_version("-n 2"), "offer_with_hardship.txt", key_lines)
}
