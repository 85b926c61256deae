// What the lines of an ordinary case mean, and the ways that they may be written.
import server/scenarios
import ./running { expect_csv, expect_report, in_each_version, sure_rows }

test "the last fee that applies wins, and a stage that was skipped counts as a no" with scenarios {
  case_text = """
    offer $50,000
    fee 25%
    stage trial
    fee 45%
    fee 40%
    award $100,000
    stage appealed
    chance 0%
    if no: go to judgment
    stage upheld
    chance 100%
    costs $7,000
    fee 50%
    stage judgment
    if not upheld: costs $1,000
    if appealed and not upheld: keep 0%
    """
  rows = sure_rows(
    offer: "50000.00,12500.00,0.00,0.00,0.00,0.00,37500.00,0.00,0.00,37500.00",
    future: "After judgment,0.0,100000.00,40000.00,0.00,1000.00,0.00,0.00,59000.00,0.00,0.00,59000.00",
  )
  expect_csv(case_text, rows)
}

test "percents, hours and months may have fractions, and an ending a comma" with scenarios {
  case_text = """
    offer $999.99
    fee 12.25%
    hourly rate $199.99
    stage trial
    hours 2.25
    award $5,000.05
    months 1.5
    end as Won, in part
    """
  rows = sure_rows(
    offer: "999.99,122.49,0.00,0.00,0.00,0.00,877.50,0.00,0.00,877.50",
    future: `"Won, in part",1.5,5000.05,612.50,449.97,0.00,0.00,0.00,3937.58,0.00,0.00,3937.58`,
  )
  expect_csv(case_text, rows)
}

test "a title may have a number sign, and a keep is an estimate" with scenarios {
  case_text = """
    case Roe v. Doe #12
    offer $30,000
    fee 25%
    stage trial
    costs $5,000
    award $60,000
    keep 50%
    """
  key_lines = """
    Roe v. Doe #12
    up to 62%  line 7  trial: keep 50%
    """
  expect_report(case_text, in_each_version("-n 2"), "titled.txt", key_lines)
}
