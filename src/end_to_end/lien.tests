// Cases in which a lien has to be repaid out of any recovery.
import server/scenarios
import ./running { expect_csv, expect_refused, expect_report, in_each_version, sure_rows }

test "a lien is refused if it's given twice, or as a range" with scenarios {
  expect_refused(
    "offer $50,000\nfee 30%\nlien $8,000\nlien $2,000\nstage trial\naward $90,000\n",
    "4: \"lien\" is given twice",
  )
  expect_refused(
    "offer $50,000\nfee 30%\nlien $5,000 to $9,000\nstage trial\naward $90,000\n",
    "3: expected dollars such as $1,250 or $99.50, but found \"$5,000 to $9,000\"",
  )
}

test "a lien is repaid on both sides, and by the offers that match going on" with scenarios {
  case_text = """
    offer $60,000
    fee 25%
    lien $20,000
    stage trial
    fee 40%
    costs $10,000
    award $120,000
    """
  key_lines = """
    The break-even offer        $82,667
    The middle future            $42,000               $82,667
    Lien                              -$20,000.00         -$20,000.00
    """
  expect_report(case_text, in_each_version("-n 10"), "lien_repaid.txt", key_lines)
}

test "a lien is paid in the futures that are won, and is no part of a loss" with scenarios {
  case_text = """
    offer $85,000
    fee 33 1/3%
    already advanced $4,200
    lien $30,000
    stage trial
    chance 50%
    fee 40%
    costs $15,000
    if yes: award $250,000
    if yes: end as Won
    if no: end as Lost
    """
  rows: List<Text> = [
    "offer,Settled,0.0,85000.00,28333.33,0.00,4200.00,0.00,0.00,22466.67,0.00,0.00,22466.67,30000.00",
    `1,Lost,0.0,0.00,0.00,0.00,19200.00,0.00,0.00,"-19200.00","0.00","0.00","-19200.00","0.00"`,
    "2,Won,0.0,250000.00,100000.00,0.00,19200.00,0.00,0.00,100800.00,0.00,0.00,100800.00,30000.00",
    "3,Won,0.0,250000.00,100000.00,0.00,19200.00,0.00,0.00,100800.00,0.00,0.00,100800.00,30000.00",
    `4,Lost,0.0,0.00,0.00,0.00,19200.00,0.00,0.00,"-19200.00","0.00","0.00","-19200.00","0.00"`,
  ]
  expect_csv(case_text, rows, extra_columns: ["lien"])
}

test "a lien doesn't lower a fee after costs, and waiting works on what it leaves" with scenarios {
  case_text = """
    offer $60,000
    fee 25%
    already paid $1,500
    already advanced $4,000
    lien $12,000.01
    fee is taken after costs
    waiting costs 25% a year
    stage trial
    costs $16,000
    award $140,000
    months 12
    """
  rows = sure_rows(
    offer: "60000.00,14000.00,0.00,4000.00,0.00,1500.00,28499.99,0.00,0.00,28499.99,12000.01",
    future: "After trial,12.0,140000.00,30000.00,0.00,20000.00,0.00,1500.00,76499.99,0.00,16199.99,60300.00,12000.01",
  )
  expect_csv(case_text, rows, extra_columns: ["lien"])
}

test "nothing is paid on a lien if the award is reversed" with scenarios {
  case_text = """
    offer $50,000
    fee 30%
    already advanced $5,000
    lien $10,000
    uncovered costs fall on the lawyer
    stage trial
    costs $20,000
    award $200,000
    stage appeal
    costs $4,000
    keep 0%
    """
  rows = sure_rows(
    offer: "50000.00,15000.00,0.00,5000.00,0.00,0.00,20000.00,0.00,0.00,20000.00,10000.00",
    future: "After appeal,0.0,0.00,0.00,0.00,0.00,0.00,0.00,0.00,29000.00,0.00,0.00,0.00",
  )
  expect_csv(case_text, rows, extra_columns: ["lien"])
}

test "a lien is repaid on an hourly agreement too, and doesn't grow with time" with scenarios {
  case_text = """
    offer $30,000
    hourly rate $200
    lien $7,500
    stage trial
    hours 50
    costs $3,000
    award $90,000
    cap $50,000
    months 36
    """
  rows = sure_rows(
    offer: "30000.00,0.00,0.00,0.00,0.00,0.00,22500.00,0.00,0.00,22500.00,7500.00",
    future: "After trial,36.0,50000.00,0.00,10000.00,3000.00,0.00,0.00,29500.00,0.00,0.00,29500.00,7500.00",
  )
  expect_csv(case_text, rows, extra_columns: ["lien"])
}

test "a recovery that's below the lien leaves the client no worse off than none" with scenarios {
  case_text = """
    offer $9,000
    fee 33 1/3%
    lien $30,000
    stage trial
    costs $500
    award $3
    """
  rows = sure_rows(
    offer: "9000.00,3000.00,0.00,0.00,0.00,0.00,0.00,0.00,0.00,0.00,6000.00",
    future: `After trial,0.0,3.00,1.00,0.00,500.00,0.00,0.00,"-500.00","0.00","0.00","-500.00","2.00"`,
  )
  expect_csv(case_text, rows, extra_columns: ["lien"])
}

test "the part of a lien that's left unpaid is reported, on both sides" with scenarios {
  case_text = """
    offer $40,000
    fee 33 1/3%
    lien $60,000
    stage trial
    chance 60%
    if yes: award $50,000 to $200,000
    """
  key_lines = """
    In 15.5% of futures, a recovery leaves part of the lien unpaid.
    Settling leaves $33,333.33 of the lien unpaid, which may still be claimed.
    """
  expect_report(case_text, in_each_version("-n 2000"), "lien_unpaid.txt", key_lines)
}

test "a lien may be left a cent short by going on, and be just repaid by the offer" with scenarios {
  case_text = """
    offer $80,000
    fee 25%
    lien $60,000
    stage trial
    costs $5,000
    award $79,999.98
    """
  key_lines = """
    In 100.0% of futures, a recovery leaves part of the lien unpaid.
    Settling leaves no bill to pay.
    Lien                              -$60,000.00         -$59,999.99
    """
  expect_report(case_text, in_each_version("-n 2"), "lien_a_cent_short.txt", key_lines)
}

test "the lien's column comes after worth, and an unpaid lien is no hardship" with scenarios {
  case_text = """
    offer $40,000
    fee 25%
    can afford to lose $5,000
    an unaffordable dollar counts as $3
    lien $18,000
    stage trial
    costs $9,000
    owe $2,000
    """
  rows = sure_rows(
    offer: "40000.00,10000.00,0.00,0.00,0.00,0.00,12000.00,0.00,0.00,12000.00,0.00,12000.00,18000.00",
    future: `After trial,0.0,0.00,0.00,0.00,9000.00,2000.00,0.00,"-11000.00","0.00","0.00","-11000.00","12000.00","-23000.00","0.00"`,
  )
  expect_csv(case_text, rows, extra_columns: ["hardship", "worth", "lien"])
}

test "a lien of $0 still has its column" with scenarios {
  case_text = """
    offer $5
    fee 0%
    lien $0
    stage trial
    award $7
    """
  rows = sure_rows(
    offer: "5.00,0.00,0.00,0.00,0.00,0.00,5.00,0.00,0.00,5.00,0.00",
    future: "After trial,0.0,7.00,0.00,0.00,0.00,0.00,0.00,7.00,0.00,0.00,7.00,0.00",
  )
  expect_csv(case_text, rows, extra_columns: ["lien"])
}
