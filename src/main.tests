// These tests run the real main on a simulated machine.
import server/scenarios { CommandResult, run_command, start_command }
import ./end_to_end/running {
  expect_csv, expect_refused, expect_report, in_each_version, output_of, sure_rows,
}
import ./samples { rivera_text }

const sure_thing = """
  case Roe v. Doe
  offer $30,000
  fee 33 1/3%
  already paid $500
  already advanced $1,000
  stage trial
    fee 40%
    costs $5,000
    months 12
    award $50,000
  """

fn with_tool(scene: fn()) {
  scenarios.run(main, autostart: false, files: [("sure", sure_thing), ("bad", "offer 5")], scene)
}

test "a case with no uncertainty is reported to the cent" with scenarios {
  with_tool(() => {
    printed = run_command("sure -n 10").stdout
    expect printed.starts_with("""
      Roe v. Doe

      Settle or keep going
        The offer                   $30,000
        Settling leaves the client  $18,500  now, for certain
        Going on leaves the client  $23,500  on average, in 12.0 months
        The break-even offer        $37,500

        On average, going on comes out $5,000 ahead.
        Going on leaves less than settling in 0.0% of futures, and more in 100.0%.
      """)
    expect printed.contains("""
      Where the money goes
                                             Settling  Going on (average)
        Recovery                           $30,000.00          $50,000.00
        Percentage fee                    -$10,000.00         -$20,000.00
        Costs, with any already advanced   -$1,000.00          -$6,000.00
        Already paid                         -$500.00            -$500.00
        The client keeps                   $18,500.00          $23,500.00
      """)
  })
}

test "--csv lists the offer's statement, and then each future's" with scenarios {
  with_tool(() => {
    expect run_command("sure -n 2 --csv").stdout.lines()[1..] == [
      "offer,Settled,0.0,30000.00,10000.00,0.00,1000.00,0.00,500.00,18500.00,0.00,0.00,18500.00",
      "1,After trial,12.0,50000.00,20000.00,0.00,6000.00,0.00,500.00,23500.00,0.00,0.00,23500.00",
      "2,After trial,12.0,50000.00,20000.00,0.00,6000.00,0.00,500.00,23500.00,0.00,0.00,23500.00",
    ]
  })
}

test "the plain version prints the same report, and another seed doesn't" with scenarios {
  with_tool(() => {
    fast = run_command("- -n 100", input: rivera_text())
    expect fast.exit_code == 0
    expect run_command("- -n 100 --plain", input: rivera_text()) == fast
    expect run_command("- -n 100 --seed 2", input: rivera_text()).stdout.lines()[..8]
      != fast.stdout.lines()[..8]
  })
}

test "each kind of failure has its message and exit code" with scenarios {
  with_tool(() => {
    expect run_command("bad") == CommandResult {
      exit_code: 1,
      stderr: "settle: bad:1: expected dollars such as $1,250 or $99.50, but found \"5\"\n",
    }

    expect run_command("-", input: [0xff, 0xfe])
      == CommandResult { exit_code: 1, stderr: "settle: -: save this as plain text, in UTF-8\n" }
    expect run_command("x")
      == CommandResult { exit_code: 2, stderr: "settle: \"x\": no such file or folder\n" }
    expect run_command("sure -n 1").exit_code == 2
    expect run_command("--help").stdout.contains("usage")
  })
}

test "a reader that goes away ends the tool with 141" with scenarios {
  with_tool(() => {
    process = start_command("sure -n 10")
    process.close_output()
    expect process.wait_for_exit(1m) == 141
  })
}

// Changes one byte of the example, or cuts it off there.
test "a damaged case is reported or refused, and never panics" (position: u16, new_byte: u8?) {
  var input = rivera_text().into_bytes()
  index = Int(position) % input.size
  if new_byte is some(byte) { input[index] = byte } else { input.truncate(index) }
  case = casefile.read(input.utf8_lossy()) catch _ { return }
  expect report.write(case, Sampling { futures: 2 }).contains("The break-even offer")
}

test "an advance that's repaid either way doesn't reverse the advice" with scenarios {
  case_text = """
    offer $90,000
    fee 33 1/3%
    uncovered costs fall on the lawyer
    already advanced $20,000
    waiting costs 10% a year
    stage trial
    award $97,500
    months 12
    """
  printed = output_of(case_text, "-n 2")
  expect printed.contains("Going on leaves the client  $39,091")
  expect printed.contains("settling comes out $909 ahead")
  rows = sure_rows(
    offer: "90000.00,30000.00,0.00,20000.00,0.00,0.00,40000.00,0.00,0.00,40000.00",
    future: "After trial,12.0,97500.00,32500.00,0.00,20000.00,0.00,0.00,45000.00,0.00,5909.08,39090.92",
  )
  expect_csv(case_text, rows)
}

test "an advance that lowers the fee doesn't raise the cost of waiting" with scenarios {
  case_text = """
    offer $100,000
    fee 40%
    fee is taken after costs
    already advanced $20,000
    waiting costs 25% a year
    stage trial
    award $125,000
    months 12
    """
  rows = sure_rows(
    offer: "100000.00,32000.00,0.00,20000.00,0.00,0.00,48000.00,0.00,0.00,48000.00",
    future: "After trial,12.0,125000.00,42000.00,0.00,20000.00,0.00,0.00,63000.00,0.00,15000.00,48000.00",
  )
  expect_csv(case_text, rows)
}

test "the cost of waiting allows for new costs, hours and what's owed" with scenarios {
  case_text = """
    offer $100,000
    fee 40%
    fee is taken after costs
    hourly rate $100
    uncovered costs fall on the lawyer
    already paid $1,000
    already advanced $20,000
    waiting costs 25% a year
    stage trial
    award $160,000
    costs $10,000
    hours 50
    owe $2,000
    months 12
    """
  rows = sure_rows(
    offer: "100000.00,32000.00,0.00,20000.00,0.00,1000.00,47000.00,0.00,0.00,47000.00",
    future: "After trial,12.0,160000.00,52000.00,5000.00,30000.00,2000.00,1000.00,70000.00,0.00,16600.00,53400.00",
  )
  expect_csv(case_text, rows)
}

test "where the lawyer bears the costs, waiting takes at most what's left" with scenarios {
  (award, future) = each(
    (
      "$28,000",
      "After trial,12.0,28000.00,7000.00,0.00,20000.00,0.00,0.00,1000.00,0.00,1000.00,0.00",
    ),
    ("$16,000", "After trial,12.0,16000.00,4000.00,0.00,12000.00,0.00,0.00,0.00,8000.00,0.00,0.00"),
  )
  case_text = """
    offer $40,000
    fee 25%
    uncovered costs fall on the lawyer
    already advanced $20,000
    waiting costs 25% a year
    stage trial
    award {award}
    months 12
    """
  rows = sure_rows(
    offer: "40000.00,10000.00,0.00,20000.00,0.00,0.00,10000.00,0.00,0.00,10000.00",
    future,
  )
  expect_csv(case_text, rows)
}

test "a lost case can't collect an award that's written below its end" with scenarios {
  case_text = """
    offer $60,000
    fee 30%
    stage trial
    chance 50%
    if no: end as Lost at trial
    award $100,000
    """
  expect_refused(
    case_text,
    "6: move this line above the way out on line 5, or give it a condition "
      + "that rules that way out",
  )
}

test "an amount is refused below a go to that it doesn't rule out" with scenarios {
  case_text = """
    offer $60,000
    fee 30%
    issue shared fault
    chance 30%
    stage trial
    chance 50%
    if yes: award $100,000
    if yes: go to appeal
    if no: owe $5,000
    if shared fault: keep 65%
    end as Lost at trial
    stage appeal
    months 12
    """
  expect_refused(
    case_text,
    "10: move this line above the way out on line 8, or give it a condition "
      + "that rules that way out",
  )
}

test "an amount may stand below ways out if it rules out each of them" with scenarios {
  case_text = """
    offer $60,000
    fee 30%
    issue in time
    chance 100%
    stage trial
    chance 100%
    if not in time: end as Too late
    if no: end as Lost at trial
    if yes and in time: award $100,000
    """
  rows = sure_rows(
    offer: "60000.00,18000.00,0.00,0.00,0.00,0.00,42000.00,0.00,0.00,42000.00",
    future: "After trial,0.0,100000.00,30000.00,0.00,0.00,0.00,0.00,70000.00,0.00,0.00,70000.00",
  )
  expect_csv(case_text, rows)
}

test "a stage isn't silently left out because every future ends above it" with scenarios {
  case_text = """
    offer $40,000
    fee 30%
    stage trial
    chance 60%
    if yes: award $100,000
    if yes: end as Won
    if no: end as Lost
    stage appeal
    chance 50%
    if no: keep 0%
    """
  expect_refused(case_text, "8: the case never reaches this stage")
}

test "a case that was won isn't reported as lost by an otherwise below its award" with scenarios {
  case_text = """
    offer $50,000
    fee 30%
    stage trial
    chance 60%
    if yes: award $100,000
    otherwise: end as Lost at trial
    """
  expect_refused(
    case_text,
    "6: \"otherwise\" can't answer the \"if\" on line 5, which isn't a way "
      + "out: give this line its own condition, or drop \"otherwise\" to have it apply whenever "
      + "no way out above it does",
  )
}

// A word processor puts in this break for Shift-Return.
test "a line isn't lost in the comment above it" with scenarios {
  case_text = "offer $50,000\nfee 30%\nstage trial\naward $100,000 # wages\u{2028}costs $50,000\n"
  expect_refused(case_text, "4: this has an unusual line break in it: type an ordinary one there")
}

test "a chance isn't silently hidden by a broader one above it" with scenarios {
  case_text = """
    offer $50,000
    fee 30%
    issue a
    chance 90%
    issue b
    chance 90%
    stage trial
    if a: chance 60%
    if a and b: chance 90%
    otherwise: chance 20%
    if yes: award $80,000
    """
  expect_refused(
    case_text,
    "9: this is never used, since the chance on line 8 applies whenever it does: move it above "
      + "that line, or remove one of them",
  )
}

test "a way out isn't silently hidden by a broader one above it" with scenarios {
  case_text = """
    offer $50,000
    fee 30%
    issue error preserved
    chance 50%
    stage trial
    chance 60%
    if yes: award $100,000
    if no: end as Lost
    if error preserved and no: go to appeal
    stage appeal
    chance 80%
    if yes and not trial: award $100,000
    """
  expect_refused(
    case_text,
    "9: this is never used, since the way out on line 8 applies whenever it does: move it above "
      + "that line, or remove one of them",
  )
}

test "an award isn't silently lost by asking for a yes and a no" with scenarios {
  expect_refused(
    "offer $50,000\nfee 30%\nstage trial\nchance 60%\nif yes and not trial: award $100,000",
    "5: this is never used, since it asks for both a yes and a no of the same issue or stage: "
      + "drop one of them",
  )
}

test "a case isn't won in every future because its chance was never asked about" with scenarios {
  expect_refused(
    "offer $70,000\nfee 30%\nstage trial\nchance 60%\naward $100,000",
    "3: nothing uses this chance: put \"if yes:\" on the lines that depend on it, or remove it",
  )
}

test "an otherwise doesn't silently answer an if further up than the nearest" with scenarios {
  case_text = """
    offer $50,000
    fee 30%
    issue in time
    chance 90%
    stage trial
    chance 60%
    if not in time: end as Too late
    if yes and in time: award $100,000
    otherwise: end as Lost
    """
  expect_refused(
    case_text,
    "9: \"otherwise\" can't answer the \"if\" on line 8, which isn't a way out: give this line its "
      + "own condition, or drop \"otherwise\" to have it apply whenever no way out above it does",
  )
}

test "a condition on two issues isn't silently taken for a stage's name" with scenarios {
  case_text = """
    offer $50,000
    fee 30%
    issue liability
    chance 50%
    issue causation
    chance 50%
    stage liability and causation
    months 6
    stage damages
    if liability and causation: award $100,000
    """
  expect_refused(
    case_text,
    "10: this could mean \"liability and causation\", or else \"liability\" and \"causation\": "
      + "change one of those names",
  )
}

test "a name may hold an and, and lines that only look like slips are accepted" with scenarios {
  case_text = """
    offer $60,000
    fee 30%
    issue pain and suffering
    chance 100%
    issue shared fault
    chance 0%
    stage trial
    if pain and suffering and shared fault: chance 0%
    if shared fault: chance 0%
    if not shared fault: chance 100%
    costs $5,000
    otherwise: chance 0%
    if yes and pain and suffering: award $100,000
    if no and shared fault: end as Barred
    if no: end as Lost
    otherwise: end as Won
    """
  rows = sure_rows(
    offer: "60000.00,18000.00,0.00,0.00,0.00,0.00,42000.00,0.00,0.00,42000.00",
    future: "Won,0.0,100000.00,30000.00,0.00,5000.00,0.00,0.00,65000.00,0.00,0.00,65000.00",
  )
  expect_csv(case_text, rows)
}

test "a loss in most futures isn't shown as one in ten" with scenarios {
  case_text = """
    offer $20,000
    fee 30%
    stage trial
    chance 20%
    costs $9,000
    if yes: award $100,000 to $300,000
    """
  key_lines = """
    80.0% are at or below        -$9,000                    $0
    100.0% are at or above       -$9,000                    $0
    1 in 10 is at or above      $131,082              $187,261
    """
  expect_report(case_text, "", "likely_loss.txt", key_lines)
}

test "a reversal that may be luck comes with a warning" with scenarios {
  case_text = """
    offer $50,000
    fee 30%
    issue jury
    chance 50%
    stage trial
    chance 50%
    if jury and yes: award $100,000
    if not jury: award $50,000
    """
  key_lines = """
    On average the two are too close to call: they're $18 apart, which is within
    The two are too close to call, so luck may decide what's listed here.
    """
  expect_report(case_text, "", "too_close_to_call.txt", key_lines)
}

test "a count is refused if nothing is said to be affordable" with scenarios {
  expect_refused(
    "offer $10,000\nfee 30%\nan unaffordable dollar counts as $3\nstage trial\ncosts $9,000\n",
    "3: this needs to know what's affordable: add a line such as \"can afford to lose $15,000\" "
      + "before the first stage",
  )
}

test "a count is refused above $10" with scenarios {
  case_text = """
    offer $10,000
    fee 30%
    can afford to lose $5,000
    an unaffordable dollar counts as $10.01
    stage trial
    costs $9,000
    """
  expect_refused(case_text, "4: an unaffordable dollar counts as $1 to $10, and not $10.01")
}

test "hardship rounds down, and neither waiting nor what's paid changes it" with scenarios {
  case_text = """
    offer $20,000
    fee 25%
    already paid $7,000
    already advanced $30,000
    can afford to lose $5,000
    an unaffordable dollar counts as $2.50
    waiting costs 25% a year
    stage trial
    costs $1,000.01
    award $28,000
    months 12
    """
  rows = sure_rows(
    offer: `20000.00,5000.00,0.00,30000.00,0.00,7000.00,"-22000.00","0.00","0.00","-22000.00","15000.00","-37000.00"`,
    future: `After trial,12.0,28000.00,7000.00,0.00,31000.01,0.00,7000.00,"-17000.01","0.00","3999.99","-21000.00","7500.01","-28500.01"`,
  )
  expect_csv(case_text, rows, extra_columns: ["hardship", "worth"])
}

test "costs that fall on the lawyer are no hardship, but hours and what's owed are" with scenarios {
  case_text = """
    offer $40,000
    fee 25%
    hourly rate $100
    uncovered costs fall on the lawyer
    already advanced $8,000
    can afford to lose $6,000
    an unaffordable dollar counts as $4
    stage trial
    costs $25,000
    hours 20
    owe $4,000.01
    """
  rows = sure_rows(
    offer: "40000.00,10000.00,0.00,8000.00,0.00,0.00,22000.00,0.00,0.00,22000.00,0.00,22000.00",
    future: `After trial,0.0,0.00,0.00,2000.00,0.00,4000.01,0.00,"-6000.01","33000.00","0.00","-6000.01","0.03","-6000.04"`,
  )
  expect_csv(case_text, rows, extra_columns: ["hardship", "worth"])
}

test "a count of $1 still has its columns" with scenarios {
  case_text = """
    offer $10,000
    fee 30%
    can afford to lose $0
    an unaffordable dollar counts as $1
    stage trial
    costs $9,000
    """
  rows = sure_rows(
    offer: "10000.00,3000.00,0.00,0.00,0.00,0.00,7000.00,0.00,0.00,7000.00,0.00,7000.00",
    future: `After trial,0.0,0.00,0.00,0.00,9000.00,0.00,0.00,"-9000.00","0.00","0.00","-9000.00","0.00","-9000.00"`,
  )
  expect_csv(case_text, rows, extra_columns: ["hardship", "worth"])
}

test "hardship can make settling the better side, and the reversals follow it" with scenarios {
  case_text = """
    offer $45,000
    fee 30%
    can afford to lose $10,000
    an unaffordable dollar counts as $3
    stage trial
    chance 60%
    costs $20,000
    if yes: award $150,000
    if no: owe $10,000
    """
  key_lines = """
    On average, going on comes out $8,535 ahead.
    On average, settling comes out $7,105 ahead.
    The comparison turns where an unaffordable dollar counts as $2.10.
    Any one of these changes would make going on better on average. Odds and rates
    up to 66%  line 6  trial: chance 60%
    """
  expect_report(case_text, in_each_version("-n 2000"), "hardship_favors_settling.txt", key_lines)
}

test "a gap that's clear in money can be too close to call by worth" with scenarios {
  case_text = """
    offer $30,000
    fee 30%
    can afford to lose $10,000
    an unaffordable dollar counts as $3.25
    stage trial
    chance 60%
    costs $20,000
    if yes: award $150,000
    if no: owe $10,000
    """
  key_lines = """
    On average, going on comes out $19,035 ahead.
    On average the two are too close to call: they're $1,440 apart, which is
    The sampling error is $3,423 either way.
    The two are too close to call, so luck may decide what's listed here.
    """
  expect_report(case_text, in_each_version("-n 2000"), "too_close_by_worth.txt", key_lines)
}

test "an offer's own hardship counts, and so it does in the break-even offer" with scenarios {
  case_text = """
    offer $8,000
    fee 25%
    an unaffordable dollar counts as $10
    can afford to lose $5,000
    already paid $2,000
    already advanced $30,000
    stage trial
    costs $4,000
    award $24,000
    """
  key_lines = """
    Settling leaves a bill of $24,000, which the client can't afford.
    Hardship             -$171,000.00         -$99,000.00
    The break-even offer is $18,667.
    """
  expect_report(case_text, in_each_version("-n 2"), "offer_with_hardship.txt", key_lines)
}

test "a lien is refused if it's given twice, or as a range" with scenarios {
  expect_refused(
    "offer $50,000\nfee 30%\nlien $8,000\nlien $2,000\nstage trial\naward $90,000\n",
    "4: \"lien\" is given twice",
  )
  expect_refused(
    "offer $50,000\nfee 30%\nlien $5,000 to $9,000\nstage trial\naward $90,000\n",
    "3: expected dollars such as $1,250 or $99.50, but found \"$5,000 to $9,000\"",
  )
}

test "a lien is repaid on both sides, and by the offers that match going on" with scenarios {
  case_text = """
    offer $60,000
    fee 25%
    lien $20,000
    stage trial
    fee 40%
    costs $10,000
    award $120,000
    """
  key_lines = """
    The break-even offer        $82,667
    The middle future            $42,000               $82,667
    Lien                              -$20,000.00         -$20,000.00
    """
  expect_report(case_text, in_each_version("-n 10"), "lien_repaid.txt", key_lines)
}

test "a lien is paid in the futures that are won, and is no part of a loss" with scenarios {
  case_text = """
    offer $85,000
    fee 33 1/3%
    already advanced $4,200
    lien $30,000
    stage trial
    chance 50%
    fee 40%
    costs $15,000
    if yes: award $250,000
    if yes: end as Won
    if no: end as Lost
    """
  rows: List<Text> = [
    "offer,Settled,0.0,85000.00,28333.33,0.00,4200.00,0.00,0.00,22466.67,0.00,0.00,22466.67,30000.00",
    `1,Lost,0.0,0.00,0.00,0.00,19200.00,0.00,0.00,"-19200.00","0.00","0.00","-19200.00","0.00"`,
    "2,Won,0.0,250000.00,100000.00,0.00,19200.00,0.00,0.00,100800.00,0.00,0.00,100800.00,30000.00",
    "3,Won,0.0,250000.00,100000.00,0.00,19200.00,0.00,0.00,100800.00,0.00,0.00,100800.00,30000.00",
    `4,Lost,0.0,0.00,0.00,0.00,19200.00,0.00,0.00,"-19200.00","0.00","0.00","-19200.00","0.00"`,
  ]
  expect_csv(case_text, rows, extra_columns: ["lien"])
}

test "a lien doesn't lower a fee after costs, and waiting works on what it leaves" with scenarios {
  case_text = """
    offer $60,000
    fee 25%
    already paid $1,500
    already advanced $4,000
    lien $12,000.01
    fee is taken after costs
    waiting costs 25% a year
    stage trial
    costs $16,000
    award $140,000
    months 12
    """
  rows = sure_rows(
    offer: "60000.00,14000.00,0.00,4000.00,0.00,1500.00,28499.99,0.00,0.00,28499.99,12000.01",
    future: "After trial,12.0,140000.00,30000.00,0.00,20000.00,0.00,1500.00,76499.99,0.00,16199.99,60300.00,12000.01",
  )
  expect_csv(case_text, rows, extra_columns: ["lien"])
}

test "nothing is paid on a lien if the award is reversed" with scenarios {
  case_text = """
    offer $50,000
    fee 30%
    already advanced $5,000
    lien $10,000
    uncovered costs fall on the lawyer
    stage trial
    costs $20,000
    award $200,000
    stage appeal
    costs $4,000
    keep 0%
    """
  rows = sure_rows(
    offer: "50000.00,15000.00,0.00,5000.00,0.00,0.00,20000.00,0.00,0.00,20000.00,10000.00",
    future: "After appeal,0.0,0.00,0.00,0.00,0.00,0.00,0.00,0.00,29000.00,0.00,0.00,0.00",
  )
  expect_csv(case_text, rows, extra_columns: ["lien"])
}

test "the lien's column comes after worth, and an unpaid lien is no hardship" with scenarios {
  case_text = """
    offer $40,000
    fee 25%
    can afford to lose $5,000
    an unaffordable dollar counts as $3
    lien $18,000
    stage trial
    costs $9,000
    owe $2,000
    """
  rows = sure_rows(
    offer: "40000.00,10000.00,0.00,0.00,0.00,0.00,12000.00,0.00,0.00,12000.00,0.00,12000.00,18000.00",
    future: `After trial,0.0,0.00,0.00,0.00,9000.00,2000.00,0.00,"-11000.00","0.00","0.00","-11000.00","12000.00","-23000.00","0.00"`,
  )
  expect_csv(case_text, rows, extra_columns: ["hardship", "worth", "lien"])
}

test "a lien is repaid on an hourly agreement too, and doesn't grow with time" with scenarios {
  case_text = """
    offer $30,000
    hourly rate $200
    lien $7,500
    stage trial
    hours 50
    costs $3,000
    award $90,000
    cap $50,000
    months 36
    """
  rows = sure_rows(
    offer: "30000.00,0.00,0.00,0.00,0.00,0.00,22500.00,0.00,0.00,22500.00,7500.00",
    future: "After trial,36.0,50000.00,0.00,10000.00,3000.00,0.00,0.00,29500.00,0.00,0.00,29500.00,7500.00",
  )
  expect_csv(case_text, rows, extra_columns: ["lien"])
}

test "a recovery that's below the lien leaves the client no worse off than none" with scenarios {
  case_text = """
    offer $9,000
    fee 33 1/3%
    lien $30,000
    stage trial
    costs $500
    award $3
    """
  rows = sure_rows(
    offer: "9000.00,3000.00,0.00,0.00,0.00,0.00,0.00,0.00,0.00,0.00,6000.00",
    future: `After trial,0.0,3.00,1.00,0.00,500.00,0.00,0.00,"-500.00","0.00","0.00","-500.00","2.00"`,
  )
  expect_csv(case_text, rows, extra_columns: ["lien"])
}

test "a lien of $0 still has its column" with scenarios {
  case_text = """
    offer $5
    fee 0%
    lien $0
    stage trial
    award $7
    """
  rows = sure_rows(
    offer: "5.00,0.00,0.00,0.00,0.00,0.00,5.00,0.00,0.00,5.00,0.00",
    future: "After trial,0.0,7.00,0.00,0.00,0.00,0.00,0.00,7.00,0.00,0.00,7.00,0.00",
  )
  expect_csv(case_text, rows, extra_columns: ["lien"])
}

test "the part of a lien that's left unpaid is reported, on both sides" with scenarios {
  case_text = """
    offer $40,000
    fee 33 1/3%
    lien $60,000
    stage trial
    chance 60%
    if yes: award $50,000 to $200,000
    """
  key_lines = """
    In 15.5% of futures, a recovery leaves part of the lien unpaid.
    Settling leaves $33,333.33 of the lien unpaid, which may still be claimed.
    """
  expect_report(case_text, in_each_version("-n 2000"), "lien_unpaid.txt", key_lines)
}

test "a lien may be left a cent short by going on, and be just repaid by the offer" with scenarios {
  case_text = """
    offer $80,000
    fee 25%
    lien $60,000
    stage trial
    costs $5,000
    award $79,999.98
    """
  key_lines = """
    In 100.0% of futures, a recovery leaves part of the lien unpaid.
    Settling leaves no bill to pay.
    Lien                              -$60,000.00         -$59,999.99
    """
  expect_report(case_text, in_each_version("-n 2"), "lien_a_cent_short.txt", key_lines)
}

const nothing_to_cut =
  "this has no award above it, so it does nothing: move it below the award that it cuts"

test "a policy limit isn't silently ignored because it's above the award" with scenarios {
  expect_refused(
    "offer $150,000\nfee 0%\nstage trial\ncap $100,000\naward $300,000\n",
    "4: {nothing_to_cut}",
  )
}

test "nor is shared fault, in a stage above the damages" with scenarios {
  case_text = """
    offer $150,000
    fee 0%
    issue shared fault
    chance 50%
    stage liability
    if shared fault: keep 40%
    stage damages
    award $200,000
    """
  expect_refused(case_text, "6: {nothing_to_cut}")
}

test "a cap cuts an award in an earlier stage, and not one below it" with scenarios {
  case_text = """
    offer $150,000
    fee 0%
    stage trial
    award $300,000
    stage judgment
    cap $100,000
    award $20,000
    """
  rows = sure_rows(
    offer: "150000.00,0.00,0.00,0.00,0.00,0.00,150000.00,0.00,0.00,150000.00",
    future: "After judgment,0.0,120000.00,0.00,0.00,0.00,0.00,0.00,120000.00,0.00,0.00,120000.00",
  )
  expect_csv(case_text, rows)
}

test "a short delay isn't listed as reversing it at a change that's too small to" with scenarios {
  case_text = """
    offer $99,140
    fee 0%
    waiting costs 12% a year
    stage trial
    months 1
    award $100,000
    """
  key_lines = """
    10% lower  line 5  trial: months 1
    """
  expect_report(case_text, "", "short_delay.txt", key_lines)
}

test "nor is a range of months, each of whose numbers is rounded" with scenarios {
  case_text = """
    offer $98,700
    fee 0%
    waiting costs 12% a year
    stage trial
    months 0.5 to 3, likely 1
    award $100,000
    """
  key_lines = """
    10% lower  line 5  trial: months 0.5 to 3, likely 1
    """
  expect_report(case_text, in_each_version("-n 2000"), "range_of_months.txt", key_lines)
}

// Each defense is decided on a motion of its own.
fn with_defenses(count: Int, condition: Str) -> Text {
  var text = "offer $50,000\nfee 33 1/3%\nissue in time\nchance 90%\nissue insured\nchance 80%\n"
  for n in 1..=count { text.add("issue defense {n}\nchance 10%\n") }
  text.add("stage dismissal\nif not in time: end as Too late\n")
  for n in 1..=count {
    text.add("stage motion {n}\nchance 50%\ncosts $500\nif no and defense {n}: end as Lost\n")
  }

  text.add("stage mediation\nif {condition}: award $80,000\nif {condition}: end as Settled\n")
  text + "stage trial\naward $100,000\n"
}

test "a case with 24 defenses is read, however its last condition is worded" with scenarios {
  case_text = with_defenses(24, each("in time and insured", "insured and in time"))
  expect_csv(case_text, [
    "offer,Settled,0.0,50000.00,16666.66,0.00,0.00,0.00,0.00,33333.34,0.00,0.00,33333.34",
    `1,Lost,0.0,0.00,0.00,0.00,10000.00,0.00,0.00,"-10000.00","0.00","0.00","-10000.00"`,
    `2,Lost,0.0,0.00,0.00,0.00,1000.00,0.00,0.00,"-1000.00","0.00","0.00","-1000.00"`,
    `3,Lost,0.0,0.00,0.00,0.00,4000.00,0.00,0.00,"-4000.00","0.00","0.00","-4000.00"`,
    `4,Lost,0.0,0.00,0.00,0.00,1500.00,0.00,0.00,"-1500.00","0.00","0.00","-1500.00"`,
    "5,After trial,0.0,100000.00,33333.33,0.00,12000.00,0.00,0.00,54666.67,0.00,0.00,54666.67",
    "6,Too late,0.0,0.00,0.00,0.00,0.00,0.00,0.00,0.00,0.00,0.00,0.00",
    `7,Lost,0.0,0.00,0.00,0.00,1500.00,0.00,0.00,"-1500.00","0.00","0.00","-1500.00"`,
    "8,Settled,0.0,80000.00,26666.66,0.00,12000.00,0.00,0.00,41333.34,0.00,0.00,41333.34",
    "9,Too late,0.0,0.00,0.00,0.00,0.00,0.00,0.00,0.00,0.00,0.00,0.00",
    `10,Lost,0.0,0.00,0.00,0.00,1000.00,0.00,0.00,"-1000.00","0.00","0.00","-1000.00"`,
    `11,Lost,0.0,0.00,0.00,0.00,500.00,0.00,0.00,"-500.00","0.00","0.00","-500.00"`,
    "12,Too late,0.0,0.00,0.00,0.00,0.00,0.00,0.00,0.00,0.00,0.00,0.00",
  ])
}

// What going on leaves the client, in dollars.
fn going_on_at(case_text: [u8], seed: Int, futures: Int) -> Int {
  printed = output_of(case_text, "-n {futures} --seed {seed}")
  row = printed.cut_text("Going on leaves the client").1 else panic("no average in:\n{printed}")
  row.trim().cut(' ').0[1..].replace(",", "").to_int() else panic("no dollars in:\n{row}")
}

// The first seed gave both lines one die. The others gave them two that roll much alike.
test "no seed makes the appeal go by the size of the award" with scenarios {
  case_text = """
    offer $20,000
    fee 0%
    stage trial
      award $0 to $100,000
    stage appeal
      chance 50%
      if no: keep 0%
    """
  seed = each(1_640_531_527, 1_128_187_554, 324_417_139)
  expect 24_800 <= going_on_at(case_text, seed, 1_000_000) <= 25_200
}

// Settling leaves $50,967. With this few futures, the sampling error is about $1,100.
test "no seed reverses the verdict on the example" with scenarios {
  expect 54_000 <= going_on_at(rivera_text(), each(70_629_915, 165_196_932), 25_000) <= 58_000
}

// Each of its six uncertain lines shows in the CSV by itself.
const six_lines = """
  offer $1
  hourly rate $1
  stage motion
    chance 50%
    costs $0 to $400
    owe $0 to $400
    if yes: months 1
  stage trial
    chance 50%
    award $0 to $400
    hours 0 to 400
    if yes: months 2
  """

// Of all seeds, these are the ones at which two of those lines' own dice are equal, or are the
// distance apart at which they roll most alike.
const unlucky_seeds: List<Int> = [
  114_776_549, 255_632_863, 383_435_002, 500_767_322, 842_301_593, 1_128_187_554, 1_217_540_870,
  1_274_288_478, 1_468_646_862, 1_628_722_449, 1_640_531_527, 1_915_336_760, 1_941_151_305,
  1_972_568_844, 2_454_831_243, 2_562_130_318, 2_585_625_925, 2_616_556_416, 2_885_506_186,
  2_902_964_943, 3_095_565_843, 3_608_982_593, 3_635_547_880, 3_803_358_517, 3_975_394_924,
  4_058_848_828, 4_066_892_109, 4_070_478_729,
]

// For each of the six lines, whether it came out in its lower half.
fn low_lines(row: Str) -> List<Bool> {
  cells = row.split(',').map(cell => cell.cut('.').0.to_int() else 0)
  [cells[2] % 2 == 1, cells[2] >= 2] + [3, 5, 6, 7].map(column => cells[column] < 200)
}

test "no two independent lines move together, whatever the seed" with scenarios {
  printed = output_of(six_lines, "--csv -n 4000 --seed {each(unlucky_seeds)}")
  futures = printed.lines()[2..].map(low_lines)
  for one in 0..6 {
    for other in 0..one {
      // This allows for four and a half standard deviations.
      expect 1858 <= futures.count(low => low[one] == low[other]) <= 2142
    }
  }
}

// At this seed, the first stage's first amount has the same die as the second stage's chance.
test "a seed keeps its futures if no future depends on both of the lines" with scenarios {
  (stages, kept) = each(
    (
      "stage a\naward $90\nstage b\nchance 50%\nif no: keep 0%",
      "90.00 90.00 90.00 90.00 90.00 0.00 0.00 90.00",
    ),
    (
      "stage a\naward $0 to $90\nstage b\ncosts $0 to $9",
      "29.59 5.34 41.82 21.70 38.21 62.48 55.45 19.99",
    ),
    (
      "stage a\naward $0 to $90\nstage b\nchance 100%\nif no: keep 0%",
      "31.27 6.41 43.47 29.42 42.73 67.36 63.07 21.40",
    ),
    (
      "stage a\nchance 50%\nif no: owe $0 to $90\nif no: end\nstage b\nchance 50%\nif yes: award $9",
      "9.00 9.00 9.00 9.00 -42.73 -67.36 0.00 9.00",
    ),
    (
      "stage a\nchance 50%\nif no: owe $0 to $90\nif no: go to c\nstage b\nchance 50%\n"
        + "stage c\nif b: award $9",
      "9.00 9.00 9.00 9.00 -42.73 -67.36 0.00 9.00",
    ),
  )
  printed = output_of("offer $1\nfee 0%\n{stages}", "--csv -n 8 --seed 1640531527")
  futures = printed.replace("\"", "").lines()[2..].map(row => Text(row.cut_last(',').1 else ""))
  expect futures.join(" ") == kept
}
