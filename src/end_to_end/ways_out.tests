// Where a line may stand among a stage's ways out, and which stages can be reached.
import server/scenarios
import ./running { expect_csv, expect_refused, sure_rows }

test "a lost case can't collect an award that's written below its end" with scenarios {
  case_text = """
    offer $60,000
    fee 30%
    stage trial
    chance 50%
    if no: end as Lost at trial
    award $100,000
    """
  expect_refused(
    case_text,
    "6: move this line above the way out on line 5, or give it a condition "
      + "that rules that way out",
  )
}

test "an amount is refused below a go to that it doesn't rule out" with scenarios {
  case_text = """
    offer $60,000
    fee 30%
    issue shared fault
    chance 30%
    stage trial
    chance 50%
    if yes: award $100,000
    if yes: go to appeal
    if no: owe $5,000
    if shared fault: keep 65%
    end as Lost at trial
    stage appeal
    months 12
    """
  expect_refused(
    case_text,
    "10: move this line above the way out on line 8, or give it a condition "
      + "that rules that way out",
  )
}

test "an amount may stand below ways out if it rules out each of them" with scenarios {
  case_text = """
    offer $60,000
    fee 30%
    issue in time
    chance 100%
    stage trial
    chance 100%
    if not in time: end as Too late
    if no: end as Lost at trial
    if yes and in time: award $100,000
    """
  rows = sure_rows(
    offer: "60000.00,18000.00,0.00,0.00,0.00,0.00,42000.00,0.00,0.00,42000.00",
    future: "After trial,0.0,100000.00,30000.00,0.00,0.00,0.00,0.00,70000.00,0.00,0.00,70000.00",
  )
  expect_csv(case_text, rows)
}

test "a stage isn't silently left out because every future ends above it" with scenarios {
  case_text = """
    offer $40,000
    fee 30%
    stage trial
    chance 60%
    if yes: award $100,000
    if yes: end as Won
    if no: end as Lost
    stage appeal
    chance 50%
    if no: keep 0%
    """
  expect_refused(case_text, "8: the case never reaches this stage")
}

test "a stage that only has costs is refused too if every future ends above it" with scenarios {
  case_text = """
    offer $40,000
    fee 30%
    stage trial
    chance 60%
    if yes: award $100,000
    if yes: end as Won
    if no: end as Lost
    stage appeal
    costs $5,000
    """
  expect_refused(case_text, "8: the case never reaches this stage")
}

// Each defense is decided on a motion of its own.
fn with_defenses(count: Int, condition: Str) -> Text {
  var text = "offer $50,000\nfee 33 1/3%\nissue in time\nchance 90%\nissue insured\nchance 80%\n"
  for n in 1..=count { text.add("issue defense {n}\nchance 10%\n") }
  text.add("stage dismissal\nif not in time: end as Too late\n")
  for n in 1..=count {
    text.add("stage motion {n}\nchance 50%\ncosts $500\nif no and defense {n}: end as Lost\n")
  }

  text.add("stage mediation\nif {condition}: award $80,000\nif {condition}: end as Settled\n")
  text + "stage trial\naward $100,000\n"
}

test "a case with 24 defenses is read, however its last condition is worded" with scenarios {
  case_text = with_defenses(24, each("in time and insured", "insured and in time"))
  expect_csv(case_text, [
    "offer,Settled,0.0,50000.00,16666.66,0.00,0.00,0.00,0.00,33333.34,0.00,0.00,33333.34",
    `1,Lost,0.0,0.00,0.00,0.00,10000.00,0.00,0.00,"-10000.00","0.00","0.00","-10000.00"`,
    `2,Lost,0.0,0.00,0.00,0.00,1000.00,0.00,0.00,"-1000.00","0.00","0.00","-1000.00"`,
    `3,Lost,0.0,0.00,0.00,0.00,4000.00,0.00,0.00,"-4000.00","0.00","0.00","-4000.00"`,
    `4,Lost,0.0,0.00,0.00,0.00,1500.00,0.00,0.00,"-1500.00","0.00","0.00","-1500.00"`,
    "5,After trial,0.0,100000.00,33333.33,0.00,12000.00,0.00,0.00,54666.67,0.00,0.00,54666.67",
    "6,Too late,0.0,0.00,0.00,0.00,0.00,0.00,0.00,0.00,0.00,0.00,0.00",
    `7,Lost,0.0,0.00,0.00,0.00,1500.00,0.00,0.00,"-1500.00","0.00","0.00","-1500.00"`,
    "8,Settled,0.0,80000.00,26666.66,0.00,12000.00,0.00,0.00,41333.34,0.00,0.00,41333.34",
    "9,Too late,0.0,0.00,0.00,0.00,0.00,0.00,0.00,0.00,0.00,0.00,0.00",
    `10,Lost,0.0,0.00,0.00,0.00,1000.00,0.00,0.00,"-1000.00","0.00","0.00","-1000.00"`,
    `11,Lost,0.0,0.00,0.00,0.00,500.00,0.00,0.00,"-500.00","0.00","0.00","-500.00"`,
    "12,Too late,0.0,0.00,0.00,0.00,0.00,0.00,0.00,0.00,0.00,0.00,0.00",
  ])
}
