// Slips in a case that would silently change its report, and lines that only look like them.
import server/scenarios
import ./running { expect_csv, expect_refused, sure_rows }

// A word processor puts in this break for Shift-Return.
test "a line isn't lost in the comment above it" with scenarios {
  case_text = "offer $50,000\nfee 30%\nstage trial\naward $100,000 # wages\u{2028}costs $50,000\n"
  expect_refused(case_text, "4: this has an unusual line break in it: type an ordinary one there")
}

test "a chance isn't silently hidden by a broader one above it" with scenarios {
  case_text = """
    offer $50,000
    fee 30%
    issue a
    chance 90%
    issue b
    chance 90%
    stage trial
    if a: chance 60%
    if a and b: chance 90%
    otherwise: chance 20%
    if yes: award $80,000
    """
  expect_refused(
    case_text,
    "9: this is never used, since the chance on line 8 applies whenever it does: move it above "
      + "that line, or remove one of them",
  )
}

test "a way out isn't silently hidden by a broader one above it" with scenarios {
  case_text = """
    offer $50,000
    fee 30%
    issue error preserved
    chance 50%
    stage trial
    chance 60%
    if yes: award $100,000
    if no: end as Lost
    if error preserved and no: go to appeal
    stage appeal
    chance 80%
    if yes and not trial: award $100,000
    """
  expect_refused(
    case_text,
    "9: this is never used, since the way out on line 8 applies whenever it does: move it above "
      + "that line, or remove one of them",
  )
}

test "an award isn't silently lost by asking for a yes and a no" with scenarios {
  expect_refused(
    "offer $50,000\nfee 30%\nstage trial\nchance 60%\nif yes and not trial: award $100,000",
    "5: this is never used, since it asks for both a yes and a no of the same issue or stage: "
      + "drop one of them",
  )
}

test "a case isn't won in every future because its chance was never asked about" with scenarios {
  expect_refused(
    "offer $70,000\nfee 30%\nstage trial\nchance 60%\naward $100,000",
    "3: nothing uses this chance: put \"if yes:\" on the lines that depend on it, or remove it",
  )
}

test "a case that was won isn't reported as lost by an otherwise below its award" with scenarios {
  case_text = """
    offer $50,000
    fee 30%
    stage trial
    chance 60%
    if yes: award $100,000
    otherwise: end as Lost at trial
    """
  expect_refused(
    case_text,
    "6: \"otherwise\" can't answer the \"if\" on line 5, which isn't a way "
      + "out: give this line its own condition, or drop \"otherwise\" to have it apply whenever "
      + "no way out above it does",
  )
}

test "an otherwise doesn't silently answer an if further up than the nearest" with scenarios {
  case_text = """
    offer $50,000
    fee 30%
    issue in time
    chance 90%
    stage trial
    chance 60%
    if not in time: end as Too late
    if yes and in time: award $100,000
    otherwise: end as Lost
    """
  expect_refused(
    case_text,
    "9: \"otherwise\" can't answer the \"if\" on line 8, which isn't a way out: give this line its "
      + "own condition, or drop \"otherwise\" to have it apply whenever no way out above it does",
  )
}

test "a condition on two issues isn't silently taken for a stage's name" with scenarios {
  case_text = """
    offer $50,000
    fee 30%
    issue liability
    chance 50%
    issue causation
    chance 50%
    stage liability and causation
    months 6
    stage damages
    if liability and causation: award $100,000
    """
  expect_refused(
    case_text,
    "10: this could mean \"liability and causation\", or else \"liability\" and \"causation\": "
      + "change one of those names",
  )
}

test "a name may hold an and, and lines that only look like slips are accepted" with scenarios {
  case_text = """
    offer $60,000
    fee 30%
    issue pain and suffering
    chance 100%
    issue shared fault
    chance 0%
    stage trial
    if pain and suffering and shared fault: chance 0%
    if shared fault: chance 0%
    if not shared fault: chance 100%
    costs $5,000
    otherwise: chance 0%
    if yes and pain and suffering: award $100,000
    if no and shared fault: end as Barred
    if no: end as Lost
    otherwise: end as Won
    """
  rows = sure_rows(
    offer: "60000.00,18000.00,0.00,0.00,0.00,0.00,42000.00,0.00,0.00,42000.00",
    future: "Won,0.0,100000.00,30000.00,0.00,5000.00,0.00,0.00,65000.00,0.00,0.00,65000.00",
  )
  expect_csv(case_text, rows)
}

const nothing_to_cut =
  "this has no award above it, so it does nothing: move it below the award that it cuts"

test "a policy limit isn't silently ignored because it's above the award" with scenarios {
  expect_refused(
    "offer $150,000\nfee 0%\nstage trial\ncap $100,000\naward $300,000\n",
    "4: {nothing_to_cut}",
  )
}

test "shared fault isn't silently ignored because it's above the damages" with scenarios {
  case_text = """
    offer $150,000
    fee 0%
    issue shared fault
    chance 50%
    stage liability
    if shared fault: keep 40%
    stage damages
    award $200,000
    """
  expect_refused(case_text, "6: {nothing_to_cut}")
}

test "a cap cuts an award in an earlier stage, and not one below it" with scenarios {
  case_text = """
    offer $150,000
    fee 0%
    stage trial
    award $300,000
    stage judgment
    cap $100,000
    award $20,000
    """
  rows = sure_rows(
    offer: "150000.00,0.00,0.00,0.00,0.00,0.00,150000.00,0.00,0.00,150000.00",
    future: "After judgment,0.0,120000.00,0.00,0.00,0.00,0.00,0.00,120000.00,0.00,0.00,120000.00",
  )
  expect_csv(case_text, rows)
}
