import sim

fn expect_same_statement(terms: Terms, outcome: Outcome) {
  plain = ledger.close(terms, outcome)
  fast = Prices(terms).close(LaneOutcome {
    recovery: to_float(outcome.recovery),
    fee_rate: F64(outcome.fee_rate),
    hourly_fees: to_float(outcome.hourly_fees),
    costs: to_float(outcome.costs),
    owed_to_other_side: to_float(outcome.owed_to_other_side),
    discount: F64(outcome.discount),
  })

  expect fast == Closing {
    recovery: F64(plain.recovery),
    percentage_fee: F64(plain.percentage_fee),
    hourly_fees: F64(plain.hourly_fees),
    client_costs: F64(plain.client_costs),
    lien: F64(plain.lien),
    owed_to_other_side: F64(plain.owed_to_other_side),
    already_paid: F64(plain.already_paid),
    client_share: F64(plain.client_share),
    lawyer_costs: F64(plain.lawyer_costs),
    cost_of_waiting: F64(plain.cost_of_waiting),
    keeps: F64(plain.keeps),
    bill: F64(plain.bill),
    unpaid_lien: F64(plain.unpaid_lien),
  }
}

test "a lane closes the books as the ledger does" (terms: Terms, outcome: Outcome) {
  expect_same_statement(terms, outcome)
}

test "a lane matches the ledger when the client comes out ahead" (terms: Terms, outcome: Outcome) {
  expect_same_statement(
    Terms { ..terms, already_advanced: Sim.below(outcome.recovery + 1) },
    Outcome {
      ..outcome,
      costs: Sim.below(outcome.recovery / 4 + 1),
      hourly_fees: Sim.below(outcome.recovery / 8 + 1),
      owed_to_other_side: Sim.below(outcome.recovery / 8 + 1),
    },
  )
}

test "a lane matches the ledger whether or not a lien is covered" (terms: Terms, outcome: Outcome) {
  part = outcome.recovery / 4 + 1
  expect_same_statement(
    Terms { ..terms, already_advanced: Sim.below(part), lien: Sim.below(outcome.recovery + 1) },
    Outcome { ..outcome, costs: Sim.below(part), hourly_fees: 0, owed_to_other_side: 0 },
  )
}
