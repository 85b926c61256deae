const third = certain / 3
const win = Outcome { recovery: 90_000_00, fee_rate: third, costs: 9_000_00 }
const loss = Outcome { fee_rate: third, costs: 9_000_00, owed_to_other_side: 2_000_00 }

test "the fee comes off before or after the costs" {
  before = close(Terms { already_advanced: 3_000_00 }, win)
  expect (before.percentage_fee, before.client_share) == (30_000_00, 48_000_00)

  after = close(Terms { already_advanced: 3_000_00, fee_base: :after_costs }, win)
  expect (after.percentage_fee, after.client_share) == (26_000_00, 52_000_00)
}

test "a loss leaves the costs with whoever agreed to bear them" {
  terms = Terms { already_paid: 500_00, already_advanced: 3_000_00 }
  on_client = close(terms, loss)
  expect (on_client.keeps, on_client.bill) == (-14_500_00, 14_000_00)

  on_lawyer = close(Terms { ..terms, uncovered_costs: :lawyer }, loss)
  expect (on_lawyer.keeps, on_lawyer.bill) == (-2_500_00, 2_000_00)
  expect on_lawyer.lawyer_costs == 12_000_00
}

test "a small recovery repays what it can of the lawyer's costs" {
  statement = close(Terms { uncovered_costs: :lawyer }, Outcome { ..win, recovery: 6_000_00 })
  expect (statement.client_costs, statement.lawyer_costs) == (4_000_00, 5_000_00)
  expect statement.keeps == 0
}

test "waiting shrinks a gain, but not a loss or what was spent" {
  terms = Terms { already_paid: 1_000_00, already_advanced: 3_000_00 }
  expect close(terms, Outcome { ..win, discount: million / 10 }).cost_of_waiting == 5_100_00
  expect close(terms, Outcome { ..loss, discount: million / 10 }).cost_of_waiting == 0
}

test "an offer that doesn't cover the costs is a loss" {
  expect settle(Terms { already_advanced: 3_000_00 }, 3_000_00, third).bill == 1_000_00
}

test "the break-even offer allows for the fee and for what was spent" {
  terms = Terms { already_paid: 1_000_00, already_advanced: 3_000_00 }
  expect break_even_offer(terms, 40 * 300, 56_000_00) == 99_999_99  // The fee rounds down.
  expect break_even_offer(terms, third, -4_000_00) == 0
  expect break_even_offer(terms, third, -9_000_00) == 0
  expect break_even_offer(terms, certain, 0) is none
}

test "worth counts the bill's hardship, and not what was paid or lost by waiting" {
  hardship = Hardship { affordable: 10_000_00, count: 3_00 }
  terms = Terms { already_paid: 500_00, already_advanced: 3_000_00 }
  expect close(terms, loss).worth(hardship) == -14_500_00 - 8_000_00
  expect close(terms, win).worth(hardship) == close(terms, win).keeps

  // The win doesn't cover this advance, so it leaves a bill of $19,000 however long it takes.
  late = close(Terms { already_advanced: 70_000_00 }, Outcome { ..win, discount: million / 10 })
  expect (late.keeps, late.worth(hardship)) == (-24_100_00, -24_100_00 - 18_000_00)
}

test "the break-even offer by worth counts the offer's own hardship" {
  (terms, hardship) =
    (Terms { already_advanced: 3_000_00 }, Hardship { affordable: 1_000_00, count: 3_00 })

  // An offer of $1,500 leaves a bill of $1,500, with a hardship of $1,000.
  expect break_even_offer(terms, 0, -2_500_00, hardship) == 1_500_00
  expect break_even_offer(terms, 0, -2_500_00) == 500_00
  expect break_even_offer(terms, certain, -3_000_00, hardship) is none
}

test "a lien comes out of the client's share, and changes neither the fee nor the costs" {
  terms = Terms {
    fee_base: each(FeeBase.all),
    uncovered_costs: each(CostBearer.all),
    already_advanced: 3_000_00,
  }

  (free, owing) = (close(terms, win), close(Terms { ..terms, lien: 20_000_00 }, win))
  expect (owing.lien, owing.client_share) == (20_000_00, free.client_share - 20_000_00)
  expect (owing.percentage_fee, owing.client_costs) == (free.percentage_fee, free.client_costs)
}

test "nothing is paid on a lien if nothing is recovered" (terms: Terms) {
  expect close(terms, loss) == close(Terms { ..terms, lien: none }, loss)
}

test "waiting works on what's gained after the lien" {
  late = Outcome { ..win, discount: million / 10 }
  expect close(Terms { lien: 21_000_00 }, late).cost_of_waiting == 3_000_00
  expect close(Terms { lien: 55_000_00 }, late).cost_of_waiting == 0
}

test "a lien takes no more than the fee leaves, so a small recovery is no worse than none" {
  terms = Terms { lien: 30_000_00, uncovered_costs: each(CostBearer.all) }
  small = close(terms, Outcome { ..win, recovery: 6_000_00 })
  expect (small.lien, small.keeps) == (4_000_00, close(terms, Outcome { ..win, recovery: 0 }).keeps)
}

test "costs that a lien leaves uncovered fall on whoever agreed to bear them" {
  on_client = close(Terms { lien: 55_000_00 }, win)
  expect (on_client.lien, on_client.bill) == (55_000_00, 4_000_00)

  on_lawyer = close(Terms { lien: 55_000_00, uncovered_costs: :lawyer }, win)
  expect (on_lawyer.lien, on_lawyer.bill, on_lawyer.lawyer_costs) == (55_000_00, 0, 4_000_00)
}

test "an advance costs the client the same whether or not the lien is covered" {
  (fee_base, cost) = each((FeeBase.before_costs, 3_000_00), (FeeBase.after_costs, 2_000_00))
  fresh = Terms { fee_base, lien: each(10_000_00, 62_000_00, 63_500_00, 500_000_00) }
  spent = Terms { ..fresh, already_advanced: 3_000_00 }
  expect close(fresh, win).keeps - close(spent, win).keeps == cost
}

test "the break-even offer repays the lien too, and is the least of those that it swallows" {
  terms = Terms { lien: 30_000_00 }
  expect break_even_offer(terms, 0, 5_000_00) == 35_000_00
  expect break_even_offer(terms, 0, 1) == 30_000_01
  expect break_even_offer(terms, 0, 0) == 0
}
