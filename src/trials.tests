import ./casefile
import ./generated { any_case, with_hardship }
import ./ledger { Terms }
import ./samples { statements_of }

test "a linked case comes out as its decision tree does by hand" {
  case = casefile.read("""
    offer $1
    fee 25%
    issue expert
      chance 70%
    stage motion
      costs $1,000 to $3,000
      if expert: chance 90%
      otherwise: chance 40%
      if no: end
    stage trial
      fee 40%
      costs $10,000
      if expert: chance 80%
      otherwise: chance 25%
      if yes: award $50,000 to $200,000, likely $80,000
      if no: owe $5,000
    """)

  // The case reaches trial in .63 + .12 = .75 of futures, and wins in .504 + .03 = .534. So the
  // client keeps .534 * .6 * $110,000 - $2,000 - .75 * $10,000 - .216 * $5,000 = $24,664. Had the
  // two stages not been linked, it would be about $20,560. The standard error here is about $180.
  expect (average_worth(case, Sampling { futures: 40_000 }) - 24_664_00).abs() < 600_00
}

test "waiting compounds by the year" {
  case = casefile.read("offer $1\nfee 0%\nwaiting costs 25% a year\nstage a\nmonths 24\naward $100")
  expect average_worth(case, Sampling { futures: 2 }) == 64_00
}

test "both engines give the same average" (size: u8, seed: u32) {
  case = any_case(size)
  expect average_worth(case, Sampling { futures: 100, seed })
    == average_worth(case, Sampling { futures: 100, seed, engine: :plain })
}

test "the average worth is that of the futures, one by one" (size: u8, seed: u32) {
  (case, sampling) = (with_hardship(any_case(size)), Sampling { futures: 37, seed })
  (affordable, count) = (case.affordable_loss else 0, case.unaffordable_dollar else 0)
  total = statements_of(case, sampling).sum(statement => {
    statement.keeps - max(statement.bill - affordable, 0) * (count - 100) / 100
  })

  expect average_worth(case, sampling) == average(total, 37)
  expect average_worth(case, Sampling { ..sampling, engine: :plain }) == average(total, 37)
}

test "a full block of the largest hardships adds up to the cent" {
  most = "$9,999,999,999.99"
  case = casefile.read("""
    offer $1
    hourly rate {most}
    already advanced {most}
    can afford to lose $0.03
    an unaffordable dollar counts as $9.99
    stage a
      costs {most}
      hours 1
      owe {most}
    """)
  expect average_worth(case, Sampling { futures: 600 }) == -399_599_999_999_33
}

fn expect_spent_money_moves_nothing(spent: Case, seed: u32) {
  fresh = Case { ..spent, terms: Terms { ..spent.terms, already_paid: 0 } }
  sampling = Sampling { futures: 70, seed }
  expect average_worth(spent, sampling) - offer_worth(spent)
    == average_worth(fresh, sampling) - offer_worth(fresh)
}

test "money that the client has spent never moves the comparison" (size: u8, seed: u32) {
  expect_spent_money_moves_nothing(any_case(size), seed)
}

test "money that the client has spent never moves the comparison by worth" (size: u8, seed: u32) {
  expect_spent_money_moves_nothing(with_hardship(any_case(size)), seed)
}

test "an advance that's always repaid moves the comparison by two cents at most" (
  size: u8,
  seed: u32,
) {
  case = any_case(size)
  advance = case.terms.already_advanced

  // After the highest fee and the longest wait, the lowest award still covers any drawn advance.
  win = casefile.read("""
    offer $3,000,000,000
    fee 0%
    hourly rate $250
    stage a
      award $3,000,000,000 to $4,000,000,000
      costs $0 to $50,000
      hours 0 to 100
      owe $0 to $9,000
      months 0 to 24
    """)
  [spent, fresh] = [advance, 0].map(already_advanced => Case {
    ..win,
    fee_rate: case.fee_rate * 2 / 3,
    yearly_discount: case.yearly_discount,
    terms: Terms { ..case.terms, already_advanced },
  }) else panic("there are two")

  sampling = Sampling { futures: 70, seed }
  spent_gap = average_worth(spent, sampling) - offer_worth(spent)
  fresh_gap = average_worth(fresh, sampling) - offer_worth(fresh)
  expect (spent_gap - fresh_gap).abs() <= 2
}

test "going on to win the offer at once, for nothing, is the same as taking it" (size: u8) {
  case = any_case(size)
  win = casefile.read("offer $1\nfee 0%\nstage a\naward $54,321.99")
  same = Case { ..case, offer: 54_321_99, stages: win.stages }
  expect average_worth(same, Sampling { futures: 2 }) == offer_worth(same)
}

expect [average(5, 2), average(-5, 2), average(-7, 3)] == [3, -2, -2]
