import ./casefile
import ./generated { any_case, with_hardship }
import ./hardship { Hardship }
import ./samples { statements_of }
import ./summary { Summary }

test "the sampling error is that of the worth" {
  case = casefile.read("""
    offer $1
    fee 0%
    can afford to lose $100
    an unaffordable dollar counts as $10
    stage trial
      chance 50%
      if no: owe $200
    """)

  // A loss is worth -$1,100, so the standard deviation is $550, and 1.96 * $550 / 100 is $10.78.
  expect 10_77 <= Weighing(case, Sampling { futures: 10_000 }).sampling_error <= 10_79
}

test "at a count of $1, the comparison by worth is the one in money" (size: u8, seed: u32) {
  case = Case { ..any_case(size), unaffordable_dollar: 1_00 }
  sampling = Sampling { futures: 30, seed }
  (weighing, summary) = (Weighing(case, sampling), Summary(case, sampling))
  expect weighing.settling == trials.offer_statement(case).keeps
  expect weighing.going_on == summary.average.keeps
  expect weighing.sampling_error == summary.spread.sampling_error
}

test "both engines weigh a case alike" (size: u8, seed: u32) {
  (case, sampling) = (with_hardship(any_case(size)), Sampling { futures: 20, seed })
  expect Weighing(case, sampling) == Weighing(case, Sampling { ..sampling, engine: :plain })
}

// The offer is $0, and everything that the client has to pay is unaffordable.
fn turn_of(terms: Str, stage: Str) -> Count? {
  case = casefile.read("offer $0\nfee 0%\ncan afford to lose $0\n{terms}\nstage a\n{stage}")
  turning_point(case, Sampling { futures: 100 })
}

test "settling takes over at a tie, at either end of the range" {
  // 45 of these futures win, so a loss of $45 and an award of $55 cancel out.
  gamble = "chance 50%\nif no: owe $45\nif yes: award"
  expect turn_of("", "{gamble} $55") is none
  expect turn_of("", "{gamble} $55.55") == 1_01
  expect turn_of("", "{gamble} $165") == 3_00
  expect turn_of("", "{gamble} $165.10") == 3_01
  expect turn_of("", "{gamble} $550") == 10_00
  expect turn_of("", "{gamble} $550.10") is none
}

test "going on takes over just past a tie, where it's the offer that leaves the larger bill" {
  // Settling leaves a bill of $100. Going on leaves none, but the wait costs $150.
  case = casefile.read("""
    offer $100
    fee 0%
    already advanced $200
    can afford to lose $0
    waiting costs 100% a year
    stage a
      award $200
      months 24
    """)
  expect turning_point(case, Sampling { futures: 2 }) == 1_51
}

test "the turning point is where a scan of every count says" (seed: u32, offer: u8) {
  case = casefile.read("""
    offer ${Int(offer) * 10}
    fee 25%
    already advanced $900
    can afford to lose $200
    stage a
      chance 60%
      costs $0 to $500
      if yes: award $0 to $9,000
    """)
  sampling = Sampling { futures: 3, seed }
  statements = statements_of(case, sampling)
  wins = List.filled_by(901, above => {
    hardship = Hardship { affordable: 200_00, count: 1_00 + above }
    total = statements.sum(statement => statement.worth(hardship))
    trials.average(total, 3) > trials.offer_statement(case).worth(hardship)
  })

  expect turning_point(case, sampling)
    == if wins[0] == wins[900] { none } else { wins.find(wins[900]).map(above => 1_00 + above) }
}
