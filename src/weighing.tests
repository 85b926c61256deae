import ./casefile
import ./generated { any_case, with_hardship }
import ./summary { Summary }

test "the sampling error is that of the worth" {
  case = casefile.read("""
    offer $1
    fee 0%
    can afford to lose $100
    an unaffordable dollar counts as $10
    stage trial
      chance 50%
      if no: owe $200
    """)

  // A loss is worth -$1,100, so the standard deviation is $550, and 1.96 * $550 / 100 is $10.78.
  expect 10_77 <= Weighing(case, Sampling { futures: 10_000 }).sampling_error <= 10_79
}

test "at $1 it's the comparison in money" (size: u8, seed: u32) {
  case = Case { ..any_case(size), unaffordable_dollar: 1_00 }
  sampling = Sampling { futures: 30, seed }
  (weighing, summary) = (Weighing(case, sampling), Summary(case, sampling))
  expect weighing.settling == trials.offer_statement(case).keeps
  expect weighing.going_on == summary.average.keeps
  expect weighing.sampling_error == summary.spread.sampling_error
}

test "both engines weigh a case alike" (size: u8, seed: u32) {
  (case, sampling) = (with_hardship(any_case(size)), Sampling { futures: 20, seed })
  expect Weighing(case, sampling) == Weighing(case, Sampling { ..sampling, engine: :plain })
}
