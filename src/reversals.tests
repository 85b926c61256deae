import sim
import ./generated { any_case }
import ./ledger
import ./tipping { estimates }
import ./trials { average_keeps, offer_statement }
import ./units

// An offer that's close to even gives most estimates a point to find.
fn close_call(take case: Case, sampling: Sampling) -> Case {
  even = ledger.break_even_offer(case.terms, case.fee_rate, average_keeps(case, sampling)) else 0
  Case { ..case, offer: min(even * sim.one_of([90, 99, 100, 101, 120]) / 100, units.max_amount) }
}

fn lead_of(case: Case, sampling: Sampling) -> Int {
  average_keeps(case, sampling) - offer_statement(case).keeps
}

test "the points are those of the plain search" (size: u8, seed: u32, futures: u8) {
  sampling = Sampling { futures: 2 + Int(futures) % 15, seed }
  case = close_call(any_case(size % 4), sampling)
  (all, lead) = (estimates(case), lead_of(case, sampling))
  expect tipping_points(case, sampling, all, lead)
    == tipping_points(case, Sampling { ..sampling, engine: :plain }, all, lead)
}

// A first look at so few futures misleads the survey often.
test "they are after several rounds, whatever the survey guessed" (size: u8, seed: u32) {
  sampling = Sampling { futures: 60, seed }
  case = close_call(any_case(size % 2), sampling)
  (all, lead) = (estimates(case), lead_of(case, sampling))
  expect fast_points(case, sampling, all, lead, first_look: 4)
    == tipping_points(case, Sampling { ..sampling, engine: :plain }, all, lead)
}
