import sim
import ./casefile
import ./generated { any_case, any_hard_case, with_hardship, with_lien, with_spares }
import ./ledger
import ./samples { rivera_text }
import ./summary { Summary }
import ./tipping { estimates }
import ./trials { average_worth, offer_worth }
import ./units

// An offer that's close to even gives most estimates a point to find.
fn close_call(take case: Case, sampling: Sampling) -> Case {
  even = ledger.break_even_offer(case.terms, case.fee_rate, average_worth(case, sampling)) else 0
  Case { ..case, offer: min(even * sim.one_of([90, 99, 100, 101, 120]) / 100, units.max_amount) }
}

fn standing_of(case: Case, sampling: Sampling) -> Standing {
  lead = average_worth(case, sampling) - offer_worth(case)
  Standing { lead, recovery: Summary(case, sampling).average.recovery }
}

fn expect_lead_within_first_bounds(case: Case, seed: u32) {
  sampling = Sampling { futures: 2, seed }
  standing = standing_of(case, sampling)
  for estimate in estimates(case) {
    curve =
      hinted_curve(case, sampling, estimate, standing.lead, delay_hints(case, estimate, standing))
    for percent in [0, Sim.below(estimate.scale.top()), estimate.scale.top()] {
      known = curve.points[percent]
      expect known.low <= lead_at(case, sampling, estimate.place, percent) <= known.high
    }
  }
}

test "the lead is within the bounds that need no playing" (size: u8, seed: u32) {
  expect_lead_within_first_bounds(any_case(size), seed)
}

test "the lead by worth is within the bounds that need no playing" (
  size: u8,
  seed: u32,
  is_hard: Bool,
) {
  expect_lead_within_first_bounds(
    with_hardship(if is_hard { any_hard_case() } else { any_case(size % 4) }),
    seed,
  )
}

test "the lead with a lien is within the bounds that need no playing" (
  size: u8,
  seed: u32,
  is_hard: Bool,
  by_worth: Bool,
) {
  case = with_lien(if is_hard { any_hard_case() } else { any_case(size % 4) })
  expect_lead_within_first_bounds(if by_worth { with_hardship(case) } else { case }, seed)
}

// Without these costs, the advance would save the client $2,000 of the fee.
test "the lead is within its bounds where an uncovered lien makes costs take more than themselves" {
  case = casefile.read("""
    offer $1
    fee 50%
    fee is taken after costs
    already advanced $4,000
    stage trial
      award $4,000
      costs $4,000
    """)
  owing = Case { ..case, terms: ledger.Terms { ..case.terms, lien: 30_000_00 } }
  expect_lead_within_first_bounds(owing, 1)
}

// The proof that both searches agree takes just this on trust.
test "every hint holds" (size: u8, seed: u32, futures: u8, is_hard: Bool) {
  sampling = Sampling { futures: 2 + Int(futures) % 40, seed }
  case = close_call(if is_hard { any_hard_case() } else { any_case(size % 2) }, sampling)
  all = estimates(case)
  for at, hints in rough_hints(case, sampling, all, standing_of(case, sampling), first_look: 8) {
    for hint in hints.first_items(3) + hints.last_items(2) {
      expect hint.lead.low <= lead_at(case, sampling, all[at].place, hint.percent) <= hint.lead.high
    }
  }
}

test "the tipping points are those of the plain search" (size: u8, seed: u32, futures: u8) {
  sampling = Sampling { futures: 2 + Int(futures) % 15, seed }
  case = close_call(any_case(size % 4), sampling)
  (all, standing) = (estimates(case), standing_of(case, sampling))
  expect tipping_points(case, sampling, all, standing)
    == tipping_points(case, Sampling { ..sampling, engine: :plain }, all, standing)
}

// A first look at so few futures misleads the survey often.
test "the tipping points are the plain ones even if the survey is misled" (size: u8, seed: u32) {
  sampling = Sampling { futures: 60, seed }
  case = close_call(any_case(size % 2), sampling)
  (all, standing) = (estimates(case), standing_of(case, sampling))
  expect tipping_points(case, sampling, all, standing, first_look: 4)
    == tipping_points(case, Sampling { ..sampling, engine: :plain }, all, standing)
}

fn expect_plain_points_that_reverse(take far: Case, seed: u32, futures: u8) {
  sampling = Sampling { futures: 2 + Int(futures) % 15, seed }
  case = close_call(far, sampling)
  (all, standing) = (estimates(case), standing_of(case, sampling))
  points = tipping_points(case, sampling, all, standing)
  expect points == tipping_points(case, Sampling { ..sampling, engine: :plain }, all, standing)
  for at, point in points {
    percent = point else continue
    moved = standing_of(tipping.moved(case, all[at].place, percent), sampling)
    expect (moved.lead > 0) != (standing.lead > 0)
  }
}

test "the tipping points by worth are the plain ones, and each reverses that comparison" (
  size: u8,
  seed: u32,
  futures: u8,
) {
  expect_plain_points_that_reverse(with_hardship(any_case(size % 3)), seed, futures)
}

test "the tipping points with a lien are the plain ones" (
  size: u8,
  seed: u32,
  futures: u8,
  by_worth: Bool,
) {
  case = with_lien(any_case(size % 3))
  expect_plain_points_that_reverse(if by_worth { with_hardship(case) } else { case }, seed, futures)
}

test "the tipping points with spare dice are the plain ones" (size: u8, seed: u32, futures: u8) {
  expect_plain_points_that_reverse(with_spares(any_case(size % 3)), seed, futures)
}

test "the survey settles an everyday case without playing it again" {
  case = casefile.read(rivera_text())
  sampling = Sampling { futures: 10_000 }
  (all, standing) = (estimates(case), standing_of(case, sampling))
  var reversed = 0
  for at, hints in rough_hints(case, sampling, all, standing) {
    curve = hinted_curve(case, sampling, all[at], standing.lead, hints)
    :found(point) = curve.tipping_point() else panic("no exact lead is needed")
    reversed += Int(point is not none)
  }

  expect reversed >= 10
}
