// What's known of an estimate without playing anything: which way the lead goes as it goes up, and
// how far. The fast search relies on this at the percents that it never tries.
import ./curve { Bounds, Curve, Trend, rounding, unbounded }
import ./dice { Range }
import ./hardship { Hardship }
import ./lawsuit { Account, Action, Case }
import ./ledger
import ./model { Futures, futures_of }
import ./raising { raises, raising_a_line, the_average_follows }
import ./tipping {
  Estimate, Place, moved_action, moved_futures, true_lead, true_lead_at, true_leads, with_action,
}
import ./trials { Sampling }
import ./turns { is_reversed, nearest_turn, size_of }
import ./units { Rate, max_amount }
import ./waiting

// More of a recovery never hurts the client, and more of an expense or a wait never helps.
pub fn trend(case: Case, place: Place) -> Trend {
  match place {
    :odds(_, _) => :unknown
    :discount => :falls
    :step(stage, at) => match case.stages[stage].steps[at].action {
      :add(:recovery, _) | :keep(_) => :rises
      :add(:delay, _) if case.yearly_discount == 0 => :stays
      :add(_, _) => :falls
      :cap(_) | :set_fee(_) => panic("only estimates are moved")
    }
  }
}

// Whether each of a range's points is at most `factor` times the other's.
spec fn is_at_most(range: Range, factor: Int, other: Range) -> Bool {
  range.low <= factor * other.low
    and range.high <= factor * other.high
    and (range.likely is none) == (other.likely is none)
    and (range.likely else 0) <= factor * (other.likely else 0)
}

// A pick is a weighted average of its range's points, with weights that the roll alone decides.
proof fn picks_follow_their_ranges(range: Range, factor: Int, other: Range, rolled: u32) {
  require factor == 1 or factor == 3, is_at_most(range, factor, other)

  claim range.pick(rolled) <= factor * other.pick(rolled) + factor / 2

  spec (first, second) = (2 * Int(rolled >> 16) + 1, 2 * Int(rolled & 0xffff) + 1)
  spec (larger, smaller, whole) = (max(first, second), min(first, second), 1 << dice.fraction_bits)
  spec low_gap = factor * other.low - range.low
  spec likely_gap = factor * (other.likely else 0) - (range.likely else 0)
  spec high_gap = factor * other.high - range.high
  prove low_gap * (whole - first) >= 0 and high_gap * first >= 0
  prove low_gap * (whole - larger) >= 0
    and likely_gap * (larger - smaller) >= 0
    and high_gap * smaller >= 0
}

// The account that a step's estimate raises.
spec fn account_of(action: Action) -> Account {
  if action is :add(account, _) { account } else { :recovery }
}

proof fn a_higher_percent_raises(action: Action, lower: Int, higher: Int) {
  require 0 <= lower <= higher <= 300, action is :add(_, _) | :keep(_)

  claim raises(moved_action(action, lower), moved_action(action, higher), account_of(action), none)

  if action is :add(_, range) {
    if moved_action(action, lower) is :add(_, low)
        and moved_action(action, higher) is :add(_, high) {
      prove every rolled: u32 { low.pick(rolled) <= high.pick(rolled) } by {
        picks_follow_their_ranges(low, 1, high, rolled)
      }
    }
  }
}

proof fn a_higher_rate_costs_more(
  futures: Futures,
  hardship: Hardship,
  lower: Rate,
  higher: Rate,
  count: Int,
) {
  require lower <= higher, count > 0, waiting.rises_with_the_rate()

  spec low = Futures { ..futures, yearly_discount: lower }
  spec high = Futures { ..futures, yearly_discount: higher }

  claim high.average_worth(hardship, count) <= low.average_worth(hardship, count)

  prove every number in 0..count {
    -10 * max_amount
      <= high.statement(number).worth(hardship) - low.statement(number).worth(hardship)
      <= 0
  } by {
    spec future = low.future(number)

    waiting.a_higher_rate_never_costs_less(lower, higher, future.delay)
    ledger.a_higher_discount_never_leaves_more(
      futures.terms,
      model.outcome(future, lower),
      waiting.discount(higher, future.delay),
    )
  }

  the_average_follows(low, high, hardship, count, -10 * max_amount, 0)
}

// Where an estimate stands: at a whole percent of its scale, or none for as it was written.
spec fn distance_of(estimate: Estimate, percent: Int?) -> Int {
  require 0 <= (percent else 0) <= estimate.scale.top()

  if percent is some(moved) { estimate.scale.distance(moved) } else { 0 }
}

spec fn futures_at(futures: Futures, place: Place, percent: Int?) -> Futures {
  if percent is some(moved) { moved_futures(futures, place, moved) } else { futures }
}

spec fn action_at(action: Action, percent: Int?) -> Action {
  if percent is some(moved) { moved_action(action, moved) } else { action }
}

proof fn the_average_keeps_the_trend(
  case: Case,
  sampling: Sampling,
  estimate: Estimate,
  lower: Int?,
  higher: Int?,
) {
  require estimate.is_of(case), estimate.place != :discount or waiting.rises_with_the_rate()
  require 0 <= (lower else 0) <= estimate.scale.top(), 0 <= (higher else 0) <= estimate.scale.top()
  require distance_of(estimate, lower) <= distance_of(estimate, higher)

  spec futures = futures_of(case, sampling.seed)
  spec low = futures_at(futures, estimate.place, lower)
  spec high = futures_at(futures, estimate.place, higher)
  spec change = distance_of(estimate, higher) - distance_of(estimate, lower)

  claim trend(case, estimate.place).allows(
    change,
    low.average_worth(case.hardship(), sampling.futures),
    high.average_worth(case.hardship(), sampling.futures),
  )

  if estimate.place is :step(index, at) {
    spec action = case.stages[index].steps[at].action
    spec (low_action, high_action) = (action_at(action, lower), action_at(action, higher))
    prove low == with_action(futures, index, at, low_action)
    if action is :add(_, _) {
      a_higher_percent_raises(action, lower else 100, higher else 100)
    }

    prove change > 0 or low_action == high_action
    raising_a_line(
      futures,
      case.hardship(),
      index,
      at,
      low_action,
      high_action,
      account_of(action),
      none,
      sampling.futures,
    )
  } else if estimate.place == :discount {
    a_higher_rate_costs_more(
      futures,
      case.hardship(),
      low.yearly_discount,
      high.yearly_discount,
      sampling.futures,
    )
  }
}

// The lead does go the way that `trend` says.
pub proof fn the_lead_keeps_the_trend(case: Case, sampling: Sampling, estimate: Estimate) {
  require estimate.is_of(case), estimate.place != :discount or waiting.rises_with_the_rate()

  spec leads = true_leads(case, sampling, estimate)
  spec kept = trend(case, estimate.place)

  claim kept.is_kept(estimate.scale, leads, true_lead(case, sampling))

  prove every percent in 0..leads.size {
    kept.allows(estimate.scale.distance(percent), true_lead(case, sampling), leads[percent])
  } by {
    if estimate.scale.distance(percent) >= 0 {
      the_average_keeps_the_trend(case, sampling, estimate, none, percent)
    } else {
      the_average_keeps_the_trend(case, sampling, estimate, percent, none)
    }
  }

  prove every from in 0..leads.size {
    every to in 0..leads.size {
      kept.allows(
        estimate.scale.distance(to) - estimate.scale.distance(from),
        leads[from],
        leads[to],
      )
    }
  } by {
    the_average_keeps_the_trend(case, sampling, estimate, min(from, to), max(from, to))
  }
}

// Except for a chance, a change that's smaller than the tipping point, or any change if there is
// none, can only reverse the comparison by a rounding.
pub proof fn no_smaller_change_reverses_it(case: Case, sampling: Sampling, estimate: Estimate) {
  require estimate.is_of(case), estimate.place is not :odds(_, _)
  require estimate.place != :discount or waiting.rises_with_the_rate()

  spec leads = true_leads(case, sampling, estimate)
  spec lead = true_lead(case, sampling)
  spec scale = estimate.scale

  claim every percent, moved_lead in leads {
    is_nearer = if nearest_turn(leads, lead, scale) is some(point) {
      size_of(scale.distance(percent)) < size_of(scale.distance(point))
    } else {
      true
    }

    if is_nearer and is_reversed(lead, moved_lead) { size_of(moved_lead) <= 3 }
  }

  the_lead_keeps_the_trend(case, sampling, estimate)
  turns.a_tipping_point_is_the_smallest_lasting_reversal(leads, lead, scale)
}

// At either end of an amount's scale, the lead has moved by no more than the amount and its
// hardship have.
proof fn money_moves_the_lead_no_further(
  case: Case,
  sampling: Sampling,
  index: Size,
  at: Size,
  account: Account,
  range: Range,
) {
  require index < case.stages.size, at < case.stages[index].steps.size
  require case.stages[index].steps[at].action == :add(account, range), account != :delay

  spec lead = true_lead(case, sampling)
  spec most = range.high * case.terms.cost_weight() * case.hardship().bill_weight()

  claim -most - rounding
    <= true_lead_at(case, sampling, :step(index, at), 0) - lead
    <= most + rounding
  claim -2 * most - rounding
    <= true_lead_at(case, sampling, :step(index, at), 300) - lead
    <= 2 * most + rounding

  spec (futures, action) = (futures_of(case, sampling.seed), Action.add(account, range))
  spec (nothing, tripled) = (moved_action(action, 0), moved_action(action, 300))
  prove with_action(futures, index, at, action) == futures
  a_higher_percent_raises(action, 100, 300)
  if tripled is :add(_, high) {
    prove every rolled: u32 { high.pick(rolled) <= 3 * range.pick(rolled) + 1 } by {
      picks_follow_their_ranges(high, 3, range, rolled)
    }
  }

  raising_a_line(
    futures,
    case.hardship(),
    index,
    at,
    nothing,
    action,
    account,
    range.high,
    sampling.futures,
  )
  raising_a_line(
    futures,
    case.hardship(),
    index,
    at,
    action,
    tripled,
    account,
    2 * range.high,
    sampling.futures,
  )
}

// Whether a curve is for this estimate, and all that it knows is true.
pub spec fn is_true(curve: Curve, case: Case, sampling: Sampling, estimate: Estimate) -> Bool {
  leads = true_leads(case, sampling, estimate)
  curve.lead == true_lead(case, sampling)
    and curve.scale == estimate.scale
    and curve.trend.is_kept(curve.scale, leads, curve.lead)
    and curve.bounds(leads)
}

// Whether `lead` is the true one, for an estimate of this case whose trend can be proved.
pub spec fn is_fair_start(case: Case, sampling: Sampling, estimate: Estimate, lead: Int) -> Bool {
  lead == true_lead(case, sampling)
    and estimate.is_of(case)
    and (estimate.place != :discount or waiting.rises_with_the_rate())
}

pub fn first_curve(case: Case, sampling: Sampling, estimate: Estimate, lead: Int) -> Curve {
  claim if is_fair_start(case, sampling, estimate, lead) {
    is_true(result, case, sampling, estimate)
  }

  spec leads = true_leads(case, sampling, estimate)
  proof if is_fair_start(case, sampling, estimate, lead) {
    the_lead_keeps_the_trend(case, sampling, estimate)
    prove every percent in 0..leads.size { unbounded.hold(leads[percent]) } by {
      model.averages_are_limited(
        moved_futures(futures_of(case, sampling.seed), estimate.place, percent),
        case.hardship(),
        sampling.futures,
      )
    }
  }

  var curve = Curve(lead, estimate.scale, trend(case, estimate.place))
  :step(stage, at) = estimate.place else return curve
  :add(account, range) = case.stages[stage].steps[at].action else return curve
  if account == :delay { return curve }

  proof money_moves_the_lead_no_further(case, sampling, stage, at, account, range)
  most = range.high * case.terms.cost_weight() * case.hardship().bill_weight()
  curve.learn(0, Bounds.around(lead, most + rounding))
  curve.learn(estimate.scale.top(), Bounds.around(lead, (units.max_stretch - 1) * most + rounding))
  curve
}
