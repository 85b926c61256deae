// What raising one line of a case does to what going on is worth, for proofs alone. With no
// hardship, that's what the client keeps.
import ./dice
import ./hardship { Hardship, hardship_follows_the_bill }
import ./lawsuit { Account, Action, Stage }
import ./ledger { Terms }
import ./model { Futures, Line, Sums, lines, max_worth, path }
import ./tipping { with_action }
import ./units
import ./waiting

// Whether one action leaves at least as much in the account as another, and no more than `most`
// beyond it, if that's given.
pub spec fn raises(lower: Action, higher: Action, account: Account, most: Int?) -> Bool {
  match (lower, higher) {
    (:add(one, low), :add(other, high)) => one == account
      and other == account
      and every rolled: u32 { is_gap(high.pick(rolled) - low.pick(rolled), most) }
    (:keep(low), :keep(high)) => account == :recovery and low <= high and most is none
    else => false
  }
}

spec fn is_gap(gap: Int, most: Int?) -> Bool { 0 <= gap and gap <= (most else gap) }

// Whether the one account is higher by such a gap, and all else is the same.
spec fn is_raised(lower: Sums, higher: Sums, account: Account, most: Int?) -> Bool {
  gap = higher.total(account) - lower.total(account)
  is_gap(gap, most) and higher == lower.plus(account, gap)
}

// What a step does has no bearing on the way that a future goes.
proof fn the_path_is_the_same(futures: Futures, index: Size, at: Size, action: Action, luck: u32) {
  require index < futures.stages.size, at < futures.stages[index].steps.size

  spec changed = with_action(futures, index, at, action).stages

  claim path(changed, changed.size, futures.seed, luck)
    == path(futures.stages, changed.size, futures.seed, luck)

  prove every count in 0..changed.size + 1 {
    path(changed, count, futures.seed, luck) == path(futures.stages, count, futures.seed, luck)
  } by {
    if count > 0 {
      a_stage_leads_alike(
        path(changed, count - 1, futures.seed, luck),
        futures.stages[count - 1],
        changed[count - 1],
        count - 1,
        futures.seed,
        luck,
      )
    }
  }
}

proof fn a_stage_leads_alike(
  way: model.Path,
  one: Stage,
  other: Stage,
  index: Size,
  seed: u32,
  luck: u32,
) {
  require index < model.max_stages, one.odds == other.odds, one.exits == other.exits
  require one.spare_die == other.spare_die, one.steps.size == other.steps.size
  require every at, step in one.steps { step.when == other.steps[at].when }

  claim way.through(one, index, seed, luck) == way.through(other, index, seed, luck)
}

// Where a step is among all of a case's lines.
spec fn position(futures: Futures, index: Size, at: Size) -> Int {
  require index < futures.stages.size

  lines(futures.stages, index, futures.seed).size + at
}

proof fn one_line_changes(futures: Futures, index: Size, at: Size, action: Action, count: Size) {
  require count <= futures.stages.size
  require index < futures.stages.size, at < futures.stages[index].steps.size

  spec written = lines(futures.stages, count, futures.seed)
  spec changed = lines(with_action(futures, index, at, action).stages, count, futures.seed)
  spec place = position(futures, index, at)

  claim if count <= index {
    changed == written
  } else {
    place < written.size
      and changed == written.with_item_at(place, Line { ..written[place], action })
  }

  if count > 0 { one_line_changes(futures, index, at, action, count - 1) }
}

// No later step widens the gap, or reverses it.
proof fn a_step_keeps_the_gap(
  lower: Sums,
  higher: Sums,
  account: Account,
  most: Int?,
  action: Action,
  rolled: u32,
) {
  require is_raised(lower, higher, account, most), lower.recovery >= 0

  claim is_raised(lower.after(action, rolled), higher.after(action, rolled), account, most)
}

proof fn one_total_rises(
  fee_rate: units.Rate,
  lower: [Line],
  higher: [Line],
  place: Int,
  account: Account,
  most: Int?,
  taken: [Bool],
  count: Int,
  luck: u32,
) {
  require 0 <= count <= lower.size, lower.size == taken.size, 0 <= place < lower.size
  require higher.size == lower.size, higher[place].die == lower[place].die, (most else 0) >= 0
  require every at in 0..lower.size { at == place or higher[at] == lower[at] }
  require raises(lower[place].action, higher[place].action, account, most)

  spec low = Sums { fee_rate }.after_all(lower, taken, count, luck)
  spec high = Sums { fee_rate }.after_all(higher, taken, count, luck)

  claim is_raised(low, high, account, most) and (count > place or low == high)

  if count > 0 {
    spec low_before = Sums { fee_rate }.after_all(lower, taken, count - 1, luck)
    spec high_before = Sums { fee_rate }.after_all(higher, taken, count - 1, luck)
    spec line = lower[count - 1]
    one_total_rises(fee_rate, lower, higher, place, account, most, taken, count - 1, luck)
    model.totals_stay_in_range(fee_rate, lower, taken, count - 1, luck)
    prove low_before.total(:recovery) >= 0
    a_step_keeps_the_gap(
      low_before,
      high_before,
      account,
      most,
      line.action,
      dice.roll(line.die, luck),
    )
  }
}

// The most that so many cents can move a worth by.
pub spec fn weighed(most: Int?, terms: Terms, hardship: Hardship) -> Int? {
  if most is some(cents) { cents * terms.cost_weight() * hardship.bill_weight() } else { none }
}

// What raising an account may do to a worth, if that can't move by more than `most`.
pub spec fn is_effect(change: Int, account: Account, most: Int?, yearly: units.Rate) -> Bool {
  match account {
    :recovery => is_gap(change + 1, if most is some(cents) { cents + 1 } else { none })
    :delay => change <= 0 and (yearly > 0 or change == 0)
    :costs | :hourly_fees | :owed_to_other_side =>
      is_gap(1 - change, if most is some(cents) { cents + 1 } else { none })
  }
}

proof fn a_future_follows(
  lower: Futures,
  higher: Futures,
  hardship: Hardship,
  account: Account,
  most: Int?,
  number: Int,
) {
  require higher == Futures { ..lower, stages: higher.stages }
  require is_raised(
    model.sums_in(lower.future(number)),
    model.sums_in(higher.future(number)),
    account,
    most,
  )

  claim is_effect(
    higher.statement(number).worth(hardship) - lower.statement(number).worth(hardship),
    account,
    weighed(most, lower.terms, hardship),
    lower.yearly_discount,
  )

  spec (low, high) = (lower.future(number), higher.future(number))
  spec outcome = model.outcome(low, lower.yearly_discount)
  spec (low_bill, high_bill) = (lower.statement(number).bill, higher.statement(number).bill)
  spec gap = model.sums_in(high).total(account) - model.sums_in(low).total(account)
  if account == :recovery {
    ledger.a_higher_recovery_never_leaves_less(lower.terms, outcome, high.recovery)
    ledger.a_higher_recovery_adds_no_more_than_itself(lower.terms, outcome, high.recovery)
    ledger.a_higher_recovery_never_raises_the_bill(lower.terms, outcome, high.recovery)
    hardship_follows_the_bill(hardship, high_bill, low_bill, most else gap)
  } else if account == :costs {
    ledger.higher_costs_never_leave_more(lower.terms, outcome, high.costs)
    ledger.higher_costs_never_lower_the_bill(lower.terms, outcome, high.costs)
    hardship_follows_the_bill(
      hardship,
      low_bill,
      high_bill,
      (most else gap) * lower.terms.cost_weight(),
    )
  } else if account == :delay {
    waiting.a_longer_wait_never_costs_less(lower.yearly_discount, low.delay, high.delay)
    ledger.a_higher_discount_never_leaves_more(
      lower.terms,
      outcome,
      waiting.discount(lower.yearly_discount, high.delay),
    )
    prove high_bill == low_bill
  } else {
    ledger.higher_charges_never_leave_more(
      lower.terms, outcome, high.hourly_fees, high.owed_to_other_side,
    )
    hardship_follows_the_bill(hardship, low_bill, high_bill, most else gap)
  }
}

// What's true of every future is true of their average.
pub proof fn the_average_follows(
  lower: Futures,
  higher: Futures,
  hardship: Hardship,
  count: Int,
  least: Int,
  most: Int,
) {
  require count > 0
  require every number in 0..count {
    least
      <= higher.statement(number).worth(hardship) - lower.statement(number).worth(hardship)
      <= most
  }

  claim least
    <= higher.average_worth(hardship, count) - lower.average_worth(hardship, count)
    <= most

  prove every end in 0..count + 1 {
    least * end
      <= higher.total_worth(hardship, end) - lower.total_worth(hardship, end)
      <= most * end
  }
}

proof fn a_future_is_raised(
  futures: Futures,
  hardship: Hardship,
  index: Size,
  at: Size,
  lower: Action,
  higher: Action,
  account: Account,
  most: Int?,
  number: Int,
) {
  require index < futures.stages.size, at < futures.stages[index].steps.size
  require raises(lower, higher, account, most), (most else 0) >= 0

  spec low = with_action(futures, index, at, lower)
  spec high = with_action(futures, index, at, higher)

  claim is_effect(
    high.statement(number).worth(hardship) - low.statement(number).worth(hardship),
    account,
    weighed(most, futures.terms, hardship),
    futures.yearly_discount,
  )

  spec (size, seed, luck) = (futures.stages.size, futures.seed, dice.luck(u32.wrap(number)))
  spec taken = path(futures.stages, size, seed, luck).taken
  the_path_is_the_same(futures, index, at, lower, luck)
  the_path_is_the_same(futures, index, at, higher, luck)
  one_line_changes(futures, index, at, lower, size)
  one_line_changes(futures, index, at, higher, size)
  one_total_rises(
    futures.fee_rate,
    lines(low.stages, size, seed),
    lines(high.stages, size, seed),
    position(futures, index, at),
    account,
    most,
    taken,
    taken.size,
    luck,
  )

  a_future_follows(low, high, hardship, account, most, number)
}

// Raising one line of a case never moves the average worth the wrong way by more than a cent, or
// the right way by more than the line and its hardship do.
pub proof fn raising_a_line(
  futures: Futures,
  hardship: Hardship,
  index: Size,
  at: Size,
  lower: Action,
  higher: Action,
  account: Account,
  most: Int?,
  count: Int,
) {
  require index < futures.stages.size, at < futures.stages[index].steps.size
  require raises(lower, higher, account, most), (most else 0) >= 0, count > 0

  spec low = with_action(futures, index, at, lower)
  spec high = with_action(futures, index, at, higher)

  claim is_effect(
    high.average_worth(hardship, count) - low.average_worth(hardship, count),
    account,
    weighed(most, futures.terms, hardship),
    futures.yearly_discount,
  )

  prove every number in 0..count {
    change = high.statement(number).worth(hardship) - low.statement(number).worth(hardship)
    is_effect(change, account, weighed(most, futures.terms, hardship), futures.yearly_discount)
      and -max_change <= change <= max_change
  } by {
    a_future_is_raised(futures, hardship, index, at, lower, higher, account, most, number)
  }

  if account == :recovery {
    the_average_follows(
      low,
      high,
      hardship,
      count,
      -1,
      weighed(most, futures.terms, hardship) else max_change,
    )
  } else if account == :delay {
    the_average_follows(
      low,
      high,
      hardship,
      count,
      if futures.yearly_discount == 0 { 0 } else { -max_change },
      0,
    )
  } else {
    the_average_follows(
      low,
      high,
      hardship,
      count,
      -(weighed(most, futures.terms, hardship) else max_change),
      1,
    )
  }
}

const max_change = 2 * max_worth
