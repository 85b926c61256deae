// Closes the books as ledger.close does, in a form that vectors can run: with whole cents in
// floats.
import ./exact { greater, is_above, is_exactly, lesser, minus, plus, share, to_float }
import ./ledger { Outcome, Statement, Terms, million }
import ./units { certain, max_amount }

// The Terms as numbers, so that one formula serves every agreement.
pub type Prices {
  pub readonly terms: Terms,
  already_paid: F64,
  already_advanced: F64,
  lien: F64,
  deductible: F64,  // the most of the costs that comes off before the fee
  credit: F64,      // how far the client's costs may go beyond what's left of the recovery
}
  claim is_exactly(@already_paid, @terms.already_paid)
  claim is_exactly(@already_advanced, @terms.already_advanced)
  claim is_exactly(@lien, @terms.lien_owed())
  claim is_exactly(@deductible, if @terms.fee_base == :after_costs { unlimited } else { 0 })
  claim is_exactly(@credit, if @terms.uncovered_costs == :client { unlimited } else { 0 })

// More than all costs and the cost of waiting could come to.
const unlimited = 3 * max_amount

pub fn Prices.new(terms: Terms) -> Prices {
  claim result.terms == terms

  Prices {
    terms,
    already_paid: to_float(terms.already_paid),
    already_advanced: to_float(terms.already_advanced),
    lien: to_float(terms.lien_owed()),
    deductible: to_float(if terms.fee_base == :after_costs { unlimited } else { 0 }),
    credit: to_float(if terms.uncovered_costs == :client { unlimited } else { 0 }),
  }
}

// The fields of a ledger.Statement.
pub data Closing {
  recovery: F64,
  percentage_fee: F64,
  hourly_fees: F64,
  client_costs: F64,
  lien: F64,
  owed_to_other_side: F64,
  already_paid: F64,
  client_share: F64,
  lawyer_costs: F64,
  cost_of_waiting: F64,
  keeps: F64,
  bill: F64,
  unpaid_lien: F64,
}

pub spec fn Closing.matches(self, statement: Statement) -> Bool {
  is_exactly(@recovery, statement.recovery)
    and is_exactly(@percentage_fee, statement.percentage_fee)
    and is_exactly(@hourly_fees, statement.hourly_fees)
    and is_exactly(@client_costs, statement.client_costs)
    and is_exactly(@lien, statement.lien)
    and is_exactly(@owed_to_other_side, statement.owed_to_other_side)
    and is_exactly(@already_paid, statement.already_paid)
    and is_exactly(@client_share, statement.client_share)
    and is_exactly(@lawyer_costs, statement.lawyer_costs)
    and is_exactly(@cost_of_waiting, statement.cost_of_waiting)
    and is_exactly(@keeps, statement.keeps)
    and is_exactly(@bill, statement.bill)
    and is_exactly(@unpaid_lien, statement.unpaid_lien)
}

// The fields of a ledger.Outcome.
pub data LaneOutcome {
  recovery: F64,
  fee_rate: F64,
  hourly_fees: F64,
  costs: F64,
  owed_to_other_side: F64,
  discount: F64,
}

pub spec fn LaneOutcome.matches(self, outcome: Outcome) -> Bool {
  is_exactly(@recovery, outcome.recovery)
    and is_exactly(@fee_rate, outcome.fee_rate)
    and is_exactly(@hourly_fees, outcome.hourly_fees)
    and is_exactly(@costs, outcome.costs)
    and is_exactly(@owed_to_other_side, outcome.owed_to_other_side)
    and is_exactly(@discount, outcome.discount)
}

// What the fee is a percentage of, when there are these costs.
inline fn Prices.fee_base(self, recovery: F64, costs: F64) -> F64 {
  greater(minus(recovery, lesser(costs, @deductible)), to_float(0))
}

// Whether it's the ledger's statement for the lane, so that all that's proved of that is true of
// it.
spec fn Closing.is_for(self, terms: Terms, lane: LaneOutcome) -> Bool {
  every outcome: Outcome {
    if lane.matches(outcome) { @matches(ledger.close(terms, outcome)) }
  }
}

pub inline fn Prices.close(self, lane: LaneOutcome) -> Closing {
  claim result.is_for(@terms, lane)

  @close_owing(lane, @lien)
}

// This is quicker than `close`, since it compiles to none of the lien's arithmetic.
pub inline fn Prices.close_without_lien(self, lane: LaneOutcome) -> Closing {
  proved require not @terms.owes_lien()
  claim result.is_for(@terms, lane)

  @close_owing(lane, none)
}

inline fn Prices.close_owing(self, lane: LaneOutcome, lien_due: F64?) -> Closing {
  proved require is_exactly(lien_due else to_float(0), @terms.lien_owed())
  claim result.is_for(@terms, lane)

  LaneOutcome { recovery, fee_rate, hourly_fees, costs, owed_to_other_side, discount } = lane
  zero = to_float(0)
  all_costs = plus(@already_advanced, costs)
  (fee_base, unadvanced_base) = (@fee_base(recovery, all_costs), @fee_base(recovery, costs))
  percentage_fee = share(fee_base, fee_rate, certain)
  after_fee = minus(recovery, percentage_fee)

  saved_by_advance = share(minus(unadvanced_base, fee_base), fee_rate, certain)
  lien_owed = lien_due else zero
  lien = if lien_due is none { zero } else { lesser(lien_owed, minus(after_fee, saved_by_advance)) }
  after_lien = minus(after_fee, lien)

  charges = plus(hourly_fees, owed_to_other_side)
  after_unadvanced_fee = minus(recovery, share(unadvanced_base, fee_rate, certain))
  gain = greater(minus(minus(after_unadvanced_fee, lien_owed), plus(costs, charges)), zero)

  limit = plus(after_lien, @credit)
  client_costs = lesser(all_costs, limit)
  cost_of_waiting = lesser(share(gain, discount, million), minus(limit, client_costs))
  shortfall = minus(plus(client_costs, charges), after_lien)
  client_share = minus(minus(zero, @already_paid), shortfall)

  Closing {
    recovery,
    percentage_fee,
    hourly_fees,
    client_costs,
    lien,
    owed_to_other_side,
    already_paid: @already_paid,
    client_share,
    lawyer_costs: minus(all_costs, client_costs),
    cost_of_waiting,
    keeps: minus(client_share, cost_of_waiting),
    bill: greater(shortfall, zero),
    unpaid_lien: if is_above(recovery, zero) { minus(lien_owed, lien) } else { zero },
  }
}
