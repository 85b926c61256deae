// Divides a recovery among the client, the lawyer, the costs and a lien. The offer and every future
// go through the one function `close`, so that no rule can favor either side of the comparison.
must not panic

import ./hardship { Bill, Count, Hardship }
import ./units { Amount, Rate, certain, max_amount, share_of }

// What the percentage fee is a percentage of.
pub type FeeBase = before_costs | after_costs

// Who is left with the costs that the recovery doesn't cover.
pub type CostBearer = client | lawyer

// What is the same whether the client settles or goes on.
pub data Terms {
  fee_base: FeeBase = :before_costs,
  uncovered_costs: CostBearer = :client,
  already_paid: Amount = 0,      // by the client
  already_advanced: Amount = 0,  // by the lawyer, and not yet repaid
  lien: Amount? = none,          // none if the case has no line for it
}

pub inline fn Terms.lien_owed(self) -> Amount { @lien else 0 }
pub inline fn Terms.owes_lien(self) -> Bool { @lien_owed() > 0 }

// Each cent of costs takes no more than this many cents from the client. It can be more than one
// where the costs use up what an advance saved on the fee, and the lien gets that.
pub fn Terms.cost_weight(self) -> Int {
  if @owes_lien() and @fee_base == :after_costs { 2 } else { 1 }
}

// The part of its value that money loses by arriving late, in millionths.
pub const million = 1_000_000
pub type Discount = Int where 0 <= it <= million

// Where a case stands when it ends. Nothing that was spent before today is in here.
pub data Outcome {
  recovery: Amount = 0,
  fee_rate: Rate = 0,
  hourly_fees: Amount = 0,
  costs: Amount = 0,
  owed_to_other_side: Amount = 0,
  discount: Discount = 0,
}

// The closing statement of one outcome, in cents.
pub type Statement {
  pub readonly recovery: Int,
  pub readonly percentage_fee: Int,
  pub readonly hourly_fees: Int,
  pub readonly client_costs: Int,
  pub readonly lien: Int,  // What's paid on it.
  pub readonly owed_to_other_side: Int,
  pub readonly already_paid: Int,
  pub readonly client_share: Int,  // This is negative for a loss.
  pub readonly lawyer_costs: Int,
  pub readonly cost_of_waiting: Int,
  pub readonly keeps: Int,        // The client's share, in today's dollars.
  pub readonly bill: Bill,        // New money that the client has to find.
  pub readonly unpaid_lien: Int,  // This may still be claimed, but is in no other figure.
}
  claim @recovery
    == @client_share
      + @percentage_fee
      + @hourly_fees
      + @client_costs
      + @lien
      + @owed_to_other_side
      + @already_paid
  claim @keeps == @client_share - @cost_of_waiting
  claim -5 * max_amount <= @keeps <= max_amount

// What the client keeps, less the hardship of the bill.
pub inline fn Statement.worth(self, hardship: Hardship) -> Int {
  claim result <= @keeps
  claim if @bill <= hardship.affordable or hardship.count == 1_00 { result == @keeps }

  @keeps - hardship.of(@bill)
}

pub inline fn close(terms: Terms, outcome: Outcome) -> Statement {
  // Nothing is lost or invented on the way to the statement.
  claim result.recovery == outcome.recovery and result.hourly_fees == outcome.hourly_fees
  claim result.owed_to_other_side == outcome.owed_to_other_side
  claim result.already_paid == terms.already_paid
  claim result.client_costs + result.lawyer_costs == terms.already_advanced + outcome.costs
  claim result.client_costs >= 0 and result.lawyer_costs >= 0

  // The fee is the agreed percentage, rounded down to a cent.
  claim result.percentage_fee == agreed_fee_base(terms, outcome) * outcome.fee_rate / certain

  // The lien is only repaid out of the recovery, and in full before the client gains anything.
  claim 0 <= result.lien <= min(terms.lien_owed(), outcome.recovery - result.percentage_fee)
  claim if left_of_recovery(result) > 0 { result.lien == terms.lien_owed() }

  // With no recovery, nothing is due on the lien. With one, all that isn't paid is still due.
  claim result.lien + result.unpaid_lien == if outcome.recovery > 0 { terms.lien_owed() } else { 0 }

  // The lawyer is left with costs only if she agreed to that, and the recovery has run out.
  claim if result.lawyer_costs > 0 {
    terms.uncovered_costs == :lawyer
      and result.percentage_fee + result.lien + result.client_costs == outcome.recovery
  }

  // A client whose lawyer bears the costs never pays for them, or for the percentage, out of
  // pocket.
  claim if terms.uncovered_costs == :lawyer {
    result.bill <= outcome.hourly_fees + outcome.owed_to_other_side
  }

  // Waiting never makes a loss look smaller, or a gain larger.
  claim result.keeps <= result.client_share
  claim result.bill == max(-(result.client_share + terms.already_paid), 0)

  all_costs = terms.already_advanced + outcome.costs
  fee_base = match terms.fee_base {
    :before_costs => outcome.recovery
    :after_costs => max(outcome.recovery - all_costs, 0)
  }

  percentage_fee = share_of(fee_base, outcome.fee_rate)
  after_fee = outcome.recovery - percentage_fee
  unadvanced_base = match terms.fee_base {
    :before_costs => outcome.recovery
    :after_costs => max(outcome.recovery - outcome.costs, 0)
  }

  // The lien takes no more than the fee leaves, or a small recovery would be worse than none. It
  // comes ahead of the costs, and doesn't take what an advance saves on the fee, or spent money
  // would count differently on the side where the lien isn't covered.
  saved_by_advance = share_of(unadvanced_base - fee_base, outcome.fee_rate)
  lien = min(terms.lien_owed(), after_fee - saved_by_advance)
  after_lien = after_fee - lien

  // Waiting works on what the client would gain had nothing been paid or advanced, or a long wait
  // would shrink spent money on one side of the comparison.
  after_unadvanced_fee = match terms.fee_base {
    :before_costs => after_fee
    :after_costs => outcome.recovery - share_of(unadvanced_base, outcome.fee_rate)
  }

  // The charges are the hourly fees and what's owed to the other side. The client always pays them.
  charges = outcome.hourly_fees + outcome.owed_to_other_side
  gain = max(after_unadvanced_fee - terms.lien_owed() - outcome.costs - charges, 0)
  lost_by_waiting = gain * outcome.discount / million

  // If the lawyer bears the costs, neither they nor the wait can take more than there is.
  (client_costs, cost_of_waiting) = match terms.uncovered_costs {
    :client => (all_costs, lost_by_waiting)
    :lawyer => {
      repaid = min(all_costs, after_lien)
      (repaid, min(lost_by_waiting, after_lien - repaid))
    }
  }

  from_today = after_lien - client_costs - charges
  client_share = from_today - terms.already_paid

  Statement {
    recovery: outcome.recovery,
    percentage_fee,
    hourly_fees: outcome.hourly_fees,
    client_costs,
    lien,
    owed_to_other_side: outcome.owed_to_other_side,
    already_paid: terms.already_paid,
    client_share,
    lawyer_costs: all_costs - client_costs,
    cost_of_waiting,
    keeps: client_share - cost_of_waiting,
    bill: max(-from_today, 0),
    unpaid_lien: if outcome.recovery > 0 { terms.lien_owed() - lien } else { 0 },
  }
}

spec fn agreed_fee_base(terms: Terms, outcome: Outcome) -> Int {
  if terms.fee_base == :before_costs { return outcome.recovery }
  max(outcome.recovery - outcome.costs - terms.already_advanced, 0)
}

// An offer is an outcome with no more costs and no wait.
pub fn settle(terms: Terms, offer: Amount, fee_rate: Rate) -> Statement {
  claim result.recovery == offer and result.already_paid == terms.already_paid
  claim result.client_costs + result.lawyer_costs == terms.already_advanced
  claim result.hourly_fees == 0 and result.owed_to_other_side == 0 and result.cost_of_waiting == 0

  close(terms, Outcome { recovery: offer, fee_rate })
}

// The least offer that's worth `target`, which with no hardship is the least that leaves the client
// that much. It's none if no offer would, as when the fee is 100%.
pub fn break_even_offer(
  terms: Terms,
  fee_rate: Rate,
  target: Int,
  hardship: Hardship = Hardship {},
) -> Amount? {
  claim (result is none) == (settle(terms, max_amount, fee_rate).worth(hardship) < target)
  claim if result is some(offer) {
    settle(terms, offer, fee_rate).worth(hardship) >= target
      and (offer == 0 or settle(terms, offer - 1, fee_rate).worth(hardship) < target)
  }

  if settle(terms, max_amount, fee_rate).worth(hardship) < target { return none }
  var low: Amount = 0, high: Amount = max_amount
  while low < high {
    // `high` is always enough.
    invariant low <= high and settle(terms, high, fee_rate).worth(hardship) >= target

    // The offer just below `low` never is.
    invariant low == 0 or settle(terms, low - 1, fee_rate).worth(hardship) < target

    middle = (low + high) / 2
    if settle(terms, middle, fee_rate).worth(hardship) >= target {
      high = middle
    } else {
      low = middle + 1
    }
  }

  high
}

// The break-even search relies on this: no offer below the one that it finds is enough, and every
// offer above it is.
pub proof fn a_higher_offer_never_leaves_less(
  terms: Terms,
  fee_rate: Rate,
  lower: Amount,
  higher: Amount,
) {
  require lower <= higher

  claim settle(terms, lower, fee_rate).keeps <= settle(terms, higher, fee_rate).keeps
  claim every hardship: Hardship {
    settle(terms, lower, fee_rate).worth(hardship)
      <= settle(terms, higher, fee_rate).worth(hardship)
  }
}

// What the client has paid comes off the offer and off any future in full, under any agreement.
pub proof fn paid_money_counts_the_same_on_both_sides(
  terms: Terms,
  offer: Amount,
  fee_rate: Rate,
  future: Outcome,
) {
  claim settle(terms, offer, fee_rate).keeps
    == settle(Terms { ..terms, already_paid: 0 }, offer, fee_rate).keeps - terms.already_paid
  claim close(terms, future).keeps
    == close(Terms { ..terms, already_paid: 0 }, future).keeps - terms.already_paid
}

// What the lawyer has advanced comes off the offer and off any future in full, unless the agreement
// ties it to the recovery.
pub proof fn advanced_money_counts_the_same_on_both_sides(
  terms: Terms,
  offer: Amount,
  fee_rate: Rate,
  future: Outcome,
) {
  require terms.uncovered_costs == :client, terms.fee_base == :before_costs

  claim settle(terms, offer, fee_rate).keeps
    == settle(Terms { ..terms, already_advanced: 0 }, offer, fee_rate).keeps
      - terms.already_advanced
  claim close(terms, future).keeps
    == close(Terms { ..terms, already_advanced: 0 }, future).keeps - terms.already_advanced
}

// What the client gets of the recovery, before hourly fees and what's owed to the other side.
pub spec fn left_of_recovery(statement: Statement) -> Int {
  statement.recovery - statement.percentage_fee - statement.client_costs - statement.lien
}

// With nothing advanced, waiting takes its part of what the client gains from today on. An advance
// doesn't change that, but if the lawyer bears the costs, it can't take more than the client gets.
pub proof fn waiting_costs_what_it_would_with_nothing_advanced(terms: Terms, future: Outcome) {
  spec actual = close(terms, future)
  spec unadvanced = close(Terms { ..terms, already_advanced: 0 }, future)

  claim unadvanced.cost_of_waiting
    == max(unadvanced.client_share + terms.already_paid, 0) * future.discount / million
  claim actual.cost_of_waiting == match terms.uncovered_costs {
    :client => unadvanced.cost_of_waiting
    :lawyer => min(unadvanced.cost_of_waiting, left_of_recovery(actual))
  }
}

// Under any agreement, an advance that both sides repay in full can't move the comparison.
pub proof fn a_repaid_advance_leaves_the_gap_alone(terms: Terms, offer: Amount, future: Outcome) {
  spec unadvanced = Terms { ..terms, already_advanced: 0 }
  spec settled = settle(terms, offer, future.fee_rate)
  spec going_on = close(terms, future)
  spec unadvanced_gap =
    close(unadvanced, future).keeps - settle(unadvanced, offer, future.fee_rate).keeps

  claim if left_of_recovery(settled) > 0 and left_of_recovery(going_on) > going_on.cost_of_waiting {
    -1 <= going_on.keeps - settled.keeps - unadvanced_gap <= 1
  }
}

// A lien that the recovery covers comes off the client's share, and changes no other line but the
// cost of waiting. Whatever is recovered, it leaves the fee alone, and doesn't grow with time.
pub proof fn a_lien_comes_out_of_the_clients_share(terms: Terms, future: Outcome) {
  spec owing = close(terms, future)
  spec free = close(Terms { ..terms, lien: none }, future)

  claim owing.percentage_fee == free.percentage_fee
  claim owing.lien == close(terms, Outcome { ..future, discount: 0 }).lien
  claim if future.recovery == 0 { owing == free }
  claim if left_of_recovery(free) >= terms.lien_owed() {
    owing.lien == terms.lien_owed()
      and owing.client_share == free.client_share - terms.lien_owed()
      and owing.client_costs == free.client_costs
  }
}

// However large the lien, recovering something is never worse than recovering nothing.
pub proof fn a_lien_never_makes_a_recovery_a_loss(terms: Terms, future: Outcome) {
  spec nothing = close(terms, Outcome { ..future, recovery: 0 })

  claim close(terms, future).keeps >= nothing.keeps
  claim close(terms, future).bill <= nothing.bill
}

// With nothing advanced, the lien takes what it can of what the fee leaves. An advance doesn't come
// out of that, so it can't move the comparison that way. The cent is the rounding of the fee.
pub proof fn an_advance_leaves_the_lien_alone(terms: Terms, future: Outcome) {
  spec unadvanced = close(Terms { ..terms, already_advanced: 0 }, future)

  claim unadvanced.lien == min(terms.lien else 0, future.recovery - unadvanced.percentage_fee)
  claim 0 <= close(terms, future).lien - unadvanced.lien <= 1
}

// A higher recovery never leaves the client less, but for a cent from the rounding of the fee.
pub proof fn a_higher_recovery_never_leaves_less(terms: Terms, future: Outcome, higher: Amount) {
  require future.recovery <= higher

  claim close(terms, future).keeps <= close(terms, Outcome { ..future, recovery: higher }).keeps + 1

  // With nothing advanced, the wait takes no more than the client gains from the higher recovery.
  spec better = Outcome { ..future, recovery: higher }
  spec unadvanced = Terms { ..terms, already_advanced: 0 }
  spec low = close(unadvanced, future)
  spec high = close(unadvanced, better)
  spec extra_fee = high.percentage_fee - low.percentage_fee
  prove extra_fee <= higher - future.recovery
  prove high.cost_of_waiting - low.cost_of_waiting <= higher - future.recovery - extra_fee

  // An advance leaves the client as much of that gain, but for the rounding of the fee.
  prove close(terms, better).percentage_fee - close(terms, future).percentage_fee <= extra_fee + 1
}

pub proof fn a_higher_recovery_adds_no_more_than_itself(
  terms: Terms,
  future: Outcome,
  higher: Amount,
) {
  require future.recovery <= higher

  spec better = Outcome { ..future, recovery: higher }

  claim close(terms, better).keeps - close(terms, future).keeps <= higher - future.recovery

  spec unadvanced = Terms { ..terms, already_advanced: 0 }
  spec low = close(unadvanced, future)
  spec high = close(unadvanced, better)
  prove high.cost_of_waiting >= low.cost_of_waiting
}

// Higher costs never leave the client more, but for a cent from the rounding of the fee. They never
// cost her more than themselves, except through a lien.
pub proof fn higher_costs_never_leave_more(terms: Terms, future: Outcome, higher: Amount) {
  require future.costs <= higher

  spec worse = Outcome { ..future, costs: higher }

  claim -1
    <= close(terms, future).keeps - close(terms, worse).keeps
    <= (higher - future.costs) * terms.cost_weight()

  spec unadvanced = Terms { ..terms, already_advanced: 0 }
  spec low = close(unadvanced, future)
  spec high = close(unadvanced, worse)
  spec saved_fee = low.percentage_fee - high.percentage_fee
  prove 0 <= saved_fee <= higher - future.costs
  prove 0 <= low.cost_of_waiting - high.cost_of_waiting <= higher - future.costs - saved_fee
  prove 0
    <= close(terms, future).percentage_fee - close(terms, worse).percentage_fee
    <= saved_fee + 1
}

// Higher charges never leave the client more, and never cost her more than themselves.
pub proof fn higher_charges_never_leave_more(
  terms: Terms,
  future: Outcome,
  hourly_fees: Amount,
  owed: Amount,
) {
  require future.hourly_fees <= hourly_fees, future.owed_to_other_side <= owed

  spec worse = Outcome { ..future, hourly_fees, owed_to_other_side: owed }
  spec extra = hourly_fees - future.hourly_fees + owed - future.owed_to_other_side

  claim 0 <= close(terms, future).keeps - close(terms, worse).keeps <= extra
  claim 0 <= close(terms, worse).bill - close(terms, future).bill <= extra
}

pub proof fn a_higher_discount_never_leaves_more(terms: Terms, future: Outcome, higher: Discount) {
  require future.discount <= higher

  claim close(terms, Outcome { ..future, discount: higher }).keeps <= close(terms, future).keeps
}

pub proof fn a_higher_count_never_raises_worth(
  statement: Statement,
  hardship: Hardship,
  higher: Count,
) {
  require hardship.count <= higher

  claim statement.worth(Hardship { ..hardship, count: higher }) <= statement.worth(hardship)
}

// Waiting and what's already paid change no bill, and so no hardship.
pub proof fn waiting_and_paid_money_leave_the_bill_alone(terms: Terms, future: Outcome) {
  claim close(terms, future).bill
    == close(Terms { ..terms, already_paid: 0 }, Outcome { ..future, discount: 0 }).bill
}

// Unlike what the client keeps, a bill never goes the wrong way by a rounding.
pub proof fn a_higher_recovery_never_raises_the_bill(
  terms: Terms,
  future: Outcome,
  higher: Amount,
) {
  require future.recovery <= higher

  spec better = Outcome { ..future, recovery: higher }

  claim 0 <= close(terms, future).bill - close(terms, better).bill <= higher - future.recovery
}

pub proof fn higher_costs_never_lower_the_bill(terms: Terms, future: Outcome, higher: Amount) {
  require future.costs <= higher

  spec worse = Outcome { ..future, costs: higher }

  claim 0
    <= close(terms, worse).bill - close(terms, future).bill
    <= (higher - future.costs) * terms.cost_weight()
}
