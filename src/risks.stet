// What the report warns of in a closing statement, besides what the client keeps.
import ./closing { Closing, Prices }
import ./exact { is_above, to_float }
import ./lawsuit { Case }
import ./ledger { Statement }

pub type Risk =
  | bill               // The client has to find new money.
  | unaffordable_bill  // The bill is more than the client can afford.
  | unpaid_lien        // Something is recovered, and yet part of the lien is left unpaid.

pub const risk_count = Risk.all.size

// With no recovery, nothing is due on a lien.
pub inline fn unpaid_lien(case: Case, statement: Statement) -> Int {
  if statement.recovery > 0 { case.terms.lien_owed() - statement.lien } else { 0 }
}

pub inline fn Risk.applies(self, case: Case, statement: Statement) -> Bool {
  match self {
    :bill => statement.left_to_pay > 0
    :unaffordable_bill => case.affordable_loss is some(limit) and statement.left_to_pay > limit
    :unpaid_lien => unpaid_lien(case, statement) > 0
  }
}

// The fast version of `applies`.
pub inline fn Risk.applies_in_lane(
  self,
  prices: Prices,
  affordable: F64,
  closed: Closing,
  with_lien: Bool,
) -> Bool {
  match self {
    :bill => is_above(closed.left_to_pay, to_float(0))
    :unaffordable_bill => is_above(closed.left_to_pay, affordable)
    :unpaid_lien => with_lien & prices.is_short_of_lien(closed)
  }
}
