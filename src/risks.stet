// What the report warns of in a closing statement, besides what the client keeps.
import ./closing { Closing }
import ./exact { is_above, to_float }
import ./lawsuit { Case }
import ./ledger { Statement }

pub type Risk =
  | bill               // The client has to find new money.
  | unaffordable_bill  // The bill is more than the client can afford.
  | unpaid_lien        // Something is recovered, and yet part of the lien is left unpaid.

pub const risk_count = Risk.all.size

pub inline fn Risk.applies(self, case: Case, statement: Statement) -> Bool {
  match self {
    :bill => statement.bill > 0
    :unaffordable_bill => case.affordable_loss is some(limit) and statement.bill > limit
    :unpaid_lien => statement.unpaid_lien > 0
  }
}

// The fast version of `applies`. If the case has no limit, `affordable` is above any bill.
pub inline fn Risk.applies_in_lane(self, affordable: F64, closed: Closing) -> Bool {
  match self {
    :bill => is_above(closed.bill, to_float(0))
    :unaffordable_bill => is_above(closed.bill, affordable)
    :unpaid_lien => is_above(closed.unpaid_lien, to_float(0))
  }
}
