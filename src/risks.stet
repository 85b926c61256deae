// What the report warns of in a closing statement, besides what the client keeps.
import ./lawsuit { Case }
import ./ledger { Statement }

pub inline fn is_unaffordable(case: Case, statement: Statement) -> Bool {
  case.affordable_loss is some(limit) and statement.left_to_pay > limit
}

// With no recovery, nothing is due on a lien.
pub inline fn unpaid_lien(case: Case, statement: Statement) -> Int {
  if statement.recovery > 0 { case.terms.lien_owed() - statement.lien } else { 0 }
}
