// The lines of a closing statement that lead from the recovery to what the client keeps.
import ./ledger { Statement }

// What comes out of a recovery, in the order that the report lists it.
pub table Deduction | title: Str {
  percentage_fee    | "Percentage fee"
  hourly_fees       | "Hourly fees"
  costs             | "Costs, with any already advanced"
  lien              | "Lien"
  other_side        | "Owed to the other side"
  already_paid      | "Already paid"
  waiting           | "Cost of waiting"
}

pub const deduction_count = 7

// By Deduction.
pub inline fn deductions(statement: Statement) -> [Int; deduction_count] {
  claim statement.recovery - result.sum() == statement.keeps

  [
    statement.percentage_fee,
    statement.hourly_fees,
    statement.client_costs,
    statement.lien,
    statement.owed_to_other_side,
    statement.already_paid,
    statement.cost_of_waiting,
  ]
}
