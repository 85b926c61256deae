// The lines of a closing statement that lead from the recovery to what the client keeps.
import ./closing { Closing }
import ./ledger { Statement }

// Each is named after its field of a Statement. They're in the order that the report lists them.
pub table Deduction  | title: Str {
  percentage_fee     | "Percentage fee"
  hourly_fees        | "Hourly fees"
  client_costs       | "Costs, with any already advanced"
  lien               | "Lien"
  owed_to_other_side | "Owed to the other side"
  already_paid       | "Already paid"
  cost_of_waiting    | "Cost of waiting"
}

pub const deduction_count = Deduction.all.size

pub inline fn Deduction.amount(self, statement: Statement) -> Int {
  match self {
    :percentage_fee => statement.percentage_fee
    :hourly_fees => statement.hourly_fees
    :client_costs => statement.client_costs
    :lien => statement.lien
    :owed_to_other_side => statement.owed_to_other_side
    :already_paid => statement.already_paid
    :cost_of_waiting => statement.cost_of_waiting
  }
}

// The fast version of `amount`.
pub inline fn Deduction.amount_in_lane(self, closed: Closing) -> F64 {
  match self {
    :percentage_fee => closed.percentage_fee
    :hourly_fees => closed.hourly_fees
    :client_costs => closed.client_costs
    :lien => closed.lien
    :owed_to_other_side => closed.owed_to_other_side
    :already_paid => closed.already_paid
    :cost_of_waiting => closed.cost_of_waiting
  }
}

// By Deduction.
pub inline fn deductions(statement: Statement) -> [Int; deduction_count] {
  claim statement.recovery - result.sum() == statement.keeps

  var amounts = [0; deduction_count]
  for at, deduction in Deduction.all { amounts[at] = deduction.amount(statement) }
  amounts
}
