// Closes the books as ledger.close does, in a form that vectors can run: with whole cents in
// floats.
import ./exact { greater, lesser, share, whole }
import ./ledger { Terms, million }
import ./routes { width }
import ./units { certain }

// The floats from here to twice this are just the whole numbers, and their bits count up by one.
pub const whole_numbers = 4_503_599_627_370_496.0
const whole_numbers_bits: u64 = 0x4330_0000_0000_0000

// This is for numbers from 0 to 2^52, and needs no instruction that AVX2 lacks.
pub inline fn to_int(number: F64) -> Int {
  Int.wrap((number + whole_numbers).bits() ^ whole_numbers_bits)
}

// The sum of a row of whole numbers.
pub inline fn total(row: [F64; width]) -> Int {
  var sum = 0.0
  for k in 0..width / 2 { sum += row[k] + row[k + width / 2] }
  whole(sum)
}

// The Terms as numbers, so that one formula serves every agreement.
pub type Prices {
  already_paid: F64,
  already_advanced: F64,
  deducted: F64,  // the part of costs that comes off before the fee: 0 or 1
  credit: F64,    // how far the client's costs may go beyond what's left of the recovery
}

pub fn Prices.new(terms: Terms) -> Prices {
  Prices {
    already_paid: F64(terms.already_paid),
    already_advanced: F64(terms.already_advanced),
    deducted: if terms.fee_base == :after_costs { 1.0 } else { 0.0 },
    credit: if terms.uncovered_costs == :client { F64.infinity() } else { 0.0 },
  }
}

// The fields of a ledger.Statement.
pub data Closing {
  recovery: F64,
  percentage_fee: F64,
  hourly_fees: F64,
  client_costs: F64,
  owed_to_other_side: F64,
  already_paid: F64,
  client_share: F64,
  lawyer_costs: F64,
  cost_of_waiting: F64,
  keeps: F64,
  left_to_pay: F64,
}

pub inline fn Prices.close(
  self,
  recovery: F64,
  fee_rate: F64,
  hourly_fees: F64,
  costs: F64,
  owed_to_other_side: F64,
  discount: F64,
) -> Closing {
  all_costs = @already_advanced + costs
  fee_base = greater((-@deducted).mul_add(all_costs, recovery), 0.0)
  percentage_fee = share(fee_base, fee_rate, certain)
  after_fee = recovery - percentage_fee

  unadvanced_base = greater((-@deducted).mul_add(costs, recovery), 0.0)
  unadvanced_fee = share(unadvanced_base, fee_rate, certain)
  other_bills = hourly_fees + owed_to_other_side
  gain = greater(recovery - unadvanced_fee - costs - other_bills, 0.0)

  limit = after_fee + @credit
  client_costs = lesser(all_costs, limit)
  cost_of_waiting = lesser(share(gain, discount, million), limit - client_costs)
  shortfall = client_costs + other_bills - after_fee
  client_share = 0.0 - @already_paid - shortfall

  Closing {
    recovery,
    percentage_fee,
    hourly_fees,
    client_costs,
    owed_to_other_side,
    already_paid: @already_paid,
    client_share,
    lawyer_costs: all_costs - client_costs,
    cost_of_waiting,
    keeps: client_share - cost_of_waiting,
    left_to_pay: greater(shortfall, 0.0),
  }
}
