// Closes the books as ledger.close does, in a form that vectors can run.
//
// Vectors can't divide 64-bit integers, so this holds whole cents in floats. They're all far below
// 2^53, so every sum is exact, and `share` rounds down exactly.
import ./ledger { Terms, million }
import ./routes { width }
import ./units { certain }

// The floats from here to twice this are just the whole numbers, and their bits count up by one.
pub const whole_numbers = 4_503_599_627_370_496.0
const whole_numbers_bits: u64 = 0x4330_0000_0000_0000

// These are for numbers from 0 to 2^52, and need no instruction that AVX2 lacks.
pub inline fn to_float(number: Int) -> F64 {
  F64.from_bits(u64.wrap(number) | whole_numbers_bits) - whole_numbers
}

pub inline fn to_int(number: F64) -> Int {
  Int.wrap((number + whole_numbers).bits() ^ whole_numbers_bits)
}

// Unlike `max` and `min`, these take one instruction, since they don't look for a NaN.
pub inline fn greater(one: F64, other: F64) -> F64 {
  if one > other { one } else { other }
}

pub inline fn lesser(one: F64, other: F64) -> F64 {
  if one < other { one } else { other }
}

// Returns amount * part / out_of, rounded down.
pub inline fn share(amount: F64, part: F64, out_of: F64) -> F64 {
  product = amount * part
  nearest = product.mul_add(1.0 / out_of, whole_numbers) - whole_numbers

  // A fused multiply-add rounds only its result, which is small. So these two are exact.
  rounded_away = (-amount).mul_add(part, product)
  remainder = (-nearest).mul_add(out_of, product)
  if remainder < rounded_away { nearest - 1.0 } else { nearest }
}

pub inline fn whole(number: F64) -> Int { number.to_int() else panic("amounts are limited") }

// The sum of a row of whole numbers.
pub inline fn total(row: [F64; width]) -> Int {
  var sum = 0.0
  for k in 0..width / 2 { sum += row[k] + row[k + width / 2] }
  whole(sum)
}

// The Terms as numbers, so that one formula serves every agreement.
pub type Prices {
  already_paid: F64,
  already_advanced: F64,
  deducted: F64,  // the part of costs that comes off before the fee: 0 or 1
  credit: F64,    // how far the client's costs may go beyond what's left of the recovery
}

pub fn Prices.new(terms: Terms) -> Prices {
  Prices {
    already_paid: F64(terms.already_paid),
    already_advanced: F64(terms.already_advanced),
    deducted: if terms.fee_base == :after_costs { 1.0 } else { 0.0 },
    credit: if terms.uncovered_costs == :client { F64.infinity() } else { 0.0 },
  }
}

// The fields of a ledger.Statement.
pub data Closing {
  recovery: F64,
  percentage_fee: F64,
  hourly_fees: F64,
  client_costs: F64,
  owed_to_other_side: F64,
  already_paid: F64,
  client_share: F64,
  lawyer_costs: F64,
  cost_of_waiting: F64,
  keeps: F64,
  left_to_pay: F64,
}

pub inline fn Prices.close(
  self,
  recovery: F64,
  fee_rate: F64,
  hourly_fees: F64,
  costs: F64,
  owed_to_other_side: F64,
  discount: F64,
) -> Closing {
  all_costs = @already_advanced + costs
  fee_base = greater((-@deducted).mul_add(all_costs, recovery), 0.0)
  percentage_fee = share(fee_base, fee_rate, F64(certain))
  after_fee = recovery - percentage_fee

  unadvanced_base = greater((-@deducted).mul_add(costs, recovery), 0.0)
  unadvanced_fee = share(unadvanced_base, fee_rate, F64(certain))
  other_bills = hourly_fees + owed_to_other_side
  gain = greater(recovery - unadvanced_fee - costs - other_bills, 0.0)

  limit = after_fee + @credit
  client_costs = lesser(all_costs, limit)
  cost_of_waiting = lesser(share(gain, discount, F64(million)), limit - client_costs)
  shortfall = client_costs + other_bills - after_fee
  client_share = 0.0 - @already_paid - shortfall

  Closing {
    recovery,
    percentage_fee,
    hourly_fees,
    client_costs,
    owed_to_other_side,
    already_paid: @already_paid,
    client_share,
    lawyer_costs: all_costs - client_costs,
    cost_of_waiting,
    keeps: client_share - cost_of_waiting,
    left_to_pay: greater(shortfall, 0.0),
  }
}
