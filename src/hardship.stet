// How much more than its face value a bill hurts, once it's above what the client can afford.
// Hardship isn't money, so it's worked out from a finished statement and never enters one.
must not panic

import ./units { Amount, max_amount }

// What an unaffordable dollar counts as, in cents.
pub const lowest_count = 1_00
pub const highest_count = 10_00
pub type Count = Int where lowest_count <= it <= highest_count

// A bill is at most the advanced costs, the new ones, the hourly fees and what's owed.
pub const max_bill = 4 * max_amount
pub type Bill = Int where 0 <= it <= max_bill

// With the default count, no bill has any.
pub data Hardship { affordable: Amount = 0, count: Count = lowest_count }

pub fn Hardship.is_possible(self) -> Bool { @count > lowest_count }

// Each cent of a bill, with its hardship, takes no more than this many cents off a worth.
pub fn Hardship.bill_weight(self) -> Int { @count.ceil_div(100) }

// The part of the bill above what's affordable, times the count less one, rounded down to a cent.
pub inline fn Hardship.of(self, bill: Bill) -> Int {
  claim 0 <= result <= 9 * bill
  claim if bill > @affordable {
    result * 100 <= (bill - @affordable) * (@count - 100) < (result + 1) * 100
  } else {
    result == 0
  }

  max(bill - @affordable, 0) * (@count - lowest_count) / 100
}

// A bill that's higher by up to `most` has no less hardship, and only so much more.
pub proof fn hardship_follows_the_bill(hardship: Hardship, lower: Bill, higher: Bill, most: Int) {
  require 0 <= higher - lower <= most

  claim 0 <= hardship.of(higher) - hardship.of(lower) <= most * hardship.bill_weight() - most
}

expect Hardship { affordable: 15_000_00, count: 3_00 }.of(20_000_00) == 10_000_00
expect Hardship { affordable: 15_000_00, count: 3_00 }.of(15_000_00) == 0
expect Hardship { affordable: 5_000_00, count: 2_50 }.of(5_000_01) == 1
expect Hardship { count: highest_count }.of(max_bill) == 9 * max_bill
expect Hardship {}.of(max_bill) == 0
