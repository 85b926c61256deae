// The whole numbers that a case is measured in. Where the lanes hold money in a float, it's a whole
// number of cents, and exact. Only src/sketch.stet and its users are rough.

// The most that one account of a future can hold: $30 billion, in cents. This keeps every product
// of an amount and a rate inside 64 bits.
pub const max_amount = 3_000_000_000_000

// Cents, or tenths of a month where it measures a delay.
pub type Amount = Int where 0 <= it <= max_amount

// An estimate may be tried at up to this many times what the lawyer wrote, so she can't write more
// than $10 billion.
pub const max_stretch = 3
pub const max_written = max_amount / max_stretch

// Rates count in three-hundredths of a percent, so that 33 1/3% and 12.25% are both exact.
pub const one_percent = 300
pub const certain = 100 * one_percent
pub type Rate = Int where 0 <= it <= certain

// Rounds down, so a fee's fraction of a cent stays with the client.
pub inline fn share_of(amount: Amount, rate: Rate) -> Amount {
  claim result * certain <= amount * rate < (result + 1) * certain
  claim result <= amount

  amount * rate / certain
}

expect share_of(90_000_00, certain / 3) == 30_000_00
expect share_of(100, certain / 3) == 33
expect share_of(max_amount, certain) == max_amount
