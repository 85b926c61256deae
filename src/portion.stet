// Takes one share of many amounts, as units.share_of does. Vectors can't divide, so this
// multiplies.
import ./units { Rate, certain, max_amount }

// An amount is taken in two parts: its last `low_bits` bits, and those above.
const low_bits = 21

// With this many bits after the point, both parts together are off by less than 1 / `certain`.
const point = 37

// What each unit of the two parts is worth. The fractions are rounded up.
pub type Portion { pub readonly rate: Rate, high_whole: u32, high_fraction: u64, low_fraction: u64 }
  claim @high_whole == (@rate << low_bits) / certain
  claim @high_fraction == (((@rate << low_bits) % certain) << point).ceil_div(certain)
  claim @low_fraction == (@rate << point).ceil_div(certain)

pub fn Portion.new(rate: Rate) -> Portion {
  claim result.rate == rate

  Portion {
    rate,
    high_whole: u32((rate << low_bits) / certain),
    high_fraction: u64((((rate << low_bits) % certain) << point).ceil_div(certain)),
    low_fraction: u64((rate << point).ceil_div(certain)),
  }
}

pub inline fn Portion.of(self, amount: Int) -> Int {
  claim if 0 <= amount <= max_amount { result == amount * @rate / certain }

  (high, low) = (u64(u32.wrap(amount >> low_bits)), u64.wrap(amount) & ((1 << low_bits) - 1))
  fractions = high *% @high_fraction +% low *% @low_fraction
  proof if 0 <= amount <= max_amount {
    spec left = (@rate << low_bits) % certain
    spec rest = Int(high) * left + Int(low) * @rate
    prove amount * @rate == Int(high) * Int(@high_whole) * certain + rest
    prove 0 <= Int(high) * (Int(@high_fraction) * certain - (left << point)) <= Int(high) * certain
    prove 0 <= Int(low) * (Int(@low_fraction) * certain - (@rate << point)) <= Int(low) * certain

    // Rounding the fractions up adds too little to reach the next whole number.
    prove 0 <= Int(fractions) * certain - (rest << point) < 1 << point
  }

  Int.wrap(high *% u64(@high_whole) +% (fractions >> point))
}

expect Portion(certain / 3).of(100) == 33
expect Portion(certain - 1).of(max_amount - 1) == 2_999_899_999_999
