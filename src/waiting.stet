// What waiting takes off a gain.
import ./ledger { Discount, million }
import ./units { Amount, Rate, certain, max_amount }

// It compounds yearly. Proofs can't see inside `pow`, so it's only tested that this is accurate.
// The clamp changes nothing, but a spec may only call what it knows can't panic.
fn compounded(yearly: Rate, tenths: Size) -> Discount {
  growth = 1.0 + F64(yearly) / F64(certain)
  lost = 1.0 - growth.pow(-F64(tenths) / 120.0)
  (lost * F64(million)).round().to_int_clamped(0, million)
}

// For a delay in tenths of a month. No rounding in `pow` can make a longer wait cost less.
pub spec fn discount(yearly: Rate, tenths: Int) -> Discount {
  if yearly == 0 or tenths <= 0 or tenths > max_amount { return 0 }
  max(discount(yearly, tenths - 1), compounded(yearly, tenths))
}

pub proof fn a_longer_wait_never_costs_less(yearly: Rate, shorter: Amount, longer: Amount) {
  require shorter <= longer

  claim discount(yearly, shorter) <= discount(yearly, longer)
}

// This is about `pow`, so it's only tested. The proofs that need it say so.
pub spec fn rises_with_the_rate() -> Bool {
  every lower: Rate {
    every higher: Rate {
      every tenths: Amount {
        lower > higher or compounded(lower, tenths) <= compounded(higher, tenths)
      }
    }
  }
}

pub proof fn a_higher_rate_never_costs_less(lower: Rate, higher: Rate, tenths: Amount) {
  require lower <= higher, rises_with_the_rate()

  claim discount(lower, tenths) <= discount(higher, tenths)
}

pub type Discounts { pub readonly yearly: Rate, pub readonly by_delay: List<Discount> }
  claim every tenths, lost in @by_delay { lost == discount(@yearly, tenths) }

pub fn Discounts.new(yearly: Rate, longest: Amount) -> Discounts {
  claim result.yearly == yearly and result.by_delay.size == longest + 1

  var by_delay: List<Discount> = List.filled(longest + 1, 0)
  if yearly == 0 { return Discounts { yearly, by_delay } }
  for tenths in 1..longest + 1 {
    by_delay[tenths] = max(by_delay[tenths - 1], compounded(yearly, tenths))
  }

  Discounts { yearly, by_delay }
}
