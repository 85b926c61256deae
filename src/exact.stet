// Whole numbers that are held in floats, since vectors can't divide 64-bit integers. Each operation
// here is proved to give just what integers would.
import ./units { max_amount }

// A float holds every whole number up to 2^53, which is a little more than this.
pub const max_exact = 8_000_000_000_000_000

pub spec fn value(number: F64) -> Int { number.to_int() else 0 }

pub spec fn is_whole(number: F64) -> Bool {
  opaque
  -max_exact <= value(number) <= max_exact and number == F64(value(number))
}

pub spec fn is_exactly(number: F64, integer: Int) -> Bool {
  is_whole(number) and value(number) == integer
}

pub inline fn to_float(number: Int) -> F64 {
  claim if -max_exact <= number <= max_exact { is_exactly(result, number) }

  F64(number)
}

// In AVX2 this takes one instruction, and `to_float` takes seven.
pub inline fn small_to_float(number: i32) -> F64 {
  claim is_exactly(result, number)

  F64(number)
}

pub inline fn whole(number: F64) -> Int {
  claim result == value(number)

  number.to_int() else panic("amounts are limited")
}

// Equal floats may differ in the sign of a zero, which doesn't change what they add up to.
proof fn equal_floats_add_alike(one: F64, other: F64, same_as_one: F64, same_as_other: F64) {
  require one == same_as_one, other == same_as_other, one.abs() <= 1e16, other.abs() <= 1e16

  claim one + other == same_as_one + same_as_other and one - other == same_as_one - same_as_other
}

pub inline fn plus(one: F64, other: F64) -> F64 {
  spec sum = value(one) + value(other)

  claim if is_whole(one) and is_whole(other) and -max_exact <= sum <= max_exact {
    is_exactly(result, sum)
  } by {
    equal_floats_add_alike(one, other, F64(value(one)), F64(value(other)))
  }

  one + other
}

pub inline fn minus(one: F64, other: F64) -> F64 {
  spec difference = value(one) - value(other)

  claim if is_whole(one) and is_whole(other) and -max_exact <= difference <= max_exact {
    is_exactly(result, difference)
  } by {
    equal_floats_add_alike(one, other, F64(value(one)), F64(value(other)))
  }

  one - other
}

pub inline fn is_above(one: F64, other: F64) -> Bool {
  claim if is_whole(one) and is_whole(other) { result == (value(one) > value(other)) }

  one > other
}

// Unlike `max` and `min`, these take one instruction, since they don't look for a NaN.
pub inline fn greater(one: F64, other: F64) -> F64 {
  claim if is_whole(one) and is_whole(other) { is_exactly(result, max(value(one), value(other))) }

  if one > other { one } else { other }
}

pub inline fn lesser(one: F64, other: F64) -> F64 {
  claim if is_whole(one) and is_whole(other) { is_exactly(result, min(value(one), value(other))) }

  if one < other { one } else { other }
}

proof fn floors_are_whole(number: F64) {
  require 0.0 <= number <= 1e15

  claim number.floor().to_int() is some(n) and number.floor() == F64(n)
}

inline fn rounded_down(number: F64) -> F64 {
  claim identical(result, number.floor())
  claim if 0.0 <= number <= 1e15 { is_whole(result) } by { floors_are_whole(number) }

  number.floor()
}

// What a share can be out of: a Rate's whole, or a Discount's.
type Denominator = Int where it == 30_000 or it == 1_000_000

spec fn is_up_to(number: F64, most: Int) -> Bool { is_whole(number) and 0 <= value(number) <= most }

const max_lots = max_amount / 30_000

// How many times `out_of` goes into the amount, or one fewer.
inline fn lots_in(amount: F64, out_of: Denominator) -> F64 {
  claim if is_up_to(amount, max_amount) {
    is_up_to(result, max_lots) and 0 <= value(amount) - value(result) * out_of <= 2 * out_of
  } by {
    prove amount == F64(value(amount))
    prove 0.0 <= amount * (0.999_999_999 / F64(out_of)) <= 1e15
    if out_of == 30_000 {
      prove 0 <= value(amount) - value(result) * 30_000 <= 60_000
    } else {
      prove 0 <= value(amount) - value(result) * 1_000_000 <= 2_000_000
    }
  }

  rounded_down(amount * (0.999_999_999 / F64(out_of)))
}

// In these three, a half is added before rounding down. It's far more than the floats are off by.
inline fn left_over(amount: F64, lots: F64, out_of: Denominator) -> F64 {
  spec left = value(amount) - value(lots) * out_of

  claim if is_up_to(amount, max_amount) and is_up_to(lots, max_lots) and left >= 0 {
    is_exactly(result, left)
  } by {
    prove amount == F64(value(amount)) and lots == F64(value(lots))
    prove 0.0 <= (-lots).mul_add(F64(out_of), amount + 0.5) <= 1e15 by { cases out_of == 30_000 }
    prove result.to_int() == left by { cases out_of == 30_000 }
  }

  rounded_down((-lots).mul_add(F64(out_of), amount + 0.5))
}

inline fn product(lots: F64, part: F64) -> F64 {
  claim if is_up_to(lots, max_lots) and is_up_to(part, 1_000_000) {
    is_exactly(result, value(lots) * value(part))
  } by {
    prove 0.0 <= lots.mul_add(part, 0.5) <= 1e15
    prove result.to_int() == value(lots) * value(part)
  }

  rounded_down(lots.mul_add(part, 0.5))
}

proof fn small_shares_are_exact(x: F64, y: F64, amount: Int, part: Int, out_of: Denominator) {
  require 0 <= amount <= 2_000_000, 0 <= part <= 1_000_000, x == F64(amount), y == F64(part)

  claim (x * y).mul_add(1.0 / F64(out_of), 0.5 / F64(out_of)).floor().to_int()
    == amount * part / out_of
}

inline fn small_share(amount: F64, part: F64, out_of: Denominator) -> F64 {
  claim if is_up_to(amount, 2_000_000) and is_up_to(part, 1_000_000) {
    is_exactly(result, value(amount) * value(part) / out_of)
  } by {
    prove 0.0 <= (amount * part).mul_add(1.0 / F64(out_of), 0.5 / F64(out_of)) <= 1e15
    small_shares_are_exact(amount, part, value(amount), value(part), out_of)
  }

  rounded_down((amount * part).mul_add(1.0 / F64(out_of), 0.5 / F64(out_of)))
}

// Returns amount * part / out_of, rounded down. That product may not fit in a float, so this takes
// the amount in lots of `out_of`, and then what's left over.
pub inline fn share(amount: F64, part: F64, out_of: Denominator) -> F64 {
  claim if is_up_to(amount, max_amount) and is_up_to(part, out_of) {
    is_exactly(result, value(amount) * value(part) / out_of)
  }

  lots = lots_in(amount, out_of)
  plus(product(lots, part), small_share(left_over(amount, lots, out_of), part, out_of))
}
