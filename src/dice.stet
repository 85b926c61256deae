// Random numbers that are a function of the seed, the future and the place in the case.
//
// There's no generator with a state. So futures can be played in any order, on any number of lanes
// and cores, and a future meets the same luck when one estimate is changed.
must not panic

import ./units { Amount, Rate, certain }

// Every bit of the input affects every bit of the result, and no two inputs give the same one. The
// constants are those of Chris Wellons's lowbias32. src/links.stet lists its weak spots.
inline fn mix(input: u32) -> u32 {
  unfinished = start_mix(input)
  unfinished ^ (unfinished >> 16)
}

inline fn start_mix(input: u32) -> u32 {
  first = (input ^ (input >> 16)) *% 0x7feb_352d
  (first ^ (first >> 15)) *% 0x846c_a68b
}

// The luck of the future with this number.
pub inline fn luck(future: u32) -> u32 { mix(future) }

// The die that decides the answer of the stage at this place.
pub inline fn stage_die(seed: u32, stage: Int) -> u32 {
  mix(mix(seed +% 0x9e37_79b9) +% u32.wrap(stage))
}

// The die that picks the amount for one of a stage's steps.
pub inline fn step_die(seed: u32, stage: Int, step: Int) -> u32 {
  mix(stage_die(seed, stage) +% u32.wrap(step) +% 1)
}

pub inline fn roll(die: u32, luck: u32) -> u32 { mix(die +% luck) }

pub fn says_yes(rolled: u32, chance: Rate) -> Bool {
  claim if chance == 0 { not result }
  claim if chance == certain { result }

  Int(rolled) * certain < chance * (1 << 32)
}

// An uncertain amount. With a likely value it has a triangular distribution, and without one every
// value is as likely as any other.
pub data Range { low: Amount, likely: Amount?, high: Amount } where low <= (likely else low) <= high

pub fn Range.exactly(amount: Amount) -> Range { Range { low: amount, likely: none, high: amount } }

// A roll's halves are each a fraction of this, taken at the middle of its step.
pub const fraction_bits = 17

// A roll's first fraction, and the larger and the smaller of its two, for the lanes. The hash's
// last step leaves its top half alone, so a flat range can skip that step.
pub inline fn fractions(die: u32, luck: u32) -> (u32, u32, u32) {
  spec upper = 2 * Int(roll(die, luck) >> 16) + 1
  spec lower = 2 * Int(roll(die, luck) & 0xffff) + 1

  claim result.0 == upper and result.1 == max(upper, lower) and result.2 == min(upper, lower)

  (first, second) = halves(start_mix(die +% luck))
  (first, max(first, second), min(first, second))
}

inline fn halves(unfinished: u32) -> (u32, u32) {
  spec rolled = unfinished ^ (unfinished >> 16)

  claim result.0 == 2 * Int(rolled >> 16) + 1 and result.1 == 2 * Int(rolled & 0xffff) + 1

  first = (unfinished >> 15) | 1
  (first, (((unfinished <<% 1) ^ first) & 0x1_fffe) | 1)
}

// The larger of two uniform fractions of the rise, plus the smaller of the fall, is triangular
// (Stein and Keblis, 2009). That needs no square root, and so no floats.
pub fn Range.pick(self, rolled: u32) -> Amount {
  claim @low <= result <= @high

  first = 2 * Int(rolled >> 16) + 1
  second = 2 * Int(rolled & 0xffff) + 1
  scaled = if @likely is some(likely) {
    (likely - @low) * max(first, second) + (@high - likely) * min(first, second)
  } else {
    (@high - @low) * first
  }

  @low + (scaled + (1 << (fraction_bits - 1))) / (1 << fraction_bits)
}

// What a pick adds to `low`, for each unit of a roll's first, larger and smaller fraction.
pub fn Range.weights(self) -> (Amount, Amount, Amount) {
  likely = @likely else return (@high - @low, 0, 0)
  (0, likely - @low, @high - likely)
}
