// The fast version: 64 futures go through the case side by side, one in each lane.
//
// A set of lanes is a u64 with a bit for each. So conditions, jumps and endings take an instruction
// or two for all 64 futures, and only rolls and sums need vectors. A lane is in a stage's set only
// if an exit, or the stage above, has put it there. One that has ended is in no later set.
import masks
import ./dice { Range, fraction_bits }
import ./lawsuit { Account, Condition, Future, Stage, Step, last_ending }
import ./units { Rate, certain, share_of }

const width = 64
const group = 16  // the rolls in one 64-byte vector

type Row = [Int; width]
type Luck = [u32; width]

// A Future's fields, with a lane for each future.
type Block {
  totals: [Row; 5],  // by Account
  fee_rate: [u32; width],
  ending: [u32; width],
  answered_yes: List<u64>,  // by stage
  arrivals: List<u64>,      // by stage, with one more for the lanes that get past the last
}

inline fn has_lane(lanes: u64, lane: Int) -> Bool {
  require 0 <= lane < width

  (lanes >> lane) & 1 == 1
}

// Those of `lanes` in which the condition holds.
inline fn passing(condition: Condition, lanes: u64, answered_yes: [u64]) -> u64 {
  var left = lanes
  for test in condition {
    yes = answered_yes[test.stage]
    left &= if test.wants_yes { yes } else { ~yes }
  }

  left
}

// The lanes whose roll of `die` is a yes.
inline fn roll_yes(die: u32, luck: Luck, chance: Rate) -> u64 {
  if chance == 0 { return 0 }
  highest_yes = u32((chance * (1 << 32) - 1) / certain)
  masks.bitmask_x64(lane => dice.roll(die, luck[lane]) <= highest_yes)
}

// Adds `low` and a random part to `lanes`. `scale` makes that part from a roll's first fraction, or
// from the larger and the smaller of its two. The sums can't wrap, since a case file's amounts are
// limited in total.
//
// Each loop is over one vector of rolls. A single loop over all the lanes isn't vectorized.
inline fn add_scaled(
  edit row: Row,
  lanes: u64,
  low: Int,
  die: u32,
  luck: Luck,
  scale: fn(u32, u32, u32) -> u64,
) {
  for start in 0..width by group {
    var first = [u32(0); group], larger = [u32(0); group], smaller = [u32(0); group]
    for k in 0..group {
      rolled = dice.roll(die, luck[start + k])
      first[k] = (rolled >> 15) | 1
      second = ((rolled & 0xffff) << 1) | 1
      (larger[k], smaller[k]) = (max(first[k], second), min(first[k], second))
    }

    var picks = [0; group]
    for k in 0..group {
      rounded = scale(first[k], larger[k], smaller[k]) +% (1 << (fraction_bits - 1))
      picks[k] = low +% Int(rounded >> fraction_bits)
    }

    for k in 0..group {
      row[start + k] = row[start + k] +% if has_lane(lanes, start + k) { picks[k] } else { 0 }
    }
  }
}

// Vectors multiply 32-bit numbers much faster than 64-bit ones, and those reach $42 million.
inline fn add_picks(edit row: Row, lanes: u64, range: Range, die: u32, luck: Luck) {
  (low, span) = (range.low, range.high - range.low)
  if span == 0 {
    return add_scaled(edit row, lanes, low, die, luck, (_, _, _) => 0)
  }

  some(likely) = range.likely else {
    if u32.of(span) is some(narrow) {
      return add_scaled(edit row, lanes, low, die, luck, (first, _, _) => u64(narrow) *% u64(first))
    }

    return add_scaled(edit row, lanes, low, die, luck, (first, _, _) => u64(span) *% u64(first))
  }

  (rise, fall) = (u64(likely - low), u64(range.high - likely))
  if (u32.of(rise), u32.of(fall)) is (some(narrow_rise), some(narrow_fall)) {
    return add_scaled(edit row, lanes, low, die, luck, (_, larger, smaller) => {
      u64(narrow_rise) *% u64(larger) +% u64(narrow_fall) *% u64(smaller)
    })
  }

  add_scaled(edit row, lanes, low, die, luck, (_, larger, smaller) => {
    rise *% u64(larger) +% fall *% u64(smaller)
  })
}

inline fn set_lanes(edit row: [u32; width], lanes: u64, value: u32) {
  for lane in 0..width {
    row[lane] = if has_lane(lanes, lane) { value } else { row[lane] }
  }
}

inline fn Block.take_step(edit self, step: Step, lanes: u64, die: u32, luck: Luck) {
  match step.action {
    :add(account, range) => add_picks(edit @totals[Int(account)], lanes, range, die, luck)
    :set_fee(rate) => set_lanes(edit @fee_rate, lanes, u32(rate))
    :cap(limit) => {
      edit recovery = @totals[Int(Account.recovery)]
      for lane in 0..width {
        recovery[lane] =
          min(recovery[lane], if has_lane(lanes, lane) { limit } else { Int.max_value() })
      }
    }

    // Vectors can't divide 64-bit integers, so this visits just the lanes that it applies to.
    :keep(share) => {
      edit recovery = @totals[Int(Account.recovery)]
      var left = lanes
      while left != 0 {
        lane = masks.first_set_bit(left)
        recovery[lane] = share_of(recovery[lane], share)
        left = masks.clear_first_set_bit(left)
      }
    }
  }
}

inline fn Block.play_stage(edit self, stage: Stage, index: Size, seed: u32, luck: Luck) {
  here = @arrivals[index]
  var undecided = here, yes = u64(0)
  for odds in stage.odds {
    lanes = passing(odds.when, undecided, @answered_yes)
    if lanes != 0 {
      yes |= lanes & roll_yes(dice.question_die(seed, index), luck, odds.chance)
    }

    undecided &= ~lanes
  }

  @answered_yes[index] = yes | undecided

  for at, step in stage.steps {
    lanes = passing(step.when, here, @answered_yes)
    if lanes != 0 {
      @take_step(step, lanes, dice.step_die(seed, index, at), luck)
    }
  }

  var staying = here
  for exit in stage.exits {
    lanes = passing(exit.when, staying, @answered_yes)
    staying &= ~lanes
    match exit.to {
      :stage(later) => @arrivals[later] |= lanes
      :ending(ending) => set_lanes(edit @ending, lanes, u32(ending))
    }
  }

  @arrivals[index + 1] |= staying
}

// Plays the 64 futures that start at number `first`.
simd fn Block.play(edit self, stages: [Stage], fee_rate: Rate, seed: u32, first: u32) {
  var luck: Luck = [0; width]
  for lane in 0..width { luck[lane] = dice.luck(first +% u32(lane)) }

  @totals = [[0; width]; 5]
  @fee_rate = [u32(fee_rate); width]
  @ending = [last_ending; width]
  @answered_yes.fill(0)
  @arrivals.fill(0)
  @arrivals[0] = ~u64(0)

  for index, stage in stages {
    if @arrivals[index] != 0 { @play_stage(stage, index, seed, luck) }
  }
}

inline fn Block.future(self, lane: Int) -> Future {
  Future {
    recovery: @totals[Int(Account.recovery)][lane],
    costs: @totals[Int(Account.costs)][lane],
    hourly_fees: @totals[Int(Account.hourly_fees)][lane],
    owed_to_other_side: @totals[Int(Account.owed_to_other_side)][lane],
    delay: @totals[Int(Account.delay)][lane],
    fee_rate: @fee_rate[lane],
    ending: @ending[lane],
  }
}

// Passes `visit` the `count` futures that start at number `first`, in order.
pub inline fn follow_each<E>(
  stages: [Stage],
  fee_rate: Rate,
  seed: u32,
  first: Size,
  count: Size,
  visit: fn(Future) fails E,
) {
  var block = Block {
    totals: [[0; width]; 5],
    fee_rate: [0; width],
    ending: [0; width],
    answered_yes: List.filled(stages.size, u64(0)),
    arrivals: List.filled(stages.size + 1, u64(0)),
  }

  for done in 0..count by width {
    block.play(stages, fee_rate, seed, u32(first + done))
    for lane in 0..min(width, count - done) { visit(block.future(lane)) }
  }
}
